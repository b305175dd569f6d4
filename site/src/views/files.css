.news { margin: 0.6rem 0 0; color: var(--right); font-weight: bold; line-height: 1.3; }
.news:empty { margin: 0; }
.bad { color: var(--wrong); }
