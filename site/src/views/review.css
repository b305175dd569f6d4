.exhibit { display: grid; grid-template-columns: 4rem 1fr; align-items: center; gap: 0.6rem; text-align: start; }
.exhibit :global(.picture) { font-size: 0.35rem; }
.exhibit i { display: block; }
.exhibit small { color: var(--ink-soft); font-size: 0.92rem; }

.mark { color: var(--right); }
.missed { color: var(--wrong); }

.questions :global(tr) { --row-background: var(--paper); }
.questions :global(tbody tr:hover) { --row-background: #f3ead2; }
.questions :global(th) { background: var(--paper); }
.pages { margin-top: 0.75rem; }
