section { margin-top: 1.75rem; padding-top: 1.5rem; border-top: 3px double var(--rule); break-inside: avoid; }
h2 { margin: 0; font-size: 1.55rem; }
.finding { margin: 0.25rem 0 0.75rem; font-size: 1.15rem; line-height: 1.35; }
.footnote { margin: 1rem 0 0; color: var(--ink-soft); font-size: 0.92rem; line-height: 1.4; }

.figures { margin-top: 0.5rem; color: var(--ink-soft); font-size: 0.92rem; }
.figures ul { columns: 17rem; margin: 0; padding: 0; list-style: none; }
.figures li { margin: 0 0 0.3rem; line-height: 1.25; break-inside: avoid; }
