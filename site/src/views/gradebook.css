h1 { margin: 0 0 0.5rem; }

/* The buttons stay within reach, all the way down a list of 50. */
.ticked { position: sticky; top: 0; z-index: 5; padding-block: 0.5rem; background: var(--paper); }
.ticked span { color: var(--ink-soft); }
.ticked strong { color: var(--wrong); }

.lessons :global(td.score) { color: var(--wrong); font-weight: bold; }
