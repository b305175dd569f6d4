.gradebook { max-width: 62rem; margin-inline: auto; padding: 1rem clamp(0.5rem, 3vw, 2rem) 3rem; }

nav { margin-bottom: 1rem; }
nav button.chalk { min-height: 2.5rem; padding-inline: min(1rem, 3vw); font-size: min(1rem, 4.6vw); }

h1 { margin: 0 0 0.5rem; font-size: clamp(1.8rem, 5vw, 2.6rem); font-weight: normal; }

/* The buttons stay within reach, all the way down a list of 50. */
.ticked { position: sticky; top: 0; z-index: 5; padding-block: 0.5rem; background: var(--paper); }
.ticked span { color: var(--ink-soft); }
.ticked strong { color: var(--wrong); }

.lessons :global(tr) { --row-background: var(--paper); }
.lessons :global(tbody tr:hover) { --row-background: #f3ead2; }
.lessons :global(th) { background: var(--paper); }
.lessons :global(td.score) { color: var(--wrong); font-weight: bold; }
