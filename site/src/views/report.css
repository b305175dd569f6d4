header { display: grid; grid-template-columns: 5.5rem 1fr auto; align-items: center; gap: 1rem; }
h1 { margin: 0; }
/* An empty line keeps its height, so that the tabs stay put when one is chosen. */
.source { min-height: 1lh; margin: 0; }
.comment { margin: 0; color: var(--ink-soft); font-style: italic; line-height: 1.3; }

.score { margin: 0; padding: 0.5rem 1rem; border: 4px double; border-radius: 10px; color: var(--wrong); line-height: 1.1; text-align: center; rotate: 4deg; }
.score strong { display: block; font-size: clamp(1.3rem, 4vw, 2.1rem); white-space: nowrap; }

.unsaved { margin: 1rem 0 0; padding-inline-start: 0.75rem; border-inline-start: 3px solid; color: var(--wrong); line-height: 1.3; }

article :global([role="tablist"]) { margin-top: 1rem; }
article :global([role="tabpanel"] > section:first-child) { margin-top: 0; padding-top: 1.5rem; border-top: 0; }

@media (max-width: 36rem) {
  header { grid-template-columns: 1fr auto; }
  header :global(.owl) { display: none; }
}
