.exhibit { display: grid; grid-template-columns: 4rem 1fr; align-items: center; gap: 0.6rem; text-align: start; }
.exhibit :global(.picture) { font-size: 0.35rem; }
.exhibit i { display: block; }
.exhibit small { color: var(--ink-soft); font-size: 0.92rem; }

.mark { color: var(--right); }
.missed { color: var(--wrong); }

.pages { margin-top: 0.75rem; }

/* On a screen this narrow, whatever the size of its text, the table makes a card of each row. The two
   pictures then meet in the middle. On paper it stays a table. */
@media screen and (max-width: 48rem) and (max-width: 768px) {
  .questions :global(tbody tr) { display: grid; grid-template-columns: 2rem 1fr 1fr 2rem; align-items: baseline; gap: 0.2rem 0.25rem; padding: 0.45rem 0; }
  .questions :global(tbody td) { display: block; grid-row: 1; width: auto; padding: 0; line-height: 1.15; white-space: normal; }
  .questions :global(tbody td::before) { position: static; display: inline; float: none; width: auto; margin: 0; padding: 0; }

  .questions :global(td.ordinal) { grid-column: 1; }
  .questions :global(td.difference) { grid-column: 2; }
  .questions :global(td.gap) { grid-column: 3; }
  .questions :global(td.verdict) { grid-column: 3 / 5; justify-self: end; }
  .questions :global(td:is(.difference, .verdict)::before) { content: none; }
  .questions :global(td.gap::before) { margin-inline-end: 0.3rem; }

  .questions :global(td:is(.seen, .unseen)) { grid-row: 2; align-self: start; }
  .questions :global(td:is(.seen, .unseen)::before) { display: inline-block; width: 4rem; text-align: center; }
  .questions :global(td.seen) { grid-column: 1 / 3; text-align: end; }
  .questions :global(td.unseen) { grid-column: 3 / 5; }

  .exhibit { align-items: start; gap: 0.3rem; }
  .exhibit span { align-self: center; }
  .exhibit small { font-size: inherit; }
  .questions :global(td.seen) .exhibit { grid-template-columns: 1fr 4rem; text-align: end; }
  .questions :global(td.seen) .exhibit span { order: -1; }
}
