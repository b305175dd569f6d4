.past { padding-top: 1.5rem; border-top: 1px dashed var(--chalk-faint); }
header { display: flex; flex-wrap: wrap; gap: 0.5rem; justify-content: space-between; align-items: center; margin-bottom: 0.75rem; }
h2 { margin: 0; font-size: 1.3rem; }

.cards { display: grid; grid-template-columns: repeat(auto-fill, minmax(10rem, 1fr)); gap: 0.6rem; }
.cards button { flex-direction: column; gap: 0; height: auto; padding: 0.5rem; background: var(--paper); color: var(--ink-soft); }
.cards button:is(:hover, :focus-visible) { outline: 3px solid var(--gold); }
.cards strong { color: var(--wrong); font-size: 1.3rem; }
.limit { margin: 0.75rem 0 0; color: var(--chalk-soft); font-size: 0.92rem; }
