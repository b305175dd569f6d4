.welcome { display: grid; gap: 2.5rem; max-width: 70rem; margin-inline: auto; padding: clamp(1.25rem, 4vw, 2.75rem); }

.hero { display: grid; grid-template-columns: 1fr 1fr; align-items: center; gap: clamp(1.5rem, 5vw, 4rem); }
.pitch { display: grid; gap: 1.1rem; }
.pitch > * { margin: 0; }
.kicker { color: var(--chalk-soft); }

h1 { font-size: clamp(2.6rem, 6vw, 4.4rem); font-weight: normal; line-height: 1; }
h1 em { display: block; color: var(--gold); }

blockquote {
  display: grid;
  grid-template-columns: 5.5rem 1fr;
  align-items: center;
  gap: 0.75rem;
  padding: 0.5rem 0;
  border: 0;
  color: var(--chalk);
  font-size: 1.2rem;
  font-style: italic;
  line-height: 1.35;
}

blockquote p { margin: 0; }

.lengths { display: grid; grid-template-columns: repeat(3, 1fr); gap: 0.5rem; }
.lengths button { flex-direction: column; gap: 0; height: auto; padding: 0.5rem 0.25rem; }
.lengths small { color: var(--chalk-soft); }
.lengths button[aria-pressed="true"] { border-color: var(--gold); box-shadow: 0 0 0 1px var(--gold); background: rgb(233 185 73 / 0.14); }

.case {
  display: grid;
  grid-template-columns: repeat(3, 1fr);
  gap: 0.5rem;
  padding: 7%;
  border-radius: 6px;
  outline: 3px double var(--rule);
  outline-offset: -14px;
  background: var(--plate);
  box-shadow: var(--lift);
  font-size: 0.8rem;
  rotate: 1.5deg;
}

.steps {
  display: grid;
  grid-template-columns: repeat(auto-fit, minmax(14rem, 1fr));
  gap: 2rem;
  margin: 0;
  padding: 2rem 0 0;
  border-top: 1px dashed var(--chalk-faint);
  list-style: none;
}

.steps li { margin: 0; }
.steps h2 { margin: 0.8rem 0 0.2rem; font-size: 1.3rem; }
.steps p { margin: 0; color: var(--chalk-soft); }
.tiles { display: flex; align-items: center; gap: 0.7rem; font-style: italic; }
.tiles div { width: 6rem; padding: 0.3rem; border-radius: 4px; background: var(--plate); font-size: 0.5rem; }

.doodle { height: 6rem; fill: none; stroke: var(--chalk-soft); stroke-width: 2; stroke-linecap: round; }
.slope { stroke: var(--gold); stroke-width: 3.5; }

@media (max-width: 46rem) {
  .hero { grid-template-columns: 1fr; }
  .lengths button { font-size: min(1rem, 4.3vw); }
  .lengths small { font-size: inherit; }
}
