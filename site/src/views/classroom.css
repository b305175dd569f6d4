.classroom {
  display: flex;
  flex-direction: column;
  gap: 0.75rem;
  height: 100dvh;
  min-height: 20rem;
  max-width: 68rem;
  margin-inline: auto;
  padding: 1rem clamp(0.75rem, 3vw, 2rem) clamp(1rem, 4vh, 2.5rem);
}

header {
  display: grid;
  grid-template-columns: 6rem 1fr 6rem;
  align-items: center;
  gap: 0.5rem;
}

h1 { margin: 0; font-size: 1.1rem; font-weight: normal; color: var(--chalk-soft); }

.pips { display: flex; flex-wrap: wrap; justify-content: center; gap: clamp(3px, 0.6vw, 7px); }
.pips span { width: 10px; height: 10px; border: 1.5px solid var(--chalk-faint); border-radius: 50%; }
.pips .right { background: #9fdcab; border-color: #9fdcab; }
.pips .wrong { background: #f08a72; border-color: #f08a72; border-radius: 1px; scale: 0.8; rotate: 45deg; }

/* A slide measures itself against this, so it always fits without scrolling. */
.stage { flex: 1; container-type: size; display: grid; place-items: center; }

@media (max-width: 46rem) {
  header { grid-template-columns: 5rem 1fr auto; }
  .pips { display: grid; grid-template-columns: repeat(12, auto); }
  .pips span { width: 2.2vw; height: 2.2vw; }

  /* The pause's three buttons take two rows on a phone. */
  footer button { flex-grow: 1; }
}
