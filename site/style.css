@import "stet/look";

@palette { color: #1f4a3d; gray: warm }

/* The page is paper on a blackboard whatever the device's theme, so a color always looks the same. */
:root {
  color-scheme: only light;
  --font-sans: "Iowan Old Style", "Palatino Linotype", Palatino, Georgia, "Liberation Serif", serif;
  --font-heading: var(--font-sans);
  --font-size: 1.0625rem;
  --radius: 6px;

  --board: #17302a;
  --chalk: #f4f0e2;
  --chalk-soft: #bfcdc0;
  --chalk-faint: #6d8a7e;
  --gold: #e9b949;
  --paper: #faf4e4;
  --plate: radial-gradient(circle at 50% 40%, #fdf9ee 40%, #f1e6cb);
  --rule: #d3c39e;
  --ink: #2d2018;
  --ink-soft: #6b5a48;
  --right: #22693f;
  --wrong: #b5321f;
  --lift: 0 12px 32px rgb(0 0 0 / 0.35);
}

body {
  min-height: 100dvh;
  background: radial-gradient(ellipse at 50% 20rem, #27493e, transparent 60rem) var(--board);
  color: var(--chalk);
}

main:focus-visible { outline: none; }
dialog { background: var(--paper); }

/* These are the buttons that sit on the blackboard. */
button.chalk { border: 1px solid var(--chalk-faint); background: none; color: var(--chalk); box-shadow: none; }
button.chalk:hover { background: rgb(255 255 255 / 0.1); }
button.gold { min-height: 3.1rem; padding-inline: 1.5rem; border: 0; background: var(--gold); color: var(--ink); font-size: 1.2rem; font-weight: bold; }
button.gold:hover { background: #f5cd6b; }
button:is(.chalk, .gold):focus-visible { outline-color: var(--chalk); }

/* A report and the gradebook are each a sheet of paper, below a row of buttons. */
.desk { max-width: 62rem; margin-inline: auto; padding: 1rem clamp(0.5rem, 3vw, 2rem) 3rem; }
.desk > nav { display: flex; flex-wrap: wrap; justify-content: space-between; gap: 0.5rem; margin-bottom: 1rem; }
.desk > nav button:is(.chalk, .gold) { min-height: 2.5rem; padding-inline: min(1rem, 3vw); font-size: min(1rem, 4.6vw); }

.paper { --background: var(--paper); --border: var(--rule); padding: clamp(1rem, 4vw, 2.5rem); border-radius: 6px; background: var(--paper); color: var(--ink); box-shadow: var(--lift); }
.paper h1 { font-size: clamp(1.8rem, 5vw, 2.6rem); font-weight: normal; }
.paper tr { --row-background: var(--paper); }
.paper tbody tr:hover { --row-background: #f3ead2; }
.paper th { background: var(--paper); }

.notice { margin: 0 0 0.75rem; padding-inline-start: 0.75rem; border-inline-start: 3px solid var(--gold); color: var(--gold); }

.kicker { margin: 0; font-size: 0.8rem; letter-spacing: 0.18em; text-transform: uppercase; }

@media (prefers-reduced-motion: reduce) {
  *, ::before, ::after { animation: none !important; transition: none !important; }
}
