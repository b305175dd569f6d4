svg { display: block; width: 100%; height: clamp(7rem, 20vw, 11rem); overflow: visible; }
path { fill: none; stroke: var(--right); stroke-linecap: round; vector-effect: non-scaling-stroke; }

.slide { stroke: #a8977a; stroke-width: clamp(2px, 0.5vw, 5px); }
.question { stroke-width: clamp(4px, 0.9vw, 9px); }
.arch { stroke-width: 1.75; }
.arch:hover { stroke-width: 4; }
.missed path { stroke: var(--wrong); }
.missed .arch { stroke-dasharray: 4 4; }

.thirds { display: flex; margin: 0; padding: 0; list-style: none; }
.thirds li { flex-basis: 0; min-width: 0; margin: 0; color: var(--ink-soft); line-height: 1.2; text-align: center; }
.thirds li::before { content: ""; display: block; height: 7px; margin: 0 2px 6px; border: 1px solid; border-top: 0; }
.thirds strong { display: block; color: var(--ink); font-size: 1.15rem; }
