.chart { margin: 0; padding: 0.9rem 0 0 2.6rem; }
svg { display: block; width: 100%; height: 8rem; overflow: visible; }
.large { --pen: var(--wrong); padding-top: 2.4rem; }
.large svg { height: clamp(13rem, 30vw, 17rem); }
figcaption { margin-top: 2rem; color: var(--ink-soft); font-size: 0.9rem; font-style: italic; text-align: center; }

text { fill: var(--ink-soft); font-size: 0.85rem; text-anchor: middle; pointer-events: none; }
.level { text-anchor: end; }
.guessing { font-style: italic; text-anchor: start; }
.large .band { fill: var(--ink); font-size: 1rem; }
.value { fill: var(--pen); stroke: var(--paper); stroke-width: 4; paint-order: stroke; font-size: 1.15rem; font-weight: bold; }

.below-chance { fill: var(--rule); opacity: 0.18; }
.grid { stroke: var(--rule); stroke-opacity: 0.6; }
.chance { stroke: var(--ink-soft); stroke-dasharray: 5 5; }

.range { stroke: var(--pen); stroke-width: 14; opacity: 0.14; }
.exact { fill: transparent; stroke: var(--ink-soft); stroke-opacity: 0.7; }
.slope { stroke: var(--pen); stroke-width: 3; stroke-linecap: round; }
.point { fill: var(--pen); stroke: var(--paper); stroke-width: 2; }

.crowded .range { stroke-width: clamp(4px, 1.2vw, 14px); }
.crowded .point { r: clamp(3px, 0.7vw, 6px); stroke-width: 1; }

@media (max-width: 36rem) {
  .value { font-size: 0.85rem; }
}
