.picture {
  display: block;
  width: 100%;
  aspect-ratio: 1;
  stroke-linecap: round;
  stroke-linejoin: round;
  filter: drop-shadow(0.1em 0.2em 0.16em rgb(70 45 15 / 0.3));
}

.ink-coat { fill: var(--coat); }
.ink-markings { fill: var(--markings); fill-rule: evenodd; }
.ink-trim { fill: color-mix(in oklab, var(--coat) 72%, #2d2018); }
.ink-horn { fill: #4d382a; stroke: #2d2018; stroke-width: 0.9; }
.ink-lip { fill: #fbecd4; }
.ink-shadow { fill: #2a1420; fill-opacity: 0.11; }
.ink-shine { fill: #fffbe9; fill-opacity: 0.12; }
.ink-contour { fill: none; stroke: #2d2018; stroke-width: 0.85; }
.ink-line { fill: none; stroke: #2d2018; stroke-width: 1.3; }
