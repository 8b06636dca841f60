.sketch {
  display: grid;
  grid-template-columns: minmax(0, 20rem) 8.5rem;
  align-items: center;
  justify-content: space-between;
  gap: 0.5rem;
  margin: 0;
}

svg { width: 100%; overflow: visible; cursor: grab; touch-action: pan-y; user-select: none; }
figcaption { color: var(--muted-foreground); font-size: 0.8rem; }
figcaption p { margin: 0.4rem 0 0; }

/* The stroke closes the hairline gaps between faces. */
.face {
  color: color-mix(in oklab, var(--rock) calc(50% + 50% * var(--light)), #2b1d1a);
  fill: currentColor;
  stroke: currentColor;
  stroke-width: 0.6;
  stroke-linejoin: round;
}

.bed-0 { --rock: #8aa3af; }
.bed-1 { --rock: #fff3d6; }
.bed-2 { --rock: #dc744c; }
.bed-3 { --rock: #efc67f; }

.floor { fill: color-mix(in srgb, var(--pencil) 8%, transparent); stroke: var(--ruling); }
.hinge { stroke: var(--fold); stroke-width: 2; stroke-linecap: round; stroke-dasharray: 6 4; }

text {
  fill: var(--muted-foreground);
  font: 600 11px var(--font-heading);
  text-anchor: middle;
  dominant-baseline: central;
}
