.map { min-width: 0; padding: 0.9rem 1.1rem; }

header {
  display: flex;
  flex-wrap: wrap;
  align-items: baseline;
  gap: 0 1rem;
  margin-bottom: 0.4rem;
}

h2, p, figure { margin: 0; }
figure { max-width: 34rem; margin-inline: auto; }

/* The scale bar and the zoom buttons have a strip of their own, so that they hide no outcrop. */
.map-sheet { position: relative; padding-bottom: 3rem; }
.lens { position: static; }
.terrain { display: block; width: 100%; background: color-mix(in srgb, var(--page) 55%, var(--card)); }

.north, .scale-bar { position: absolute; white-space: nowrap; }
.north { bottom: 0.8rem; left: 0; font: 600 1rem var(--font-heading); }

.scale-bar {
  bottom: 1rem;
  left: 2.6rem;
  border-bottom: 3px solid var(--foreground);
  font-size: 0.75rem;
  text-align: center;
}

.site { cursor: pointer; }
.spot { fill: transparent; }
.fresh .spot { fill: var(--fresh); fill-opacity: 0.75; }

/* It's dashed, so that it isn't taken for a level layer's ring. */
.chosen .spot { stroke: var(--pencil); stroke-dasharray: 2 2; }
.faded { opacity: 0.3; }
.strike { fill: none; stroke: var(--foreground); stroke-width: 1.5; stroke-linecap: round; }

text {
  fill: var(--foreground);
  font-size: 9.5px;
  text-anchor: middle;
  dominant-baseline: central;
  pointer-events: none;
  paint-order: stroke;
  stroke: color-mix(in srgb, var(--card) 70%, transparent);
  stroke-width: 2;
}

.name { fill: var(--muted-foreground); }
.whereabouts { margin-top: 0.3rem; font-size: 0.8rem; text-align: center; overflow-wrap: anywhere; }

/* On a phone, it takes the screen's whole width. */
@media (width < 46rem) {
  .map { margin-inline: -1rem; padding-inline: 0; border-inline: 0; border-radius: 0; }
  header, figcaption, .whereabouts { padding-inline: 1rem; }
  .empty { margin-inline: 1rem; }
  .north, .scale-bar { margin-left: 1rem; }
  text { font-size: 11.5px; }
}

.arch { color: var(--fold); }
.trough { color: var(--trough); }
.in-doubt { color: var(--pencil); }
.gap { fill: currentColor; fill-opacity: 0.13; }
.hinge-line { fill: currentColor; stroke: currentColor; pointer-events: none; }
.arrows { stroke-width: 1.6; stroke-linejoin: round; }

figcaption {
  display: flex;
  flex-wrap: wrap;
  justify-content: center;
  gap: 0.25rem 1rem;
  color: var(--muted-foreground);
  font-size: 0.8rem;
}
