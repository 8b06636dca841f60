figure { margin: 0; }
.net { display: block; width: 100%; max-width: 34rem; margin-inline: auto; }

.paper { fill: var(--card); stroke: var(--foreground); stroke-width: 1.2; }
.ruling { fill: none; stroke: var(--ruling); stroke-width: 0.6; }
.tick { stroke: var(--foreground); }

text {
  fill: var(--muted-foreground);
  font-size: 10px;
  text-anchor: middle;
  dominant-baseline: central;
}

.cardinal { fill: var(--foreground); font: 600 15px var(--font-heading); }

.dot { fill: var(--pencil); fill-opacity: 0.85; stroke: var(--card); stroke-width: 0.7; }
.dot.fresh { fill: var(--fresh); fill-opacity: 1; stroke: var(--foreground); }
.net .dot { cursor: pointer; transition: opacity 0.2s, fill 0.4s; }
.faded { opacity: 0.2; }
.layer { fill: none; stroke: var(--pencil); stroke-width: 0.8; }
.ring { fill: none; stroke: var(--foreground); stroke-width: 1.2; pointer-events: none; }
.picked { margin: 0.3rem 0 0; font-size: 0.8rem; text-align: center; }

.pending {
  fill: var(--fresh);
  fill-opacity: 0.35;
  stroke: var(--foreground);
  stroke-dasharray: 2 3;
}

.stray { fill: none; stroke: var(--stray); stroke-width: 1.5; stroke-linejoin: round; }

/* These are drawn over the points, edged in the paper's color, so that no crowd can hide them. */
.answer, .own-axis, .pending, .stray, .halo, .arc { pointer-events: none; }
.halo { fill: none; stroke: var(--card); stroke-width: 4; stroke-linecap: round; }
.marker .halo { stroke-width: 6; }
.key .halo { display: none; }
.arc { fill: none; stroke: var(--fold); stroke-width: 2.2; stroke-linecap: round; }
.margin { fill: none; stroke: var(--kind); stroke-width: 1.3; stroke-dasharray: 4 3; }
.trail { fill: none; stroke: var(--kind); opacity: 0.7; }
.earlier { fill: var(--card); stroke: var(--kind); }
.axis { fill: var(--kind); stroke: var(--card); stroke-width: 3; paint-order: stroke; }
.frame { fill: var(--fresh); stroke: var(--foreground); stroke-width: 1.4; paint-order: stroke; }
.mean { stroke: var(--kind); stroke-width: 2.5; stroke-linecap: round; }

figcaption {
  display: flex;
  flex-wrap: wrap;
  justify-content: center;
  gap: 0.25rem 1rem;
  min-height: 1lh;
  color: var(--muted-foreground);
  font-size: 0.8rem;
}

.key { display: inline-flex; align-items: center; gap: 0.3rem; }
.key svg { width: 1rem; }
