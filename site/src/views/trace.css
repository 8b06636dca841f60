.trace { min-width: 0; padding: 0.9rem 1.1rem; }

header {
  display: flex;
  flex-wrap: wrap;
  align-items: baseline;
  gap: 0 1rem;
  margin-bottom: 0.4rem;
}

h2, p { margin: 0; }

/* A reversed row starts scrolled to its end, where the latest night is. */
.scroller { display: flex; flex-direction: row-reverse; overflow-x: auto; }
.days { display: flex; flex: 1 0 auto; font-size: 0.78rem; }

.headings, .day {
  display: grid;
  grid-template: 24px 22px 52px 52px 46px 76px 26px / 100%;
  align-items: center;
  gap: 0;
}

.headings {
  position: sticky;
  left: 0;
  z-index: 1;
  width: 5.8rem;
  background: var(--card);
  color: var(--muted-foreground);
}

.day {
  flex: 1 0 auto;
  width: var(--column);
  max-width: 11rem;
  height: auto;
  padding: 0;
  border-radius: 6px;
  background: none;
  font-size: inherit;
  text-align: center;
  white-space: normal;
}

.day:hover { background: color-mix(in srgb, var(--fresh) 9%, transparent); }
.day[aria-pressed="true"] { background: color-mix(in srgb, var(--fresh) 20%, transparent); }
.day[aria-pressed="true"] .date { font-weight: 700; }
.day:focus-visible { outline-offset: -2px; }
.to-come > :not(.date), .day[aria-pressed="true"] line { opacity: 0.3; }

.ribbon {
  background: color-mix(in srgb, var(--kind) 14%, var(--card));
  color: var(--kind);
  font-weight: 600;
  line-height: 22px;
}

svg { width: 100%; height: 100%; overflow: visible; pointer-events: none; }
line { stroke: var(--kind); stroke-width: 2; }
circle { fill: var(--kind); }
text { fill: var(--foreground); text-anchor: middle; }

.movement {
  display: flex;
  grid-row: 5;
  flex-direction: column;
  align-items: center;
  justify-content: end;
  height: 100%;
  border-bottom: 1px solid var(--input);
  color: var(--muted-foreground);
}

.movement.upset { color: var(--warning); font-weight: 700; }
.bar { width: 1.4rem; border-radius: 2px 2px 0 0; background: var(--pencil); }
.upset .bar { background: var(--warning-mark); }

.alone { display: grid; grid-row: 6; place-items: center; line-height: 1.2; }

/* In a narrow column the axis takes two lines, and its tile keeps it apart from the next day's. */
.tile {
  position: relative;
  align-content: center;
  height: 56px;
  margin-inline: 1px;
  border: 1px solid var(--border);
  border-radius: 6px;
}

.off { color: var(--muted-foreground); white-space: nowrap; }
.far { border: 2px solid var(--warning); }
.far .off { color: var(--warning); font-weight: 700; }

.sign {
  position: absolute;
  bottom: -16px;
  display: grid;
  padding: 2px;
  border-radius: 50%;
  background: var(--warning);
  color: var(--card);
}

.ground { grid-row: 7; color: var(--muted-foreground); }

.no-fit {
  grid-row: 8;
  color: var(--warning);
  font-weight: 700;
  line-height: 1.2;
}

/* Beside the map, it has more height to spread over. */
@media (width >= 70rem) {
  .trace { margin-left: -0.75rem; }
  .headings, .day { grid-template-rows: 34px 30px 100px 100px 62px 76px 30px; }
  svg { height: 52px; }
}
