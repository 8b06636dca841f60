@import "stet/look";

@palette { color: #b0472a; gray: warm }

:root {
  --font-heading: "Iowan Old Style", "Palatino Linotype", Palatino, Charter, "Liberation Serif", serif;
  --page: light-dark(#f8f3e8, #191613);
  --ruling: light-dark(#cfdcdd, #35403f);
  --pencil: light-dark(#3d4b54, #b9c6cd);
  --fresh: #f2b229;
  --fold: light-dark(#b0472a, #f0906f);
  --trough: light-dark(#3557a6, #93b1f5);
  --stray: light-dark(#b3198c, #f48ad6);
  --cluster: light-dark(#17727a, #62c4cb);
}

/* Each verdict has one color, wherever it's shown. */
.kind-fold { --kind: var(--fold); }
.kind-cluster { --kind: var(--cluster); }
.kind-too_few, .kind-scatter { --kind: var(--muted-foreground); }

html, body { background: var(--page); }
h2 { font-family: var(--font-heading); font-size: 1.3rem; }
.book { max-width: 86rem; margin-inline: auto; padding: 1rem clamp(1rem, 3vw, 2rem) 3rem; }

.masthead { display: flex; align-items: center; gap: 0.8rem; margin-bottom: 0.5rem; }
.masthead hgroup { flex: 1; }
.masthead h1 { margin: 0; font-size: 1.45rem; }
.masthead p { margin: 0; }

.eyebrow { color: var(--muted-foreground); font-size: 0.8rem; }

.area-bar { display: flex; align-items: center; gap: 0.5rem; }

.spread {
  margin-top: 1rem;
  display: grid;
  grid-template-columns: minmax(0, 1.15fr) minmax(0, 1fr) 19rem;
  gap: 1.25rem 2rem;
  align-items: start;
}

.trace { grid-column: 2 / -1; align-self: stretch; }
.ledger { grid-column: 1 / -1; }
.reckoning { display: flex; flex-direction: column; gap: 0.8rem; }

.night-bar { display: grid; grid-template-columns: 6rem 1fr; align-items: center; gap: 0.9rem; }
.night-bar p { display: flex; justify-content: space-between; margin: 0; font-size: 0.8rem; }
.night-bar .link { font-size: inherit; }
.night-bar input { display: block; width: 100%; height: 1.2rem; min-height: 0; }

.log-form { gap: 0.7rem; padding: 1rem 1.1rem; }
.log-form > .primary, .log-form .segmented { width: 100%; }
.log-form .segmented button { flex: auto; }
.log-form h2 { margin-bottom: 0; }
.log-form p { margin: 0; font-size: 0.8rem; }
.receipt { min-height: 1lh; overflow-wrap: anywhere; }
.example-note { padding-top: 0.7rem; border-top: 1px solid var(--border); }
.log-form .date-field p { margin-top: 0.3rem; font-weight: 600; }
.angles, .coordinates { display: grid; grid-template-columns: 1fr 1fr; gap: 0.7rem; }
.angles input, .coordinates input { width: 100%; min-width: 0; }

.ledger { padding: 0.4rem 1.1rem 1rem; }
.ledger [role="tabpanel"] { margin-top: 0.8rem; }
.row-actions { display: inline-flex; gap: 0.25rem; }
.row-actions button { margin-inline: 0; }

/* Where the table turns its rows into cards, a reading takes two lines, and its note goes below. */
@media (width <= 48rem) {
  .readings tbody tr:has(.row-actions) {
    display: grid;
    grid-template:
      "outcrop outcrop   outcrop actions"
      "dip     direction day     actions"
      "note    note      note    note" / auto auto minmax(0, 1fr) auto;
    align-items: center;
    gap: 0 0.3em;
  }

  .readings tr:has(.row-actions) td:not(.wide-only) {
    display: block;
    min-height: 0;
    margin: 0;
    padding: 0;
    font-size: 0.875rem;
  }

  .readings tr:has(.row-actions) td::before { content: none; }
  .readings td.reading-dip::after { content: " →"; }
  .readings td.reading-dip { grid-area: dip; }
  .readings td.reading-direction { grid-area: direction; width: 2.6em; }
  .readings tr:has(.row-actions) td.wrap:empty { display: none; }
  .readings td.wrap { grid-area: note; color: var(--muted-foreground); }
  .readings td:has(.row-actions) { grid-area: actions; }

  .readings td.reading-outcrop, .readings td.reading-day {
    overflow: hidden;
    text-overflow: ellipsis;
    white-space: nowrap;
  }

  .readings td.reading-outcrop { grid-area: outcrop; font-weight: 600; }
  .readings td.reading-day { grid-area: day; color: var(--muted-foreground); font-weight: 400; }
}

.guide h3 { margin: 0.6rem 0 0.2rem; }

@media (width < 70rem) {
  .spread { grid-template-columns: minmax(0, 1fr) minmax(0, 1fr); }
  .log-form { grid-column: 1 / -1; max-width: none; }
  .map, .trace { grid-column: 1 / -1; }
}

@media (46rem <= width < 70rem) {
  .log-form { display: grid; grid-template-columns: 1fr 1fr; align-items: start; column-gap: 2rem; }
  .log-form > .primary { grid-column: 1; }
  .example-note { grid-column: 1 / -1; }
}

@media (width < 46rem) {
  .spread { grid-template-columns: minmax(0, 1fr); }
  .masthead { gap: 0.4rem; }
  .masthead h1 { font-size: 1.15rem; }
  .masthead img { width: 2rem; height: 2rem; }
  .area-bar { gap: 0; }
}
