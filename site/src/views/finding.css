.finding { display: flex; flex-direction: column; gap: 0.6rem; }
hgroup, h2, p, dl, dd { margin: 0; }
h2 { font-size: 1.7rem; }

dl { display: block; }
dt { color: var(--muted-foreground); font-size: 0.8rem; }
dd { color: var(--kind); font: 600 2.3rem/1.15 var(--font-heading); white-space: nowrap; }
dd small { color: var(--muted-foreground); font-size: 1.15rem; font-weight: 400; }
