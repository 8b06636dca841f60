.finding { display: flex; flex-direction: column; gap: 0.6rem; }
hgroup, h2, p, dl, dd { margin: 0; }
h2 { font-size: 1.7rem; }

dl { display: block; }
dt { color: var(--muted-foreground); font-size: 0.8rem; }
dd { color: var(--kind); font: 600 2.3rem/1.15 var(--font-heading); white-space: nowrap; }
dd small { color: var(--muted-foreground); font-size: 1.15rem; font-weight: 400; }

.strays { overflow-wrap: anywhere; }

.standing {
  --tone: var(--pencil);
  padding: 0.55rem 0.8rem;
  border-radius: var(--radius);
  background: color-mix(in srgb, var(--tone) 10%, transparent);
}

.standing.settled { --tone: var(--success); }
.standing.upset { --tone: var(--warning); }
.standing strong { margin-right: 0.4rem; color: var(--tone); }
.standing p { font-size: 0.82rem; }

.pip {
  display: inline-block;
  width: 9px;
  height: 9px;
  margin-left: 3px;
  border: 1px solid var(--tone);
  border-radius: 50%;
}

.pip.done { background: var(--tone); }
