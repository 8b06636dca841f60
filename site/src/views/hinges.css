p { margin: 0; overflow-wrap: anywhere; }
strong { color: var(--kind); }
