date,outcrop,dip,dip direction,note
2026-06-23,Gate,33,351,Limestone
2026-06-23,Gate,35,354,
2026-06-23,First Bench,38,12,
2026-06-23,Crusher,31,18,
2026-06-24,Second Bench,36,344,
2026-06-24,Second Bench,39,348,
2026-06-24,Sump,30,355,
2026-06-25,Haul Road,35,7,
2026-06-25,Haul Road,33,3,
2026-06-26,Top Face,40,358,Same beds as at the gate
2026-06-26,Spoil Cut,32,1,
