date,outcrop,dip,dip direction,note,easting,northing
2026-06-23,Gate,33,351,Limestone,5120,9410
2026-06-23,Gate,35,354,,,
2026-06-23,First Bench,38,12,,5185,9465
2026-06-23,Crusher,31,18,,5290,9425
2026-06-24,Second Bench,36,344,,5150,9540
2026-06-24,Second Bench,39,348,,,
2026-06-24,Sump,30,355,,5245,9520
2026-06-25,Haul Road,35,7,,5350,9505
2026-06-25,Haul Road,33,3,,,
2026-06-26,Top Face,40,358,Same beds as at the gate,5215,9615
2026-06-26,Spoil Cut,32,1,,5335,9595
