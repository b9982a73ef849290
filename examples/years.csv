year,time,region,loss
12,2026-03-01T00:00:00Z,North,60.00
12,2026-03-01T01:00:00Z,North,60.00
3,2026-03-01T00:00:00Z,North,45.00
3,2026-03-05T00:00:00Z,South,70.00
3,2026-03-10T00:00:00Z,north,90.00
7,2026-02-28T00:00:00Z,North,0.01
20,2026-03-01T00:00:00Z,South,22.50
9,2026-03-20T00:00:00Z,South,200.00
15,2026-03-03T00:00:00Z,North,0.00
