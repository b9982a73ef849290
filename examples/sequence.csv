time,region,magnitude,loss
2026-03-01T04:10:00Z,North Coast,4.9,400000
2026-03-03T16:35:00Z,North Coast,6.4,28000000
2026-03-04T12:05:00Z,North Coast,6.1,17500000
2026-03-04T21:30:00Z,Lake District,5.8,12000000
2026-03-05T02:45:00Z,Lake District,5.1,1250000.50
2026-03-09T08:20:00Z,North Coast,6.9,75000000
2026-03-11T23:50:00Z,North Coast,5.6,6000000
2026-03-20T06:00:00Z,North Coast,5.2,2100000
