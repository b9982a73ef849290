Terms: windows of 72 hours, deductible 10,000,000.00, ceiling 50,000,000.00

Region: North Coast
Event    Opens                 Closes                Shocks            Loss      Recovered       Retained
1        2026-03-03T16:35:00Z  2026-03-06T16:35:00Z       2   45,500,000.00  35,500,000.00  10,000,000.00
2        2026-03-09T08:20:00Z  2026-03-12T08:20:00Z       2   81,000,000.00  50,000,000.00  31,000,000.00
Outside                                                   2    2,500,000.00           0.00   2,500,000.00
Total                                                     6  129,000,000.00  85,500,000.00  43,500,000.00

Left outside  Time                          Loss
line 2        2026-03-01T04:10:00Z    400,000.00
line 9        2026-03-20T06:00:00Z  2,100,000.00

Region: Lake District
Event    Opens                 Closes                Shocks           Loss     Recovered       Retained
1        2026-03-04T21:30:00Z  2026-03-07T21:30:00Z       2  13,250,000.50  3,250,000.50  10,000,000.00
Outside                                                   0           0.00          0.00           0.00
Total                                                     2  13,250,000.50  3,250,000.50  10,000,000.00

Total loss                                142,250,000.50
Recovered                                  88,750,000.50
Retained                                   53,500,000.00
Recovered by starting at the first shock   79,150,000.50
Gained by placing the windows               9,600,000.00
