Terms: windows of 72 hours, deductible 10.00, ceiling 50.00, 1 reinstatement, premium 3.33

Year  Shocks  Events    Loss  Recovered  Retained  Premium
3          3       3  205.00     100.00    105.00     3.33
7          1       0    0.01       0.00      0.01     0.00
9          1       1  200.00      50.00    150.00     3.33
12         2       1  120.00      50.00     70.00     3.33
15         1       0    0.00       0.00      0.00     0.00
20         1       1   22.50      12.50     10.00     0.83

Over 25 years    Loss  Recovered  Retained  Premium
Mean            21.90       8.50     13.40     0.43
1 in 10        200.00      50.00    105.00     3.33
1 in 25        205.00     100.00    150.00     3.33

Total loss                                547.51
Recovered                                 212.50
Retained                                  335.01
Recovered by starting at the first shock  212.50
Gained by placing the windows               0.00
Unpaid over the annual limit               35.00
Reinstatement premium                      10.82
