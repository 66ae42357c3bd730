Foundry District
Statement for 2026

FUND
                                This year     To date
Brought forward                      0.00
  Tax growth in 2026                 0.00
  Collections for closed years   1,766.66
  Appeals of closed years        2,000.00
Revenue                          3,766.66   33,966.66
Administration fee                   0.00        0.00
Paid to agreements              -3,766.66  -33,966.66
Released to taxing bodies            0.00        0.00
Carried forward                      0.00        0.00

AGREEMENTS
Agreement  Developer        Priority        Cap  Paid now  Paid to date     Unpaid  Over cap
lofts      Mill Street LLC         1  10,000.00      0.00     10,000.00       0.00      0.00
plaza      Plaza Co                2  20,000.00  1,009.12      6,327.74  13,672.26      0.00
garage     Park Co                 2  60,000.00  2,757.54     17,638.92  37,361.08      0.00

ADJUSTMENTS FOR CLOSED YEARS
Tax year  Parcel  Cause                                                 Revenue
2025      A       late payment of 8,000.01                             2,000.00
2025      C       late payment of 4,000.00                                 0.00
2025      D       late payment of 700.00                                   0.00
2024      B       payment of 50,000.00 reversed                            0.00
2024      A       payment of 8,000.00 reversed                             0.00
2025      D       payment of 700.00 reversed                               0.00
2024      D       payment of 600.00 reversed                            -233.34
2025      C       appeal from 500,000.00 to 600,000.00, 0.00 refunded  2,000.00

OVERPAID FOR CLOSED YEARS
Tax year  Parcel     Billed  Overpaid before  Overpaid now
2024      A        8,000.00         8,000.00          0.00
2024      B       10,000.00        54,000.00      4,000.00
2024      D       12,400.00           100.00          0.00
2025      A        8,000.00             0.00          0.01

PARCEL CHANGES
Change  Action   Parcel         Base
plat-1  retired  B       -100,000.00
plat-1  created  B1        50,000.00
plat-1  created  B2        50,000.00

LEVIES
Levy     Mills  Captured
City        20        20
Schools     20         0
Total       40        20

TAX BY PARCEL
Parcel        Base      Assessed     Billed  Collected  Overpaid  On growth
A       100,000.00    200,000.00   8,000.00       0.00      0.00       0.00
B1       50,000.00    150,000.00   6,000.00       0.00      0.00       0.00
B2       50,000.00    100,000.00   4,000.00       0.00      0.00       0.00
C       100,000.00    500,000.00  20,000.00       0.00      0.00       0.00
D       100,000.00    300,000.00  12,000.00       0.00      0.00       0.00
Total   400,000.00  1,250,000.00  50,000.00       0.00      0.00       0.00
