PREVIEW: nothing has been saved

Foundry District
Statement for 2027

FUND
                                This year     To date
Brought forward                      0.00
  Tax growth in 2027                 0.00
  Collections for closed years   2,000.00
  Appeals of closed years       -1,000.00
Revenue                          1,000.00   34,966.66
Administration fee                   0.00        0.00
Paid to agreements              -1,000.00  -34,966.66
Released to taxing bodies            0.00        0.00
Carried forward                      0.00        0.00

AGREEMENTS
Agreement  Developer        Priority        Cap  Paid now  Paid to date     Unpaid  Over cap
lofts      Mill Street LLC         1  10,000.00      0.00     10,000.00       0.00      0.00
plaza      Plaza Co                2  20,000.00    267.91      6,595.65  13,404.35      0.00
garage     Park Co                 2  60,000.00    732.09     18,371.01  36,628.99      0.00

ADJUSTMENTS FOR CLOSED YEARS
Tax year  Parcel  Cause                                                      Revenue
2026      A       late payment of 8,000.00                                  2,000.00
2024      B       appeal from 250,000.00 to 200,000.00, 2,000.00 refunded  -1,000.00

LEVIES
Levy     Mills  Captured
City        20        20
Schools     20         0
Total       40        20

TAX BY PARCEL
Parcel        Base      Assessed     Billed  Collected  Overpaid  On growth
A       100,000.00    200,000.00   8,000.00       0.00      0.00       0.00
B1       50,000.00    150,000.00   6,000.00       0.00      0.00       0.00
B2       50,000.00    100,000.00   4,000.00       0.00      0.00       0.00
C       100,000.00    500,000.00  20,000.00       0.00      0.00       0.00
D       100,000.00    300,000.00  12,000.00       0.00      0.00       0.00
Total   400,000.00  1,250,000.00  50,000.00       0.00      0.00       0.00
