Foundry District
Statement for 2025

FUND
                                 This year     To date
Brought forward                       0.00
  Tax growth in 2025             15,000.00
  Collections for closed years    1,800.00
  Appeals of closed years        -1,800.00
Revenue                          15,000.00   30,200.00
Administration fee                    0.00        0.00
Paid to agreements              -15,000.00  -30,200.00
Released to taxing bodies             0.00        0.00
Carried forward                       0.00        0.00

AGREEMENTS
Agreement  Developer        Priority        Cap   Paid now  Paid to date     Unpaid  Over cap
lofts      Mill Street LLC         1  10,000.00       0.00     10,000.00       0.00      0.00
plaza      Plaza Co                2  20,000.00   4,018.62      5,318.62  14,681.38      0.00
garage     Park Co                 2  60,000.00  10,981.38     14,881.38  40,118.62      0.00

NEW CLAIMS
Agreement  Reference     Amount
garage     G-2        -5,000.00

ADJUSTMENTS FOR CLOSED YEARS
Tax year  Parcel  Cause                                                      Revenue
2024      B       late payment of 60,000.00                                 1,800.00
2024      A       late payment of 8,000.00                                      0.00
2024      C       appeal from 500,000.00 to 400,000.00, 4,000.00 refunded  -2,000.00
2024      D       appeal from 300,000.00 to 310,000.00, 0.00 refunded         200.00

OVERPAID FOR CLOSED YEARS
Tax year  Parcel     Billed  Overpaid before  Overpaid now
2024      A        8,000.00             0.00      8,000.00
2024      B       10,000.00             0.00     54,000.00
2024      D       12,400.00           500.00        100.00

LEVIES
Levy     Mills  Captured
City        20        20
Schools     20         0
Total       40        20

TAX BY PARCEL
Parcel        Base      Assessed     Billed  Collected  Overpaid  On growth
A       100,000.00    200,000.00   8,000.00       0.00      0.00       0.00
B       100,000.00    250,000.00  10,000.00  10,000.00      0.00   6,000.00
C       100,000.00    500,000.00  20,000.00  20,000.00      0.00  16,000.00
D       100,000.00    300,000.00  12,000.00  12,000.00      0.00   8,000.00
Total   400,000.00  1,250,000.00  50,000.00  42,000.00      0.00  30,000.00
