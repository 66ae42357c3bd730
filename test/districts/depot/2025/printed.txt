Depot District
Statement for 2025

FUND
                                This year     To date
Brought forward                      0.00
  Tax growth in 2025                 0.00
  Collections for closed years       0.00
  Appeals of closed years       -2,500.00
Revenue                         -2,500.00    9,500.00
Administration fee                   0.00        0.00
Paid to agreements                   0.00  -12,000.00
Released to taxing bodies            0.00        0.00
Carried forward                 -2,500.00   -2,500.00

AGREEMENTS
Agreement  Developer        Priority         Cap  Paid now  Paid to date     Unpaid  Over cap
lofts      Mill Street LLC         1  100,000.00      0.00     12,000.00  88,000.00      0.00

ADJUSTMENTS FOR CLOSED YEARS
Tax year  Parcel  Cause                                                      Revenue
2024      A       appeal from 200,000.00 to 400,000.00, 0.00 refunded           0.00
2024      B       appeal from 100,000.00 to 300,000.00, 0.00 refunded           0.00
2024      C       appeal from 500,000.00 to 600,000.00, 0.00 refunded         500.00
2024      D       appeal from 300,000.00 to 150,000.00, 6,000.00 refunded  -3,000.00

OVERPAID FOR CLOSED YEARS
Tax year  Parcel     Billed  Overpaid before  Overpaid now
2024      C       24,000.00         1,000.00          0.00

LEVIES
Levy     Mills  Captured
City        20        20
Schools     20         0
Total       40        20

TAX BY PARCEL
Parcel        Base      Assessed     Billed  Collected  Overpaid  On growth
A       100,000.00    200,000.00   8,000.00       0.00      0.00       0.00
B       200,000.00    100,000.00   4,000.00       0.00      0.00  -4,000.00
C       100,000.00    500,000.00  20,000.00       0.00      0.00       0.00
D       100,000.00    300,000.00  12,000.00       0.00      0.00       0.00
Total   500,000.00  1,100,000.00  44,000.00       0.00      0.00  -4,000.00
