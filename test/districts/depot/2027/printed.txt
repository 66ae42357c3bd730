Depot District
Statement for 2027

FUND
                                This year     To date
Brought forward                 -1,000.00
  Tax growth in 2027                 0.00
  Collections for closed years   4,000.00
  Appeals of closed years            0.00
Revenue                          4,000.00   15,000.00
Administration fee                   0.00        0.00
Paid to agreements              -3,000.00  -15,000.00
Released to taxing bodies            0.00        0.00
Carried forward                      0.00        0.00

AGREEMENTS
Agreement  Developer        Priority         Cap  Paid now  Paid to date     Unpaid  Over cap
lofts      Mill Street LLC         1  100,000.00  3,000.00     15,000.00  85,000.00      0.00

ADJUSTMENTS FOR CLOSED YEARS
Tax year  Parcel  Cause                            Revenue
2024      A       late payment of 4,000.00        2,000.00
2024      B       late payment of 7,000.00        3,500.00
2024      D       late payment of 6,000.00        3,000.00
2024      C       payment of 11,000.00 reversed  -4,500.00

LEVIES
Levy     Mills  Captured
City        20        20
Schools     20         0
Total       40        20

TAX BY PARCEL
Parcel        Base      Assessed     Billed  Collected  Overpaid  On growth
A       100,000.00    200,000.00   8,000.00       0.00      0.00       0.00
B       200,000.00    100,000.00   4,000.00       0.00      0.00  -4,000.00
C       100,000.00    500,000.00  20,000.00       0.00      0.00       0.00
D       100,000.00    300,000.00  12,000.00       0.00      0.00       0.00
Total   500,000.00  1,100,000.00  44,000.00       0.00      0.00  -4,000.00
