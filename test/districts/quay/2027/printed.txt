Canal District
Statement for 2027

FUND
                                 This year      To date
Brought forward                       0.00
  Tax growth in 2027             68,000.00
  Collections for closed years        0.00
  Appeals of closed years        -1,000.00
Revenue                          67,000.00   193,800.01
Administration fee               -1,340.00    -3,876.00
Paid to agreements              -11,192.00  -133,960.00
Released to taxing bodies       -54,468.00   -55,964.01
Carried forward                       0.00         0.00

AGREEMENTS
Agreement  Developer        Priority         Cap  Paid now  Paid to date     Unpaid  Over cap
hotel      Inn Co                  1   50,000.00  5,312.00     50,000.00       0.00      0.00
kiosk      Quay Co                 1    3,000.00      0.00      3,000.00       0.00      0.00
lofts      Mill Street LLC         2  100,000.00  4,410.00     38,220.00  61,780.00      0.00
streets    Public Works            2  200,000.00      0.00     30,000.00       0.00      0.00
garage     Park Co                 3   20,000.00  1,470.00      4,900.00  15,100.00      0.00
pier       Quay Co                 3   20,000.00      0.00      7,840.00  12,160.00      0.00

PROJECT AGREEMENTS
Agreement  Project  Share  Since  Earned to date  Paid to date       Room
hotel      inn         80   2024       88,592.00     50,000.00  38,592.00
kiosk      quay       100   2024       10,780.00      3,000.00   7,780.00
lofts      mill        75   2024       38,220.00     38,220.00       0.00
garage     mill      12.5   2025        4,900.00      4,900.00       0.00
pier       quay       100   2025        6,860.00      7,840.00    -980.00

PROJECTS
Project  Tax growth  Closed years     To date
inn       56,000.00          0.00  113,000.01
mill      12,000.00          0.00   52,000.00
quay           0.00     -1,000.00   11,000.00

ADJUSTMENTS FOR CLOSED YEARS
Tax year  Parcel  Cause                                                      Revenue
2026      N       appeal from 300,000.00 to 250,000.00, 2,000.00 refunded  -1,000.00

PARCEL CHANGES
Change  Action   Parcel         Base
plat-2  retired  M       -100,000.00
plat-2  retired  N       -100,000.00
plat-2  created  X        200,000.00

LEVIES
Levy     Mills  Captured
City        20        20
Schools     20         0
Total       40        20

TAX BY PARCEL
Parcel        Base      Assessed      Billed   Collected  Overpaid   On growth
G       100,000.00  2,600,000.00  104,000.00  104,000.00      0.00  100,000.00
H       100,000.00    400,000.00   16,000.00   16,000.00      0.00   12,000.00
L1       75,000.00    300,000.00   12,000.00   12,000.00      0.00    9,000.00
L2       25,000.00    100,000.00    4,000.00    4,000.00      0.00    3,000.00
X       200,000.00    500,000.00   20,000.00   20,000.00      0.00   12,000.00
Total   500,000.00  3,900,000.00  156,000.00  156,000.00      0.00  136,000.00

PROJECT PARCELS
Project  Parcel   On growth
inn      G       100,000.00
inn      H        12,000.00
mill     L1        9,000.00
mill     L2        3,000.00
mill     X        12,000.00
