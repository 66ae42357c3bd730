Canal District
Statement for 2025

FUND
                                 This year     To date
Brought forward                       0.00
  Tax growth in 2025             39,000.01
  Collections for closed years    2,000.00
  Appeals of closed years             0.00
Revenue                          41,000.01   74,800.01
Administration fee                 -820.00   -1,496.00
Paid to agreements              -40,180.01  -73,304.01
Released to taxing bodies             0.00        0.00
Carried forward                       0.00        0.00

AGREEMENTS
Agreement  Developer        Priority         Cap   Paid now  Paid to date     Unpaid  Over cap
hotel      Inn Co                  1   50,000.00     784.00        784.00  49,216.00      0.00
kiosk      Quay Co                 1    3,000.00       0.00      3,000.00       0.00      0.00
lofts      Mill Street LLC         2  100,000.00  23,903.45     33,810.00  66,190.00      0.00
streets    Public Works            2  200,000.00   9,782.55     30,000.00       0.00      0.00
garage     Park Co                 3   20,000.00   1,929.06      1,929.06  18,070.94      0.00
pier       Quay Co                 3   20,000.00   3,780.95      3,780.95  16,219.05      0.00

PROJECT AGREEMENTS
Agreement  Project  Share  Since  Earned to date  Paid to date      Room
hotel      inn         80   2024          784.00        784.00      0.00
kiosk      quay       100   2024        7,840.00      3,000.00  4,840.00
lofts      mill        75   2024       33,810.00     33,810.00      0.00
garage     mill      12.5   2025        2,940.00      1,929.06  1,010.94
pier       quay       100   2025        3,920.00      3,780.95    139.05

PROJECTS
Project  Tax growth  Closed years    To date
inn        1,000.01          0.00   1,000.01
mill      24,000.00      2,000.00  46,000.00
quay       4,000.00          0.00   8,000.00

NEW CLAIMS
Agreement  Reference     Amount
garage     G-1        20,000.00
pier       P-1        20,000.00

ADJUSTMENTS FOR CLOSED YEARS
Tax year  Parcel  Cause                      Revenue
2024      M       late payment of 8,000.00  2,000.00

PARCEL CHANGES
Change  Action   Parcel         Base
plat-1  retired  L       -100,000.00
plat-1  created  L1        75,000.00
plat-1  created  L2        25,000.00

LEVIES
Levy     Mills  Captured
City        20        20
Schools     20         0
Total       40        20

TAX BY PARCEL
Parcel        Base      Assessed     Billed  Collected  Overpaid  On growth
G       100,000.00    600,000.00  24,000.00  24,000.00      0.00  20,000.00
H       100,000.00    150,000.50   6,000.02   6,000.02      0.00   2,000.02
L1       75,000.00    800,000.00  32,000.00  32,000.00      0.00  29,000.00
L2       25,000.00    400,000.00  16,000.00  16,000.00      0.00  15,000.00
M       100,000.00    200,000.00   8,000.00   8,000.00      0.00   4,000.00
N       100,000.00    300,000.00  12,000.00  12,000.00      0.00   8,000.00
Total   500,000.00  2,450,000.50  98,000.02  98,000.02      0.00  78,000.02

PROJECT PARCELS
Project  Parcel  On growth
inn      H        2,000.02
mill     L1      29,000.00
mill     L2      15,000.00
mill     M        4,000.00
quay     N        8,000.00
