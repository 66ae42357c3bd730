Canal District
Statement for 2026

FUND
                                 This year      To date
Brought forward                       0.00
  Tax growth in 2026             64,000.00
  Collections for closed years        0.00
  Appeals of closed years       -12,000.00
Revenue                          52,000.00   126,800.01
Administration fee               -1,040.00    -2,536.00
Paid to agreements              -49,463.99  -122,768.00
Released to taxing bodies        -1,496.01    -1,496.01
Carried forward                       0.00         0.00

AGREEMENTS
Agreement  Developer        Priority         Cap   Paid now  Paid to date     Unpaid  Over cap
hotel      Inn Co                  1   50,000.00  43,904.00     44,688.00   5,312.00      0.00
kiosk      Quay Co                 1    3,000.00       0.00      3,000.00       0.00      0.00
lofts      Mill Street LLC         2  100,000.00       0.00     33,810.00  66,190.00      0.00
streets    Public Works            2  200,000.00       0.00     30,000.00       0.00      0.00
garage     Park Co                 3   20,000.00   1,500.94      3,430.00  16,570.00      0.00
pier       Quay Co                 3   20,000.00   4,059.05      7,840.00  12,160.00      0.00

PROJECT AGREEMENTS
Agreement  Project  Share  Since  Earned to date  Paid to date       Room
hotel      inn         80   2024       44,688.00     44,688.00       0.00
kiosk      quay       100   2024       11,760.00      3,000.00   8,760.00
lofts      mill        75   2024       29,400.00     33,810.00  -4,410.00
garage     mill      12.5   2025        3,430.00      3,430.00       0.00
pier       quay       100   2025        7,840.00      7,840.00       0.00

PROJECTS
Project  Tax growth  Closed years    To date
inn       56,000.00          0.00  57,000.01
mill       4,000.00    -10,000.00  40,000.00
quay       4,000.00          0.00  12,000.00

ADJUSTMENTS FOR CLOSED YEARS
Tax year  Parcel  Cause                                                          Revenue
2024      L       appeal from 1,100,000.00 to 600,000.00, 20,000.00 refunded  -10,000.00
2025      G       appeal from 600,000.00 to 500,000.00, 4,000.00 refunded      -2,000.00

LEVIES
Levy     Mills  Captured
City        20        20
Schools     20         0
Total       40        20

TAX BY PARCEL
Parcel        Base      Assessed      Billed   Collected  Overpaid   On growth
G       100,000.00  2,600,000.00  104,000.00  104,000.00      0.00  100,000.00
H       100,000.00    400,000.00   16,000.00   16,000.00      0.00   12,000.00
L1       75,000.00    150,000.00    6,000.00    6,000.00      0.00    3,000.00
L2       25,000.00     50,000.00    2,000.00    2,000.00      0.00    1,000.00
M       100,000.00    200,000.00    8,000.00    8,000.00      0.00    4,000.00
N       100,000.00    300,000.00   12,000.00   12,000.00      0.00    8,000.00
Total   500,000.00  3,700,000.00  148,000.00  148,000.00      0.00  128,000.00

PROJECT PARCELS
Project  Parcel   On growth
inn      G       100,000.00
inn      H        12,000.00
mill     L1        3,000.00
mill     L2        1,000.00
mill     M         4,000.00
quay     N         8,000.00
