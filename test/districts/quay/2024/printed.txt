Canal District
Statement for 2024

FUND
                                 This year     To date
Brought forward                       0.00
  Tax growth in 2024             33,800.00
  Collections for closed years        0.00
  Appeals of closed years             0.00
Revenue                          33,800.00   33,800.00
Administration fee                 -676.00     -676.00
Paid to agreements              -33,124.00  -33,124.00
Released to taxing bodies             0.00        0.00
Carried forward                       0.00        0.00

AGREEMENTS
Agreement  Developer        Priority         Cap   Paid now  Paid to date     Unpaid  Over cap
hotel      Inn Co                  1   50,000.00       0.00          0.00  50,000.00      0.00
kiosk      Quay Co                 1    3,000.00   3,000.00      3,000.00       0.00      0.00
lofts      Mill Street LLC         2  100,000.00   9,906.55      9,906.55  90,093.45      0.00
streets    Public Works            2  200,000.00  20,217.45     20,217.45   9,782.55      0.00

PROJECT AGREEMENTS
Agreement  Project  Share  Since  Earned to date  Paid to date      Room
hotel      inn         80   2024            0.00          0.00      0.00
kiosk      quay       100   2024        3,920.00      3,000.00    920.00
lofts      mill        75   2024       14,700.00      9,906.55  4,793.45

PROJECTS
Project  Tax growth  Closed years    To date
inn            0.00          0.00       0.00
mill      20,000.00          0.00  20,000.00
quay       4,000.00          0.00   4,000.00

NEW CLAIMS
Agreement  Reference      Amount
hotel      H-1         50,000.00
lofts      L-1        100,000.00
streets    S-1         30,000.00
kiosk      K-1          3,000.00

LEVIES
Levy     Mills  Captured
City        20        20
Schools     20         0
Total       40        20

TAX BY PARCEL
Parcel        Base      Assessed     Billed  Collected  Overpaid  On growth
G       100,000.00    600,000.00  24,000.00  24,000.00      0.00  20,000.00
H       100,000.00     90,000.00   3,600.00   3,600.00      0.00    -400.00
L       100,000.00  1,100,000.00  44,000.00  44,000.00      0.00  40,000.00
M       100,000.00    200,000.00   8,000.00       0.00      0.00       0.00
N       100,000.00    300,000.00  12,000.00  12,000.00      0.00   8,000.00
Total   500,000.00  2,290,000.00  91,600.00  83,600.00      0.00  67,600.00

PROJECT PARCELS
Project  Parcel  On growth
inn      H         -400.00
mill     L       40,000.00
mill     M            0.00
quay     N        8,000.00
