Depot District
Statement for 2025

FUND
                                 This year      To date
Brought forward                       0.00
  Tax growth in 2025             60,000.00
  Collections for closed years        0.00
  Appeals of closed years             0.00
Revenue                          60,000.00   120,000.00
Administration fee                    0.00         0.00
Paid to agreements              -47,000.00  -107,000.00
Released to taxing bodies       -13,000.00   -13,000.00
Carried forward                       0.00         0.00

AGREEMENTS
Agreement  Developer        Priority         Cap   Paid now  Paid to date     Unpaid   Over cap
garage     Park Co                 1   30,000.00  10,000.00     30,000.00       0.00   2,000.00
kiosk      Quay Co                 1    3,000.00       0.00      3,000.00       0.00   2,000.00
lofts      Mill Street LLC         2  120,000.00  12,000.00     24,000.00  91,000.00       0.00
streets    Public Works            3   60,000.50  25,000.00     50,000.00  10,000.50  29,999.50

PROJECT AGREEMENTS
Agreement  Project  Share  Since  Earned to date  Paid to date      Room
kiosk      quay       100   2024       10,000.00      3,000.00  7,000.00
lofts      mill        80   2024       24,000.00     24,000.00      0.00

PROJECTS
Project  Tax growth  Closed years    To date
mill      15,000.00          0.00  30,000.00
quay       5,000.00          0.00  10,000.00

CAP AMENDMENTS
Agreement  Cap before     Cap now
streets    200,000.00   60,000.50
lofts      100,000.00  120,000.00
garage      20,000.00   30,000.00

NEW CLAIMS
Agreement  Reference     Amount
lofts      L-2        15,000.00

LEVIES
Levy     Mills  Captured
City        20        20
Schools     20         0
Total       40        20

TAX BY PARCEL
Parcel        Base      Assessed      Billed   Collected  Overpaid   On growth
G       100,000.00  2,100,000.00   84,000.00   84,000.00      0.00   80,000.00
K       100,000.00    350,000.00   14,000.00   14,000.00      0.00   10,000.00
L       100,000.00    850,000.00   34,000.00   34,000.00      0.00   30,000.00
Total   300,000.00  3,300,000.00  132,000.00  132,000.00      0.00  120,000.00

PROJECT PARCELS
Project  Parcel  On growth
mill     L       30,000.00
quay     K       10,000.00
