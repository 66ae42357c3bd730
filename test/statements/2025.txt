Riverside Downtown District
Statement for 2025

FUND
                                 This year     To date
Brought forward                       0.00
  Tax growth in 2025             54,600.00
  Collections for closed years    5,000.00
  Appeals of closed years       -10,000.00
Revenue                          49,600.00   94,100.00
Administration fee                 -992.00   -1,882.00
Paid to agreements              -48,608.00  -92,218.00
Released to taxing bodies             0.00        0.00
Carried forward                       0.00        0.00

AGREEMENTS
Agreement   Developer          Priority         Cap   Paid now  Paid to date     Unpaid   Over cap
mill-lofts  Mill Street LLC           1   70,000.00  30,000.00     60,000.00  10,000.00  15,000.00
garage      Park Co                   2  100,000.00  14,813.35     25,020.85  49,979.15       0.00
facades     Main Street Guild         2   20,000.00   3,794.65      7,197.15  12,802.85       0.00

NEW CLAIMS
Agreement  Reference     Amount
garage     G-2        15,000.00

ADJUSTMENTS FOR CLOSED YEARS
Tax year  Parcel  Cause                                                            Revenue
2024      10-200  late payment of 13,000.00                                       5,000.00
2024      10-100  appeal from 2,400,000.00 to 1,900,000.00, 20,000.00 refunded  -10,000.00

PARCEL CHANGES
Change  Action   Parcel         Base
plat-7  retired  10-200  -150,000.00
plat-7  created  10-201   100,000.00
plat-7  created  10-202    50,000.00
plat-8  retired  10-300   -50,000.00
plat-8  retired  10-400  -200,000.00
plat-8  created  10-500   250,000.00

LEVIES
Levy     Mills  Captured
City        16        16
County      10         5
Schools     16         0
Total       42        21

TAX BY PARCEL
Parcel        Base      Assessed      Billed   Collected  Overpaid   On growth
10-100  400,000.00  2,000,000.00   84,000.00   84,000.00      0.00   67,200.00
10-201  100,000.00    600,000.00   25,200.00   25,200.00      0.00   21,000.00
10-202   50,000.00    250,000.00   10,500.00        0.00      0.00        0.00
10-500  250,000.00    750,000.00   31,500.00   31,500.00      0.00   21,000.00
Total   800,000.00  3,600,000.00  151,200.00  140,700.00      0.00  109,200.00
