Foundry District
Statement for 2024

FUND
                                 This year     To date
Brought forward                       0.00
  Tax growth in 2024             15,200.00
  Collections for closed years        0.00
  Appeals of closed years             0.00
Revenue                          15,200.00   15,200.00
Administration fee                    0.00        0.00
Paid to agreements              -15,200.00  -15,200.00
Released to taxing bodies             0.00        0.00
Carried forward                       0.00        0.00

AGREEMENTS
Agreement  Developer        Priority        Cap   Paid now  Paid to date     Unpaid  Over cap
lofts      Mill Street LLC         1  10,000.00  10,000.00     10,000.00       0.00      0.00
plaza      Plaza Co                2  20,000.00   1,300.00      1,300.00  18,700.00      0.00
garage     Park Co                 2  60,000.00   3,900.00      3,900.00  56,100.00      0.00

NEW CLAIMS
Agreement  Reference     Amount
plaza      P-1        20,000.00
lofts      L-1        10,000.00
garage     G-1        60,000.00

LEVIES
Levy     Mills  Captured
City        20        20
Schools     20         0
Total       40        20

TAX BY PARCEL
Parcel        Base      Assessed     Billed  Collected  Overpaid  On growth
A       100,000.00    200,000.00   8,000.00   8,000.00      0.00   4,000.00
B       100,000.00    250,000.00  10,000.00   4,000.00      0.00   2,400.00
C       100,000.00    500,000.00  20,000.00  20,000.00  1,000.00  16,000.00
D       100,000.00    300,000.00  12,000.00  12,000.00    500.00   8,000.00
Total   400,000.00  1,250,000.00  50,000.00  44,000.00  1,500.00  30,400.00
