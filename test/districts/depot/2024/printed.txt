Depot District
Statement for 2024

FUND
                                 This year     To date
Brought forward                       0.00
  Tax growth in 2024             12,000.00
  Collections for closed years        0.00
  Appeals of closed years             0.00
Revenue                          12,000.00   12,000.00
Administration fee                    0.00        0.00
Paid to agreements              -12,000.00  -12,000.00
Released to taxing bodies             0.00        0.00
Carried forward                       0.00        0.00

AGREEMENTS
Agreement  Developer        Priority         Cap   Paid now  Paid to date     Unpaid  Over cap
lofts      Mill Street LLC         1  100,000.00  12,000.00     12,000.00  88,000.00      0.00

NEW CLAIMS
Agreement  Reference      Amount
lofts      L-1        100,000.00

LEVIES
Levy     Mills  Captured
City        20        20
Schools     20         0
Total       40        20

TAX BY PARCEL
Parcel        Base      Assessed     Billed  Collected  Overpaid  On growth
A       100,000.00    200,000.00   8,000.00   8,000.00      0.00   4,000.00
B       200,000.00    100,000.00   4,000.00   4,000.00      0.00  -4,000.00
C       100,000.00    500,000.00  20,000.00  20,000.00  1,000.00  16,000.00
D       100,000.00    300,000.00  12,000.00  12,000.00      0.00   8,000.00
Total   500,000.00  1,100,000.00  44,000.00  44,000.00  1,000.00  24,000.00
