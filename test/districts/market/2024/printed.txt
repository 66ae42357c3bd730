Market District
Statement for 2024

FUND
                                 This year     To date
Brought forward                       0.00
  Tax growth in 2024             20,000.00
  Collections for closed years        0.00
  Appeals of closed years             0.00
Revenue                          20,000.00   20,000.00
Administration fee                    0.00        0.00
Paid to agreements              -20,000.00  -20,000.00
Released to taxing bodies             0.00        0.00
Carried forward                       0.00        0.00

AGREEMENTS
Agreement  Developer     Priority         Cap   Paid now  Paid to date     Unpaid  Over cap
garage     Park Co              1   15,000.00  15,000.00     15,000.00       0.00      0.00
streets    Public Works         2  200,000.00   5,000.00      5,000.00  85,000.00      0.00

NEW CLAIMS
Agreement  Reference     Amount
garage     G-1        15,000.00
streets    g-1        90,000.00

LEVIES
Levy   Mills  Captured
City      10        10
Total     10        10

TAX BY PARCEL
Parcel        Base      Assessed     Billed  Collected  Overpaid  On growth
A       100,000.00  1,100,000.00  11,000.00  11,000.00      0.00  10,000.00
B       100,000.00  1,100,000.00  11,000.00  11,000.00      0.00  10,000.00
Total   200,000.00  2,200,000.00  22,000.00  22,000.00      0.00  20,000.00
