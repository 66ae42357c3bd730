Harbor District
Statement for 2025

FUND
                                 This year     To date
Brought forward                   2,556.25
  Tax growth in 2025                  0.00
  Collections for closed years    9,250.00
  Appeals of closed years             0.00
Revenue                           9,250.00   17,000.00
Administration fee                 -231.25     -425.00
Paid to agreements              -11,575.00  -16,575.00
Released to taxing bodies             0.00        0.00
Carried forward                       0.00        0.00

AGREEMENTS
Agreement  Developer  Priority        Cap   Paid now  Paid to date    Unpaid  Over cap
pier       Pier Co           1  50,000.00  11,575.00     16,575.00  8,425.00      0.00

NEW CLAIMS
Agreement  Reference     Amount
pier       P-2        20,000.00

ADJUSTMENTS FOR CLOSED YEARS
Tax year  Parcel  Cause                       Revenue
2024      A2      late payment of 11,000.00  4,000.00
2024      B       late payment of 14,000.00  5,250.00

PARCEL CHANGES
Change  Action   Parcel        Base
merger  retired  A2      -33,333.33
merger  retired  A3      -33,333.33
merger  created  C        66,666.66

LEVIES
Levy     Mills  Captured
City        10         0
County      10         0
Schools     20         0
Total       40         0

TAX BY PARCEL
Parcel        Base      Assessed     Billed  Collected  Overpaid  On growth
A1       33,333.34    400,000.00  16,000.00  16,000.00      0.00  14,666.67
B       200,000.00    700,000.00  28,000.00  28,000.00      0.00  20,000.00
C        66,666.66    330,000.00  13,200.00  13,200.00      0.00  10,533.33
Total   300,000.00  1,430,000.00  57,200.00  57,200.00      0.00  45,200.00
