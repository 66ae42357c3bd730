Harbor District
Statement for 2024

FUND
                                This year    To date
Brought forward                      0.00
  Tax growth in 2024             7,750.00
  Collections for closed years       0.00
  Appeals of closed years            0.00
Revenue                          7,750.00   7,750.00
Administration fee                -193.75    -193.75
Paid to agreements              -5,000.00  -5,000.00
Released to taxing bodies            0.00       0.00
Carried forward                  2,556.25   2,556.25

AGREEMENTS
Agreement  Developer  Priority        Cap  Paid now  Paid to date  Unpaid  Over cap
pier       Pier Co           1  50,000.00  5,000.00      5,000.00    0.00      0.00

NEW CLAIMS
Agreement  Reference    Amount
pier       P-1        5,000.00

PARCEL CHANGES
Change  Action   Parcel         Base
split   retired  A       -100,000.00
split   created  A1        33,333.34
split   created  A2        33,333.33
split   created  A3        33,333.33

LEVIES
Levy     Mills  Captured
City        10        10
County      10         5
Schools     15         0
SCHOOLS      5         0
Total       40        15

TAX BY PARCEL
Parcel        Base      Assessed     Billed  Collected  Overpaid  On growth
A1       33,333.34    400,000.00  16,000.00  16,000.00      0.00  14,666.67
A2       33,333.33    300,000.00  12,000.00   1,000.00      0.00       0.00
A3       33,333.33     30,000.00   1,200.00   1,200.00      0.00       0.00
B       200,000.00    700,000.00  28,000.00  14,000.00      0.00   6,000.00
Total   300,000.00  1,430,000.00  57,200.00  32,200.00      0.00  20,666.67
