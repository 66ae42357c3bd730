Riverside Downtown District
Statement for 2024

FUND
                                 This year     To date
Brought forward                       0.00
  Tax growth in 2024             44,500.00
  Collections for closed years        0.00
  Appeals of closed years             0.00
Revenue                          44,500.00   44,500.00
Administration fee                 -890.00     -890.00
Paid to agreements              -43,610.00  -43,610.00
Released to taxing bodies             0.00        0.00
Carried forward                       0.00        0.00

AGREEMENTS
Agreement   Developer          Priority         Cap   Paid now  Paid to date     Unpaid   Over cap
mill-lofts  Mill Street LLC           1   70,000.00  30,000.00     30,000.00  40,000.00  15,000.00
garage      Park Co                   2  100,000.00  10,207.50     10,207.50  49,792.50       0.00
facades     Main Street Guild         2   20,000.00   3,402.50      3,402.50  16,597.50       0.00

NEW CLAIMS
Agreement   Reference     Amount
mill-lofts  ML-1       85,000.00
garage      G-1        60,000.00
facades     F-1        20,000.00

LEVIES
Levy     Mills  Captured
City        15        15
County      10         5
Schools     15         0
Total       40        20

TAX BY PARCEL
Parcel        Base      Assessed      Billed   Collected  Overpaid  On growth
10-100  400,000.00  2,400,000.00   96,000.00   96,000.00      0.00  80,000.00
10-200  150,000.00    650,000.00   26,000.00   13,000.00      0.00  10,000.00
10-300   50,000.00     50,000.00    2,000.00    2,000.00      0.00       0.00
10-400  200,000.00    175,000.00    7,000.00    7,000.00      0.00  -1,000.00
Total   800,000.00  3,275,000.00  131,000.00  118,000.00      0.00  89,000.00
