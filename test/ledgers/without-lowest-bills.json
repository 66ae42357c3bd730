{"district":{"name":"Riverside Downtown District","base_year":2023,"last_year":2043,"capture":{"City":100.0000,"County":50.0000},"losses":"offset","partial_payments":"pro_rata","admin_fee":2.0000,"surplus":"kept"},"parcels":{"bases":{"10-100":400000.00,"10-201":100000.00,"10-202":50000.00,"10-500":250000.00},"total":800000.00},"agreements":[{"terms":{"id":"mill-lofts","developer":"Mill Street LLC","priority":1,"lifetime_cap":70000.00,"annual_cap":30000.00},"claimed":85000.00,"paid":63266.67,"references":["ML-1"]},{"terms":{"id":"garage","developer":"Park Co","priority":2,"lifetime_cap":100000.00},"claimed":75000.00,"paid":25020.85,"references":["G-1","G-2"]},{"terms":{"id":"facades","developer":"Main Street Guild","priority":2,"lifetime_cap":20000.00},"claimed":20000.00,"paid":7197.15,"references":["F-1"]}],"released":0.00,"rolls":[{"formula":{"mills":40.000000000000,"losses":"offset","partial_payments":"pro_rata"},"captured_mills":20.000000000000,"accounts":{"10-100":{"base":400000.00,"assessed":2400000.00,"paid":76000.00},"10-200":{"base":150000.00,"assessed":650000.00,"paid":26000.00},"10-300":{"base":50000.00,"assessed":50000.00,"paid":2000.00},"10-400":{"base":200000.00,"assessed":300000.00,"paid":7000.00}},"growth_tax":85666.66},{"formula":{"mills":42.000000000000,"losses":"offset","partial_payments":"pro_rata"},"captured_mills":21.000000000000,"accounts":{"10-100":{"base":400000.00,"assessed":2000000.00,"paid":84000.00},"10-201":{"base":100000.00,"assessed":600000.00,"paid":25200.00},"10-202":{"base":50000.00,"assessed":250000.00,"paid":0.00},"10-500":{"base":250000.00,"assessed":750000.00,"paid":31500.00}},"growth_tax":109200.00},{"formula":{"mills":0.000000000000,"losses":"offset","partial_payments":"pro_rata"},"captured_mills":0.000000000000,"accounts":{"10-100":{"base":400000.00,"assessed":2000000.00,"paid":0.00},"10-201":{"base":100000.00,"assessed":600000.00,"paid":0.00},"10-202":{"base":50000.00,"assessed":250000.00,"paid":0.00},"10-500":{"base":250000.00,"assessed":750000.00,"paid":0.00}},"growth_tax":0.00}],"statements":["Riverside Downtown District\nStatement for 2024\n\nFUND\n                                 This year     To date\nBrought forward                       0.00\n  Tax growth in 2024             44,500.00\n  Collections for closed years        0.00\n  Appeals of closed years             0.00\nRevenue                          44,500.00   44,500.00\nAdministration fee                 -890.00     -890.00\nPaid to agreements              -43,610.00  -43,610.00\nReleased to taxing bodies             0.00        0.00\nCarried forward                       0.00        0.00\n\nAGREEMENTS\nAgreement   Developer          Priority         Cap   Paid now  Paid to date     Unpaid   Over cap\nmill-lofts  Mill Street LLC           1   70,000.00  30,000.00     30,000.00  40,000.00  15,000.00\ngarage      Park Co                   2  100,000.00  10,207.50     10,207.50  49,792.50       0.00\nfacades     Main Street Guild         2   20,000.00   3,402.50      3,402.50  16,597.50       0.00\n\nNEW CLAIMS\nAgreement   Reference     Amount\nmill-lofts  ML-1       85,000.00\ngarage      G-1        60,000.00\nfacades     F-1        20,000.00\n\nLEVIES\nLevy     Mills  Captured\nCity        15        15\nCounty      10         5\nSchools     15         0\nTotal       40        20\n\nTAX BY PARCEL\nParcel        Base      Assessed      Billed   Collected  Overpaid  On growth\n10-100  400,000.00  2,400,000.00   96,000.00   96,000.00      0.00  80,000.00\n10-200  150,000.00    650,000.00   26,000.00   13,000.00      0.00  10,000.00\n10-300   50,000.00     50,000.00    2,000.00    2,000.00      0.00       0.00\n10-400  200,000.00    175,000.00    7,000.00    7,000.00      0.00  -1,000.00\nTotal   800,000.00  3,275,000.00  131,000.00  118,000.00      0.00  89,000.00\n","Riverside Downtown District\nStatement for 2025\n\nFUND\n                                 This year     To date\nBrought forward                       0.00\n  Tax growth in 2025             54,600.00\n  Collections for closed years    5,000.00\n  Appeals of closed years       -10,000.00\nRevenue                          49,600.00   94,100.00\nAdministration fee                 -992.00   -1,882.00\nPaid to agreements              -48,608.00  -92,218.00\nReleased to taxing bodies             0.00        0.00\nCarried forward                       0.00        0.00\n\nAGREEMENTS\nAgreement   Developer          Priority         Cap   Paid now  Paid to date     Unpaid   Over cap\nmill-lofts  Mill Street LLC           1   70,000.00  30,000.00     60,000.00  10,000.00  15,000.00\ngarage      Park Co                   2  100,000.00  14,813.35     25,020.85  49,979.15       0.00\nfacades     Main Street Guild         2   20,000.00   3,794.65      7,197.15  12,802.85       0.00\n\nNEW CLAIMS\nAgreement  Reference     Amount\ngarage     G-2        15,000.00\n\nADJUSTMENTS FOR CLOSED YEARS\nTax year  Parcel  Cause                                                            Revenue\n2024      10-200  late payment of 13,000.00                                       5,000.00\n2024      10-100  appeal from 2,400,000.00 to 1,900,000.00, 20,000.00 refunded  -10,000.00\n\nPARCEL CHANGES\nChange  Action   Parcel         Base\nplat-7  retired  10-200  -150,000.00\nplat-7  created  10-201   100,000.00\nplat-7  created  10-202    50,000.00\nplat-8  retired  10-300   -50,000.00\nplat-8  retired  10-400  -200,000.00\nplat-8  created  10-500   250,000.00\n\nLEVIES\nLevy     Mills  Captured\nCity        16        16\nCounty      10         5\nSchools     16         0\nTotal       42        21\n\nTAX BY PARCEL\nParcel        Base      Assessed      Billed   Collected  Overpaid   On growth\n10-100  400,000.00  2,000,000.00   84,000.00   84,000.00      0.00   67,200.00\n10-201  100,000.00    600,000.00   25,200.00   25,200.00      0.00   21,000.00\n10-202   50,000.00    250,000.00   10,500.00        0.00      0.00        0.00\n10-500  250,000.00    750,000.00   31,500.00   31,500.00      0.00   21,000.00\nTotal   800,000.00  3,600,000.00  151,200.00  140,700.00      0.00  109,200.00\n","Riverside Downtown District\nStatement for 2026\n\nFUND\n                                This year     To date\nBrought forward                      0.00\n  Tax growth in 2026                 0.00\n  Collections for closed years       0.00\n  Appeals of closed years        3,333.33\nRevenue                          3,333.33   97,433.33\nAdministration fee                 -66.66   -1,948.66\nPaid to agreements              -3,266.67  -95,484.67\nReleased to taxing bodies            0.00        0.00\nCarried forward                      0.00        0.00\n\nAGREEMENTS\nAgreement   Developer          Priority         Cap  Paid now  Paid to date     Unpaid   Over cap\nmill-lofts  Mill Street LLC           1   70,000.00  3,266.67     63,266.67   6,733.33  15,000.00\ngarage      Park Co                   2  100,000.00      0.00     25,020.85  49,979.15       0.00\nfacades     Main Street Guild         2   20,000.00      0.00      7,197.15  12,802.85       0.00\n\nADJUSTMENTS FOR CLOSED YEARS\nTax year  Parcel  Cause                                                     Revenue\n2024      10-100  appeal from 1,900,000.00 to 2,400,000.00, 0.00 refunded  1,666.66\n2024      10-400  appeal from 175,000.00 to 300,000.00, 0.00 refunded      1,666.67\n\nLEVIES\nLevy    Mills  Captured\nCity        0         0\nCounty      0         0\nTotal       0         0\n\nTAX BY PARCEL\nParcel        Base      Assessed  Billed  Collected  Overpaid  On growth\n10-100  400,000.00  2,000,000.00    0.00       0.00      0.00       0.00\n10-201  100,000.00    600,000.00    0.00       0.00      0.00       0.00\n10-202   50,000.00    250,000.00    0.00       0.00      0.00       0.00\n10-500  250,000.00    750,000.00    0.00       0.00      0.00       0.00\nTotal   800,000.00  3,600,000.00    0.00       0.00      0.00       0.00\n"]}