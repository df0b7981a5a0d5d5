Cash-basis sales tax, 2026-04-01 to 2026-06-30

Rate   Taxable sales  Tax due
20%           579.63   115.93
5%            251.84    12.60
0%            -10.00     0.00
Total         821.47   128.53

Flags
EXCESS CREDIT: credit CN-2 on 2026-04-15 exceeds invoice INV-2's balance by 70.00, which cancels no tax until it's refunded or transferred.

Payments and refunds
Date        Entry        Invoice  Received  Rate  Taxable sales  Tax due  Overpaid
2026-04-08  payment P-3  INV-1    1,020.00   20%         629.63   125.93
2026-04-08  payment P-3  INV-1                5%         251.84    12.60
2026-04-20  refund R-1   INV-2      -80.00   20%         -50.00   -10.00
2026-04-20  refund R-1   INV-2                0%         -10.00     0.00
2026-04-20  refund R-1   INV-2                                              -10.00

Credit notes
Date        Entry        Invoice  Credited  Rate  Sales canceled  Tax canceled    Held
2026-04-15  credit CN-2  INV-2       70.00                                       70.00
2026-04-20  refund R-1   INV-2               20%           50.00         10.00
2026-04-20  refund R-1   INV-2                0%           10.00          0.00
2026-04-20  refund R-1   INV-2                                                  -70.00

Tax by invoice, at 2026-06-30
Invoice  Charged  Due earlier  Due now  Canceled  Not yet due  Status
INV-1     220.00        67.90   138.53     13.57         0.00  settled
INV-2      50.00        50.00   -10.00     10.00         0.00  settled
Total     270.00       117.90   128.53     23.57         0.00
