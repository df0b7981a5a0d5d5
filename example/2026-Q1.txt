Cash-basis sales tax, 2026-01-01 to 2026-03-31

Rate   Taxable sales  Tax due
20%           558.64   111.73
5%            123.46     6.17
0%             50.00     0.00
Total         732.10   117.90

Flags
OVERPAYMENT: payment P-2 on 2026-02-02 exceeds invoice INV-2's balance by 10.00, which isn't a taxable sale.

Payments and refunds
Date        Entry        Invoice  Received  Rate  Taxable sales  Tax due  Overpaid
2026-01-15  payment P-1  INV-1      500.00   20%         308.64    61.73
2026-01-15  payment P-1  INV-1                5%         123.46     6.17
2026-02-02  payment P-2  INV-2      360.00   20%         250.00    50.00
2026-02-02  payment P-2  INV-2                0%          50.00     0.00
2026-02-02  payment P-2  INV-2                                               10.00

Credit notes
Date        Entry        Invoice  Credited  Rate  Sales canceled  Tax canceled  Held
2026-03-01  credit CN-1  INV-1      100.00   20%           61.73         12.34
2026-03-01  credit CN-1  INV-1                5%           24.70          1.23

Tax by invoice, at 2026-03-31
Invoice  Charged  Due earlier  Due now  Canceled  Not yet due  Status
INV-1     220.00         0.00    67.90     13.57       138.53  1,020.00 unpaid
INV-2      50.00         0.00    50.00      0.00         0.00  settled, 10.00 overpaid
Total     270.00         0.00   117.90     13.57       138.53
