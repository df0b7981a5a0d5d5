payment,date,invoice,amount
P-1,2026-01-15,INV-1,500.00
P-2,2026-02-02,INV-2,360.00
P-3,2026-04-08,INV-1,1020.00
R-1,2026-04-20,INV-2,-80.00
