credit,date,invoice,amount
CN-1,2026-03-01,INV-1,100.00
CN-2,2026-04-15,INV-2,70.00
