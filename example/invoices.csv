invoice,date,description,rate,net,tax
INV-1,2025-12-10,Shelving,20,1000.00,200.00
INV-1,2025-12-10,Child seats,5,400.00,20.00
INV-2,2026-01-20,Repairs,20,250.00,
INV-2,2026-01-20,Books,0,50.00,
