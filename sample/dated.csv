date,item,kind,quantity,amount,reference
2026-01-05,rice,delivery,10,20.00,D1
2026-01-20,rice,sale,70,,
2026-02-02,rice,sale,40,,
2026-02-03,rice,delivery,101,303.00,D2
2026-03-12,rice,freight,,10.10,D2
2026-03-20,rice,sale,3,,
