item,kind,quantity,amount,reference
rice,delivery,10,20.00,D1
salt,delivery,40,10.00,D1
oil,delivery,20,100.00,D2
rice,sale,70,,
rice,sale,40,,
salt,sale,15,,
rice,delivery,101,303.00,D3
oil,sale,15,,
oil,freight,,12.00,D2
oil,return,5,24.00,
rice,sale,3,,
