unit,amount,due,paid
W1,1250.5,2026-06-01,
