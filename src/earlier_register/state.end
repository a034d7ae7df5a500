
1621729037 15112 31 2 5553
