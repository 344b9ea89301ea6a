100 4.0
450 9.0
1500 1