450 1.5
1500 2.0
4200 2.5
