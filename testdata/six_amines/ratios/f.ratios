450 9.0
1500 16.0
4200 10.0
