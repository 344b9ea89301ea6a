450 7.1
1500 5.0
4200 4.3
