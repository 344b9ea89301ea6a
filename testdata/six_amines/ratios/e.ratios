450 0.7
1500 1.2
4200 1.3
