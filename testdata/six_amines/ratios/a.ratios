450 0.3
1500 0.5
4200 0.5
