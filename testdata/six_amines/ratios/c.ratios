450 0.12
1500 0.2
4200 0.3
