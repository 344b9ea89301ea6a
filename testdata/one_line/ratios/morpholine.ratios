# kPa  ratio
100    0.4
450    0.7
1500   1.2
4200   1.3
