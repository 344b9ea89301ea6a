# Made-up figures, for the example only.
# kPa  ratio
100    1.7
450    3.2
1500   4.5
4200   4.2
