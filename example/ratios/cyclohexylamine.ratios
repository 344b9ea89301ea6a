# Made-up figures, for the example only.
# kPa  ratio
100    4.0
450    9.0
1500   16.0
4200   10.0
