# kPa  ratio
100  0.5

300  1.5  # the peak
1100 1.0
