100 1
300 2
300 3
