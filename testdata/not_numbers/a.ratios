100 1
300 2,5
