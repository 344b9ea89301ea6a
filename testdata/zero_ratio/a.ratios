100 1
300 0
