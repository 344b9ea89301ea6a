100 1
