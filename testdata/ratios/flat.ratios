100 0.1
1100 0.1
