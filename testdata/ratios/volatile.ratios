100 4
1100 9
