line,kpa_abs
boiler,2300
p,2069
q,1736
r,1100
s,2000
t,1800
