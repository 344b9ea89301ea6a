line,kpa_abs
boiler,1480
main,620
