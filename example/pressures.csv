line,kpa_abs
boiler,1480
header,1400
dryers,620
heating,310
tank farm,170
