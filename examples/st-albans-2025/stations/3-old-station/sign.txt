WATER AHEAD AT OLD STATION
