WATER AHEAD AT ABBEY GATE
