WATER AHEAD AT MILL ROAD
