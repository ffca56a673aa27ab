Water station 1, York Run 2026
Location: City Walls
Bring 500 cups and two tables.
