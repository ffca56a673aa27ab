Water station 2, York Run 2026
Location: Racecourse
Bring 500 cups and two tables.
