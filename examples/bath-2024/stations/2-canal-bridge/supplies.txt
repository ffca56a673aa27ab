Water station 2, Bath Run 2024
Location: Canal Bridge
Bring 600 cups and two tables.
