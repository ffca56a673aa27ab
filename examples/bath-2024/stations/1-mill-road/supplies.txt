Water station 1, Bath Run 2024
Location: Mill Road
Bring 400 cups and two tables.
