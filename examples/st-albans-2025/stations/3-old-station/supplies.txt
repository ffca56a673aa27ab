Water station 3, St Albans Run 2025
Location: Old Station
Bring 650 cups and two tables.
