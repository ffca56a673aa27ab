Water station 1, St Albans Run 2025
Location: Abbey Gate
Bring 800 cups and two tables.
