Water station 2, St Albans Run 2025
Location: Verulam Park
Bring 900 cups and two tables.
