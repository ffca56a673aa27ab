WATER AHEAD AT CITY WALLS
