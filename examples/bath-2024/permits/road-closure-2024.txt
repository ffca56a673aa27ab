To Bath Council

We ask to close the roads of our 21.1 km course on 14 April 2024.

Ann Lee
