To York Council

We ask to close the roads of our 10 km course on 4 October 2026.

Raj Patel
