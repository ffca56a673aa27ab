[ ] Book the timing company
[ ] Order medals engraved "YORK 2026"
[ ] Warn the bus company
[ ] Measure the 10 km course
[ ] Thank the volunteers
