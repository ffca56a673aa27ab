[ ] Book the timing company
[ ] Order medals engraved "ST ALBANS 2025"
[ ] Warn the bus company
[ ] Measure the 42.2 km course
[ ] Thank the volunteers
