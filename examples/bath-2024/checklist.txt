[ ] Book the timing company
[ ] Order medals engraved "BATH 2024"
[ ] Measure the 21.1 km course
[ ] Thank the volunteers
