Sponsor: Bolt Water
Pledge: £750
Their logo goes on the 2024 shirt.
