Sponsor: Acme Shoes
Pledge: £750
Their logo goes on the 2025 shirt.
