Sponsor: Corner Bakery
Pledge: £1000
Their logo goes on the 2025 shirt.
