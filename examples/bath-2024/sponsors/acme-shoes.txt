Sponsor: Acme Shoes
Pledge: £500
Their logo goes on the 2024 shirt.
