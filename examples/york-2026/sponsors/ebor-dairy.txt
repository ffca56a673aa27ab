Sponsor: Ebor Dairy
Pledge: £1000
Their logo goes on the 2026 shirt.
