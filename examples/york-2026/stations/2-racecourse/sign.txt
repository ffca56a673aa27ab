WATER AHEAD AT RACECOURSE
