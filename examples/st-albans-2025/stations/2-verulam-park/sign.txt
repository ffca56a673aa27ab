WATER AHEAD AT VERULAM PARK
