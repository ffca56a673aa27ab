WATER AHEAD AT CANAL BRIDGE
