
2084940640 4351 24 2 2066
