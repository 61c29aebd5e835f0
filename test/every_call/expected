refused: the intervals disagree at boundary 2100: the one below gives 2149.245 mGal, and the one above gives 2149.24 mGal
refused: the base at boundary 2100 works out to 2149.245 mGal, and the printed 2149.24 mGal is further from that than the allowance
refused: the base at boundary 23000 works out to 23533.72 mGal, and the printed 2353.89 mGal is further from that than the allowance
2353.894
refused: reading 2910.5 is outside the table, which covers 2000 to 2300
refused: the loop starts at Base, but ends at Ridge
Base 2139.010 0.000
Ridge 2262.319 123.309
Base 2139.041 -123.278
misclosure 0.031, raw 0.031
Base 2139.010 0.000
Ridge 2262.304 123.294
Base 2139.011 -123.293
misclosure 0.001, raw 0.031
Base 2139.010 0.000
Ridge 2262.304 123.294
Base 2139.010 -123.294
misclosure 0.000, raw 0.031
refused: observation 1, at Base, isn't at a known station, and a survey has to start and end at one
Base 979812.345 0.000
Ridge 979935.644 123.299
Base 979812.345 -123.299
0 to 2: 0.070
misclosure 0.070
Base, 2, 979812.345, 0.000
Ridge, 1, 979935.644, 0.000
