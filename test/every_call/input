places 3
row 2000 2046.90 1.02345
row 2100 2149.24 1.02331
exact 2200
row 2200 2251.58 1.02318
printed 2300 0.004
printed 2300 0.005
printed 23000 0.005 2353.89
printed 2300 0.005 2353.89
convert 2300
convert 2910.5
seen Base 2026-06-01T08:00:00Z 2090 0.02
seen Ridge 2026-06-01T09:00:00Z 2210.5 0.045
loop
seen Base 2026-06-01T10:00:00Z 2090.03 0.06
loop
loop 0.015
loop closure
survey
known Base 979812.345
survey
