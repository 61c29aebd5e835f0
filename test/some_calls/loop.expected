2159.990
Base 2139.010 0.000
Ridge 2159.982 20.972
Base 2139.016 -20.966
misclosure 0.006
