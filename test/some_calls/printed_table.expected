2149.245000000
2353.894
