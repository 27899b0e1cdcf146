stake,elevation_m
A,2500
B,2800
C,3100
