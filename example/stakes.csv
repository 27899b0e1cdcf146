stake,elevation_m
S1,2450
S2,2700
S3,2850
S4,3000
S5,3200
