Mass balance from 2024-09-28 to 2025-09-27
Balances are in metres of water equivalent (m w.e.), and a gain is positive.

Stake  Elevation (m)  From        To          Redrills    Snow     Ice  Balance
S1              2450  2024-09-28  2025-09-27         1   0.000  -3.600   -3.600
S2              2700  2024-09-28  2025-09-27         0   0.000  -1.800   -1.800
S4              3000  2024-09-29  2025-09-27         0   0.000  -0.180   -0.180
S5              3200  2024-09-29  2025-09-27         0  +0.550   0.000   +0.550
Stake S3 is left out: it wasn't read just before its redrill on 2025-09-27.

Band (m)      Area (km²)  Balance  Water (m³)  Extrapolated (km²)  Flag
2400 to 2600       0.400   -3.195  -1,278,000               0.100  partly below
2600 to 2800       1.000   -1.845  -1,845,000               0.000
2800 to 3000       1.600   -0.720  -1,152,000               0.000
3000 to 3200       1.500   +0.185     277,500               0.000
3200 to 3400       0.500   +0.550     275,000               0.500  above

Glacier: -0.744 m w.e. over 5.000 km², or 3,722,500 m³ of water lost.
Extrapolated: 0.600 km² (12.0%) is outside the range of usable stakes, 2450 to 3200 m.
