Mass balance from 2022-09-30 to 2025-09-30
Balances are in metres of water equivalent (m w.e.), and a gain is positive.

From        To          Winter  Summer  Annual  Cumulative  ELA (m)  AAR (%)  Extrapolated (km²)
2022-09-30  2023-09-30  +1.025  -1.410  -0.385      -0.385     2929     36.9               1.000
2023-09-30  2024-09-30  +1.025  -1.808  -0.783      -1.169     3025     22.9               1.000
2024-09-30  2025-09-30  +0.625  -2.831  -2.206      -3.375    >3100      0.0               1.000
