stake,date,exposed_m,snow_depth_m,snow_density_kg_m3,redrilled,note
S1,2024-09-28,1.60,0,,,
S2,2024-09-28,2.00,0,,,
S3,2024-09-28,2.20,0,,,
S4,2024-09-29,2.60,0,,,
S5,2024-09-29,3.50,0,,,
S1,2025-04-26,0.10,1.50,400,,
S2,2025-04-26,0.00,2.00,400,,
S3,2025-04-26,-0.10,2.30,400,,top found by probing
S4,2025-04-27,0.10,2.50,380,,
S5,2025-04-27,0.50,3.00,380,,
S1,2025-07-26,3.80,0,,,nearly melted out
S1,2025-07-26,0.40,0,,yes,
S2,2025-07-26,,,,,missed: fog
S3,2025-07-26,2.30,0,,,
S1,2025-09-27,2.20,0,,,
S2,2025-09-27,4.00,0,,,
S3,2025-09-27,0.50,0,,yes,old stake lost in a crevasse
S4,2025-09-27,2.80,0,,,
S5,2025-09-27,2.50,1.00,550,,
