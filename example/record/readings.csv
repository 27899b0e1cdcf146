stake,date,exposed_m,snow_depth_m,snow_density_kg_m3,redrilled
A,2022-09-30,1.0,0,,
A,2023-04-30,-1.0,2.0,400,
A,2023-09-30,3.0,0,,
A,2023-09-30,0.5,0,,yes
A,2024-04-30,-1.5,2.0,400,
A,2024-09-30,3.0,0,,
A,2024-09-30,0.5,0,,yes
A,2025-04-30,-0.5,1.0,400,
A,2025-09-30,4.5,0,,
B,2022-09-30,2.0,0,,
B,2023-04-30,-0.5,2.5,400,
B,2023-09-30,2.5,0,,
B,2024-04-30,0.0,2.5,400,
B,2024-09-30,3.5,0,,
B,2025-04-30,2.0,1.5,400,
B,2025-09-30,6.0,0,,
C,2022-10-01,5.0,0,,
C,2023-04-30,2.0,3.0,400,
C,2023-10-01,3.8,1.2,500,
C,2024-04-30,0.8,3.0,400,
C,2024-09-30,3.3,0.5,600,
C,2025-04-30,1.3,2.0,400,
C,2025-09-30,5.4,0,,
