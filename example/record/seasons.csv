date,end_of
2022-09-30,summer
2023-04-30,winter
2023-09-30,summer
2024-04-30,winter
2024-09-30,summer
2025-04-30,winter
2025-09-30,summer
