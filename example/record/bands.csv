bottom_m,top_m,area_km2
2400,2700,1
2700,3000,2
3000,3300,1
