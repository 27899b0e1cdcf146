bottom_m,top_m,area_km2
2400,2600,0.4
2600,2800,1.0
2800,3000,1.6
3000,3200,1.5
3200,3400,0.5
