#!/bin/sh
# Runs the built program on far more data than any glacier has, and on the extremes of each range.
set -eu

header=stake,date,exposed_m,snow_depth_m,snow_density_kg_m3,redrilled

# 10,000 stakes that each lose a metre of ice a year and are redrilled, and 10,000 bands.
awk 'BEGIN { print "stake,elevation_m"; for (n = 0; n < 10000; n++) print n "," n }' > stakes.csv
awk 'BEGIN { print "bottom_m,top_m,area_km2"; for (n = 0; n < 10000; n++) print n "," n + 1 ",1" }' \
  > bands.csv
awk -v header=$header 'BEGIN {
  print header
  for (year = 2025; year > 1975; year--) for (n = 0; n < 10000; n++) {
    print n "," year "-09-30,0.5,0,,yes"
    print n "," year "-09-30,1.5,0,,"
  }
}' > readings.csv

start=$(date +%s)
"$PROGRAM" --stakes stakes.csv --readings readings.csv --bands bands.csv > out
echo "1,000,000 readings took $(( $(date +%s) - start )) s"
grep -qF 'Glacier: -44.100 m w.e. over 10000.000 km², or 441,000,000,000 m³ of water lost.' out

# The same glacier's record, with a line for each stake in each winter, when it wasn't read.
awk 'BEGIN {
  print "date,end_of"
  for (year = 1976; year <= 2025; year++) print year "-04-30,winter\n" year "-09-30,summer"
}' > seasons.csv

"$PROGRAM" --stakes stakes.csv --readings readings.csv --bands bands.csv --seasons seasons.csv \
  --csv > out 2> left_out
[ "$(tail -n 1 out)" = '2024-09-30,2025-09-30,,,-0.900000,-44.100000,>9999,0.0,1.000000' ]
[ "$(wc -l < left_out)" -eq 490000 ]

# One stake with a million rows, half of which are rejected redrills. Each passes its mark to the
# next day's reading, so only the last day's metre of melt is measured.
printf 'stake,elevation_m\n0,5000\n' > stakes.csv
awk -v header=$header 'BEGIN {
  print header ",rejected"
  for (year = 1500; year > 0; year--) for (day = 0; day < 12 * 28; day++) {
    date = sprintf("%04d-%02d-%02d", year, 1 + int(day / 28), 1 + day % 28)
    print "0," date ",1,0,,no,\n0," date ",leaning,?,,yes,yes"
  }
  print "0,1500-12-29,1,0,,,\n0,1500-12-30,2,0,,,"
}' > readings.csv

"$PROGRAM" --stakes stakes.csv --readings readings.csv --bands bands.csv --redrill-gap 4 > out
grep -qE '^0 +5000 +0001-01-01 +1500-12-30 +504000 +0.000 +-0.900 +-0.900$' out

# The greatest loss, 9,999 times over, on the greatest area. Its volume doesn't fit in 64 bits.
printf 'stake,elevation_m\n0,10000\n1,10000\n' > stakes.csv
printf 'bottom_m,top_m,area_km2\n-1000,10000,20000000\n' > bands.csv
# Stake 0 loses 100 m each of snow and ice a year. Stake 1 has the greatest drop that can be typed.
awk -v header=$header 'BEGIN {
  print header
  for (year = 0; year <= 9999; year++) {
    printf "0,%04d-01-01,100,0,,\n0,%04d-01-01,-100,100,1000,yes\n", year, year
    printf "1,%04d-01-01,100,100,10,\n1,%04d-01-01,-100,0,,yes\n", year, year
  }
}' > readings.csv

"$PROGRAM" --stakes stakes.csv --readings readings.csv --bands bands.csv \
  --ice-density 1000 --max-ice-drop 100 --max-snow-change 100 > out
grep -qF 'Glacier: -1999800.000 m w.e.' out
grep -qF '39,996,000,000,000,000,000 m³ of water lost' out
grep -qF 'Stake 1 is left out: its ice dropped 300.000 m from 0000-01-01 to 0001-01-01' out

# The longest record. 5,000 layers pile up and then melt, one a year.
printf 'stake,elevation_m\n0,10000\n' > stakes.csv
awk 'BEGIN {
  print "date,end_of"
  for (year = 0; year <= 9999; year++) printf "%04d-01-01,summer\n", year
}' > seasons.csv
awk -v header=$header 'BEGIN {
  print header
  for (year = 0; year < 5000; year++) {
    printf "0,%04d-01-01,0,10,%d,\n", year, 400 + year % 300
    printf "0,%04d-01-01,10,10,%d,yes\n", year, 400 + year % 300
    printf "0,%04d-01-01,20,0,,\n0,%04d-01-01,10,0,,yes\n", year + 5000, year + 5000
  }
}' > readings.csv

# The first layer was there before the record began, so it's all that's lost.
"$PROGRAM" --stakes stakes.csv --readings readings.csv --bands bands.csv --seasons seasons.csv \
  --csv > out
[ "$(tail -n 1 out)" = '9998-01-01,9999-01-01,,,-4.000000,-4.000000,>10000,0.0,20000000.000000' ]
