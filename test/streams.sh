#!/bin/sh
# What a simulated machine can't show: input from a real pipe, and output that's lost.
set -eu

printf 'stake,elevation_m\nA,2000\n' > stakes.csv
printf 'bottom_m,top_m,area_km2\n1900,2100,1\n' > bands.csv
cat > readings.csv <<END
stake,date,exposed_m,snow_depth_m,snow_density_kg_m3,redrilled
A,2025-05-01,0.5,1,400,
A,2025-09-01,3.5,0,,
END

cat readings.csv | "$PROGRAM" --stakes stakes.csv --readings /dev/stdin --bands bands.csv > out
grep -qF 'Glacier: -2.200 m w.e.' out

if [ -c /dev/full ]; then
  code=0
  "$PROGRAM" --stakes stakes.csv --readings readings.csv --bands bands.csv > /dev/full || code=$?
  [ "$code" = 3 ]
fi
