# Glacier Mass Balance Integrator

`mass-balance` turns glacier stake readings and snow densities into water gained or lost, for each
stake, each elevation band and the whole glacier.

Build it, and run it on the example:

    stet release -o out/mass-balance
    out/mass-balance --stakes example/stakes.csv --readings example/readings.csv --bands example/bands.csv

```text
Mass balance from 2024-09-28 to 2025-09-27
Balances are in metres of water equivalent (m w.e.), and a gain is positive.

Stake  Elevation (m)  From        To          Redrills    Snow     Ice  Balance
S1              2450  2024-09-28  2025-09-27         1   0.000  -3.600   -3.600
S2              2700  2024-09-28  2025-09-27         0   0.000  -1.800   -1.800
S4              3000  2024-09-29  2025-09-27         0   0.000  -0.180   -0.180
S5              3200  2024-09-29  2025-09-27         0  +0.550   0.000   +0.550
Stake S3 is left out: it wasn't read just before its redrill on 2025-09-27.

Band (m)      Area (km²)  Balance  Water (m³)  Extrapolated (km²)  Flag
2400 to 2600       0.400   -3.195  -1,278,000               0.100  partly below
2600 to 2800       1.000   -1.845  -1,845,000               0.000
2800 to 3000       1.600   -0.720  -1,152,000               0.000
3000 to 3200       1.500   +0.185     277,500               0.000
3200 to 3400       0.500   +0.550     275,000               0.500  above

Glacier: -0.744 m w.e. over 5.000 km², or 3,722,500 m³ of water lost.
Extrapolated: 0.600 km² (12.0%) is outside the range of usable stakes, 2450 to 3200 m.
```

| Option | Default | Meaning |
|-|-|-|
| `--from DATE`, `--to DATE` | first and last reading | The period. `--to 2025-04-26` gives the example's winter. |
| `--ice-density KG_M3` | 900 | The density of all that's under the snow. |
| `--snow-density KG_M3` | none | The snow's density in readings that give none. |
| `--slack DAYS` | 3 | How far a reading can be from the period's start or end, and still stand for it. |
| `--redrill-gap DAYS` | 3 | The most days between a marked reading and the one before it. |
| `--max-ice-rise METRES` | 0.5 | A stake whose ice rises more between two visits is left out. |
| `--max-ice-drop METRES` | 15 | A stake whose ice drops more between two visits is left out. At most 100. |
| `--csv` | | Print the bands and the total as CSV. Stakes left out go to standard error. |

It exits with 1 if the data has a mistake or gives no usable stake or period, 2 for a wrong option
or an unreadable file, and 3 if the output couldn't be written.

## The files
They're comma-separated UTF-8, with a header. Every column below has to be there. Other columns are
ignored, and rows can come in any order.

- **Stakes:** `stake`, `elevation_m`.
- **Bands:** `bottom_m`, `top_m`, `area_km2`. Bands can't overlap.
- **Readings:**

  | Column | Holds |
  |-|-|
  | `stake`, `date` | A name from the stakes file, and a date such as 2025-09-27. |
  | `exposed_m` | The length above the surface. Negative if the top is buried, empty for a missed visit. |
  | `snow_depth_m` | The snow at the stake, down to the ice. 0 on bare ice. |
  | `snow_density_kg_m3` | The average over that depth. Not needed on bare ice. |
  | `redrilled` | `yes` on the reading taken just **after** the stake was reset or replaced. |

So a redrill takes two rows: an ordinary one before it, and a marked one after. Snow that falls
between the two rows is missed, so both are best read at one visit.

All that's under the snow is converted as ice, firn included. Where the snow lies on firn, measure
down to the same old surface at every visit. To start from a new summer surface, add a marked row
with the same exposed length and a snow depth of 0. If that older snow melts later, it's then
converted at the density of ice, which overstates the loss.

## The method
- **A stake.** The ice's surface lies the exposed length plus the snow depth below the stake's top.
  Its movement is converted at the density of ice. The snow is weighed at each visit as its depth
  times its density, and the difference is added.
- **Redrills.** Nothing is gained or lost between a marked reading and the one before it. If they're
  further apart than the redrill gap, as when a stake was lost, it's left out of a period that spans
  them. A wider `--redrill-gap` keeps more stakes, but drops any melt between those two readings.
- **Missed visits.** One inside the period costs nothing, unless the longer step takes the ice past
  its limit for a rise or a drop. At each end of the period the nearest reading is used, and a stake
  with none within the slack is left out. Nothing is interpolated in time, because melt and snowfall
  are far from even over a year.
- **Unmarked redrills.** Ice that seems to rise is usually a redrill that nobody marked, so the stake
  is left out. Raise `--max-ice-rise` where much meltwater refreezes. This can't catch a reset
  that's hidden by as much melt before the next reading, or one that leaves more of the stake
  exposed, short of `--max-ice-drop`.
- **Mistyped lengths.** A stake whose ice, bare or under snow, drops by more than 15 m from one of
  the period's readings to the next is left out, as when 85 is typed for 0.85. `--max-ice-drop` sets
  that limit. The step to a marked redrill isn't tested, and a smaller slip can't be told from melt.
- **Mistyped elevations.** A stake that's more than 500 m below the lowest band's bottom or above the
  highest band's top is left out, as when 245 is typed for 2450. Bands with no area count. A smaller
  slip can't be told from a real elevation.
- **Bands.** The balance runs in a straight line from each usable stake to the next by elevation,
  and a band gets that line's average over its height. Above the highest stake and below the lowest
  the line stays level. Bands there are flagged, and that area is reported as extrapolated.
- **The glacier** is the average of its bands, weighted by area.

## How far it's checked
Proved, for every calculation that finishes:
- **Snow and ice.** The change between two readings converts each at its own density. On bare ice, a
  longer exposed length is always a loss.
- **Redrills.** Over a run of readings, the step to a marked redrill adds nothing, and the depth
  that the stake was reset to makes no difference. With no redrill, only the first and last readings
  matter.
- **A measured density** passes only to a reading that gave none, and only through redrills that are
  each within the gap. Nothing else in that reading changes.
- **A stake's readings** are always in order of time. Its balance is that of the run between those
  nearest to the period's dates, and of two that are as near, the earlier is used. If it's usable in
  two seasons, it's usable in the year that they make up, and its balances add up.
- **A stake is used exactly when** it's at most 500 m below or above all the bands, those two
  readings are within the slack of the dates, each redrill in the run is within the redrill gap of
  the reading before it, the run has a step that isn't a redrill, and at no such step does the ice
  rise or drop past its limit, whether it's bare or under snow. Any other stake is recorded as left
  out, and a reason that names a date is true of its readings. Its elevation comes before any other
  reason, and if several steps fail, the earliest gives it.
- **Only usable stakes reach the estimate,** each with its own balance at its own elevation. The
  command passes on the dates, slack, gap, ice density and limits that it was given, and the heights
  that the bands span, and a date that isn't given is the first or last reading's.
- **A band's balance** is the average over its height of the line through the stakes, with those at
  one elevation averaged. Each of those steps is rounded to a millionth of a metre. The glacier's is
  the area-weighted average of the bands', rounded likewise. All of them lie between the least and
  the greatest of the usable stakes'.
- **Flags.** A band is unflagged exactly when there's a usable stake at or beyond each of its ends.
  Its extrapolated share is the share of its height that's outside them, rounded up to a square
  metre, so a flagged band with any area always adds to the total, which is their sum.
- **Volumes.** A band's is its balance times its area, to the nearest cubic metre, and the glacier's
  is the sum of the bands'.
- **Order.** Stakes and bands are kept from the lowest up, and no two bands overlap.

The proofs start from the stakes, readings and bands that were made from the files, and stop before
anything is written as text. So these are only tested:
- Reading the files: that every row is kept with its own values, which stake a row belongs to, missed
  visits, that snow with no density does get a redrill's or the option's, and refusing each mistake
  with its place.
- That good files and dates are accepted, the options' defaults, the exit codes, and that "no two
  visits to compare" is the right reason.
- The printing: that each figure is in its own column and rounded for display, the words for a flag
  or a reason, "lost" and "gained", and that every stake that's left out is named.

One test makes up glaciers whose true balance is known, and expects the command to recover it from
their field books, both as text and as CSV. They have early, late and missed visits, readings
outside the period, lost stakes, slow and unmarked redrills, missing densities, refrozen ice,
mistyped lengths, stakes far outside the bands and varied options. A million readings take under a
second and about 200 MB.

Overflow, indexes and functions' preconditions that aren't proved safe are checked as the program
runs.
