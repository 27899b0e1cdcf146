# Glacier Mass Balance Integrator

`mass-balance` turns glacier stake readings and snow densities into water gained or lost, for each
stake, each elevation band and the whole glacier. It can also keep a record of many years.

Build it, and run it on the example:

    stet release -o out/mass-balance
    out/mass-balance --stakes example/stakes.csv --readings example/readings.csv --bands example/bands.csv

```text
Mass balance from 2024-09-28 to 2025-09-27
Balances are in metres of water equivalent (m w.e.), and a gain is positive.

Stake  Elevation (m)  From        To          Redrills    Snow     Ice  Balance
S1              2450  2024-09-28  2025-09-27         1   0.000  -3.600   -3.600
S2              2700  2024-09-28  2025-09-27         0   0.000  -1.800   -1.800
S4              3000  2024-09-29  2025-09-27         0   0.000  -0.180   -0.180
S5              3200  2024-09-29  2025-09-27         0  +0.550   0.000   +0.550
Stake S3 is left out: it wasn't read just before its redrill on 2025-09-27.

Band (m)      Area (km²)  Balance  Water (m³)  Extrapolated (km²)  Flag
2400 to 2600       0.400   -3.195  -1,278,000               0.100  partly below
2600 to 2800       1.000   -1.845  -1,845,000               0.000
2800 to 3000       1.600   -0.720  -1,152,000               0.000
3000 to 3200       1.500   +0.185     277,500               0.000
3200 to 3400       0.500   +0.550     275,000               0.500  above

Glacier: -0.744 m w.e. over 5.000 km², or 3,722,500 m³ of water lost.
Extrapolated: 0.600 km² (12.0%) is outside the range of usable stakes, 2450 to 3200 m.
```

| Option | Default | Meaning |
|-|-|-|
| `--seasons CSV` | none | The ends of winter and summer, for [firn](#firn) and [the record](#the-record). |
| `--from DATE`, `--to DATE` | first and last reading | The period. `--to 2025-04-26` gives the example's winter. |
| `--ice-density KG_M3` | 900 | The density of all that's under the snow, apart from layers of firn. |
| `--snow-density KG_M3` | none | The snow's density in readings that give none. |
| `--slack DAYS` | 3 | How far a reading can be from the period's start or end, and still stand for it. |
| `--redrill-gap DAYS` | 3 | The most days between a marked reading and the one before it. |
| `--max-ice-rise METRES` | 0.5 | A stake whose ice rises more between two visits is left out. |
| `--max-ice-drop METRES` | 15 | A stake whose ice drops more between two visits is left out. At most 100. |
| `--max-snow-change METRES` | 0.5 | A stake whose snow's depth differs more across a redrill is left out. From 0 to 100. |
| `--csv` | | Print the bands and the total, or the record, as CSV. Stakes left out go to standard error. |

It exits with 1 if the data has a mistake or gives no usable stake or period, 2 for a wrong option
or an unreadable file, and 3 if the output couldn't be written.

## The record
With `--seasons`, and neither `--from` nor `--to`, it prints a row for each year:

    cd example/record
    ../../out/mass-balance --stakes stakes.csv --readings readings.csv --bands bands.csv --seasons seasons.csv

```text
Mass balance from 2022-09-30 to 2025-09-30
Balances are in metres of water equivalent (m w.e.), and a gain is positive.

From        To          Winter  Summer  Annual  Cumulative  ELA (m)  AAR (%)  Extrapolated (km²)
2022-09-30  2023-09-30  +1.025  -1.410  -0.385      -0.385     2929     36.9               1.000
2023-09-30  2024-09-30  +1.025  -1.808  -0.783      -1.169     3025     22.9               1.000
2024-09-30  2025-09-30  +0.625  -2.831  -2.206      -3.375    >3100      0.0               1.000
```

- **Winter** and **Annual** are the glacier's balances from the year's start to its end of winter,
  and to its end. **Summer** is Annual minus Winter, even if they rest on different stakes.
  **Cumulative** sums Annual before it's rounded for display.
- **ELA,** the equilibrium line's altitude, is the lowest elevation where the year's line through the
  stakes reaches 0. With usable stakes from 2500 to 3100 m, it's `<2500` if the line is above 0 at
  2500, and `>3100` if it's below 0 throughout.
- **AAR,** the accumulation area ratio, is the share of the area where that line is 0 or more. A
  band's area is spread evenly over its height. Ties in rounding go to even.
- **Extrapolated** is the greater of the year's area and its winter's.

A figure that lacks a date or a usable stake is `-`, or empty in CSV, and so is Cumulative from the
first missing Annual on. If no year has an Annual, it exits with 1. Stakes that are left out are
listed below, each after its period's dates.

Add `--from` or `--to` for one period's report, which then has a Firn column, or for its CSV. A period
that ends more than 400 days after the last end of summer in the seasons is refused, so add the later
ones. The record just stops at that last one.

## The files
They're comma-separated UTF-8, with a header. Every column below has to be there, apart from
`rejected`. Other columns are ignored, and rows can come in any order.

A note in quotes can have several lines. A ditto mark (`"`) opens a quote too, so a row is refused if
its marks would take in the next. A note that looks just like that is also refused, such as one that
quotes a whole row. Keep it on one line.

- **Stakes:** `stake`, `elevation_m`.
- **Bands:** `bottom_m`, `top_m`, `area_km2`. Bands can't overlap.
- **Seasons:** `date`, `end_of` (`winter` or `summer`). A year runs from one end of summer to the
  next, so there have to be two. No date can be repeated, and a year has at most one end of winter.
  An end of winter outside the years is ignored.
- **Readings:**

  | Column | Holds |
  |-|-|
  | `stake`, `date` | A name from the stakes file, and a date such as 2025-09-27. |
  | `exposed_m` | The length above the surface. Negative if the top is buried, empty for a missed visit. |
  | `snow_depth_m` | The snow at the stake, down to the ice, or with `--seasons` to last summer's surface. 0 if there's none. |
  | `snow_density_kg_m3` | The average over that depth. Not needed on bare ice. |
  | `redrilled` | `yes` on the reading taken just **after** the stake was reset or replaced. |
  | `rejected` | Optional. `yes` on a row that's wrong, and is only kept for the archive. |

So a redrill takes two rows: an ordinary one before it, and a marked one after. Snow that falls
between the two rows is missed, so both are best read at one visit.

Without `--seasons`, all that's under the snow is converted as ice, firn included. Where the snow
lies on firn, measure down to the same old surface at every visit. To start from a new summer
surface, add a marked row with the same exposed length and a snow depth of 0. If that older snow
melts later, it's then converted at the density of ice, which overstates the loss. With `--seasons`,
take such rows out. They leave no snow to become firn, and past `--max-snow-change` they leave the
stake out of a period that spans them. To keep one in the file, reject it and clear its `redrilled`.

### Rejected rows
A rejected row's exposed length, snow depth and density aren't read, so they can hold anything. Its
stake and date are still checked, and other rows can have the same ones. It never stands for a date
or counts toward the default period, and the reports don't list it.

If there's no `rejected` column, a heading that contains `reject`, in any case, is refused. That
catches `reject`, and an invisible character beside `rejected`. Other misspellings, such as `rejcted`,
are still ignored like any other column, so their rows are used.

Rejecting a marked row doesn't undo the redrill, or the reset would look like snowfall. If there was
no redrill, clear the mark. Where a stake's only marked rows on a day are rejected, its reading of
that day is refused if `redrilled` is empty. Put `no` if it was read before the reset, or `yes` if
after. The stake's first reading after the reset counts as the marked one, so unless that's within
the redrill gap of the reading before it, the stake is left out of a period that spans them.

## The method
- **A stake.** The ice's surface lies the exposed length plus the snow depth below the stake's top.
  Its movement is converted at the density of ice. The snow is weighed at each visit as its depth
  times its density, and the difference is added.
- **Redrills.** Nothing is gained or lost between a marked reading and the one before it. If they're
  further apart than the redrill gap, as when a stake was lost, it's left out of a period that spans
  them. A wider `--redrill-gap` keeps more stakes, but drops any melt between those two readings.
- **Snow across a redrill.** If the snow's depth differs by more than `--max-snow-change`, either way,
  between a marked reading and the one that it's joined to, the stake is left out of a period that
  spans them. Without `--seasons`, a marked reading with no snow is exempt, since it starts from a new
  summer surface. A smaller difference in depth, or any in density, isn't a gain or a loss at the
  redrill, but still counts when the snow melts. So 0.5 m more snow at 400 kg/m³ takes 0.200 off the
  year.
- **Missed visits.** One inside the period costs nothing, unless the longer step takes the ice past
  its limit for a rise or a drop. At each end of the period the nearest reading is used, and a stake
  with none within the slack is left out. Nothing is interpolated in time, because melt and snowfall
  are far from even over a year.
- **Unmarked redrills.** Ice that seems to rise is usually a redrill that nobody marked, so the stake
  is left out. Raise `--max-ice-rise` where much meltwater refreezes. This can't catch a reset
  that's hidden by as much melt before the next reading, or one that leaves more of the stake
  exposed, short of `--max-ice-drop`.
- **Mistyped lengths.** A stake whose ice, bare or under snow, drops by more than 15 m from one of
  the period's readings to the next is left out, as when 85 is typed for 0.85. `--max-ice-drop` sets
  that limit. The step to a marked redrill isn't tested, and a smaller slip can't be told from melt.
- **Mistyped elevations.** A stake that's more than 500 m below the lowest band's bottom or above the
  highest band's top is left out, as when 245 is typed for 2450. Bands with no area count. A smaller
  slip can't be told from a real elevation.
- **Bands.** The balance runs in a straight line from each usable stake to the next by elevation,
  and a band gets that line's average over its height. Above the highest stake and below the lowest
  the line stays level. Bands there are flagged, and that area is reported as extrapolated.
- **The glacier** is the average of its bands, weighted by area.

## Firn
With `--seasons`, each stake keeps layers of firn, including those from before the period.
- **At each end of summer,** the snow becomes a layer, with its depth and density. It's the snow of
  the reading that stands for that date, or of the last marked reading that's joined on after it.
  It stays counted under Snow, and later snow is measured down to its top.
- **Until the next,** the surface under the snow moves through the layers, down or back up, each at
  its own density. That's the Firn column. Above and below them is ice. At that end of summer, what
  melted is gone, and any rise stays as ice under the new layer.
- **The limits** on a rise and a drop apply to that surface, which the reasons still call ice.

What this misses:
- Firn's settling is ignored. A layer keeps the depth and density that it began with.
- Firn that's older than the readings is converted as ice, unless it's entered as the snow of a first
  reading at an end of summer.
- A redrill, joined or not, or a step past a limit, doesn't move the surface through the layers. So
  firn that melted while a stake was lost is taken to be still there.
- A reading whose step is past a limit still makes a layer, since the program can't tell which of
  the two readings is wrong. So 85 typed for a snow depth of 0.85 leaves the stake out of that year,
  but later years convert melt at that snow's density, with no warning. Correct or reject the
  reading.
- Likewise, a marked reading makes the layer even if its snow is past `--max-snow-change`. The stake
  is left out of the year that spans that redrill, but later years use the layer, with no warning.
- A summer that isn't listed makes no firn, so its snow can be taken for ice. There's no warning if
  the seasons skip it or start after it, or if the period ends within 400 days of the last one.
- A stake that wasn't read at an end of summer gets no layer. If its snow is then probed to that
  summer's surface, the ice seems to rise.

## How far it's checked
Proved, for every calculation that finishes:
- **Snow and ice.** The change between two readings converts each at its own density. On bare ice
  with no firn, a longer exposed length is always a loss.
- **Redrills.** The step to a marked reading adds nothing to the balance. Given the same firn, the
  depth that the stake was reset to makes no difference. With no redrill, a usable stake's balance
  depends only on the period's first and last readings, and the firn under them.
- **A rejected redrill** passes its mark to the stake's next reading, and changes nothing else in the
  readings. An unmarked row on the redrill's own day counts as taken before the reset. That such a
  row is refused unless it says `no`, or the day has another marked reading, is only tested.
- **Firn.** Snow becomes a layer at just the readings that [Firn](#firn) names, and nothing that was
  measured changes. Each reading's firn is what the earlier ends of summer left below its surface.
  Between redrills, snow that turns to firn is neither gained again nor lost, and a layer that melts
  away takes exactly the water that it held. Apart from new layers, firn changes only as the surface
  moves, in the same direction and by no more, and never at a redrill or a step past a limit. Without
  `--seasons`, no snow becomes firn.
- **A measured density** passes only to a reading that gave none, and only through redrills that are
  each within the gap. Nothing else in that reading changes.
- **A stake's balance** is the change over its readings, in order of time, from the one nearest the
  period's start to the one nearest its end. Of two that are as near, the earlier is used. If it's
  usable in two seasons, it's usable in the year that they make up, and its balances add up.
- **A stake is used exactly when** all of these hold:
  - It's at most 500 m below the lowest band or above the highest.
  - Its nearest readings to the period's start and end are each within the slack.
  - Between those, each marked reading is within the redrill gap of the one before it. Its snow's
    depth is within `--max-snow-change` of that one's, or it has none and there's no `--seasons`.
  - At least one step between them isn't a redrill, and at no such step does the ice or firn rise or
    drop past its limit, whether it's bare or under snow.
- **Any other stake is left out,** and a reason that names a date is true of its readings. Its
  elevation comes before any other reason, and if several steps fail, the earliest gives it.
- **Only usable stakes reach the estimate,** each with its own balance at its own elevation. The
  command passes on the dates, slack, gap, ice density and limits that it was given, and the heights
  that the bands span, and a date that isn't given is the first or last reading's.
- **A band's balance** is the average over its height of the line through the stakes, with those at
  one elevation averaged. Each of those steps is rounded to a millionth of a metre. The glacier's is
  the area-weighted average of the bands', rounded likewise. All of them lie between the least and
  the greatest of the usable stakes'.
- **Flags.** A band is unflagged exactly when there's a usable stake at or beyond each of its ends.
  Its extrapolated share is the share of its height that's outside them, rounded up to a square
  metre, so a flagged band with any area always adds to the total, which is their sum.
- **Volumes.** A band's is its balance times its area, to the nearest cubic metre, and the glacier's
  is the sum of the bands'.
- **The record.** A year's Winter and Annual are the totals that the same stakes and firn give for
  those periods, and are missing exactly when there's no date or no usable stake. Winter and Summer
  add up to Annual. Cumulative is the sum of the Annuals, and stops at the first that's missing.
- **Out-of-date seasons.** No period is worked out if it ends more than 400 days after the last end of
  summer. That an earlier one is answered is only tested.
- **The ELA** is within half a metre of where the line through the stakes first reaches 0, and is `<`
  or `>` exactly when that line starts above 0 or stays below it.
- **Order.** Stakes and bands are kept from the lowest up, and no two bands overlap. Each year
  starts where the one before it ends.

The proofs start from the stakes, readings, bands and years that were made from the files, and
stop before anything is written as text. So these are only tested:
- Reading the files: that every row is kept with its own values, which stake a row belongs to, missed
  visits, finding the rejected redrills, that snow with no density does get a redrill's or the
  option's, and refusing each mistake with its place.
- That ditto marks lose no row, which is tried for every way to put them in a small file, and that
  real notes are read.
- That a rejected row is left out whatever it holds, that the column changes nothing if no row is
  rejected, and that a heading that's nearly `rejected` is refused.
- That good files and dates are accepted, the options' defaults, the exit codes, and that "no two
  visits to compare" is the right reason.
- When the record is printed in place of a report, that its ELA comes from the year's own line and
  rounds ties to even, its AAR, and its Extrapolated.
- The printing: that each figure is in its own column and rounded for display, the words for a flag
  or a reason, "lost" and "gained", and that every stake that's left out is named.

One test makes up glaciers whose true balance is known, and expects the command to recover it from
their field books, both as text and as CSV. They have early, late and missed visits, readings
outside the period, lost stakes, slow and unmarked redrills, redrills in other snow, missing
densities, refrozen ice, mistyped lengths, rejected rows, stakes far outside the bands and varied
options. Others compare the firn with a pile of thin slices, and the record with what `--from` and
`--to` print.

A million readings take under a second and about 230 MB. As a record of 50 years they take a few
seconds.

Overflow, indexes and functions' preconditions that aren't proved safe are checked as the program
runs.
