# Glacier Mass Balance Integrator

`mass-balance` is a command that works out how much water a glacier gained or lost. It reads a
glaciologist's field measurements, and reports on each band of elevation and on the whole glacier,
either for one period or year by year.

## The terms
- A **stake** is a pole that's frozen into the ice. At each visit, someone takes a **reading** of how
  much of it sticks out, and of how deep and dense the snow is there. A longer exposed length means
  that the surface has dropped.
- A **redrill** is when a stake is reset deeper or replaced. Its exposed length then jumps, though
  nothing fell or melted. The row for the reading just after it is **marked**.
- **Firn** is snow that has lasted through a summer and hasn't yet become ice.
- **Water equivalent** is the depth of water that some snow or ice would make if it melted. A
  **balance** is a gain or a loss in metres of water equivalent (m w.e.).
- A **band** is the part of the glacier that lies between two elevations.

## Running it
The command needs three files, which give the stakes' elevations, the readings and the bands' areas.
The folder `example` has one of each. These are the rows for stake S1 in its readings:

```text
stake,date,exposed_m,snow_depth_m,snow_density_kg_m3,redrilled,note
S1,2024-09-28,1.60,0,,,
S1,2025-04-26,0.10,1.50,400,,
S1,2025-07-26,3.80,0,,,nearly melted out
S1,2025-07-26,0.40,0,,yes,
S1,2025-09-27,2.20,0,,,
```

The winter left 1.5 m of snow. By July that had melted, along with 2.2 m of ice, and the stake was
redrilled. Another 1.8 m had melted by September. Those 4 m of ice make 3.6 m of water.

From the top of the project, build the command and run it on the example:

    stet release -o out/mass-balance
    out/mass-balance --stakes example/stakes.csv --readings example/readings.csv --bands example/bands.csv

```text
Mass balance from 2024-09-28 to 2025-09-27
Balances are in metres of water equivalent (m w.e.), and a gain is positive.

Stake  Elevation (m)  From        To          Redrills    Snow     Ice  Balance
S1              2450  2024-09-28  2025-09-27         1   0.000  -3.600   -3.600
S2              2700  2024-09-28  2025-09-27         0   0.000  -1.800   -1.800
S4              3000  2024-09-29  2025-09-27         0   0.000  -0.180   -0.180
S5              3200  2024-09-29  2025-09-27         0  +0.550   0.000   +0.550
Stake S3 is left out: it wasn't read just before its redrill on 2025-09-27.

Band (m)      Area (km²)  Balance  Water (m³)  Extrapolated (km²)  Flag
2400 to 2600       0.400   -3.195  -1,278,000               0.100  partly below
2600 to 2800       1.000   -1.845  -1,845,000               0.000
2800 to 3000       1.600   -0.720  -1,152,000               0.000
3000 to 3200       1.500   +0.185     277,500               0.000
3200 to 3400       0.500   +0.550     275,000               0.500  above

Glacier: -0.744 m w.e. over 5.000 km², or 3,722,500 m³ of water lost.
Extrapolated: 0.600 km² (12.0%) is outside the range of usable stakes, 2450 to 3200 m.
```

A stake whose readings can't be trusted for the period is left out, and the report says why. A band
that reaches above or below the usable stakes is flagged, and that part of its area is counted as
extrapolated.

| Option | Default | Meaning |
|-|-|-|
| `--seasons CSV` | none | The ends of winter and summer, for [firn](#firn) and [the record](#the-record). |
| `--from DATE`, `--to DATE` | first and last reading | The period. `--to 2025-04-26` gives the example's winter. |
| `--ice-density KG_M3` | 900 | The density of all that's under the snow, apart from layers of firn. |
| `--snow-density KG_M3` | none | The snow's density in readings that give none. |
| `--slack DAYS` | 3 | How far a reading can be from the period's start or end, and still stand for it. |
| `--redrill-gap DAYS` | 3 | The most days between a marked reading and the one before it. |
| `--max-ice-rise METRES` | 0.5 | A stake whose ice rises more between two visits is left out. |
| `--max-ice-drop METRES` | 15 | A stake whose ice drops more between two visits is left out. At most 100. |
| `--max-snow-change METRES` | 0.5 | A stake whose snow's depth differs more across a redrill is left out. From 0 to 100. |
| `--csv` | | Print the bands and the total, or the record, as CSV. Stakes left out go to standard error. |

The command exits with 1 if the data has a mistake or gives no usable stake or period, with 2 for a
wrong option or an unreadable file, and with 3 if the output couldn't be written. Some mistakes can't
be caught, so read [the limits](#limits) before you rely on a figure.

## The files
The files are comma-separated UTF-8, and each has a header. Every column below has to be there, apart
from `rejected`. Other columns are ignored, and rows can come in any order.

- **The stakes** have the columns `stake` and `elevation_m`.
- **The bands** have `bottom_m`, `top_m` and `area_km2`. They can't overlap.
- **The seasons** are optional. They have `date` and `end_of`, which is `winter` or `summer`. A year
  runs from one end of summer to the next, so there have to be two. No date can be repeated, and a
  year has at most one end of winter. An end of winter outside the years is ignored.
- **The readings** have these columns:

  | Column | Holds |
  |-|-|
  | `stake`, `date` | A name from the stakes file, and a date such as 2025-09-27. |
  | `exposed_m` | The length above the surface. Negative if the top is buried, empty for a missed visit. |
  | `snow_depth_m` | The snow at the stake, down to the ice, or with `--seasons` to last summer's surface. 0 if there's none. |
  | `snow_density_kg_m3` | The average over that depth. Not needed on bare ice. |
  | `redrilled` | `yes` on the reading taken just **after** the stake was reset or replaced. |
  | `rejected` | Optional. `yes` on a row that's wrong, and is only kept for the archive. |

A redrill takes two rows: an ordinary one before it, and a marked one after.

A note in quotes can have several lines. A ditto mark (`"`) opens a quote too, so a row is refused if
its marks would take in the next.

### Rejected rows
A rejected row's exposed length, snow depth and density aren't read, so they can hold anything. Its
stake and date are still checked, and other rows can have the same ones. It never stands for a date
or counts toward the default period, and the reports don't list it.

If there's no `rejected` column, a heading that contains `reject`, in any case, is refused. That
catches `reject`, and an invisible character beside `rejected`.

Rejecting a marked row doesn't undo the redrill, or the reset would look like snowfall. If there was
no redrill, clear the mark. Where a stake's only marked rows on a day are rejected, its reading of
that day is refused if `redrilled` is empty. Put `no` if it was read before the reset, or `yes` if
after. The stake's first reading after the reset counts as the marked one, so unless that's within
the redrill gap of the reading before it, the stake is left out of a period that spans them.

## The method
- **A stake.** The ice's surface lies the exposed length plus the snow depth below the stake's top.
  Its movement is converted at the density of ice. The snow is weighed at each visit as its depth
  times its density, and the difference is added.
- **Redrills.** A marked reading is joined to the one before it, so nothing is gained or lost between
  them. If they're further apart than `--redrill-gap`, as when a stake was lost, the stake is left out
  of a period that spans them.
- **Snow across a redrill.** The stake is also left out if the snow's depth differs by more than
  `--max-snow-change`, either way, between those two readings. Without `--seasons`, a marked reading
  with no snow is exempt, since it starts from a new summer surface.
- **Missed visits.** One inside the period costs nothing, unless the longer step takes the ice past
  its limit for a rise or a drop. At each end of the period the nearest reading is used, and a stake
  with none within the slack is left out. Nothing is interpolated in time, because melt and snowfall
  are far from even over a year.
- **Unmarked redrills.** Ice that seems to rise by more than `--max-ice-rise` is usually a redrill that
  nobody marked, so the stake is left out. Raise that limit where much meltwater refreezes.
- **Mistyped lengths.** A stake is left out if its ice, bare or under snow, drops by more than
  `--max-ice-drop` from one of the period's readings to the next, as when 85 is typed for 0.85. The
  step to a marked reading isn't tested.
- **Mistyped elevations.** A stake that's more than 500 m below the lowest band's bottom or above the
  highest band's top is left out, as when 245 is typed for 2450. Bands with no area count.
- **Bands.** The balance runs in a straight line from each usable stake to the next by elevation,
  and a band gets that line's average over its height. Above the highest stake and below the lowest
  the line stays level. Bands there are flagged, and that area is reported as extrapolated.
- **The glacier** is the average of its bands, weighted by area.

## Firn
With `--seasons`, each stake keeps layers of firn, including those from before the period.
- **At each end of summer,** the snow becomes a layer, with its depth and density. It's the snow of
  the reading that stands for that date, or of the last marked reading that's joined on after it.
  It stays counted under Snow, and later snow is measured down to its top.
- **Until the next,** the surface under the snow moves through the layers, down or back up, each at
  its own density. The report gains a Firn column for that. Above and below the layers is ice. At the
  next end of summer, what melted is gone, and any rise stays as ice under the new layer.
- **The limits** on a rise and a drop apply to that surface, which the reasons still call ice.

A period that ends more than 400 days after the last end of summer in the seasons is refused, so add
the later ones.

Without `--seasons`, all that's under the snow is converted as ice. Where the snow lies on firn,
measure down to the same old surface at every visit. To start from a new summer surface, add a marked
row with the same exposed length and a snow depth of 0.

With `--seasons`, take such rows out. They leave no snow to become firn, and past `--max-snow-change`
they leave the stake out of a period that spans them. To keep one in the file, reject it and clear its
`redrilled`.

## The record
With `--seasons`, and neither `--from` nor `--to`, the command prints a record that has a row for each
year of the seasons:

    cd example/record
    ../../out/mass-balance --stakes stakes.csv --readings readings.csv --bands bands.csv --seasons seasons.csv

```text
Mass balance from 2022-09-30 to 2025-09-30
Balances are in metres of water equivalent (m w.e.), and a gain is positive.

From        To          Winter  Summer  Annual  Cumulative  ELA (m)  AAR (%)  Extrapolated (km²)
2022-09-30  2023-09-30  +1.025  -1.410  -0.385      -0.385     2929     36.9               1.000
2023-09-30  2024-09-30  +1.025  -1.808  -0.783      -1.169     3025     22.9               1.000
2024-09-30  2025-09-30  +0.625  -2.831  -2.206      -3.375    >3100      0.0               1.000
```

- **Winter** and **Annual** are the glacier's balances from the year's start to its end of winter,
  and to its end. **Summer** is Annual minus Winter, even if they rest on different stakes.
  **Cumulative** sums Annual before it's rounded for display.
- **ELA,** the equilibrium line's altitude, is the lowest elevation where the year's line through the
  stakes reaches 0. With usable stakes from 2500 to 3100 m, it's `<2500` if the line is above 0 at
  2500, and `>3100` if it's below 0 throughout.
- **AAR,** the accumulation area ratio, is the share of the area where that line is 0 or more. A
  band's area is spread evenly over its height. Ties in rounding go to even.
- **Extrapolated** is the greater of the year's area and its winter's.

A figure that lacks a date or a usable stake is `-`, or empty in CSV, and so is Cumulative from the
first missing Annual on. If no year has an Annual, it exits with 1. Stakes that are left out are
listed below, each after its period's dates.

## Limits
The program gives no warning of these, unless the line says so.

### Mistakes that get through
- A slip that stays within the limits becomes part of the total, whether it's in a length, a depth, an
  elevation or an area.
- An unmarked redrill isn't noticed if it's within `--max-ice-rise`, if later melt hides it, or if it
  leaves more of the stake exposed, short of `--max-ice-drop`. Rejecting the reading that shows one can
  hide it too, so mark that reading instead.
- A mistyped year can become the default period's start or end. The total then rests on that one
  stake, and the others are named as left out.
- A heading such as `rejcted` is ignored like any other column, so its rows are used.
- The density isn't read on bare ice, so a `yes` that's put one column early is ignored there.

### Redrills and missed visits
- Snow that falls or ice that melts between a redrill's two rows is missed, so both are best read at
  one visit. A wider `--redrill-gap` keeps more stakes, but misses more.
- A difference in the snow across a redrill still counts when that snow melts, if it's in the density
  or is within `--max-snow-change`. So 0.5 m more snow at 400 kg/m³ takes 0.200 off the year.
- The slack and the redrill gap add up, so by default a period's last six days can go unmeasured. The
  slack can also be longer than a short period. The report shows each stake's own dates, but the CSV
  doesn't.
- A row with no exposed length is a missed visit, even if its snow was measured. Give a buried stake a
  negative length.

### Firn and seasons
- Firn that has no layer melts at the density of ice, which overstates the loss. That's all firn
  without `--seasons`. With it, that's firn older than the readings, unless it's entered as the snow
  of a first reading at an end of summer.
- Firn's settling is ignored. A layer keeps the depth and density that it began with.
- A redrill, joined or not, or a step past a limit, doesn't move the surface through the layers. So
  firn that melted while a stake was lost is taken to be still there.
- A reading makes its layer even if it's past a limit on the ice or the snow, since the program can't
  tell which of two readings is wrong. So 85 typed for a snow depth of 0.85 leaves the stake out of
  that year, but later years use the layer. On a stake's first reading, it leaves it out of no year at
  all. Correct or reject the reading.
- A summer that isn't listed makes no firn, so its snow can be taken for ice. That happens if the
  seasons skip it or start after it, or if it's within 400 days of the last one. If they skip it, the
  record shows two years as one.
- A stake that has no reading at an end of summer gets no layer. If its snow is then probed to that
  summer's surface, the ice seems to rise, and a rise within `--max-ice-rise` counts as new ice.

### Files and size
- A real note that looks just like ditto marks is refused, such as one that quotes a whole row. Keep
  it on one line.
- The record names a stake in every period that it's left out of, so retired stakes can bury the
  warnings that matter.
- A million readings take about a second and 200 MB. As a record of 50 years they take a few seconds.

## What is proved
The compiler proves these for every calculation that finishes. Overflow, indexes and functions'
preconditions that aren't proved safe are checked as the program runs.
- **Snow and ice.** The change between two readings converts each at its own density. On bare ice
  with no firn, a longer exposed length is always a loss.
- **Redrills.** The step to a marked reading adds nothing to the balance. Given the same firn, the
  depth that the stake was reset to makes no difference. With no redrill, a usable stake's balance
  depends only on the period's first and last readings, and the firn under them.
- **A rejected redrill** passes its mark to the stake's next reading, and changes nothing else in the
  readings. An unmarked row on the redrill's own day counts as taken before the reset.
- **Firn.** Snow becomes a layer at just the readings that [Firn](#firn) names, and nothing that was
  measured changes. Each reading's firn is what the earlier ends of summer left below its surface.
  Between redrills, snow that turns to firn is neither gained again nor lost, and a layer that melts
  away takes exactly the water that it held. Apart from new layers, firn changes only as the surface
  moves, in the same direction and by no more, and never at a redrill or a step past a limit. Without
  `--seasons`, no snow becomes firn.
- **A measured density** passes only to a reading that gave none, and only through redrills that are
  each within the gap. Nothing else in that reading changes.
- **A stake's balance** is the change over its readings, in order of time, from the one nearest the
  period's start to the one nearest its end. Of two that are as near, the earlier is used. If it's
  usable in two seasons, it's usable in the year that they make up, and its balances add up.
- **A stake is used exactly when** all of these hold:
  - It's at most 500 m below the lowest band or above the highest.
  - Its nearest readings to the period's start and end are each within the slack.
  - Between those, each marked reading is within the redrill gap of the one before it. Its snow's
    depth is within `--max-snow-change` of that one's, or it has none and there's no `--seasons`.
  - At least one step between them isn't a redrill, and at no such step does the ice or firn rise or
    drop past its limit, whether it's bare or under snow.
- **Any other stake is left out,** and a reason that names a date is true of its readings. Its
  elevation comes before any other reason, and if several steps fail, the earliest gives it.
- **Only usable stakes reach the estimate,** each with its own balance at its own elevation. The
  command passes on the dates, slack, gap, ice density and limits that it was given, and the heights
  that the bands span, and a date that isn't given is the first or last reading's.
- **A band's balance** is the average over its height of the line through the stakes, with those at
  one elevation averaged. Each of those steps is rounded to a millionth of a metre. The glacier's is
  the area-weighted average of the bands', rounded likewise. All of them lie between the least and
  the greatest of the usable stakes'.
- **Flags.** A band is unflagged exactly when there's a usable stake at or beyond each of its ends.
  Its extrapolated share is the share of its height that's outside them, rounded up to a square
  metre, so a flagged band with any area always adds to the total, which is their sum.
- **Volumes.** A band's is its balance times its area, to the nearest cubic metre, and the glacier's
  is the sum of the bands'.
- **The record.** A year's Winter and Annual are the totals that the same stakes and firn give for
  those periods, and are missing exactly when there's no date or no usable stake. Winter and Summer
  add up to Annual. Cumulative is the sum of the Annuals, and stops at the first that's missing.
- **Out-of-date seasons.** No period is worked out if it ends more than 400 days after the last end of
  summer.
- **The ELA** is within half a metre of where the line through the stakes first reaches 0, and is `<`
  or `>` exactly when that line starts above 0 or stays below it.
- **Order.** Stakes and bands are kept from the lowest up, and no two bands overlap. Each year
  starts where the one before it ends.

## What is only tested
The proofs start from the stakes, readings, bands and years that were made from the files, and stop
before anything is written as text. Only tests check the following.
- **Reading the files.** Every row is kept with its own values and its own stake, missed visits are
  skipped, and rejected redrills are found. Snow with no density gets a redrill's or the option's.
  Each mistake is refused with its place.
- **Quotes.** Ditto marks lose no row, which is tried for every way to put them in a small file, and
  real notes are read.
- **Rejected rows.** A rejected row is left out whatever it holds, the column changes nothing if no row
  is rejected, and a heading that's nearly `rejected` is refused. An unmarked row on the day of a
  rejected redrill is refused, unless it says `no` or the day has another marked reading.
- **The command.** It accepts good files and dates, including a period that ends within the 400 days.
  Its defaults and exit codes are those above, and it gives "no two visits to compare" only when
  that's the right reason.
- **The record.** It's printed in place of a report when it should be. Its ELA comes from the year's
  own line and rounds ties to even, and its AAR and Extrapolated are right.
- **The printing.** Each figure is in its own column and is rounded for display. The words for flags,
  reasons, "lost" and "gained" are right, and every stake that's left out is named.

One test makes up glaciers whose true balance is known, and expects the command to recover it from
their field books, both as text and as CSV. They have early, late and missed visits, readings
outside the period, lost stakes, slow and unmarked redrills, redrills in other snow, missing
densities, refrozen ice, mistyped lengths, rejected rows, stakes far outside the bands and varied
options. Others compare the firn with a pile of thin slices, and the record with what `--from` and
`--to` print.

To check it all, run `stet prove --thorough` and then `stet test --thorough --scripts`.
