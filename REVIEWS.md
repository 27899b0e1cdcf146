# Reviews

## 2027-01-06, at 729400d

### What was tried
- 4,000 random glaciers against a separate model in exact fractions, as a record and as a period
  with and without firn. They had rejected rows, chains of redrills, shared densities, ties, stakes
  at one elevation, gaps between bands and varied options. Every figure that was compared agreed:
  the glacier's balance, and all the record's columns.
- Odd files: a byte-order mark, CR and CRLF, Latin-1, stray quotes, control characters in names, the
  same rows or header twice, an empty file, one cut short, a link, pipes, the program's own CSV as
  input, and a full disk. All were read or refused properly, apart from the bug below.
- The extremes of the dates and options, test/size.sh, 50 years of daily readings at 50 stakes
  (0.5 s), and 50 years at 10,000 stakes that gain and lose by turns (7 s). Nothing panicked.

Unless it says otherwise, each case has stake `A` at 2500 m, one band `2400,2600,1`, and the default
options. Readings are `stake,date,exposed_m,snow_depth_m,snow_density_kg_m3,redrilled,rejected`.

### Bug: three ditto marks on each of two rows lose the second row, with no warning
The readings file is:

    stake,date,exposed_m,snow_depth_m,snow_density_kg_m3,redrilled,observer,weather,note
    A,2024-09-30,1.0,0,,,JB,sun,ok
    A,2025-07-01,3.0,0,,,",","
    A,2025-07-01,0.5,0,,yes,",","
    A,2025-09-30,3.0,0,,,JB,fog,ok

- **Right answer:** refuse line 3, as it does when those rows have one ditto mark each, or two.
  NOTES.md's rule 7 says that a mistake is never turned into a number, and rule 1 that a redrill never
  looks like snowfall. With the marks taken out, the glacier is -4.050, with one redrill.
- **What it did:** exit 0, no redrill, and `Glacier: -1.800 m w.e.` The marked row is gone.

The file falls outside NOTES.md's line on which quotes are refused, but this is the harm that the
line is there to stop. It also happens in these:
- **Bands.** Under `bottom_m,top_m,area_km2,source,year,by`, give `2400,2600,1,map,2020,JB`,
  `2600,2800,1,",","` and `2800,3000,3,",","`. The last band is dropped, and the total is over 2 km²
  in place of 5.
- **Rejected rows.** With a second stake B, `A,2025-07-01,",",",yes,yes` and then
  `B,2025-07-01,",",",,yes` lose A's redrill. A is used for the year, though with those cells empty
  it's left out.

### For the owner to decide
README.md or NOTES.md names each of these, so they aren't counted as bugs. Each exits with 0, and
has no warning unless it says so. The worst are first.

1. **A redrill that's measured again without the mark can look like a gain.** `A,2024-09-30,1,0,,,`,
   `A,2025-09-30,85,0,,yes,yes` and `A,2025-09-30,0.85,0,,,` give +0.135, whatever melted. With the
   last row marked, the stake is left out. The unmarked row is taken as read before the reset, as
   NOTES.md says. But README.md's "Rejected rows" says that if the new row isn't marked, the next
   reading counts as the marked one, which sounds safe. Should a day like this leave the stake out,
   or get a warning?
2. **A misspelled `rejected` heading brings the rejected rows back.** Headed `reject`,
   `A,2024-09-30,1,0,,,` and `A,2025-09-30,8.5,0,,,yes` give -6.750. Should a near miss be refused?
3. **A redrill just after an end of summer can wipe out that year's firn.** Take ends of summer on
   30 September, `A,2023-09-30,1,2,500,,` and `A,2024-09-30,2,0,,,`, which give -0.500. Add
   `A,2023-10-02,1,0,,yes,`, whose snow is probed to the new summer's surface, and it's -0.900, since
   the layer is the marked row's snow. The same happens if that row is unmarked and inherits a
   rejected row's mark. Should the layer come from the reading that stands for the date?
4. **Firn stays wrong in the years after a stake was left out.** Only the earlier year is warned of.
   - After `A,2022-09-30,3,0,,,`, `A,2023-09-30,2.15,85,500,,` and `A,2024-09-30,3,0,,,`, 2 m of ice
     that melts in 2025 gives -1.000. With 0.85 for 85, it's -1.800.
   - If 2 m of firn at 500 melts while a stake is lost, the next 2 m of ice likewise gives -1.000.
5. **A rejected or missed end of summer turns thin snow into ice.** After `A,2022-09-30,3,0,,,`,
   `A,2023-09-30,2.6,0.4,500,,` and `A,2024-09-30,2.1,0.5,500,,` give +0.450 for the two years, with
   `--seasons`. With the middle row rejected it's +0.610, since 0.4 m is within `--max-ice-rise`.
6. **Summer can mix different stakes.** Between 2500 and 2900 m, let A have a winter of +0.4 and a
   year of -2.7, and B at 2900 m a winter of +1.2 and no last reading. Summer is -3.500, though the
   only summer that was measured is -3.100. B is named as left out.
7. **One mistyped year takes over the default period.** With 2052 for 2025 at one stake, the total
   rests on that stake alone. The others are named as left out, but with `--csv` only on standard
   error.
8. **Slips within the limits become totals.** 12 typed for a snow depth of 0.12 turns a winter's small
   gain into -5.892. An unmarked reset of 0.4 m counts as a gain of 0.360. An area of 1 km² typed as
   1000000 is accepted.
9. **Snow between a redrill's two rows is missed.** A metre at 400 that falls in those three days
   leaves a winter at +0.200 in place of +0.600.
10. **Firn that has no layer melts as ice,** without `--seasons` or if it's older than the readings. A
    metre at 500 gives -0.900 in place of -0.500.

## 2027-01-06, at 54e2fbe

A second review of the same code, which looked where the first didn't. Its cases have the same stake,
band and columns as above, and ends of summer are on 30 September.

### What was tried
- Each band's balance, volume, extrapolated area and flag, as text and as CSV, for about 1,500 random
  glaciers against a separate model in exact fractions. All agreed.
- The release build, on the 23 given cases and on 20,000 copies of example/record with a few
  characters damaged. Nothing panicked. Each of the 1,229 copies that were accepted gave the same
  answer when another CSV reader had rewritten it, with its columns reversed.
- Invisible characters in headings, all 64 ways to put ditto marks in three columns of two rows, inch
  marks, notes of several lines, odd numbers, wrong options, odd paths, UTF-16 and a closed output.
- 3,000 days that each have both an inherited mark and a real one, in 20 orders of rows. All were right.
- Redrills in snow and at an end of summer, the slack with the redrill gap, seasons that don't cover
  the readings, and an archive whose stakes are renamed each year.

### Bug: an invisible character by the `rejected` heading brings the rejected rows back
The heading is spelled right, but a no-break space (U+00A0) follows it, as when it's pasted in:

    printf 'stake,date,exposed_m,snow_depth_m,snow_density_kg_m3,redrilled,rejected\302\240
    A,2024-09-30,1,0,,,
    A,2025-09-29,2,0,,,
    A,2025-09-30,8.5,0,,,yes
    ' > readings.csv

- **Right answer:** -0.900, as without that space, or else refuse the file. The ticket says that a row
  with `yes` there isn't used, and NOTES.md that spaces around a cell are dropped. The same space
  after `redrilled`, or after a `yes`, is refused.
- **What it did:** exit 0, no warning, and `Glacier: -6.750 m w.e.`

It does the same with a zero-width space (U+200B) before the heading, or if `rejected` is the first
column of a file that has two byte-order marks. This is close to the first review's gap 2, but is
counted as a bug because the user has no misspelling to see.

### The first review's bug needs only one row with three ditto marks
The other row can have a single mark, in the middle column, and either can come first. In that
review's file, make line 3 `A,2025-07-01,3.0,0,,,JB,",ok`. It should be refused, but it exits with 0
and gives -1.800 in place of -4.050. Of the 63 patterns with any mark, just these two and the
original got through.

### For the owner to decide
Each of these follows a rule in README.md or NOTES.md, so they aren't counted as bugs. Each exits
with 0, and has no warning unless it says so. The worst are first.

1. **Snow that differs across a redrill counts when it melts.** `A,2024-09-30,3,0,,,`,
   `A,2025-04-30,1,2,400,,`, `A,2025-04-30,1,3,400,yes,` and `A,2025-09-30,4,0,,,` give -0.400,
   though the year starts and ends on bare ice and no ice melted. Firn does the same:
   `A,2022-09-30,3,0,,,`, `A,2023-09-30,2,1,500,,`, `A,2023-09-30,1,2,500,yes,` and
   `A,2024-09-30,3,0,,,` give +0.500 and then -1.000. A reader of rules 1 and 11, or of README.md's
   proved "neither gained again nor lost", wouldn't expect it. Should a large difference be warned of?
2. **With `--seasons`, 85 for a snow depth of 0.85 can pass every limit.** It does on a stake's first
   reading, or on a marked row, at an end of summer. `A,2023-09-30,1,85,500,,` and
   `A,2024-09-30,4,0,,,` give -1.500 in place of -2.360. Unlike in README.md's example, the stake is
   left out of no year, so nothing points to the row. Without `--seasons` it's left out.
3. **Rejecting the reading that shows an unmarked redrill hides the redrill.** With
   `A,2024-09-30,1,0,,,`, `A,2025-07-01,3,0,,,`, `A,2025-07-02,0.5,0,,,` and `A,2025-09-30,3,0,,,`, the
   stake is left out. Reject the third row, and it's -1.800. Mark it instead, and it's -4.050.
4. **Seasons needn't cover the period.** Let the seasons file stop at 2023, with
   `A,2024-09-30,2.6,0.4,500,,` and `A,2025-09-30,2.1,0.5,500,,` after bare ice in the earlier years.
   `--from 2024-09-30` gives +0.410, and +0.250 once the file is up to date. If the file skips a year,
   the record shows two years' balance as one Annual.
5. **A buried stake's measured snow is dropped.** In one band from 2500 to 2900 m, let A gain 0.4 in
   the winter, and B at 2900 m have `B,2024-09-30,2,0,,,` and `B,2025-04-30,,3,400,,`. The winter is
   +0.400, and +0.800 with -1 as B's length. B is named, but as "wasn't read".
6. **A `yes` that's one column early is ignored on bare ice.** `A,2024-09-30,1,0,,,`,
   `A,2025-07-01,0.8,0,yes,,` and `A,2025-09-30,3,0,,,` give -1.800, without the melt before the
   redrill. With `yes` in its own column, the stake is left out.
7. **The slack and the redrill gap add up.** With `--to 2025-07-31`, `A,2025-07-01,1,0,,,` and
   `A,2025-07-25,3.4,0,,,` are left out. Add `A,2025-07-28,0.5,0,,yes,`, and the stake is used, though
   its last six days weren't measured.
8. **The slack can be longer than the period.** `A,2025-07-01,1,0,,,` and `A,2025-07-08,1.7,0,,,`,
   from 4 to 5 July, give the week's -0.630 for one day. The report shows the stake's own dates, but
   the CSV doesn't.
9. **Retired stakes bury the real warnings.** With 30 newly named stakes in each of 50 years, the
   record has 147,001 lines on stakes left out, or 13 MB. Just one is about a mistyped length.
