# Notes

## Rules that must always hold
1. Redrilling a stake never looks like snowfall or melt, however deep it's reset, and even if its
   marked row is rejected. So however wide the slack, no stake is used across a redrill whose two
   readings are further apart than the redrill gap. Nor is it if their snow differs by more than
   `--max-snow-change`, unless the marked reading has no snow and there's no `--seasons`.
2. Snow and ice are each converted at their own density, even when both melt between visits.
3. A stake's balance comes only from real readings. A missed visit is never filled with a guess, and
   whatever length, depth or density a rejected row holds, the answer is the same.
4. A stake that's left out is named, with the reason. It has no effect on any band's balance, any flag
   or the total for that period.
5. No band gains or loses more than some usable stake did.
6. The glacier's balance is the average of its bands, weighted by their areas.
7. Every band that reaches above or below the usable stakes is flagged, and the total says how much
   area that is.
8. A mistake in a file is refused with its place, and never turned into a number. However ditto marks
   fall, each row is read or the file is refused.
9. A stake that's usable in two seasons is usable in their year, and its balances add up.
10. Snow turns to firn only with `--seasons`. It's then neither gained again nor lost, and when a
    layer melts away it takes exactly the water that it held.
11. A year's Winter and Annual are the totals that `--from` and `--to` give for those dates, with the
    same seasons.
12. No period is worked out if it ends more than 400 days after the last end of summer in the seasons.

## Other rules
### Files and options
- A file's lengths are rounded to a millimetre, densities to 1 kg/m³ and areas to 1 m². The options
  take whole densities.
- An exposed length is within ±100 m, a snow depth 0 to 100 m, a density 10 to 1000 kg/m³, an
  elevation -1,000 to 10,000 m, and all the bands at most 20 million km².
- An option that's given twice is refused, so each kind of data comes in one file.
- Headings and `end_of` ignore case, and stakes' names don't. Spaces around a cell are dropped.
- Bands may leave gaps or have no area, as long as one has some. A stake in a gap is used, however
  wide the gap.
- A row that spans lines is refused if it seems to hide another. The two signs are as many commas as a
  row has, and a number or a date on its own.
  - One cell of several lines needs both signs.
  - If a cell starts and ends with a comma or a line break, and one of those is a comma, either sign
    is enough, counting all the row's cells that hold a comma or a line break.
  - A heading of several lines that starts and ends with a comma or a line break needs neither.

### Readings
- A stake has at most one ordinary and one marked reading a day, and the ordinary one is first.
- A missed visit's snow cells aren't read, and a marked row can't be a missed visit.
- A rejected row still has to be good CSV, with no stray quote, and its `redrilled` is checked.
- An empty `redrilled` on the day of a rejected redrill is refused after the readings' other
  mistakes, at the first such line. A missed visit's, or a rejected row's, can stay empty.
- Rejected redrills with no reading between them count as one, and so does a marked reading that
  comes next.
- The redrill gap and the limit on snow apply from each marked reading to the one before it. So a
  reading on 1 July and marked ones on the 4th and the 7th are all joined. A redrill that's past both
  gives the gap as its reason.
- If one row of a redrill has a measured density and the other would take `--snow-density`, both use
  the measured one, as long as they're within the redrill gap. A row with snow and no density still
  needs that option.

### Periods and balances
- A stake with only one visit in the period, or only a redrill, is left out.
- A stake that's left out still counts toward the default period, even if it's far outside the bands.
  The seasons' dates never do.
- The 400 days run to the period's own end, whichever reading stands for it.
- The glacier's seasons add up to its year, apart from rounding, if the same stakes are usable in each.
- A reading that stands for two ends of summer makes one layer of firn.
- A rise that stayed as ice between two layers of firn counts under Ice when it melts.

### Reports
- Stakes at one elevation are listed by name.
- A band that holds the lowest or the highest stake is flagged "partly". With usable stakes at only one
  elevation, all the area is extrapolated.
- The report never rounds an area to nothing: up to 500 m² is shown to six places. An extrapolated
  share that's nearly none or nearly all is shown as <0.1% or >99.9%, but an AAR is just rounded.
- A volume of exactly 0 m³ is called "gained".
- After an ELA's `<` or `>`, the stake's elevation is given in full.
- If no year has an Annual, no Winter is printed either.
