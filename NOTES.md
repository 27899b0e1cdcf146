# Notes

## Open questions about the spec
- **Is a band that holds the lowest or the highest stake outside their range?** Part of it is. It's
  flagged "partly", and the same share of its area as of its height counts as extrapolated.
- **What about firn?** The spec knows only snow and ice, so whatever lies under the measured snow is
  converted at the density of ice. That overstates the loss where old firn melts.
- **How soon is "just before" a redrill?** Within the slack, which is 3 days unless the user sets
  it. After a longer gap the change is unknown, and the stake is left out of a period that spans it.

## Rules that must always hold
1. Redrilling a stake never looks like snowfall or melt, however deep it's reset.
2. Snow and ice are each converted at their own density, even when both melt between visits.
3. A stake's balance comes only from real readings. A missed visit is never filled with a guess, and
   a stake that's left out is named, with the reason.
4. No band gains or loses more than some usable stake did.
5. The glacier's balance is the average of its bands, weighted by their areas.
6. Every band that reaches above or below the usable stakes is flagged, and the total says how much
   area that is.
7. A mistake in a file is refused with its place, and never turned into a number.
