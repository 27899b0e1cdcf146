part of stakes

// No melt or snowfall is lost or counted twice where two seasons meet. A stake that's usable in
// both is usable in the year that they make up, and its balances add up.
pub proof fn seasons_add_up(
  stake: Stake,
  winter: Period,
  summer: Period,
  year: Period,
  method: Method,
) {
  require year.start == winter.start, winter.end == summer.start, summer.end == year.end

  claim if stake.balance(winter, method) returns early
      and stake.balance(summer, method) returns late {
    stake.balance(year, method) returns whole
      and whole.change.snow.units == early.change.snow.units + late.change.snow.units
      and whole.change.firn.units == early.change.firn.units + late.change.firn.units
      and whole.change.ice.units == early.change.ice.units + late.change.ice.units
  }

  if not is_usable(stake, winter, method) or not is_usable(stake, summer, method) { return }

  spec log = stake.readings
  spec places = range_list(0, log.size)
  prove places.any(at => stands_for(log, at, year.start, method.slack))
  prove places.any(at => stands_for(log, at, winter.end, method.slack))
  prove places.any(at => stands_for(log, at, year.end, method.slack))
  first = places.first_where(at => stands_for(log, at, year.start, method.slack)) else return
  middle = places.first_where(at => stands_for(log, at, winter.end, method.slack)) else return
  last = places.first_where(at => stands_for(log, at, year.end, method.slack)) else return
  prove first < middle and covers(log, first, middle, winter, method)
  prove middle < last and covers(log, middle, last, summer, method)
  prove covers(log, first, last, year, method)
  prove is_usable(stake, year, method)
  prove is_balance_of(stake, winter, method, log[first..middle + 1])
  prove is_balance_of(stake, summer, method, log[middle..last + 1])
  runs_add_up(log, first, middle, last)
}

// Whether a stake's balance for the period, if it has one, is the change over this run.
spec fn is_balance_of(stake: Stake, period: Period, method: Method, run: [Reading]) -> Bool {
  if stake.balance(period, method) returns found {
    found.change.snow.units == joined_snow(run)
      and found.change.firn.units == joined_firn(run)
      and found.change.ice.units == joined_ice(run) * method.ice_density
  }
}
