part of profile

// Once the stakes are sorted, each run of them has all the stakes at its elevation.
proof fn levels_are_whole(rising: [Point]) {
  require every upper in 0..rising.size {
    every lower in 0..upper { rising[lower].elevation <= rising[upper].elevation }
  }

  decreases rising.size

  spec levels = rising.chunks_by(stake => stake.elevation)
  claim every level in levels {
    any stake in rising { stake.elevation == level[0].elevation }
  }

  claim every stake in rising {
    any level in levels { level[0].elevation == stake.elevation }
  }

  claim every upper in 0..levels.size {
    every lower in 0..upper { levels[lower][0].elevation < levels[upper][0].elevation }
  }

  claim every level in levels {
    total_at(level[0].elevation, rising) == level.sum(stake => stake.balance.units)
      and count_at(level[0].elevation, rising) == level.size
  }

  if rising.is_empty() { return }
  spec lowest = levels[0]
  spec rest = rising[lowest.size..]
  spec bottom = rising[0].elevation
  spec others = rest.chunks_by(stake => stake.elevation)
  prove identical(levels, [lowest] + others)
  prove rising == lowest + rest
  prove every stake in lowest { stake.elevation == bottom }
  prove every stake in rest { stake.elevation > bottom }
  levels_are_whole(rest)
  prove every level in others { level[0].elevation > bottom }
  prove total_at(bottom, rest) == 0 and count_at(bottom, rest) == 0
  prove total_at(bottom, lowest) == lowest.sum(stake => stake.balance.units)
    and count_at(bottom, lowest) == lowest.size
  prove total_at(bottom, rising) == total_at(bottom, lowest)
    and count_at(bottom, rising) == lowest.size
  prove every level in others {
    total_at(level[0].elevation, rising) == total_at(level[0].elevation, rest)
      and count_at(level[0].elevation, rising) == count_at(level[0].elevation, rest)
  } by {
    none_at(level[0].elevation, lowest, rest)
  }
}

proof fn none_at(elevation: Elevation, others: [Point], rest: [Point]) {
  require every stake in others { stake.elevation != elevation }

  claim total_at(elevation, others + rest) == total_at(elevation, rest)
  claim count_at(elevation, others + rest) == count_at(elevation, rest)
}
