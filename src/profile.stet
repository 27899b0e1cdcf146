// How the balance varies with elevation. It runs in a straight line from each stake to the next,
// and stays level above the highest and below the lowest.

part proofs/profile

import ./average { Sample, is_average, total_weight, weighted_average, weighted_sum }
import ./units { Elevation, Water }

pub data Point { elevation: Elevation, balance: Water }

pub type Profile { pub readonly points: List<Point> } where not points.is_empty()
  claim is_rising(@points)

// Stakes at the same elevation are averaged.
pub fn Profile.new(stakes: [Point]) -> Profile {
  require not stakes.is_empty()

  claim every point in result.points { is_spanned(point.balance, stakes) }
  claim every stake in stakes {
    any point in result.points { point.elevation == stake.elevation }
  }

  claim every point in result.points { is_average_at_its_elevation(point, stakes) }

  rising = stakes.sorted_by(stake => stake.elevation)
  levels = rising.chunks_by(stake => stake.elevation)
  proof levels_are_whole(rising)

  var points = List<Point>()
  for at, level in levels {
    invariant points.size == at
    invariant every done in 0..at { points[done].elevation == levels[done][0].elevation }
    invariant every point in points { is_average_at_its_elevation(point, stakes) }

    balance = weighted_average(level.map(stake => Sample { value: stake.balance, weight: 1 }))
    prove total_at(level[0].elevation, stakes) == total_at(level[0].elevation, rising)
    prove count_at(level[0].elevation, stakes) == count_at(level[0].elevation, rising)
    prove is_average(balance.units, level.sum(stake => stake.balance.units), level.size)
    points.push(Point { elevation: level[0].elevation, balance })
  }

  Profile { points }
}

// The average over a whole band, so that every stake in it counts, and not just those at its
// middle.
pub fn Profile.average_between(self, low: Elevation, high: Elevation) -> Water {
  require low < high

  claim is_spanned(result, @points)
  claim is_average(
    result.units,
    twice_area_under(@corners(low, high)),
    2 * (high.units - low.units),
  )

  corners = @corners(low, high)

  // A straight piece averages to the middle of its ends, so each end is weighted by its height.
  var samples = List<Sample>()
  for at in 1..corners.size {
    invariant weighted_sum(samples) == twice_area_under(corners[..at])
    invariant total_weight(samples) == 2 * (corners[at - 1].elevation.units - low.units)
    invariant every sample in samples { is_spanned(sample.value, @points) }

    weight = (corners[at].elevation - corners[at - 1].elevation).units
    samples.push(Sample { value: corners[at - 1].balance, weight })
    samples.push(Sample { value: corners[at].balance, weight })
  }

  weighted_average(samples)
}

// Where the line starts, bends and ends within a band, from the bottom up.
fn Profile.corners(self, low: Elevation, high: Elevation) -> List<Point> {
  require low < high

  claim result.size >= 2, result[0].elevation == low, result[result.size - 1].elevation == high
  claim every at in 1..result.size { result[at - 1].elevation <= result[at].elevation }
  claim every corner in result {
    is_on_line(corner.elevation, corner.balance, @points) and is_spanned(corner.balance, @points)
  }

  claim every point in @points {
    if low < point.elevation < high { result.has(point) }
  }

  var corners: List<Point> = [Point { elevation: low, balance: @balance_at(low) }]
  corners.extend(@points[@count_below(low)..@count_below(high)])
  corners.push(Point { elevation: high, balance: @balance_at(high) })
  corners
}

fn Profile.balance_at(self, elevation: Elevation) -> Water {
  claim is_spanned(result, @points)
  claim is_on_line(elevation, result, @points)

  next = @count_below(elevation)
  if next == 0 { return @points[0].balance }
  if next == @points.size { return @points[next - 1].balance }

  below = @points[next - 1]
  above = @points[next]
  weighted_average([
    Sample { value: below.balance, weight: (above.elevation - elevation).units },
    Sample { value: above.balance, weight: (elevation - below.elevation).units },
  ])
}

fn Profile.count_below(self, elevation: Elevation) -> Size {
  claim result <= @points.size
  claim every at, point in @points { (point.elevation < elevation) == (at < result) }

  @points.partition_point(point => point.elevation < elevation)
}

// Whether a balance lies between the least and the greatest of the points'.
pub spec fn is_spanned(balance: Water, points: [Point]) -> Bool {
  (any point in points { point.balance <= balance })
    and (any point in points { point.balance >= balance })
}

// Whether a balance is, to the nearest unit, on the straight line between the points on each side
// of its elevation. At a point or beyond the last one, it has to be that point's.
spec fn is_on_line(elevation: Elevation, balance: Water, points: [Point]) -> Bool {
  every at, point in points {
    if point.elevation == elevation
        or at == 0 and elevation < point.elevation
        or at == points.size - 1 and elevation > point.elevation {
      balance == point.balance
    } else if at > 0 and points[at - 1].elevation < elevation < point.elevation {
      is_between(elevation, balance, points[at - 1], point)
    }
  }
}

spec fn is_between(elevation: Elevation, balance: Water, below: Point, above: Point) -> Bool {
  is_average(
    balance.units - below.balance.units,
    (above.balance.units - below.balance.units) * (elevation.units - below.elevation.units),
    above.elevation.units - below.elevation.units,
  )
}

// The trapezoid rule, doubled so that it's a whole number.
spec fn twice_area_under(corners: [Point]) -> Int {
  [.., lower, upper] = corners else return 0
  twice_area_under(corners[..corners.size - 1])
    + (lower.balance.units + upper.balance.units) * (upper.elevation.units - lower.elevation.units)
}

// Whether the points rise, with no two at the same elevation.
spec fn is_rising(points: [Point]) -> Bool {
  every upper in 0..points.size {
    every lower in 0..upper { points[lower].elevation < points[upper].elevation }
  }
}

spec fn is_average_at_its_elevation(point: Point, stakes: [Point]) -> Bool {
  is_average(
    point.balance.units,
    total_at(point.elevation, stakes),
    count_at(point.elevation, stakes),
  )
}

spec fn total_at(elevation: Elevation, stakes: [Point]) -> Int {
  stakes.sum(stake => if stake.elevation == elevation { stake.balance.units } else { 0 })
}

spec fn count_at(elevation: Elevation, stakes: [Point]) -> Int {
  stakes.count(stake => stake.elevation == elevation)
}
