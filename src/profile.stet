// How the balance varies with elevation. It runs in a straight line from each stake to the next,
// and stays level above the highest and below the lowest.

part proofs/profile

import ./average { Sample, is_average, weighted_average }
import ./units { Elevation, Water }

pub data Point { elevation: Elevation, balance: Water }

pub type Profile { pub readonly points: List<Point> } where not points.is_empty()
  claim is_rising(@points)

// Stakes at the same elevation are averaged.
pub fn Profile.new(stakes: [Point]) -> Profile {
  require not stakes.is_empty()

  claim every point in result.points { is_spanned(point.balance, stakes) }
  claim every stake in stakes {
    any point in result.points { point.elevation == stake.elevation }
  }

  claim every point in result.points { is_average_at_its_elevation(point, stakes) }

  rising = stakes.sorted_by(stake => stake.elevation)
  levels = rising.chunks_by(stake => stake.elevation)
  proof levels_are_whole(rising)

  var points = List<Point>()
  for at, level in levels {
    invariant points.size == at
    invariant every done in 0..at { points[done].elevation == levels[done][0].elevation }
    invariant every point in points { is_average_at_its_elevation(point, stakes) }

    balance = weighted_average(level.map(stake => Sample { value: stake.balance, weight: 1 }))
    prove total_at(level[0].elevation, stakes) == total_at(level[0].elevation, rising)
    prove count_at(level[0].elevation, stakes) == count_at(level[0].elevation, rising)
    prove is_average(balance.units, level.sum(stake => stake.balance.units), level.size)
    points.push(Point { elevation: level[0].elevation, balance })
  }

  Profile { points }
}

// The average over a whole band, so that every stake in it counts, and not just those at its
// middle.
pub fn Profile.average_between(self, low: Elevation, high: Elevation) -> Water {
  require low < high

  claim is_spanned(result, @points)

  var corners: List<Point> = [Point { elevation: low, balance: @balance_at(low) }]
  corners.extend(@points[@count_below(low)..@count_below(high)])
  corners.push(Point { elevation: high, balance: @balance_at(high) })

  // A straight piece averages to the middle of its ends, so each end is weighted by its height.
  var samples = List<Sample>()
  for at in 1..corners.size {
    weight = (corners[at].elevation - corners[at - 1].elevation).units
    samples.push(Sample { value: corners[at - 1].balance, weight })
    samples.push(Sample { value: corners[at].balance, weight })
  }

  weighted_average(samples)
}

fn Profile.balance_at(self, elevation: Elevation) -> Water {
  claim is_spanned(result, @points)

  next = @count_below(elevation)
  if next == 0 { return @points[0].balance }
  if next == @points.size { return @points[next - 1].balance }

  below = @points[next - 1]
  above = @points[next]
  weighted_average([
    Sample { value: below.balance, weight: (above.elevation - elevation).units },
    Sample { value: above.balance, weight: (elevation - below.elevation).units },
  ])
}

fn Profile.count_below(self, elevation: Elevation) -> Size {
  @points.partition_point(point => point.elevation < elevation)
}

// Whether a balance lies between the least and the greatest of the points'.
pub spec fn is_spanned(balance: Water, points: [Point]) -> Bool {
  (any point in points { point.balance <= balance })
    and (any point in points { point.balance >= balance })
}

// Whether the points rise, with no two at the same elevation.
spec fn is_rising(points: [Point]) -> Bool {
  every upper in 0..points.size {
    every lower in 0..upper { points[lower].elevation < points[upper].elevation }
  }
}

spec fn is_average_at_its_elevation(point: Point, stakes: [Point]) -> Bool {
  is_average(
    point.balance.units,
    total_at(point.elevation, stakes),
    count_at(point.elevation, stakes),
  )
}

spec fn total_at(elevation: Elevation, stakes: [Point]) -> Int {
  stakes.sum(stake => if stake.elevation == elevation { stake.balance.units } else { 0 })
}

spec fn count_at(elevation: Elevation, stakes: [Point]) -> Int {
  stakes.count(stake => stake.elevation == elevation)
}
