// Turns a stake's snow into firn at each end of summer, and follows it from one reading to the
// next.

part of stakes

// Every reading is followed, whatever the period, so that all periods see the same layers.
pub fn Stake.with_firn(self, summer_ends: [time.Date], method: Method) -> Stake {
  claim result.name == @name and result.elevation == @elevation
  claim result.readings.size == @readings.size
  claim every at, reading in result.readings { is_same_visit(reading, @readings[at]) }
  claim every at, reading in result.readings {
    reading.ends_summer == summer_ends.any(date => closes(@readings, at, date, method))
  }

  claim has_true_firn(result.readings, method)
  claim is_firn_conserved(result.readings, method)

  var readings = @readings.map(reading => Reading { ..reading, ends_summer: false })
  for date in summer_ends {
    if @closing_reading(date, method) is some(at) { readings[at].ends_summer = true }
  }

  Stake { name: @name, elevation: @elevation, readings: follow_firn(readings, method) }
}

// The reading whose snow becomes firn at an end of summer.
fn Stake.closing_reading(self, date: time.Date, method: Method) -> Size? {
  claim every at in 0..@readings.size { (result == at) == closes(@readings, at, date, method) }
  claim if result is some(at) { at < @readings.size }

  var at = @nearest_reading(date, method.slack) catch _ { return none }
  while at + 1 < @readings.size
      and is_joined(@readings[at], @readings[at + 1], method.redrill_gap) {
    at += 1
  }

  at
}

fn follow_firn(readings: [Reading], method: Method) -> List<Reading> {
  claim result.size == readings.size
  claim every at, reading in result {
    is_same_visit(reading, readings[at]) and reading.ends_summer == readings[at].ends_summer
  }

  claim has_true_firn(result, method)
  claim is_firn_conserved(result, method)

  var column = Column(), followed = List<Reading>()
  for at, reading in readings {
    invariant followed.size == at
    invariant every done, each in followed {
      is_same_visit(each, readings[done]) and each.ends_summer == readings[done].ends_summer
    }

    // The column holds just what the readings so far have left, and stands where they put it.
    invariant every height: Int, measure: Measure {
      column.below(height, measure) == firn_below(followed, height, measure, method)
    }

    invariant if followed.last() is some(last) {
      column.surface.units == surface_height(followed, method) + new_layer(last)
        and column.below(column.surface.units, :millimetres)
          == last.firn.depth.units + new_layer(last)
        and column.below(column.surface.units, :grams)
          == last.firn.water.units + new_firn_grams(last)
    } else {
      column.surface == 0
    }

    spec from = column.surface.units
    if at > 0 {
      column.move_surface(believed_rise(readings[at - 1], reading, method))
    }

    proof firn_fits(column, min(from, column.surface.units), max(from, column.surface.units))
    followed.push(Reading { ..reading, firn: column.firn() })
    prove column.surface.units == surface_height(followed, method)
    if reading.ends_summer { column.end_summer(reading.snow) }
  }

  followed
}

// A redrill, or a step that can't be believed, leaves the surface where it was among the layers.
fn believed_rise(before: Reading, after: Reading, method: Method) -> Metres {
  claim result.units == millimetres_moved(before, after, method)

  check_step(before, after, method) catch _ { return 0 }
  if after.is_redrilled { 0 } else { surface_rise(before, after) }
}

// Whether two readings are the same in all that the field book says.
spec fn is_same_visit(a: Reading, b: Reading) -> Bool {
  a.date == b.date
    and a.exposed == b.exposed
    and a.snow == b.snow
    and a.is_redrilled == b.is_redrilled
    and a.is_mark_inherited == b.is_mark_inherited
}

// Whether a reading stands for a date, or is joined on after the one that does, and is the last
// such.
spec fn closes(readings: [Reading], at: Int, date: time.Date, method: Method) -> Bool {
  not is_joined_on(readings, at + 1, method) and any first in 0..=at {
    stands_for(readings, first, date, method.slack)
      and every next in first + 1..=at { is_joined_on(readings, next, method) }
  }
}

spec fn is_joined_on(readings: [Reading], at: Int, method: Method) -> Bool {
  0 < at < readings.size
    and readings[at].is_redrilled
    and distance(readings[at - 1].date, readings[at].date) <= method.redrill_gap
}

// Whether each reading has the firn that the earlier ones left below its surface.
spec fn has_true_firn(readings: [Reading], method: Method) -> Bool {
  every at, reading in readings {
    height = surface_height(readings[..at + 1], method)
    reading.firn.depth.units == firn_below(readings[..at], height, :millimetres, method)
      and reading.firn.water.units == firn_below(readings[..at], height, :grams, method)
  }
}

// Firn only comes from an end of summer's snow. Apart from that it changes only as the surface
// moves, in the same direction, by no more than that movement, and at a density that snow can have.
spec fn is_firn_conserved(readings: [Reading], method: Method) -> Bool {
  every at in 1..readings.size { is_conserved_between(readings[at - 1], readings[at], method) }
}

spec fn is_conserved_between(before: Reading, after: Reading, method: Method) -> Bool {
  moved = millimetres_moved(before, after, method)
  depth = after.firn.depth.units - before.firn.depth.units - new_layer(before)
  grams = after.firn.water.units - before.firn.water.units - new_firn_grams(before)
  if moved >= 0 {
    0 <= depth <= moved and 10 * depth <= grams <= 1000 * depth
  } else {
    moved <= depth <= 0 and 1000 * depth <= grams <= 10 * depth
  }
}

// The firn that these readings leave below a height. Each end of summer keeps what was under the
// surface, and puts its snow on top.
spec fn firn_below(readings: [Reading], height: Int, measure: Measure, method: Method) -> Int {
  [.., last] = readings else return 0
  earlier = readings[..readings.size - 1]
  if not last.ends_summer { return firn_below(earlier, height, measure, method) }

  surface = surface_height(readings, method)
  firn_below(earlier, min(height, surface), measure, method)
    + snow_below(last.snow, height - surface, measure)
}

// The surface under the last reading's snow, in millimetres above the first's.
spec fn surface_height(readings: [Reading], method: Method) -> Int {
  [.., before, last] = readings else return 0
  surface_height(readings[..readings.size - 1], method)
    + new_layer(before)
    + millimetres_moved(before, last, method)
}

spec fn new_layer(reading: Reading) -> Int {
  if reading.ends_summer and reading.snow is some(snow) { snow.depth.units } else { 0 }
}

spec fn millimetres_moved(before: Reading, after: Reading, method: Method) -> Int {
  if not after.is_redrilled and is_believable(before, after, method) {
    millimetres_risen(before, after)
  } else {
    0
  }
}
