// Turns the readings of one stake into water gained or lost.

import time
import ./units { Density, Depth, Exposed, Metres, Water, water_equivalent }

// The snow that lies on the ice or the firn. Its density is the average over its whole depth.
pub data Snow { depth: Depth, density: Density }

// All the firn that lies under the snow. Its depth leaves out any ice between its layers.
pub data Firn { depth: Metres = 0, water: Water = 0 }

pub data Reading {
  date: time.Date,
  exposed: Exposed,  // from the surface, whether snow or ice, to the stake's top
  snow: Snow?,  // none on bare ice or firn
  is_redrilled: Bool = false,  // it's the first since the stake was reset or replaced
  is_mark_inherited: Bool = false,  // it was a rejected row before it that was marked redrilled
  firn: Firn = Firn {},  // it isn't measured, but worked out from the earlier readings
  ends_summer: Bool = false,  // its snow then becomes firn, and later snow is measured down to that
}

pub data Change { snow: Water, firn: Water = 0, ice: Water }

pub fn Change.total(self) -> Water { @snow + @firn + @ice }

pub fn Reading.snow_depth(self) -> Depth { @snow?.depth else 0 }

fn Reading.snow_water(self) -> Water {
  snow = @snow else return 0
  water_equivalent(snow.depth, snow.density)
}

// What the next reading is compared with.
fn Reading.afterward(self) -> Reading {
  if not @ends_summer { return self }

  firn = Firn { depth: @firn.depth + @snow_depth(), water: @firn.water + @snow_water() }
  Reading { ..self, snow: none, firn }
}

// The stake is frozen into the ice, so the surface under the snow lies the exposed length and the
// snow's depth below a fixed point.
pub fn surface_rise(before: Reading, after: Reading) -> Metres {
  claim result.units == millimetres_risen(before, after)

  (before.exposed + before.afterward().snow_depth()) - (after.exposed + after.snow_depth())
}

// Each reading's snow is weighed at its own density, so snow that only settles is no loss.
pub fn change_between(before: Reading, after: Reading, ice_density: Density) -> Change {
  claim result.snow.units == snow_grams(after) - snow_grams(before) + new_firn_grams(before)
  claim result.firn.units
    == after.firn.water.units - before.firn.water.units - new_firn_grams(before)
  claim result.ice.units == (millimetres_to_ice(before) - millimetres_to_ice(after)) * ice_density

  spec has_no_firn = before.firn == Firn {} and after.firn == Firn {} and not before.ends_summer

  // On bare ice, a longer exposed length is always a loss.
  claim if has_no_firn
      and before.snow is none
      and after.snow is none
      and after.exposed > before.exposed {
    result.snow == 0 and result.firn == 0 and result.ice < 0
  }

  // When all the snow melts and then some ice, the surface's drop is shared between them, and no
  // part of it is counted twice.
  claim if has_no_firn and before.snow is some(snow) and after.snow is none {
    result.snow.units == -snow.depth.units * snow.density
      and result.ice.units == -(after.exposed - before.exposed - snow.depth).units * ice_density
  }

  start = before.afterward()
  through_firn = after.firn.depth - start.firn.depth
  Change {
    snow: after.snow_water() - start.snow_water(),
    firn: after.firn.water - start.firn.water,
    ice: water_equivalent(surface_rise(before, after) - through_firn, ice_density),
  }
}

// The change over readings that are in order of time. A redrilled reading is joined to the one
// before it: nothing happened between them, and later readings are compared with the new one.
pub fn total_change(readings: [Reading], ice_density: Density) -> Change {
  claim result.snow.units == joined_snow(readings)
  claim result.firn.units == joined_firn(readings)
  claim result.ice.units == joined_ice(readings) * ice_density

  var total = Change { snow: 0, ice: 0 }
  for at, reading in readings {
    if at == 0 or reading.is_redrilled { continue }

    step = change_between(readings[at - 1], reading, ice_density)
    total = Change {
      snow: total.snow + step.snow,
      firn: total.firn + step.firn,
      ice: total.ice + step.ice,
    }
  }

  total
}

// Suppose that the stake had been drilled deeper or shallower at one redrill, so that it stuck out
// by `shift` more from then on. The balance would be the same.
pub proof fn depth_of_a_redrill_is_ignored(
  actual: [Reading],
  supposed: [Reading],
  redrill: Size,
  shift: Int,
  ice_density: Density,
) {
  require redrill < actual.size, actual[redrill].is_redrilled, supposed.size == actual.size
  require every at in 0..actual.size {
    supposed[at].snow == actual[at].snow
      and supposed[at].is_redrilled == actual[at].is_redrilled
      and supposed[at].firn == actual[at].firn
      and supposed[at].ends_summer == actual[at].ends_summer
      and supposed[at].exposed.units
        == actual[at].exposed.units + if at >= redrill { shift } else { 0 }
  }

  claim total_change(supposed, ice_density) == total_change(actual, ice_density)
}

// Without a redrill, only the first and last readings matter, so a visit can be missed at no cost.
// An end of summer between them only moves water from the firn's figure to the snow's.
pub proof fn visits_in_between_are_ignored(readings: [Reading], ice_density: Density) {
  require readings.size > 0, every at in 1..readings.size { not readings[at].is_redrilled }

  spec first = readings[0]
  spec last = readings[readings.size - 1]
  claim if readings.all(reading => not reading.ends_summer) {
    total_change(readings, ice_density) == change_between(first, last, ice_density)
  }

  // Snow that turns to firn is neither gained again nor lost.
  claim joined_snow(readings) + joined_firn(readings) == grams_on_ice(last) - grams_on_ice(first)
  claim joined_ice(readings) == millimetres_to_ice(first) - millimetres_to_ice(last)

  prove every n in 1..=readings.size {
    joined_snow(readings[..n]) + joined_firn(readings[..n])
        == grams_on_ice(readings[n - 1]) - grams_on_ice(first)
      and joined_ice(readings[..n])
        == millimetres_to_ice(first) - millimetres_to_ice(readings[n - 1])
      and if readings.all(reading => not reading.ends_summer) {
        joined_snow(readings[..n]) == snow_grams(readings[n - 1]) - snow_grams(first)
      }
  }
}

// A run can be cut at any reading, and the changes on each side of it add up to the whole.
pub proof fn runs_add_up(readings: [Reading], first: Int, cut: Int, last: Int) {
  require 0 <= first <= cut <= last < readings.size
  decreases last - cut

  spec whole = readings[first..last + 1]
  spec early = readings[first..cut + 1]
  spec late = readings[cut..last + 1]
  claim joined_snow(whole) == joined_snow(early) + joined_snow(late)
  claim joined_firn(whole) == joined_firn(early) + joined_firn(late)
  claim joined_ice(whole) == joined_ice(early) + joined_ice(late)

  if cut < last { runs_add_up(readings, first, cut, last - 1) }
}

// The snow that was gained between visits, in grams on a square metre.
pub spec fn joined_snow(readings: [Reading]) -> Int {
  [.., before, last] = readings else return 0
  joined_snow(readings[..readings.size - 1])
    + if last.is_redrilled {
      0
    } else {
      snow_grams(last) - snow_grams(before) + new_firn_grams(before)
    }
}

// Likewise for the firn. A new layer isn't a gain, since it was counted as snow.
pub spec fn joined_firn(readings: [Reading]) -> Int {
  [.., before, last] = readings else return 0
  gain = last.firn.water.units - before.firn.water.units - new_firn_grams(before)
  joined_firn(readings[..readings.size - 1]) + if last.is_redrilled { 0 } else { gain }
}

// The ice that was gained between visits, in millimetres.
pub spec fn joined_ice(readings: [Reading]) -> Int {
  [.., before, last] = readings else return 0
  joined_ice(readings[..readings.size - 1])
    + if last.is_redrilled { 0 } else { millimetres_to_ice(before) - millimetres_to_ice(last) }
}

// The snow's mass on a square metre. A gram there is a millionth of a metre of water.
spec fn snow_grams(reading: Reading) -> Int {
  if reading.snow is some(snow) { snow.depth.units * snow.density } else { 0 }
}

pub spec fn new_firn_grams(reading: Reading) -> Int {
  if reading.ends_summer { snow_grams(reading) } else { 0 }
}

spec fn grams_on_ice(reading: Reading) -> Int { snow_grams(reading) + reading.firn.water.units }

// From the stake's top, as if any ice between the layers of firn lay under them all.
spec fn millimetres_to_ice(reading: Reading) -> Int {
  millimetres_to_surface(reading) + reading.firn.depth.units
}

// From the stake's top to the surface under the snow.
spec fn millimetres_to_surface(reading: Reading) -> Int {
  reading.exposed.units + if reading.snow is some(snow) { snow.depth.units } else { 0 }
}

// How far the surface under the snow rose. At an end of summer it starts from the snow's top.
pub spec fn millimetres_risen(before: Reading, after: Reading) -> Int {
  start = if before.ends_summer { before.exposed.units } else { millimetres_to_surface(before) }
  start - millimetres_to_surface(after)
}
