// Readings in one July, and the default method, for the tests that build their own stakes.
import time
import ./glacier { Extent }
import ./method { Method }
import ./readings { Reading, Snow }
import ./units { Depth, Exposed }

pub const usual = Method {
  ice_density: 900,
  slack: 3,
  redrill_gap: 3,
  max_ice_rise: 0.5,
  max_ice_drop: 15,
  max_snow_change: 0.5,
  allows_new_surface: true,
  extent: Extent { bottom: 2000, top: 3000 },
}

pub fn july(day: Int) -> time.Date { time.Date.of(2025, 7, day) else panic("July has that day") }

pub fn visit(day: Int, exposed: Exposed) -> Reading {
  Reading { date: july(day), exposed, snow: none }
}

pub fn redrill(day: Int, exposed: Exposed) -> Reading {
  Reading { ..visit(day, exposed), is_redrilled: true }
}

pub fn under_snow(reading: Reading, depth: Depth) -> Reading {
  Reading { ..reading, snow: Snow { depth, density: 400 } }
}
