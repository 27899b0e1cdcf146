const any_day = time.Date { year: 2025, month: 7, day: 1 }

fn bare(exposed: Exposed) -> Reading { Reading { date: any_day, exposed, snow: none } }

fn snowy(exposed: Exposed, depth: Depth, density: Density) -> Reading {
  Reading { ..bare(exposed), snow: Snow { depth, density } }
}

test "a longer stake on bare ice is ice lost" {
  expect change_between(bare(0.5), bare(2.5), 900) == Change { snow: 0, ice: -1.8 }
}

test "snowfall is converted at the snow's density, even if it buries the stake" {
  expect change_between(bare(2), snowy(0.5, 1.5, 400), 900) == Change { snow: 0.6, ice: 0 }
  expect change_between(bare(2), snowy(-1, 3, 400), 900) == Change { snow: 1.2, ice: 0 }
}

test "snow and ice that melt between two visits each have their own density" {
  change = change_between(snowy(0.5, 1, 400), bare(3.5), 900)
  expect change == Change { snow: -0.4, ice: -1.8 }
  expect change.total() == -2.2
}

test "ice that melted under fresh snow is a loss, though the stake looks the same" {
  expect change_between(bare(1), snowy(1, 0.5, 200), 900) == Change { snow: 0.1, ice: -0.45 }
}

test "snow that only settles is no loss" {
  expect change_between(snowy(1, 2, 300), snowy(1.5, 1.5, 400), 900) == Change { snow: 0, ice: 0 }
}

fn redrilled(reading: Reading) -> Reading { Reading { ..reading, is_redrilled: true } }

test "a redrill by itself changes nothing" {
  expect total_change([bare(4), redrilled(bare(0.2))], 900) == Change { snow: 0, ice: 0 }
}

test "the melt on both sides of each redrill is added up" {
  readings = [bare(1), bare(4), redrilled(bare(0.5)), bare(2.5), redrilled(bare(0)), bare(1)]
  expect total_change(readings, 900) == Change { snow: 0, ice: -5.4 }
}

test "a replacement that stands in deeper snow isn't snowfall" {
  readings = [bare(2), snowy(1, 1, 400), redrilled(snowy(0.5, 1.5, 400)), snowy(1, 1, 400)]
  expect total_change(readings, 900) == Change { snow: 0.2, ice: 0 }
}

fn on_firn(reading: Reading, depth: Metres, water: Water) -> Reading {
  Reading { ..reading, firn: Firn { depth, water } }
}

const end_of_summer = Reading { ..snowy(2, 1, 500), ends_summer: true }

test "snow that turns to firn is neither gained again nor lost" {
  next = on_firn(bare(2), 1, 0.5)
  expect surface_rise(end_of_summer, next) == 0
  expect change_between(end_of_summer, next, 900) == Change { snow: 0, firn: 0, ice: 0 }
  expect total_change([bare(3), end_of_summer, next], 900) == Change { snow: 0.5, firn: 0, ice: 0 }
}

test "later snow is measured down to the firn" {
  expect change_between(end_of_summer, on_firn(snowy(0, 2, 400), 1, 0.5), 900)
    == Change { snow: 0.8, firn: 0, ice: 0 }
}

test "a drop that goes through the firn is shared between it and the ice" {
  change = change_between(end_of_summer, bare(3.5), 900)
  expect change == Change { snow: 0, firn: -0.5, ice: -0.45 }
  expect change.total() == -0.95
}
