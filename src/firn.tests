// A metre at 500 kg/m³, under half a metre at 600.
fn two_layers() -> Column {
  var column = Column()
  column.end_summer(Snow { depth: 1, density: 500 })
  column.end_summer(Snow { depth: 0.5, density: 600 })
  column
}

fn Column.after(edit self, rise: Metres) -> Firn {
  @move_surface(rise)
  @firn()
}

test "snow becomes firn with its own depth and density" {
  expect Column().firn() == Firn {}
  expect two_layers().firn() == Firn { depth: 1.5, water: 0.8 }
}

test "the newest layer melts first, and each takes the water that it held" {
  var column = two_layers()
  expect column.after(-0.1) == Firn { depth: 1.4, water: 0.74 }
  expect column.after(-0.4) == Firn { depth: 1, water: 0.5 }
  expect column.after(-1) == Firn {}
  expect column.after(-2) == Firn {}
}

test "until the end of summer the surface can come back up, and above the layers is ice" {
  var column = two_layers()
  expect column.after(-2) == Firn {}
  expect column.after(1.6) == Firn { depth: 1.1, water: 0.56 }
  expect column.after(1) == Firn { depth: 1.5, water: 0.8 }
}

test "at the end of summer, what melted is gone" {
  var column = two_layers()
  column.move_surface(-0.7)
  column.end_summer(none)
  expect column.after(0.5) == Firn { depth: 0.8, water: 0.4 }
}

test "a rise stays as ice under the new layer" {
  var column = two_layers()
  column.move_surface(0.2)
  column.end_summer(Snow { depth: 1, density: 400 })
  expect column.after(-1) == Firn { depth: 1.5, water: 0.8 }
  expect column.after(-0.2) == Firn { depth: 1.5, water: 0.8 }
  expect column.after(-0.1) == Firn { depth: 1.4, water: 0.74 }
}
