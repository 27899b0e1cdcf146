import ./units { Metres }

fn depths(text: Str) -> List<Metres> {
  var found = List<Metres>()
  each_row(text, ["depth"], row => found.push(row.number<Metres>("depth", 0, 100)))
  found
}

test "a sheet is read as a spreadsheet saves it" {
  expect depths("\u{feff}note, Depth \r\n\"windy, cold\", 1.5 \r\n,\r\n\r\n,1E-2\r\n")
    == [1.5, 0.01]
}

test "extra places are rounded off" {
  expect depths("depth\n0.30000000000000004\n1.2346\n1.001") == [0.3, 1.235, 1.001]
}

test "a cell that isn't a number in range is refused" {
  cell = each("x", "NaN", "inf", "1e300", "-0.001", "100.001", "1 m")
  expect depths("depth\n1\n\n{cell}") fails Mistake {
    line: 4,
    message: "depth is \"{cell}\", but must be a number from 0 to 100",
  }
}

test "a missing column is refused" {
  expect depths(each("", "dept\n1", "depth;note\n1;a")) fails Mistake { line: none, .. }
}

test "a decimal comma isn't read as two cells" {
  expect depths("depth\n1,5") fails Mistake { line: 2, .. }
}
