import ./units { Metres }

fn depths(text: Str) -> List<Metres> {
  var found = List<Metres>()
  each_row(text, ["depth"], row => found.push(row.number<Metres>("depth", 0, 100)))
  found
}

test "a sheet is read as a spreadsheet saves it" {
  expect depths("\u{feff}note, Depth \r\n\"windy, cold\", 1.5 \r\n,\r\n\r\n,1E-2\r\n")
    == [1.5, 0.01]
}

test "extra places are rounded off" {
  expect depths("depth\n0.30000000000000004\n1.2346\n1.001") == [0.3, 1.235, 1.001]
}

test "a cell that isn't a number in range is refused" {
  cell = each("x", "NaN", "inf", "1e300", "-0.001", "100.001", "1 m")
  expect depths("depth\n1\n\n{cell}") fails Mistake {
    line: 4,
    message: "depth is \"{cell}\", but must be a number from 0 to 100",
  }
}

test "a missing column is refused" {
  expect depths(each("", "dept\n1", "depth;note\n1;a")) fails Mistake { line: none, .. }
}

test "a column that's read can't be there twice" {
  expect depths("depth,Depth\n1,2") fails Mistake {
    line: 1,
    message: "more than one column is headed depth",
  }
}

test "a row that's cut short is refused" {
  expect depths("depth,note\n1,wet\n2") fails Mistake { line: 3, .. }
}

test "a decimal comma isn't read as two cells" {
  expect depths("depth\n1,5") fails Mistake { line: 2, .. }
}

test "a note can have several lines, with commas and numbers in them" {
  note = each("red,\r\nnear the 2019 moraine, on the left", "1.5\n1.6", "1.5, 1.6, 1.4")
  expect depths("depth,note\n1,\"{note}\"\n2,") == [1, 2]
}

test "a quote that takes in a row is refused, even in the header" {
  expect depths("depth,note\r\n1,\"\r\n2,\"\r\n3,") fails Mistake { line: 2, .. }
  expect depths("depth,\"note\n1,6\"\n2,") fails Mistake { line: 1, .. }
}

test "columns that aren't read can share a heading" {
  expect depths("note,depth,note\nwet,1,windy") == [1]
}

table Heading | text: Str {
  depth       | "depth"
  loud_depth  | " DEPTH"
  note        | "note"
  loud_note   | "Note "
  empty       | ""
  space       | " "
}

test "a column is found if it's there just once, whatever the others are" (headings: [Heading; 4]) {
  text = headings.map(heading => heading.text).join(",") + "\n0,1,2,3"
  places = [0, 1, 2, 3].filter(at => headings[at] is :depth | :loud_depth)
  if places is [place] {
    expect depths(text) == [Metres.units(1000 * place)]
  } else {
    expect depths(text) fails Mistake { .. }
  }
}

fn notes(text: Str) -> List<Text> {
  var found = List<Text>()
  each_row(
    text,
    ["depth"],
    optional: [Optional { name: "note", stem: "note" }],
    row => found.push(row.text("note")),
  )
  found
}

test "an optional column can stand anywhere, and is empty if it's left out" {
  expect notes(each("depth,note\n1,wet\n2,", " Note ,depth\nwet,1\n,2")) == ["wet", ""]
  expect notes("depth\n1\n2") == ["", ""]
}

test "an optional column can't be there twice, and isn't asked for" {
  expect notes("note,depth,NOTE") fails Mistake {
    line: 1,
    message: "more than one column is headed note",
  }

  expect notes("note") fails Mistake {
    line: none,
    message: "there's no column depth; the first line needs depth",
  }
}
