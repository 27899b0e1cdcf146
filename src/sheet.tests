import ./units { Metres }

fn depths(text: Str) -> List<Metres> {
  var found = List<Metres>()
  each_row(text, ["depth"], row => found.push(row.number<Metres>("depth", 0, 100)))
  found
}

test "a sheet is read as a spreadsheet saves it" {
  expect depths("\u{feff}note, Depth \r\n\"windy, cold\", 1.5 \r\n,\r\n\r\n,1E-2\r\n")
    == [1.5, 0.01]
}

test "extra places are rounded off" {
  expect depths("depth\n0.30000000000000004\n1.2346\n1.001") == [0.3, 1.235, 1.001]
}

test "a cell that isn't a number in range is refused" {
  cell = each("x", "NaN", "inf", "1e300", "-0.001", "100.001", "1 m")
  expect depths("depth\n1\n\n{cell}") fails Mistake {
    line: 4,
    message: "depth is \"{cell}\", but must be a number from 0 to 100",
  }
}

test "a missing column is refused" {
  expect depths(each("", "dept\n1", "depth;note\n1;a")) fails Mistake { line: none, .. }
}

test "a column that's read can't be there twice" {
  expect depths("depth,Depth\n1,2") fails Mistake {
    line: 1,
    message: "more than one column is headed depth",
  }
}

test "a row that's cut short is refused" {
  expect depths("depth,note\n1,wet\n2") fails Mistake { line: 3, .. }
}

test "a decimal comma isn't read as two cells" {
  expect depths("depth\n1,5") fails Mistake { line: 2, .. }
}

test "a note can have several lines, with commas and numbers in them" {
  note = each("red,\r\nnear the 2019 moraine, on the left", "1.5\n1.6", "1.5, 1.6, 1.4")
  expect depths("depth,note\n1,\"{note}\"\n2,") == [1, 2]
}

test "a quote that takes in a row is refused, even in the header" {
  expect depths("depth,note\r\n1,\"\r\n2,\"\r\n3,") fails Mistake { line: 2, .. }
  expect depths("depth,\"note\n1,6\"\n2,") fails Mistake { line: 1, .. }
}

// How many rows are read from these lines, or none if they're refused.
fn rows_read(lines: [List<Text>], line_end: Str) -> Int? {
  var count = 0
  text = lines.map(cells => cells.join(",")).join(line_end)
  each_row(text, [], _ => { count += 1 }) catch _ { return none }
  count
}

test "however ditto marks fall in a small sheet, it's refused or every row is read" {
  (width, height) = each((2, 6), (3, 4), (4, 4), (5, 3))
  filler = each("1", "x")
  for pattern in 0..1 << (width * height) {
    lines = List.filled_by(height, line => List.filled_by(width, column => {
      if (pattern >> (line * width + column)) & 1 == 1 { "\"" } else { "{filler}" }
    }))

    if rows_read(lines, "\n") is some(count) { expect (lines, count) == (lines, height - 1) }
  }
}

table Cell     | text: Str {
  empty        | ""
  number       | "1.5"
  word         | "wet"
  ditto        | "\""
  spaced_ditto | "\" "
  late_ditto   | " \""
  double_ditto | "\"\""
  triple_ditto | "\"\"\""
  quoted       | "\"wet, windy\""
  two_lines    | "\"wet,\nwindy\""
  padded_lines | "\"\nwet\n\""
}

table LineEnd | text: Str {
  lf          | "\n"
  crlf        | "\r\n"
  blank_line  | "\n\n"
}

// Most mixtures aren't CSV at all, so each run tries every way to mix two kinds of cell with
// dittos.
test "however ditto marks fall among other cells, a sheet is refused or every row is read" (
  one: Cell,
  other: Cell,
  line_end: LineEnd,
) {
  kinds = [Cell.ditto, one, other]
  for pattern in 0..3.pow(6) {
    cells = List.filled_by(6, at => "{kinds[pattern / 3.pow(at) % 3].text}")
    lines: List<List<Text>> = [["a", "b", "c", "d"], ["A"] + cells[..3], cells[3..] + ["B"]]
    if rows_read(lines, line_end.text) is some(count) { expect (lines, count) == (lines, 2) }
  }
}

table Phrase | text: Str {
  word       | "wet"
  list       | "wet, windy, cold"
  year       | "near the 2019 moraine"
  quotation  | "the \"\"red\"\" one"
}

data Remark { first: Phrase, second: Phrase?, starts_with_break: Bool, ends_with_break: Bool }

test "real notes are read, whatever their lines and commas" (
  remarks: [[Remark; 3]; 2],
  line_end: LineEnd,
) {
  var lines: List<List<Text>> = [["a", "b", "c"]]
  for row in remarks {
    lines.push(
      row
        .map(remark => {
          start = if remark.starts_with_break { line_end.text } else { "" }
          second = remark.second.map(phrase => ",{line_end.text}{phrase.text}") else ""
          end = if remark.ends_with_break { line_end.text } else { "" }
          "\"{start}{remark.first.text}{second}{end}\""
        })
        .list()
    )
  }

  expect rows_read(lines, line_end.text) == 2
}

test "columns that aren't read can share a heading" {
  expect depths("note,depth,note\nwet,1,windy") == [1]
}

table Heading | text: Str {
  depth       | "depth"
  loud_depth  | " DEPTH"
  note        | "note"
  loud_note   | "Note "
  empty       | ""
  space       | " "
}

test "a column is found if it's there just once, whatever the others are" (headings: [Heading; 4]) {
  text = headings.map(heading => heading.text).join(",") + "\n0,1,2,3"
  places = [0, 1, 2, 3].filter(at => headings[at] is :depth | :loud_depth)
  if places is [place] {
    expect depths(text) == [Metres.units(1000 * place)]
  } else {
    expect depths(text) fails Mistake { .. }
  }
}

fn notes(text: Str) -> List<Text> {
  var found = List<Text>()
  each_row(
    text,
    ["depth"],
    optional: [Optional { name: "note", stem: "note" }],
    row => found.push(row.text("note")),
  )
  found
}

test "an optional column can stand anywhere, and is empty if it's left out" {
  expect notes(each("depth,note\n1,wet\n2,", " Note ,depth\nwet,1\n,2")) == ["wet", ""]
  expect notes("depth\n1\n2") == ["", ""]
}

test "an optional column can't be there twice, and isn't asked for" {
  expect notes("note,depth,NOTE") fails Mistake {
    line: 1,
    message: "more than one column is headed note",
  }

  expect notes("note") fails Mistake {
    line: none,
    message: "there's no column depth; the first line needs depth",
  }
}
