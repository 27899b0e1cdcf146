import ./harness { band_header, season_header, stake_header }

fn stakes_in(rows: Str) -> Map<Text, Elevation> { parse_stakes("{stake_header}\n{rows}") }

fn bands_in(rows: Str) -> List<Band> { parse_bands("{band_header}\n{rows}") }

test "a stake needs a name of its own and an elevation" {
  expect stakes_in("A,2500.5")["A"] == 2500.5
  expect stakes_in("A,2500\n" + each("A,2600", ",2600", "B,", "B,10001")) fails Mistake {
    line: 3,
    ..,
  }
}

test "names that differ in case are different stakes" {
  expect stakes_in("a,2500\n A ,2600").keys() == ["a", "A"]
}

test "an elevation is from -1,000 to 10,000 m" {
  expect stakes_in("A,-1000\nB,10000").values() == [-1000, 10_000]
  expect bands_in("-1000,10000,1") == [Band { bottom: -1000, top: 10_000, area: 1 }]
  expect stakes_in(each("A,-1000.001", "A,10000.001")) fails Mistake { line: 2, .. }
  expect bands_in(each("-1000.001,0,1", "0,10000.001,1")) fails Mistake { line: 2, .. }
}

test "bands are put in order, and may touch, leave a gap or be empty" {
  expect bands_in("2300,2400,0\n2100,2200,2\n2000,2100,1").map(band => band.bottom)
    == [2000, 2100, 2300]
}

test "no area is counted twice, and there has to be some" {
  expect bands_in(
    "2000,2100,1\n" + each("2099,2200,1", "2000,2100,1", "2200,2200,1", "2200,2300,-1")
  ) fails Mistake { line: 3, .. }
  expect bands_in(each("", "2000,2100,0")) fails Mistake { line: none, .. }
}

test "an area too large to add up is refused" {
  expect bands_in("0,1,19999999\n1,2,1").size == 2
  rows = List.filled_by(5000, at => "{at},{at + 1},20000000")
  expect bands_in(rows.join("\n")) fails Mistake { line: 3, .. }
}

// Each year as its start, its end of winter and its end.
fn years_in(rows: [Str]) -> List<Text> {
  parse_seasons("{season_header}\n{rows.join("\n")}").years.map(year => {
    winter_end = year.winter().map(winter => "{winter.end}") else "-"
    "{year.whole.start} {winter_end} {year.whole.end}"
  })
}

test "a year runs from one end of summer to the next, whatever the order of the rows" {
  rows = ["2025-09-30,summer", "2025-04-30,Winter", "2021-10-02, SUMMER", "2024-09-28,summer"]
  expect years_in(rows) == ["2021-10-02 - 2024-09-28", "2024-09-28 2025-04-30 2025-09-30"]
}

test "ends of winter outside the years are ignored, however many there are" {
  rows = [
    "2024-04-30,winter", "2024-05-30,winter", "2024-09-30,summer", "2025-09-30,summer",
    "2026-04-30,winter", "2026-05-30,winter",
  ]
  expect years_in(rows) == ["2024-09-30 - 2025-09-30"]
}

test "there have to be two ends of summer" {
  expect years_in([]) fails Mistake { line: none, .. }
  expect years_in(["2024-09-30,summer", "2025-04-30,winter"]) fails Mistake { line: none, .. }
}

test "a mistake in the seasons is refused at the later line" {
  row = each(
    "2024-09-30,summer",  // a repeated date
    "2024-09-30,winter",  // the same, for the other season
    "2020-04-30,winter",  // the same, outside the years
    "2025-05-20,winter",  // a second end of winter
    "2025-03-20,winter",  // the same, with an earlier date
    "2023-09-30,autumn",
    "2023-09-30,",
    "2023-09-31,summer",
  )
  rows = ["2020-04-30,winter", "2024-09-30,summer", "2025-04-30,winter", row, "2025-09-30,summer"]
  expect years_in(rows) fails Mistake { line: 5, .. }
}
