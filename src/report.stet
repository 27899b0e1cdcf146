// Writes the results. Nothing is rounded for display until here.

import csv
import printf
import unicode
import ./equilibrium { Altitude }
import ./glacier { Estimate }
import ./record { Record, Row }
import ./stakes { Period }
import ./survey { LeftOut, Survey }
import ./units { Metres, Percent, SquareKilometres, Water, elevation_text }

type RoundedArea = Decimal(3)

pub fn as_text(survey: Survey, whole: Estimate, shows_firn: Bool) -> Text {
  sections: List<Text> = [
    title(survey.period),
    stake_table(survey, shows_firn) + left_out_lines(survey),
    band_table(whole),
    summary(whole),
  ]
  sections.join("\n")
}

// A row for each band and a last one for the glacier, with every place that was worked out.
pub fn as_csv(survey: Survey, whole: Estimate) -> Text {
  start = "{survey.period.start}"
  end = "{survey.period.end}"

  var out = csv.Writer.for_programs(',', line_ending: :lf)
  out.write_row([
    "scope", "from", "to", "bottom_m", "top_m", "area_km2", "balance_m_we", "water_m3",
    "extrapolated_km2", "flag",
  ])
  for each in whole.bands {
    out.write_row([
      "band",
      start,
      end,
      elevation_text(each.band.bottom),
      elevation_text(each.band.top),
      "{each.band.area}",
      "{each.balance}",
      "{cubic_metres(each.balance, each.band.area)}",
      "{each.extrapolated}",
      each.coverage.flag,
    ])
  }

  out.write_row([
    "glacier",
    start,
    end,
    "",
    "",
    "{whole.area}",
    "{whole.balance}",
    "{glacier_cubic_metres(whole)}",
    "{whole.extrapolated}",
    "",
  ])
  out.take_text()
}

pub fn left_out_lines(survey: Survey) -> Text {
  survey.left_out.map(stake => left_out_line(stake)).join("")
}

pub fn record_as_text(record: Record) -> Text {
  var rows: List<List<Text>> = [
    [
      "From", "To", "Winter", "Summer", "Annual", "Cumulative", "ELA (m)", "AAR (%)",
      "Extrapolated (km²)",
    ],
  ]
  for row in record.rows {
    rows.push(year_cells(row, signed_text, area_text, missing: "-"))
  }

  years = unicode.format_table(rows, [
    :left,
    :left,
    :right,
    :right,
    :right,
    :right,
    :right,
    :right,
    :right,
  ])
  "{title(record.period)}\n{years}{omission_lines(record)}"
}

// The same rows, with every place that was worked out.
pub fn record_as_csv(record: Record) -> Text {
  var out = csv.Writer.for_programs(',', line_ending: :lf)
  out.write_row([
    "from", "to", "winter_m_we", "summer_m_we", "annual_m_we", "cumulative_m_we", "ela_m",
    "aar_percent", "extrapolated_km2",
  ])
  for row in record.rows {
    out.write_row(year_cells(row, water => "{water}", area => "{area}", missing: ""))
  }

  out.take_text()
}

pub fn omission_lines(record: Record) -> Text {
  var lines = ""
  for row in record.rows {
    for omission in row.figures.omissions {
      for stake in omission.stakes {
        lines.add("{omission.period.start} to {omission.period.end}: {left_out_line(stake)}")
      }
    }
  }

  lines
}

fn title(period: Period) -> Text {
  "Mass balance from {period.start} to {period.end}\n"
    + "Balances are in metres of water equivalent (m w.e.), and a gain is positive.\n"
}

fn left_out_line(stake: LeftOut) -> Text {
  "Stake {printf.replace_control_chars(stake.name)} is left out: {stake.reason}.\n"
}

fn year_cells(
  row: Row,
  show_water: fn(Water) -> Text,
  show_area: fn(SquareKilometres) -> Text,
  missing: Str,
) -> List<Text> {
  figures = row.figures
  [
    "{figures.year.start}",
    "{figures.year.end}",
    figures.winter.map(show_water) else missing,
    figures.summer().map(show_water) else missing,
    figures.annual.map(show_water) else missing,
    row.cumulative.map(show_water) else missing,
    figures.altitude.map(altitude_text) else missing,
    figures.area_ratio.map(ratio => "{ratio}") else missing,
    figures.extrapolated.map(show_area) else missing,
  ]
}

fn altitude_text(altitude: Altitude) -> Text {
  match altitude {
    :at(metres) => "{metres}"
    :below(lowest) => "<{elevation_text(lowest)}"
    :above(highest) => ">{elevation_text(highest)}"
  }
}

fn stake_table(survey: Survey, shows_firn: Bool) -> Text {
  var rows: List<List<Text>> = [
    ["Stake", "Elevation (m)", "From", "To", "Redrills", "Snow", "Firn", "Ice", "Balance"],
  ]
  for stake in survey.usable {
    balance = stake.balance
    rows.push([
      stake.name,
      elevation_text(stake.elevation),
      "{balance.start}",
      "{balance.end}",
      "{balance.redrills}",
      signed_text(balance.change.snow),
      signed_text(balance.change.firn),
      signed_text(balance.change.ice),
      signed_text(balance.change.total()),
    ])
  }

  if not shows_firn {
    column = rows[0].find("Firn") else panic("that's a heading")
    for edit row in rows { _ = row.remove(column) }
  }

  unicode.format_table(rows, [:left, :right, :left, :left, :right, :right, :right, :right, :right])
}

fn band_table(whole: Estimate) -> Text {
  var rows: List<List<Text>> = [
    ["Band (m)", "Area (km²)", "Balance", "Water (m³)", "Extrapolated (km²)", "Flag"],
  ]
  for each in whole.bands {
    rows.push([
      "{elevation_text(each.band.bottom)} to {elevation_text(each.band.top)}",
      area_text(each.band.area),
      signed_text(each.balance),
      "{cubic_metres(each.balance, each.band.area)}".with_commas(),
      area_text(each.extrapolated),
      each.coverage.flag,
    ])
  }

  unicode.format_table(rows, [:left, :right, :right, :right, :right, :left])
}

fn summary(whole: Estimate) -> Text {
  volume = glacier_cubic_metres(whole)
  amount = "{volume.abs()}".with_commas()
  share = share_text(whole.extrapolated, whole.area)

  "Glacier: {signed_text(whole.balance)} m w.e. over {area_text(whole.area)} km², "
    + "or {amount} m³ of water {direction(volume)}.\n"
    + "Extrapolated: {area_text(whole.extrapolated)} km² ({share}) is outside the range of usable "
    + "stakes, {elevation_text(whole.lowest_stake)} to {elevation_text(whole.highest_stake)} m.\n"
}

fn direction(volume: i128) -> Str {
  claim (result == "lost") == (volume < 0)

  if volume < 0 { "lost" } else { "gained" }
}

// A unit of Water on a square metre is a millionth of a cubic metre.
fn cubic_metres(balance: Water, area: SquareKilometres) -> i128 {
  claim (result * 1_000_000 - balance.units * area.units).abs() <= 500_000

  (i128(balance.units) * area.units).div_round(1_000_000, :half_even)
    else panic("the divisor is positive")
}

// This isn't worked out from the glacier's rounded balance, so that the bands add up to it.
fn glacier_cubic_metres(whole: Estimate) -> i128 {
  claim result == whole.bands.sum(each => cubic_metres(each.balance, each.band.area))

  whole.bands.sum(each => cubic_metres(each.balance, each.band.area))
}

fn to_millimetre(water: Water) -> Metres {
  Metres.from_decimal(water, :half_even) else panic("fewer places always fit")
}

fn signed_text(water: Water) -> Text {
  rounded = to_millimetre(water)
  if rounded > 0 { "+{rounded}" } else { "{rounded}" }
}

// An area that would round to nothing keeps all its places.
fn area_text(area: SquareKilometres) -> Text {
  rounded = RoundedArea.from_decimal(area, :half_even) else panic("fewer places always fit")
  if rounded == 0 and area > 0 { "{area}" } else { "{rounded}" }
}

fn share_text(portion: SquareKilometres, whole: SquareKilometres) -> Text {
  rounded = Percent.from_ratio(100 * portion.units, whole.units, :half_even)
    else panic("a glacier has some area")
  if rounded == 0 and portion > 0 { return "<0.1%" }
  if rounded == 100 and portion < whole { return ">99.9%" }

  "{rounded}%"
}

expect signed_text(1.2346) == "+1.235"
expect signed_text(-0.0004) == "0.000"
