// Reads the rows and cells of a CSV file, and says where a mistake is.

import csv
import time
import ./quotes

pub data Mistake { line: Size?, message: Text }

// A column that can be left out. If it is, a heading that contains `stem` is taken to be a slip for
// it.
pub data Optional { name: Str, stem: Str }

pub type Row { reader: read csv.Reader, headings: [Text], optional: [Optional] }

// Calls `handle` for each row that isn't blank. All of `columns` have to be there, even those that
// may be left empty, since a misspelled heading would otherwise hide every redrill. A column in
// `optional` can be left out, and its cells are then empty.
pub fn each_row(
  text: Str,
  columns: [Str],
  optional: [Optional] = [],
  handle: fn(Row) fails Mistake,
) {
  {
    // A named reader would refuse a repeated heading even if its columns are ignored.
    var reader = csv.reader(text, ',')
    headings = if reader.next() { reader.row.map(name => name.trim().lower_ascii()) } else { [] }
    if quotes.header_takes_in_a_row(reader.row) { fail stray_quote(reader.line) }
    check_headings(headings, columns, optional, reader.line)

    while reader.next() {
      if reader.row.size != headings.size {
        fail csv.ParseError { line: reader.line, kind: :wrong_cell_count }
      }

      if quotes.takes_in_a_row(reader.row) { fail stray_quote(reader.line) }
      if not reader.row.all(cell => cell.is_blank()) { handle(Row { reader, headings, optional }) }
    }
  } catch csv.ParseError(e) {
    fail Mistake { line: e.line, message: "{e.kind.message()}" }
  }
}

fn check_headings(headings: [Text], columns: [Str], optional: [Optional], line: Size) {
  for column in columns {
    if not headings.has(column) {
      fail Mistake {
        line: none,
        message: "there's no column {column}; the first line needs {columns.join(",")}",
      }
    }

    check_not_repeated(headings, column, line)
  }

  for column in optional {
    if not headings.has(column.name) and headings.any(heading => heading.contains(column.stem)) {
      fail Mistake {
        line,
        message: "a heading contains {column.stem}, but it must be exactly {column.name}; "
          + "it may hold an invisible character",
      }
    }

    check_not_repeated(headings, column.name, line)
  }
}

fn check_not_repeated(headings: [Text], column: Str, line: Size) {
  if headings.count(heading => heading == column) > 1 {
    fail Mistake { line, message: "more than one column is headed {column}" }
  }
}

fn stray_quote(line: Size) -> Mistake {
  Mistake {
    line,
    message: "a quote here takes in the next row; remove it, or keep its cell on one line",
  }
}

pub fn Row.line(self) -> Size { @reader.line }

pub fn Row.mistake(self, message: Str) -> Mistake { Mistake { line: @line(), message } }

pub fn Row.text(self, column: Str) -> Str {
  if @headings.find(column) is some(at) { return @reader.row[at].trim() }
  if @optional.any(each => each.name == column) {
    ""
  } else {
    panic("each_row was given every column")
  }
}

pub fn Row.has(self, column: Str) -> Bool { not @text(column).is_empty() }

// The mistake of a cell that isn't what `expected` describes.
pub fn Row.bad_cell(self, column: Str, expected: Str) -> Mistake {
  found = if @has(column) { "is \"{@text(column)}\"" } else { "is empty" }
  @mistake("{column} {found}, but must be {expected}")
}

pub fn Row.date(self, column: Str) -> time.Date {
  time.Date.parse(@text(column)) else fail @bad_cell(column, "a date such as 2025-09-30")
}

// An empty cell means no.
pub fn Row.is_yes(self, column: Str) -> Bool {
  if not @has(column) { return false }
  @text(column).to_bool() else fail @bad_cell(column, "yes, no or empty")
}

// Spreadsheets and mapping tools write more places than anyone measured, so those are rounded off.
pub fn Row.number<D: Decimal>(self, column: Str, low: D, high: D) -> D {
  claim if succeeds { low <= result <= high }

  if @text(column).to_float() is some(written)
      and D.from_float(written, :half_even) is some(number)
      and low <= number <= high {
    return number
  }

  fail @bad_cell(
    column,
    "a number from {low.text().without_trailing_zeros()} to {high.text().without_trailing_zeros()}",
  )
}
