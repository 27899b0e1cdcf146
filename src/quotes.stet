// Finds rows that stray quotes have hidden.
//
// A ditto mark (") opens a quoted cell, and the next one closes it. If those are on different
// lines, CSV reads two rows as one, and the second is lost. A real note can span lines too, so the
// rules here look for two signs of a row in what was quoted: as many commas as a row has, and a
// number or a date on its own.

import time

const cell_ends = ascii_set(",\r\n")
const ditto_padding = ascii_set(" \t\"")

// Whether these cells, which CSV read as one row, seem to hold another.
pub fn takes_in_a_row(cells: [Text]) -> Bool {
  cells.any(spans_lines) and (has_row_in_one_cell(cells) or has_row_among_dittos(cells))
}

// A header that has taken in a row can't say how many commas a row has. So there, ditto marks on
// different lines need neither sign.
pub fn header_takes_in_a_row(cells: [Text]) -> Bool {
  takes_in_a_row(cells) or cells.any(cell => spans_lines(cell) and ditto_edges(cell) is not none)
}

// Two stray quotes make one cell of all that's between them. Nothing else tells that from a note,
// so it needs both signs.
fn has_row_in_one_cell(cells: [Text]) -> Bool {
  cells.any(cell => {
    spans_lines(cell) and has_commas_of_a_row(cell, cells.size) and has_number_or_date(cell)
  })
}

// More ditto marks share a row's commas among several cells, and can stand for its numbers too. But
// then a pair of them has a comma just inside it, as a note seldom does, so either sign is enough.
fn has_row_among_dittos(cells: [Text]) -> Bool {
  has_dittos = cells.any(cell => {
    ditto_edges(cell) is some((first, last)) and (first == ',' or last == ',')
  })

  suspect_text = cells.filter(cell => spans_lines(cell) or cell.has(',')).join("\n")
  has_dittos and (has_commas_of_a_row(suspect_text, cells.size) or has_number_or_date(suspect_text))
}

// A ditto mark is alone in its cell, so what's between two of them starts and ends with a comma or
// a line break. Returns those, or none for any other cell.
fn ditto_edges(cell: Str) -> (u8, u8)? {
  inside = cell.trim_chars(ditto_padding).bytes
  (first, last) = (try inside.first(), try inside.last())
  if cell_ends.has(first) and cell_ends.has(last) { (first, last) } else { none }
}

fn spans_lines(cell: Str) -> Bool { cell.has('\n') }

fn has_commas_of_a_row(text: Str, columns: Size) -> Bool { text.count(",") >= columns - 1 }

// It has to stand alone between commas or line breaks, as it would in a cell of its own.
fn has_number_or_date(text: Str) -> Bool {
  text.split_in(cell_ends).any(part => is_number_or_date(part.trim()))
}

fn is_number_or_date(text: Str) -> Bool {
  text.to_float() is not none or time.Date.parse(text) is not none
}
