// Gathers a timesheet's lines into rows, and splits each at whichever separator it has.
import csv
import ./cells { DateOrder, read_date, read_time }
import ./columns { begins_with_digit, column_named, needed_columns }
import ./quotes { broken_row, split_at, without_quotes }

// A row is one line, unless it's broken by a line break in a cell. Finding such a row takes
// splitting it, so its cells are kept. Lines count from 1.
pub data Row { first_line: Int, last_line: Int, text: Text, broken_cells: List<Text>? = none }

pub spec fn Row.has(self, line: Int) -> Bool { @first_line <= line <= @last_line }

pub fn rows_in(lines: [Str]) -> List<Row> {
  // Each line is in exactly one row, and a row that isn't broken is just its line.
  claim every line: Int {
    result.count(row => row.has(line)) == Int(1 <= line <= lines.size)
  }

  claim every row in result {
    1 <= row.first_line <= row.last_line <= lines.size
      and (row.broken_cells is none) == (row.first_line == row.last_line)
      and if row.broken_cells is none { row.text == lines[row.first_line - 1] }
  }

  var rows = List<Row>(), done = 0
  while done < lines.size {
    broken = broken_row(lines[done..])
    last_line = done + (broken?.line_count else 1)
    text = lines[done..last_line].join("\n")
    rows.push(Row { first_line: done + 1, last_line, text, broken_cells: broken?.cells })
    done = last_line
  }

  rows
}

pub table Separator | mark: csv.Separator {
  tab               | '\t'
  semicolon         | ';'
  comma             | ','
}

// Each line has its own separator, so rows from a spreadsheet can be pasted under typed ones. It's
// one that gives a shift's cells, and the heading's comes first, since a note may hold anything.
// Returns none if a cell's opening quote isn't closed.
pub fn split_cells(line: Str, headings_separator: Separator = :tab) -> List<Text>? {
  // The heading's separator only chooses among shifts, and never makes a line blank or a heading.
  claim if any separator: Separator { split_as_shift(line, separator) is not none } {
    result is some(cells) and any cell in cells { read_time(cell) is not none }
  } else {
    result == split_at(line, separator_of(line))
  }

  for separator in [headings_separator, :tab, :semicolon, :comma] {
    if split_as_shift(line, separator) is some(cells) { return cells }
  }

  split_at(line, separator_of(line))
}

expect split_cells("a,b,c\rd,e,f") is none

fn split_as_shift(line: Str, separator: Separator) -> List<Text>? {
  claim if result is some(cells) {
    any cell in cells { read_time(cell) is not none }
  }

  if not line.has(separator.mark) { return none }
  cells = try split_at(line, separator)
  has_date = cells.any(cell => DateOrder.all.any(order => read_date(cell, order) is not none))
  if has_date and cells.count(cell => read_time(cell) is not none) >= 2 { cells } else { none }
}

// This is for a heading, or a line with a fault. Of the separators that it has enough of, or else
// the commonest, it's the one that gives the most figures and titles.
pub fn separator_of(line: Str) -> Separator {
  unquoted = without_quotes(line)
  Separator.all.min_by(separator => {
    parts = unquoted.split(separator.mark).list().map(part => part.trim())
    known = parts.count(part => begins_with_digit(part) or column_named(part) is not none)
    (-min(parts.size, needed_columns.size), -known)
  }) else :comma
}

pub fn is_like_shift(line: Str) -> Bool {
  Separator.all.any(separator => split_as_shift(line, separator) is not none)
}

pub fn names_needed_columns(line: Str) -> Bool {
  columns = (split_cells(line) else []).map(column_named)
  needed_columns.all(column => columns.has(column))
}
