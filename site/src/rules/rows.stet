// Gathers a timesheet's lines into rows, and splits each at whichever separator it has.
import csv
import ./cells { DateOrder, read_date, read_time }
import ./columns { begins_with_digit, column_named, needed_columns }
import ./quotes { broken_row, misplaced_quote, split_at, without_quotes }

// A row is one line, unless it's broken by a line break in a cell. Finding such a row takes
// splitting it, so its cells are kept. Lines count from 1.
pub type Row {
  pub readonly first_line: Int,
  pub readonly last_line: Int,
  pub readonly text: Text,
  pub readonly broken_cells: List<Text>?,
}
  claim @first_line <= @last_line and (@broken_cells is none) == (@first_line == @last_line)

pub spec fn Row.has(self, line: Int) -> Bool { @first_line <= line <= @last_line }

pub fn rows_in(lines: [Str]) -> List<Row> {
  // Each line is in exactly one row, and a row that isn't broken is just its line.
  claim every line: Int {
    result.count(row => row.has(line)) == Int(1 <= line <= lines.size)
  }

  claim every row in result {
    if row.broken_cells is none { lines.get(row.first_line - 1) == row.text }
  }

  var rows = List<Row>(), done = 0
  while done < lines.size {
    row = row_at(done, lines)
    done = row.last_line
    rows.push(row)
  }

  rows
}

fn row_at(index: Int, lines: [Str]) -> Row {
  first_line = index + 1
  broken = broken_row(lines[index..])
    else return Row { first_line, last_line: first_line, text: lines[index], broken_cells: none }
  last_line = index + broken.line_count
  Row { first_line, last_line, text: broken.text, broken_cells: broken.cells }
}

// Why a row's quotes keep it from being read. Its likely cells can't be priced, but they're enough
// to tell whether it was meant as a heading.
pub data QuoteFault { message: Text, likely_cells: List<Text> }

pub fn Row.cells(self, headings_separator: Separator) -> List<Text> {
  if @broken_cells is some(cells) {
    advice = "Take the line break out of its cell in quotes."
    message = "Lines {@first_line} to {@last_line} are one row. {advice}"
    fail QuoteFault { message, likely_cells: cells }
  }

  split_cells(@text, headings_separator: headings_separator) else fail QuoteFault {
    message: misplaced_quote,
    likely_cells: split_cells(without_quotes(@text)) else [],
  }
}

pub table Separator | mark: csv.Separator {
  tab               | '\t'
  semicolon         | ';'
  comma             | ','
}

// Whether any of the separators gives this line a date and two times.
pub spec fn splits_as_shift(line: Str) -> Bool {
  any separator: Separator { split_as_shift(line, separator) is not none }
}

// Each line has its own separator, so rows from a spreadsheet can be pasted under typed ones. It's
// one that gives a shift's cells, and the heading's comes first, since a note may hold anything.
// Returns none if a cell's opening quote isn't closed.
pub fn split_cells(line: Str, headings_separator: Separator = :tab) -> List<Text>? {
  // The heading's separator only chooses among shifts, and never makes a line blank or a heading.
  claim if splits_as_shift(line) {
    result is some(cells) and any cell in cells { read_time(cell) is not none }
  } else {
    result == split_at(line, separator_of(line))
  }

  for separator in [headings_separator, :tab, :semicolon, :comma] {
    if split_as_shift(line, separator) is some(cells) { return cells }
  }

  split_at(line, separator_of(line))
}

expect split_cells("a,b,c\rd,e,f") is none

fn split_as_shift(line: Str, separator: Separator) -> List<Text>? {
  claim if result is some(cells) {
    any cell in cells { read_time(cell) is not none }
  }

  if not line.has(separator.mark) { return none }
  cells = try split_at(line, separator)
  has_date = cells.any(cell => DateOrder.all.any(order => read_date(cell, order) is not none))
  if has_date and cells.count(cell => read_time(cell) is not none) >= 2 { cells } else { none }
}

// This is for a heading, or a line with a fault. Of the separators that it has enough of, or else
// the commonest, it's the one that gives the most figures and titles.
pub fn separator_of(line: Str) -> Separator {
  unquoted = without_quotes(line)
  Separator.all.min_by(separator => {
    parts = unquoted.split(separator.mark).list().map(part => part.trim())
    known = parts.count(part => begins_with_digit(part) or column_named(part) is not none)
    (-min(parts.size, needed_columns.size), -known)
  }) else :comma
}

// These two tell quotes.stet that a line is a row of its own, and not a part of a cell.
pub fn is_like_shift(line: Str) -> Bool {
  Separator.all.any(separator => split_as_shift(line, separator) is not none)
}

pub fn names_needed_columns(line: Str) -> Bool {
  columns = (split_cells(line) else []).map(column_named)
  needed_columns.all(column => columns.has(column))
}
