// All the rules for quotation marks in a timesheet.
//
// - A quote that begins a cell has to be closed, and the cell may then hold its separator.
// - Any other quote is just text, as in `5" pipe`, though those in a name have to pair up.
// - A quote that's closed on a later line makes those lines one row, unless that row would take in
//   a shift or a heading. Then the quote was only left open.
import csv
import unicode
import ./rows { Separator, is_like_shift, names_needed_columns }

pub const misplaced_quote = "A quotation mark is out of place."

// Returns none if a cell's opening quote isn't closed.
pub fn split_at(line: Str, separator: Separator) -> List<Text>? {
  if read_cells(line, separator, :allow_bare) is some(cells) { return cells }

  // A cell like `"Bob" called` is kept as it's written. But a quote that was left open mustn't pass
  // as closed by one in a later cell, or by the one that opens its own.
  cells = try read_cells(line, separator, :allow_stray)
  if cells.any(cell => cell.starts_with(`"`) and cell.has(separator.mark)) { return none }
  if has_lone_quote(line) and cells.any(cell => cell.starts_with(`""`)) { return none }
  cells
}

// This is for guessing at a line's cells when its quotes can't be trusted.
pub fn without_quotes(line: Str) -> Text { line.replace(`"`, "") }

// Whether a name has lost a quote, as `Lee, Jr"` has. What's left would pass for another worker.
pub fn is_half_quoted(name: Str, line: Str) -> Bool {
  has_lone_quote(line) and has_lone_quote(name)
}

// A row that takes up several lines, since one of its cells in quotes has a line break.
pub data BrokenRow { line_count: Int, text: Text, cells: List<Text> }

// Gives the broken row that begins on the first of these lines, if one does.
pub fn broken_row(lines: [Str]) -> BrokenRow? {
  first = try lines.first()
  if not has_lone_quote(first) { return none }

  // The quotes on the lines between are in pairs, so only the next lone one can close it.
  line_count = 2 + try lines[1..].find_where(has_lone_quote)
  text = lines[..line_count].join("\n")
  cells =
    try Separator.all.filter_map(separator => read_cells(text, separator, :allow_bare)).first()

  // The later quote may be no more than an inch mark, which mustn't cost the rows above it.
  is_left_open = cells.any(takes_in_a_row) or is_like_shift(first)
  if is_left_open { none } else { BrokenRow { line_count, text, cells } }
}

fn takes_in_a_row(cell: Str) -> Bool {
  names_needed_columns(cell.cut('\n').0) or cell.lines().any(is_like_shift)
}

fn has_lone_quote(text: Str) -> Bool { text.bytes.count(byte => byte == '"') % 2 == 1 }

fn read_cells(line: Str, separator: Separator, quotes: csv.QuoteMode) -> List<Text>? {
  leniency = csv.Leniency { quotes, trim_around_quotes: true }
  strict: Text = if line.has('"') { csv.repair(line, separator.mark, leniency) } else { line }
  rows = csv.rows(strict, separator.mark) catch _ { return none }

  // A lone carriage return ends a row there, and two rows' cells mustn't pass as one's.
  if rows.size > 1 { return none }
  rows.flat_map(row => row.map(cell => Text(unicode.trim(cell))))
}
