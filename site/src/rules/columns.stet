// Splits a timesheet's lines into cells, and works out from a heading which cell holds what.
import csv
import unicode
import ./cells { read_time }

// Without a heading, the cells are taken to be in this order.
pub table Column | label: Str | other_names: Str {
  worker         | "worker"   | "name, employee, staff, person"
  date           | "date"     | "shift date, start date, work date"
  start          | "start"    | "from, in, start time, time in, clock in"
  end            | "end"      | "to, out, finish, end time, time out, clock out"
  wage           | "rate"     | "wage, hourly rate, hourly wage, base rate, pay rate"
  unpaid         | "break"    | "unpaid, unpaid break, break minutes, lunch"
}

// The column that each of a line's cells is in, or none for a cell that isn't used.
pub type Layout = List<Column?>

pub fn usual_layout() -> Layout { Column.all.map(column => some(column)) }

// A shift has at least a worker, a date, a start and an end, with this many separators between.
const fewest_separators = 3

// Each line has its own separator, so rows from a spreadsheet can be pasted under typed ones. It's
// the first that the line has enough of, or else the commonest, so a stray tab isn't taken for one.
fn separator_of(line: Str) -> csv.Separator {
  separators: [csv.Separator; 3] = ['\t', ';', ',']
  separators.min_by(mark => -min(line.bytes.count(byte => byte == mark), fewest_separators))
    else ','
}

// Returns none if the line's quotes don't pair up.
pub fn split_cells(line: Str) -> List<Text>? {
  rows = csv.rows(line, separator_of(line)) catch _ { return none }
  rows.flat_map(row => row.map(cell => Text(unicode.trim(cell))))
}

// Returns none unless these cells are a heading, which names the start and the end. A line with a
// time in it is a shift, even if a time clock has written "In" and "Out" on it.
pub fn read_heading(cells: [Text]) -> Layout? {
  // A heading is only followed if it places all that a shift needs, and loses no column it names.
  claim if result is some(columns) {
    (every needed in [Column.worker, :date, :start, :end] { columns.has(needed) })
      and every position, cell in cells {
        every column: Column {
          (columns.find(column) == position) == (column_named(cell) == column)
        }
      }
  }

  if cells.any(cell => read_time(cell) is not none) { return none }
  var layout: Layout = []
  for cell in cells {
    column = column_named(cell)
    layout.push(if layout.has(column) { none } else { column })
  }

  // A shift whose times were never punched still has its date or its rate.
  has_figures = cells.any(cell => cell.bytes.first()?.is_digit() == true)
  if has_figures and not layout.has(:date) { return none }
  if layout.has(:start) and layout.has(:end) { layout } else { none }
}

// Anything in brackets is ignored, as in "Break (min)".
fn column_named(cell: Str) -> Column? {
  name = cell.cut('(').0.trim().lower_ascii()
  Column.all.first_where(column => {
    name == column.label or column.other_names.split(',').any(other => other.trim() == name)
  })
}

// A line that stops short has blanks in the rest of its columns.
pub fn cell_in(column: Column, layout: Layout, cells: [Text]) -> Text {
  position = layout.find(column) else return ""
  cells.get(position) else ""
}
