// Splits a timesheet's lines into cells, and works out from a heading which cell holds what.
import csv
import unicode
import ./cells { read_time }

// Without a heading, the cells are taken to be in this order.
pub table Column | label: Str | other_names: Str {
  worker         | "worker"   | "name, employee, staff, person"
  date           | "date"     | "shift date, start date, work date"
  start          | "start"    | "from, in, start time, time in, clock in"
  end            | "end"      | "to, out, finish, end time, time out, clock out"
  wage           | "rate"     | "wage, hourly rate, hourly wage, base rate, pay rate"
  unpaid         | "break"    | "unpaid, unpaid break, break minutes, lunch"
}

// The column that each of a line's cells is in, or none for a cell that isn't used.
pub type Layout = List<Column?>

pub fn usual_layout() -> Layout { Column.all.map(column => some(column)) }

// Every shift has at least these, with a separator between each two.
const needed_columns: List<Column> = [:worker, :date, :start, :end]
const fewest_separators = needed_columns.size - 1

// Each line has its own separator, so rows from a spreadsheet can be pasted under typed ones. It's
// the first that the line has enough of, or else the commonest, so a stray tab isn't taken for one.
fn separator_of(line: Str) -> csv.Separator {
  separators: [csv.Separator; 3] = ['\t', ';', ',']
  separators.min_by(mark => -min(line.bytes.count(byte => byte == mark), fewest_separators))
    else ','
}

// Returns none if the line's quotes don't pair up.
pub fn split_cells(line: Str) -> List<Text>? {
  rows = csv.rows(line, separator_of(line)) catch _ { return none }
  rows.flat_map(row => row.map(cell => Text(unicode.trim(cell))))
}

// A heading that could be followed in more than one way, or in none.
pub data UnclearHeading { message: Text }

// Returns none unless these cells are a heading, which names at least two columns.
pub fn read_heading(cells: [Text]) -> Layout? {
  // A heading is only followed if it places all that a shift needs, and loses no column it names.
  claim if succeeds and result is some(columns) {
    (every needed in [Column.worker, :date, :start, :end] { columns.has(needed) })
      and every position, cell in cells {
        every column: Column {
          (columns.find(column) == position) == (column_named(cell) == column)
        }
      }
  }

  layout = cells.map(column_named)
  if Column.all.count(column => layout.has(column)) < 2 { return none }

  // A time clock may write "In" and "Out" on a shift, which has figures where a heading has "Date".
  has_figures = cells.any(cell => cell.bytes.first()?.is_digit() == true)
  if has_figures and not layout.has(:date) { return none }

  if cells.any(cell => read_time(cell) is not none) { fail unclear("has a time in it.") }
  for position, named in layout {
    if named is some(column) and layout.find(column) != position {
      fail unclear("names the {column.label} twice. A line can have only one.")
    }
  }

  if needed_columns.first_where(column => not layout.has(column)) is some(column) {
    fail unclear("doesn't name the {column.label}. Call that column “{column.label}”.")
  }

  layout
}

fn unclear(fault: Str) -> UnclearHeading { UnclearHeading { message: "This heading {fault}" } }

fn Column.names(self) -> List<Text> {
  "{@label}, {@other_names}".split(',').list().map(name => Text(name.trim()))
}

// Every cell of every line is looked up here.
const columns_by_name: Map<Text, Column> =
  Map.of(Column.all.flat_map(column => column.names().map(name => (name, column))), pair => pair)

// Anything in brackets is ignored, as in "Break (min)".
fn column_named(cell: Str) -> Column? { columns_by_name.get(cell.cut('(').0.trim().lower_ascii()) }

// A line that stops short has blanks in the rest of its columns.
pub fn cell_in(column: Column, layout: Layout, cells: [Text]) -> Text {
  position = layout.find(column) else return ""
  cells.get(position) else ""
}
