// Understands a timesheet's headings, which say which cell of a row holds what.
import unicode
import ./cells { BreakUnit, DateOrder, read_time }

// Without a heading, the cells are taken to be in this order.
pub table Column | label: Str | other_names: Str {
  worker         | "worker"   | "name, employee, employee name, staff, person"
  date           | "date"     | "shift date, start date, work date"
  start          | "start"    | "from, in, start time, time in, clock in"
  end            | "end"      | "to, out, finish, end time, time out, clock out"
  wage           | "rate"     | "wage, hourly rate, hourly wage, base rate, pay rate"
  unpaid         | "break"    | "unpaid, unpaid break, break minutes, lunch"
}

// What may be in brackets after a column's name. Anything else, as in "Rate (per day)" or
// "Break (paid)", may make it another column.
table known_remarks(column: Column) -> Str {
  :worker        => "full"
  :date          => "yyyy-mm-dd"
  :start or :end => "24h, hh:mm, actual"
  :wage          => "$, usd, $/h, $/hr, $/hour, per hour, hourly, base"
  :unpaid        => "m, min, mins, minutes, unpaid"
}

table unit_in(remark: Str) -> BreakUnit? {
  "h" or "hr" or "hrs" or "hours" => :hours
  "h:mm" or "hh:mm"               => :clock
  else                            => none
}

table order_in(remark: Str) -> DateOrder? {
  "dd/mm/yyyy" => :day_first
  "mm/dd/yyyy" => :month_first
  else         => none
}

// `columns` has the one that each of a line's cells is in, or none for a cell that isn't used.
pub data Layout {
  columns: List<Column?>,
  break_unit: BreakUnit = :minutes,
  date_order: DateOrder? = none,
  unused_titles: List<Text> = [],
  untitled_positions: List<Int> = [],
}

pub fn usual_layout() -> Layout { Layout { columns: Column.all.map(column => some(column)) } }

// Every shift has at least these.
pub const needed_columns: List<Column> = [:worker, :date, :start, :end]

pub fn begins_with_digit(cell: Str) -> Bool {
  not unicode.split_prefix_where(cell, unicode.is_digit).0.is_empty()
}

// A heading that could be followed in more than one way, or in none.
pub data UnclearHeading { message: Text }

// No list of titles is complete, so enough cells with no figures are a heading whatever they say.
pub fn is_heading(cells: [Text]) -> Bool {
  has_figures = cells.any(begins_with_digit)
  if not has_figures and cells.count(cell => not cell.is_empty()) >= needed_columns.size {
    return true
  }

  // A time clock may write "In" and "Out" on a shift, which has figures where a heading has "Date".
  columns = cells.map(column_named)
  Column.all.count(column => columns.has(column)) >= 2 and (not has_figures or columns.has(:date))
}

// Returns none unless these cells are a heading.
pub fn read_heading(cells: [Text]) -> Layout? {
  // A heading is only followed if it places all that a shift needs, and loses no column it names.
  claim if succeeds and result is some(layout) {
    (every needed in [Column.worker, :date, :start, :end] { layout.columns.has(needed) })
      and every position, cell in cells {
        every column: Column {
          (layout.columns.find(column) == position) == (column_named(cell) == column)
        }
      }
  }

  // A line of titles is followed or refused, and never passed over, whatever the titles are.
  claim if cells.count(cell => not cell.is_empty()) >= 4 and not cells.any(begins_with_digit) {
    fails or result is not none
  }

  // No shift is taken for a heading and dropped.
  claim if succeeds and result is not none {
    every cell in cells { read_time(cell) is none }
  }

  if not is_heading(cells) { return none }
  columns = cells.map(column_named)
  if cells.any(cell => read_time(cell) is not none) { fail unclear("has a time in it.") }
  for position, named in columns {
    if named is some(column) and columns.find(column) != position {
      fail unclear("names the {column.label} twice. A line can have only one.")
    }
  }

  if needed_columns.first_where(column => not columns.has(column)) is some(column) {
    fail unclear("doesn't name the {column.label}. Call that column “{column.label}”.")
  }

  (break_unit, date_order) = read_remarks(cells)
  unnamed = List.filled_by(cells.size, at => at).filter(at => columns[at] is none)
  Layout {
    columns,
    break_unit,
    date_order,
    unused_titles: unnamed.map(at => cells[at]).filter(title => not title.is_empty()),
    untitled_positions: unnamed.filter(at => cells[at].is_empty()),
  }
}

// Returns the unit of breaks and the order of dates, which are all that a remark may change.
fn read_remarks(cells: [Text]) -> (BreakUnit, DateOrder?) {
  var unit = BreakUnit.minutes, order: DateOrder? = none
  for cell in cells {
    column = column_named(cell) else continue
    rest = cell.cut('(').1 else continue
    remark = (rest.strip_suffix(")") else rest).trim().lower_ascii()
    if column == :unpaid and unit_in(remark) is some(given) {
      unit = given
    } else if column == :date and order_in(remark) is some(given) {
      order = given
    } else if not listed(known_remarks(column)).has(remark) {
      advice = "Take them out if they make no difference, or else rename the column."
      fail unclear("has words in brackets in “{cell.first_bytes(40)}”. {advice}")
    }
  }

  (unit, order)
}

fn unclear(fault: Str) -> UnclearHeading { UnclearHeading { message: "This heading {fault}" } }

fn listed(items: Str) -> List<Text> { items.split(',').list().map(item => Text(item.trim())) }

fn Column.names(self) -> List<Text> { listed("{@label}, {@other_names}") }

// Every cell of every line is looked up here.
const columns_by_name: Map<Text, Column> =
  Map.of(Column.all.flat_map(column => column.names().map(name => (name, column))), pair => pair)

// The name is what comes before any remark, as in "Break (min)".
pub fn column_named(cell: Str) -> Column? {
  columns_by_name.get(cell.cut('(').0.trim().lower_ascii())
}
