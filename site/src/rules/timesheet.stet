// Reads a pasted timesheet. Each line becomes a shift or a problem, unless it's blank or a heading,
// so nothing is dropped in silence.
import ./cells {
  BreakUnit, DateOrder, has_short_year, needs_order, read_break, read_date, read_time, read_wage,
}
import ./clock { Minute, midnight_of, minutes_a_day, week_of }
import ./columns { Column, Layout, cell_in, is_heading, read_heading, usual_layout }
import ./money { Wage }
import ./names { Words, name_key, words_in }
import ./quotes { is_half_quoted, misplaced_quote, without_quotes }
import ./rota { Rota, Shift }
import ./rows { Row, Separator, rows_in, separator_of, split_cells }

pub data Worker { key name: Text, rota: Rota }

// Why a line wasn't priced.
pub data Problem { key line: Int, message: Text }

pub data Timesheet {
  workers: List<Worker> = [],
  problems: List<Problem> = [],
  unused_columns: List<Text> = [],
  needs_date_order: Bool = false,
}

pub fn Timesheet.shift_count(self) -> Int { @workers.sum(worker => worker.rota.shifts.size) }

// The weeks that any shift reaches into, in order.
pub fn Timesheet.weeks(self) -> List<Int> {
  var weeks = List<Int>()
  for worker in @workers {
    for shift in worker.rota.shifts {
      for week in week_of(shift.start)..=week_of(shift.end - 1) {
        if not weeks.has(week) { weeks.push(week) }
      }
    }
  }

  weeks.sorted()
}

data Refusal { message: Text }

// The worker's name is kept as `words_in` gives it, since each refused line looks for them all.
data LastWage { wage: Wage, name: Words }

// The maps' keys come from `name_key`, so that "ana" and "Ana" are one worker.
type Reader {
  order: DateOrder?,
  layout: Layout = usual_layout(),
  separator: Separator = :tab,
  untitled: List<Int> = [],
  unclear_heading_line: Int? = none,
  workers: Map<Text, Worker> = Map(),
  last_wages: Map<Text, LastWage> = Map(),
  sheet: Timesheet = Timesheet {},
}

spec fn shifts_from(line: Int, workers: [Worker]) -> Int {
  workers.sum(worker => worker.rota.shifts.count(shift => shift.line == line))
}

// A heading that's unclear doesn't count, since it's listed as a problem.
spec fn is_blank_or_heading(text: Str, separator: Separator) -> Bool {
  cells = split_cells(text, headings_separator: separator) else return false
  if cells.all(cell => cell.is_empty()) { return true }
  layout = read_heading(cells) catch _ { return false }
  layout is not none
}

// Lines count from 1. One that's only a part of a row is neither blank nor a heading.
spec fn is_entry(line: Int, lines: [Str], separator: Separator) -> Bool {
  is_part = any row in rows_in(lines) { row.has(line) and row.first_line < row.last_line }
  1 <= line <= lines.size and (is_part or not is_blank_or_heading(lines[line - 1], separator))
}

pub fn read_timesheet(text: Str, order: DateOrder?) -> Timesheet {
  // Each line that isn't blank or a heading is one shift or one problem, and nothing else is
  // either. By `split_cells`' claim, it makes no difference which separator the heading above had.
  claim every line: Int {
    any separator: Separator {
      shifts_from(line, result.workers) + result.problems.count(problem => problem.line == line)
        == Int(is_entry(line, text.lines(), separator))
    }
  }

  var reader = Reader { order }
  for row in rows_in(text.lines()) {
    if row.broken_cells is some(cells) {
      reader.leave_out_broken(row, cells)
      continue
    }

    reader.read_line(row.first_line, row.text) catch refusal {
      reader.sheet.problems.push(Problem { line: row.first_line, message: refusal.message })
    }
  }

  Timesheet { ..reader.sheet, workers: reader.workers.values() }
}

fn Reader.leave_out_broken(edit self, row: Row, cells: [Text]) {
  // As with any line that's left out, the row may have raised anyone that it names.
  claim every id, last in @last_wages {
    (old @last_wages).get(id) == last and not words_in(row.text).contains(last.name)
  }

  @forget_wages(row.text)
  if is_heading(cells) { @unclear_heading_line = row.first_line }
  advice = "Take the line break out of its cell in quotes."
  message = "Lines {row.first_line} to {row.last_line} are one row. {advice}"
  for line in row.first_line..=row.last_line { @sheet.problems.push(Problem { line, message }) }
}

fn Reader.read_line(edit self, line: Int, text: Str) {
  claim @sheet.problems == old @sheet.problems
  claim if fails { not is_blank_or_heading(text, old @separator) }
  claim every number: Int {
    is_added = number == line and succeeds and not is_blank_or_heading(text, old @separator)
    shifts_from(number, @workers.values())
      == shifts_from(number, (old @workers).values()) + Int(is_added)
  }

  // Nothing is priced from a heading that can't be followed until one that can.
  claim if split_cells(text, headings_separator: old @separator) is some(cells)
      and not cells.all(cell => cell.is_empty())
      and read_heading(cells) fails _ {
    fails and @unclear_heading_line == line
  }

  claim if old @unclear_heading_line is not none and not is_blank_or_heading(text, old @separator) {
    fails and @unclear_heading_line is not none
  }

  // Nobody is paid at a rate from a line that's left out, or at one that it may have raised.
  claim if fails {
    words = words_in(text)
    every id, last in @last_wages {
      (old @last_wages).get(id) == last and not words.contains(last.name)
    }
  }

  @split_and_read(line, text) catch refusal {
    @forget_wages(text)
    fail refusal
  }
}

fn Reader.split_and_read(edit self, line: Int, text: Str) {
  cells = split_cells(text, headings_separator: @separator) else {
    if is_heading(split_cells(without_quotes(text)) else []) { @unclear_heading_line = line }
    fail quote_fault()
  }

  if cells.all(cell => cell.is_empty()) { return }
  heading = read_heading(cells) catch unclear {
    @unclear_heading_line = line
    fail Refusal { message: unclear.message }
  }

  if heading is some(layout) { return @use_heading(layout, separator_of(text), cells) }
  if @unclear_heading_line is some(above) {
    fail Refusal { message: "The heading on line {above} has to be mended first." }
  }

  if cells.size == 1 {
    fail Refusal { message: "Put commas or tabs between its cells." }
  }

  if cells[min(@layout.columns.size, cells.size)..].any(cell => not cell.is_empty()) {
    fail Refusal {
      message: "It has more than {@layout.columns.size} cells. Put a name with a comma in quotes.",
    }
  }

  if is_half_quoted(cell_in(:worker, @layout, cells), text) { fail quote_fault() }
  @add_shift(line, cells)
  @note_untitled(cells)
}

// Any cell of a line that's left out may be in the wrong column, so it may hold a raise for anyone
// that it names. A blank rate below it can't stand for what they were paid above it.
fn Reader.forget_wages(edit self, text: Str) {
  words = words_in(text)
  @last_wages.retain((_, last) => not words.contains(last.name))
}

fn Reader.use_heading(edit self, layout: Layout, separator: Separator, cells: [Text]) {
  (@layout, @separator, @untitled, @unclear_heading_line) = (layout, separator, [], none)
  for position, cell in cells {
    if cell.is_empty() {
      @untitled.push(position)
    } else if layout.columns[position] is none {
      @sheet.note_unused(cell)
    }
  }
}

// A spreadsheet pads its rows with blank cells, so a column with no title only counts once a shift
// has something in it.
fn Reader.note_untitled(edit self, cells: [Text]) {
  for position in @untitled {
    if cells.get(position) is some(cell) and not cell.is_empty() {
      @sheet.note_unused("column {position + 1} (no title)")
    }
  }
}

fn Timesheet.note_unused(edit self, name: Str) {
  if not @unused_columns.has(name) { @unused_columns.push(name) }
}

fn Reader.add_shift(edit self, line: Int, cells: [Text]) {
  claim @sheet.problems == old @sheet.problems
  claim if fails { identical(@last_wages, old @last_wages) }
  claim every number: Int {
    shifts_from(number, @workers.values())
      == shifts_from(number, (old @workers).values()) + Int(number == line and succeeds)
  }

  name = @filled(:worker, cells)
  id = name_key(name)
  if @layout.date_order is none and needs_order(cell_in(:date, @layout, cells)) {
    @sheet.needs_date_order = true
  }

  (start, end) = @read_span(cells)
  wage = @wage_for(id, cell_in(:wage, @layout, cells))
  unpaid = read_break_cell(cell_in(:unpaid, @layout, cells), @layout.break_unit)
  if unpaid >= end - start {
    fail Refusal { message: "The break takes up the whole shift." }
  }

  edit worker = @workers.get_or_insert(id, Worker { name, rota: Rota() })
  worker.rota.add(Shift(line, start, end, unpaid, wage)) catch overlap {
    fail Refusal { message: "It overlaps {name}'s shift on line {overlap.line}." }
  }

  if @last_wages.get(id)?.wage != wage { @last_wages[id] = LastWage { wage, name: words_in(name) } }
}

// A blank stands for the wage that this worker was last given.
fn Reader.wage_for(self, id: Str, cell: Str) -> Wage {
  if cell.is_empty() { return @last_wages.get(id)?.wage else fail missing(:wage) }
  read_wage(cell) else fail unreadable(cell, "an hourly rate, such as 22.50")
}

// An end that's before the start is on the next day.
fn Reader.read_span(self, cells: [Text]) -> (Minute, Minute) {
  midnight = @read_midnight(@filled(:date, cells))
  start = read_clock_cell(@filled(:start, cells))
  end = read_clock_cell(@filled(:end, cells))
  length = if end < start { end + minutes_a_day - start } else { end - start }
  if length == 0 {
    fail Refusal { message: "It starts and ends at the same time." }
  }

  (midnight + start, midnight + start + length)
}

// A heading's order of dates outranks the one that's chosen on the page.
fn Reader.read_midnight(self, cell: Str) -> Minute {
  order = if @layout.date_order is none { @order } else { @layout.date_order }
  if order is none and needs_order(cell) {
    fail Refusal { message: "Choose whether the day or the month comes first in “{cell}”." }
  }

  date = read_date(cell, order) else {
    if not has_short_year(cell) { fail unreadable(cell, "a date, such as 2027-03-29") }
    fail Refusal { message: "“{cell.first_bytes(40)}” needs a year of four digits, such as 2027." }
  }

  midnight_of(date) else fail unreadable(cell, "a date from 1970 to 2999")
}

fn read_clock_cell(cell: Str) -> Int {
  read_time(cell) else fail unreadable(cell, "a time, such as 22:00")
}

fn read_break_cell(cell: Str, unit: BreakUnit) -> Int {
  read_break(cell, unit)
    else fail unreadable(cell, "a break in {unit.label}, such as {unit.example}")
}

fn Reader.filled(self, column: Column, cells: [Text]) -> Text {
  cell = cell_in(column, @layout, cells)
  if cell.is_empty() { fail missing(column) }
  cell
}

fn quote_fault() -> Refusal { Refusal { message: misplaced_quote } }

fn missing(column: Column) -> Refusal { Refusal { message: "The {column.label} is missing." } }

fn unreadable(cell: Str, wanted: Str) -> Refusal {
  Refusal { message: "“{cell.first_bytes(40)}” isn't {wanted}." }
}
