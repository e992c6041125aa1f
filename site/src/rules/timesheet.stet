// Reads a pasted timesheet. Each line becomes a shift or a problem, unless it's blank or a heading,
// so nothing is dropped in silence.
import ./cells {
  DateOrder, has_short_year, needs_order, read_break, read_date, read_time, read_wage,
}
import ./clock { Minute, midnight_of, minutes_a_day, week_of }
import ./columns { Column, Layout, is_heading, read_heading, usual_layout }
import ./money { Wage }
import ./names { Words, name_key, words_in }
import ./quotes { is_half_quoted, misplaced_quote, split_at }
import ./rota { Rota, Shift }
import ./rows { Row, Separator, rows_in, separator_of, split_cells, splits_as_shift }

pub data Worker { key name: Text, rota: Rota }

// Why a line wasn't priced.
pub data Problem { key line: Int, message: Text }

pub data Timesheet {
  workers: List<Worker> = [],
  problems: List<Problem> = [],
  unused_columns: List<Text> = [],
  needs_date_order: Bool = false,
}

pub fn Timesheet.shift_count(self) -> Int { @workers.sum(worker => worker.rota.shifts.size) }

// The weeks that any shift reaches into, in order.
pub fn Timesheet.weeks(self) -> List<Int> {
  var weeks = List<Int>()
  for worker in @workers {
    for shift in worker.rota.shifts {
      for week in week_of(shift.start)..=week_of(shift.end - 1) {
        if not weeks.has(week) { weeks.push(week) }
      }
    }
  }

  weeks.sorted()
}

// Why a row is left out, and whether it was meant as a heading.
data Refusal { message: Text, is_heading: Bool = false }

// The heading in force is the last one above. Until there's one, columns are in the usual order.
// `separator` is from the last one that was followed, since a refused heading isn't trusted.
data Heading { verdict: Verdict = :followed(usual_layout()), separator: Separator = :tab }

type Verdict = followed(Layout) | refused(line: Int)

// The rows under a refused heading are refused too, since their columns could be in any order.
fn Heading.layout(self) -> Layout {
  match @verdict {
    :followed(layout) => layout
    :refused(line) => fail Refusal { message: "The heading on line {line} has to be mended first." }
  }
}

// The worker's name is kept as `words_in` gives it, since each refused row looks for them all.
data LastWage { wage: Wage, name: Words }

// The maps' keys come from `name_key`, so that "ana" and "Ana" are one worker.
type Reader {
  order: DateOrder?,
  heading: Heading = Heading {},
  workers: Map<Text, Worker> = Map(),
  last_wages: Map<Text, LastWage> = Map(),
  sheet: Timesheet = Timesheet {},
}

spec fn shifts_from(line: Int, workers: [Worker]) -> Int {
  workers.sum(worker => worker.rota.shifts.count(shift => shift.line == line))
}

spec fn problems_on(line: Int, problems: [Problem]) -> Int {
  problems.count(problem => problem.line == line)
}

// A heading that's refused doesn't count, since it's listed as a problem.
spec fn is_blank_or_heading(text: Str) -> Bool {
  if splits_as_shift(text) { return false }
  cells = split_at(text, separator_of(text)) else return false
  if cells.all(cell => cell.is_empty()) { return true }
  layout = read_heading(cells) catch _ { return false }
  layout is not none
}

// An entry is a row that has to become a shift or a problem. A broken row always is one.
spec fn is_entry(row: Row) -> Bool {
  row.broken_cells is not none or not is_blank_or_heading(row.text)
}

// Lines count from 1.
spec fn is_entry_line(line: Int, lines: [Str]) -> Bool {
  is_broken = any row in rows_in(lines) { row.has(line) and row.broken_cells is not none }
  1 <= line <= lines.size and (is_broken or not is_blank_or_heading(lines[line - 1]))
}

pub fn read_timesheet(text: Str, order: DateOrder?) -> Timesheet {
  // Each line that isn't blank or a heading is one shift or one problem, and no other line is.
  claim every line: Int {
    shifts_from(line, result.workers) + problems_on(line, result.problems)
      == Int(is_entry_line(line, text.lines()))
  }

  var reader = Reader { order }
  rows = rows_in(text.lines())
  for index, row in rows {
    invariant every line: Int {
      shifts_from(line, reader.workers.values()) + problems_on(line, reader.sheet.problems)
        == rows[..index].count(done => done.has(line) and is_entry(done))
    }

    reader.read_row(row)
  }

  Timesheet { ..reader.sheet, workers: reader.workers.values() }
}

type RowKind = blank | heading(Layout) | entry(List<Text>)

// Fails for a row whose quotes are at fault, or a heading that can't be followed.
fn kind_of(row: Row, headings_separator: Separator) -> RowKind {
  claim is_entry(row) == (fails or result is :entry(_))

  cells = row.cells(headings_separator) catch fault {
    fail Refusal { message: fault.message, is_heading: is_heading(fault.likely_cells) }
  }

  if cells.all(cell => cell.is_empty()) { return :blank }
  heading = read_heading(cells) catch unclear {
    fail Refusal { message: unclear.message, is_heading: true }
  }

  if heading is some(layout) { :heading(layout) } else { :entry(cells) }
}

spec fn Reader.left_out_since(self, before: Reader) -> Bool {
  @sheet.problems.size > before.sheet.problems.size
}

fn Reader.read_row(edit self, row: Row) {
  // A row that's left out is a problem on each of its lines, and any other entry is one shift.
  claim if @left_out_since(old self) { is_entry(row) }
  claim every line: Int {
    is_counted = row.has(line) and is_entry(row)
    shifts_from(line, @workers.values())
        == shifts_from(line, (old @workers).values())
          + Int(is_counted and not @left_out_since(old self))
      and problems_on(line, @sheet.problems)
        == problems_on(line, old @sheet.problems) + Int(is_counted and @left_out_since(old self))
  }

  // Nothing is priced from a heading that can't be followed until one that can.
  claim if row.broken_cells is none
      and split_cells(row.text, headings_separator: old @heading.separator) is some(cells)
      and not cells.all(cell => cell.is_empty())
      and read_heading(cells) fails _ {
    @left_out_since(old self) and @heading.verdict == :refused(row.first_line)
  }

  claim if old @heading.verdict is :refused(_) and is_entry(row) {
    @left_out_since(old self) and @heading.verdict is :refused(_)
  }

  claim if old @heading.verdict is :refused(_) and @heading.verdict is :followed(_) {
    split_cells(row.text, headings_separator: old @heading.separator) is some(cells)
      and read_heading(cells) returns some(_)
  }

  // Nobody is paid at a rate from a row that's left out, or at one that it may have raised.
  claim if @left_out_since(old self) {
    words = words_in(row.text)
    every id, last in @last_wages {
      (old @last_wages).get(id) == last and not words.contains(last.name)
    }
  }

  @accept(row) catch refusal { @leave_out(row, refusal) }
}

// Fails with a Refusal if the row has to be left out.
fn Reader.accept(edit self, row: Row) {
  claim @sheet.problems == old @sheet.problems
  claim if fails { is_entry(row) and identical(@last_wages, old @last_wages) }
  claim every line: Int {
    is_added = row.has(line) and is_entry(row) and succeeds
    shifts_from(line, @workers.values())
      == shifts_from(line, (old @workers).values()) + Int(is_added)
  }

  match take kind_of(row, @heading.separator) {
    :blank => {}
    :heading(layout) => @follow(layout, separator_of(row.text))
    :entry(cells) => @add_shift(Entry { row, cells, layout: @heading.layout() })
  }
}

fn Reader.leave_out(edit self, row: Row, refusal: Refusal) {
  claim @heading.verdict
    == if refusal.is_heading { :refused(row.first_line) } else { old @heading.verdict }
  claim @sheet.problems.size > (old @sheet.problems).size
  claim every line: Int {
    problems_on(line, @sheet.problems)
      == problems_on(line, old @sheet.problems) + Int(row.has(line))
  }

  claim every id, last in @last_wages {
    (old @last_wages).get(id) == last and not words_in(row.text).contains(last.name)
  }

  for line in row.first_line..=row.last_line {
    @sheet.problems.push(Problem { line, message: refusal.message })
  }

  if refusal.is_heading { @heading.verdict = :refused(row.first_line) }

  // Any of the row's cells may be in the wrong column, so it may hold a raise for anyone that it
  // names. A blank rate below it can't stand for what they were paid above it.
  words = words_in(row.text)
  @last_wages.retain((_, last) => not words.contains(last.name))
}

fn Reader.follow(edit self, take layout: Layout, separator: Separator) {
  for title in layout.unused_titles { @sheet.note_unused(title) }
  @heading = Heading { verdict: :followed(layout), separator }
}

fn Timesheet.note_unused(edit self, name: Str) {
  if not @unused_columns.has(name) { @unused_columns.push(name) }
}

fn Reader.add_shift(edit self, entry: Entry) {
  claim @sheet.problems == old @sheet.problems
  claim if fails { identical(@last_wages, old @last_wages) }
  claim every line: Int {
    shifts_from(line, @workers.values())
      == shifts_from(line, (old @workers).values()) + Int(line == entry.row.first_line and succeeds)
  }

  entry.check_width()
  name = entry.name()
  id = name_key(name)
  if entry.layout.date_order is none and needs_order(entry.cell(:date)) {
    @sheet.needs_date_order = true
  }

  (start, end) = entry.span(@order)
  wage = @wage_for(id, entry.cell(:wage))
  unpaid = entry.unpaid_minutes()
  if unpaid >= end - start {
    fail Refusal { message: "The break takes up the whole shift." }
  }

  edit worker = @workers.get_or_insert(id, Worker { name, rota: Rota() })
  worker.rota.add(Shift(entry.row.first_line, start, end, unpaid, wage)) catch overlap {
    fail Refusal { message: "It overlaps {name}'s shift on line {overlap.line}." }
  }

  if @last_wages.get(id)?.wage != wage { @last_wages[id] = LastWage { wage, name: words_in(name) } }
  @sheet.note_untitled(entry)
}

// A blank stands for the wage that this worker was last given.
fn Reader.wage_for(self, id: Str, cell: Str) -> Wage {
  if cell.is_empty() { return @last_wages.get(id)?.wage else fail missing(:wage) }
  read_wage(cell) else fail unreadable(cell, "an hourly rate, such as 22.50")
}

// A spreadsheet pads its rows with blank cells, so a column with no title only counts once a shift
// has something in it.
fn Timesheet.note_untitled(edit self, entry: Entry) {
  for position in entry.layout.untitled_positions {
    if entry.cells.get(position) is some(cell) and not cell.is_empty() {
      @note_unused("column {position + 1} (no title)")
    }
  }
}

// An entry that has been split into cells, with the layout that it's under.
data Entry { row: read Row, cells: List<Text>, layout: Layout }

// A row that stops short has blanks in the rest of its columns.
fn Entry.cell(self, column: Column) -> Str {
  position = @layout.columns.find(column) else return ""
  @cells.get(position) else ""
}

fn Entry.filled(self, column: Column) -> Str {
  cell = @cell(column)
  if cell.is_empty() { fail missing(column) }
  cell
}

fn Entry.check_width(self) {
  if @cells.size == 1 {
    fail Refusal { message: "Put commas or tabs between its cells." }
  }

  width = @layout.columns.size
  if @cells[min(width, @cells.size)..].any(cell => not cell.is_empty()) {
    fail Refusal { message: "It has more than {width} cells. Put a name with a comma in quotes." }
  }
}

fn Entry.name(self) -> Str {
  name = @filled(:worker)
  if is_half_quoted(name, @row.text) { fail Refusal { message: misplaced_quote } }
  name
}

// An end that's before the start is on the next day.
fn Entry.span(self, chosen_order: DateOrder?) -> (Minute, Minute) {
  midnight = @midnight(chosen_order)
  (start, end) = (@time(:start), @time(:end))
  length = if end < start { end + minutes_a_day - start } else { end - start }
  if length == 0 {
    fail Refusal { message: "It starts and ends at the same time." }
  }

  (midnight + start, midnight + start + length)
}

// A heading's order of dates outranks the one that's chosen on the page.
fn Entry.midnight(self, chosen_order: DateOrder?) -> Minute {
  cell = @filled(:date)
  order = if @layout.date_order is none { chosen_order } else { @layout.date_order }
  date = read_date(cell, order) else {
    if order is none and needs_order(cell) {
      fail Refusal { message: "Choose whether the day or the month comes first in “{cell}”." }
    }

    if not has_short_year(cell) { fail unreadable(cell, "a date, such as 2027-03-29") }
    fail Refusal { message: "“{cell.first_bytes(40)}” needs a year of four digits, such as 2027." }
  }

  midnight_of(date) else fail unreadable(cell, "a date from 1970 to 2999")
}

fn Entry.time(self, column: Column) -> Int {
  cell = @filled(column)
  read_time(cell) else fail unreadable(cell, "a time, such as 22:00")
}

fn Entry.unpaid_minutes(self) -> Int {
  (cell, unit) = (@cell(:unpaid), @layout.break_unit)
  read_break(cell, unit)
    else fail unreadable(cell, "a break in {unit.label}, such as {unit.example}")
}

fn missing(column: Column) -> Refusal { Refusal { message: "The {column.label} is missing." } }

fn unreadable(cell: Str, wanted: Str) -> Refusal {
  Refusal { message: "“{cell.first_bytes(40)}” isn't {wanted}." }
}
