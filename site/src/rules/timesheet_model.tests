// Makes up a timesheet's facts, writes them out in every way that's accepted, and expects to read
// the same facts back. It shares nothing with the reader, and never parses any text.
import time
import ./cells { DateOrder }
import ./money { Wage }
import ./timesheet { read_timesheet }

table Separator | text: Str {
  comma         | ","
  spaced_comma  | " , "
  semicolon     | ";"
  tab           | "\t"
}

table Person | usual: Str    | shouted: Str {
  ana        | "Ana"         | "ANA"
  anabel     | "Anabel"      | "ANABEL"
  zoe        | "Zoë Lee, Jr" | "ZOË LEE, JR"
  oneil      | "Sean O'Neil" | "SEAN O’NEIL"
}

// Ways to write the space in a name, all of which the page draws alike.
table Gap     | text: Str {
  space       | " "
  doubled     | "  "
  unbreakable | "\u{a0}"
  mixed       | " \u{200b}\u{202f}"
}

// What copying a name may leave in it unseen.
table Residue | text: Str {
  nothing     | ""
  zero_width  | "\u{200b}"
  direction   | "\u{200e}"
  soft_hyphen | "\u{ad}"
}

// The timesheet's first day. These reach both ends of the calendar, a leap day and a new year.
table Era | year: Int | month: Int | day: Int {
  easter  | 2027      | 3          | 27
  first   | 1970      | 1          | 1
  leap    | 2028      | 2          | 25
  winter  | 2026      | 12         | 28
  last    | 2999      | 12         | 22
}

table Field | titles: Str {
  worker    | "Worker/name/Employee/STAFF/Person/Employee Name"
  date      | "Date/Shift date/start date/Work Date"
  start     | "Start/From/IN/Start time/Time in/Clock in/Start (24h)"
  end       | "End/To/out/Finish/End time/Time out/Clock out"
  wage      | "Rate/Wage/Hourly rate ($)/hourly wage/Base rate/Pay rate"
  unpaid    | "Break/Unpaid/Unpaid break/Break minutes/Lunch (min)"
  note      | "Note/Day/Dept"
  remark    | "Remark/Punch/"
}

const usual_fields: List<Field> = [:worker, :date, :start, :end, :wage, :unpaid]

// What a column that isn't used may hold.
table Note  | text: Str {
  nothing   | ""
  punch_in  | "IN"
  punch_out | "Out"
  number    | "45"
  comment   | "late, said \"sorry\""
  clauses   | "late; made up"
}

type DateForm = iso | iso_slashes | year_last | year_last_dots | month_name | shouted_month
type TimeForm = padded | short | with_seconds | digits | half_day | spaced_half_day
type WageForm = point | dollars | comma | shortest
type BreakForm = number | hours_and_minutes | blank_if_none

// What a break's title says that a number with no colon counts, if it may count anything.
type Counted = minutes | hours | nothing

// A slip that should get its line refused. The last three spoil the whole line, and not one cell.
type Slip =
  | no_worker
  | bad_date
  | bad_start
  | bad_end
  | no_times
  | bad_wage
  | bad_break
  | extra_cell
  | open_quote
  | no_separators

data SomeTime { hour: Int where 0 <= it < 24, minute: Int where 0 <= it < 60, form: TimeForm }

data Entry {
  person: Person,
  is_shouted: Bool,
  gap: Gap,
  residue: Residue,
  day: Int where 0 <= it < 10,
  date_form: DateForm,
  start: SomeTime,
  end: SomeTime,
  ends_at_24: Bool,
  wage: Wage?,
  wage_form: WageForm,
  unpaid: Int where 0 <= it <= 150,
  break_form: BreakForm,
  notes: [Note; 2],
  stops_short: Bool,
  has_stray_tab: Bool,
  slip: Slip?,
}

// What leaves a heading's meaning in doubt.
type Flaw =
  | unknown_title(Needed)
  | repeated(Used)
  | qualified(Used, Qualifier)
  | has_time
  | unknown_titles(known: Place)
  | open_quote
  | line_break(Needed)

// No column is sure to mean what it usually does with one of these after its title.
table Qualifier | text: Str {
  paid          | " (paid)"
  daily         | " (per day)"
  overtime      | "(OT)"
  planned       | " (planned"
  afterthought  | " (actual) last week"
  short_year    | " (dd/mm/yy)"
}

// What may follow the date's title, and the order that it settles.
table DateRemark | text: Str       | order: DateOrder? {
  nothing        | ""              | none
  iso            | " (yyyy-mm-dd)" | none
  day            | " (dd/mm/yyyy)" | :day_first
  shouted_day    | "(DD/MM/YYYY)"  | :day_first
  month          | " (mm/dd/yyyy)" | :month_first
  mixed_month    | " (MM/dd/yyyy)" | :month_first
}

// Places in `usual_fields`.
type Needed = Int where 0 <= it < 4
type Used = Int where 0 <= it < 6

// A place in a heading, which may be past its end.
type Place = Int where 0 <= it < 12

// Each field has a rank, which orders the columns, and a choice of title.
data SomeHeading {
  ranks: [u8; 8],
  titles: [u8; 8],
  has_break: Bool,
  counted: Counted,
  date_remark: DateRemark,
  some_flaw: Flaw,
  luck: u8,
}

// Most headings have none, so that most lines are still read.
fn SomeHeading.flaw(self) -> Flaw? {
  if @luck % 5 == 4 { @some_flaw } else { none }
}

// Before each entry there may be a blank line and a new heading.
data Passage { separator: Separator, blank_cells: u8?, heading: SomeHeading?, entry: Entry }

fn SomeHeading.fields(self) -> List<Field> {
  has_break = @has_break or @flaw() is some(:qualified(_, _))
  Field.all.filter(field => field != :unpaid or has_break).sorted_by(field => @ranks[Int(field)])
}

fn Field.title(self, choice: u8) -> Text {
  titles = @titles.split('/').list()
  titles[Int(choice) % titles.size]
}

fn SomeHeading.cells(self) -> List<Text> {
  var cells = @fields().map(field => {
    choice = @titles[Int(field)]
    if field == :unpaid and @counted == :hours {
      Text(["Break (hours)", "Lunch (HRS)", "Unpaid (h)", "Break (hr)"][choice % 4])
    } else if field == :unpaid and @counted == :nothing {
      Text(["Break (hh:mm)", "Lunch (H:MM)", "Unpaid break(h:mm)"][choice % 3])
    } else if field == :date {
      field.title(choice) + @date_remark.text
    } else {
      field.title(choice)
    }
  })

  match @flaw() {
    some(:unknown_title(index)) => cells[@place_of(usual_fields[index])] = "Something else"
    some(:repeated(index)) => cells.append([0, 1].map(n => usual_fields[index].title(u8(n))))
    some(:qualified(index, words)) => cells[@place_of(usual_fields[index])] += words.text
    some(:has_time) => cells.push("06:00")
    some(:unknown_titles(known)) => for place in 0..cells.size {
      if place != known { cells[place] = "Column {place}" }
    }
    some(:line_break(index)) => cells[@place_of(usual_fields[index])] += "\n(new)"
    some(:open_quote) | none => {}
  }

  cells
}

fn SomeHeading.place_of(self, field: Field) -> Int {
  @fields().find(field) else panic("the heading has that field")
}

fn date_cell(date: time.Date, form: DateForm, order: DateOrder?) -> Text {
  (a, b) = if order == :month_first { (date.month, date.day) } else { (date.day, date.month) }
  month = "Jan Feb Mar Apr May Jun Jul Aug Sep Oct Nov Dec".split(' ').list()[date.month - 1]
  match form {
    :iso => "{date}"
    :iso_slashes => "{date.year}/{date.month}/{date.day}"
    :year_last => "{a.zero_pad(2)}/{b.zero_pad(2)}/{date.year}"
    :year_last_dots => "{a}.{b}.{date.year}"
    :month_name => "{date.day.zero_pad(2)}-{month}-{date.year}"
    :shouted_month => "{date.day}-{month.upper_ascii()}-{date.year}"
  }
}

fn SomeTime.cell(self) -> Text {
  (minute, on_dial) = (@minute.zero_pad(2), (@hour + 11) % 12 + 1)
  match @form {
    :padded => "{@hour.zero_pad(2)}:{minute}"
    :short => "{@hour}:{minute}"
    :with_seconds => "{@hour.zero_pad(2)}:{minute}:00"
    :digits => "{@hour.zero_pad(2)}{minute}"
    :half_day =>
      "{on_dial}{if @minute > 0 { ":{minute}" } else { "" }}{if @hour < 12 { "am" } else { "pm" }}"
    :spaced_half_day => "{on_dial}:{minute} {if @hour < 12 { "AM" } else { "PM" }}"
  }
}

fn wage_cell(wage: Wage, form: WageForm) -> Text {
  (dollars, cents) = (wage.units / 100, (wage.units % 100).zero_pad(2))
  match form {
    :dollars => "${dollars}.{cents}"
    :comma => "{dollars},{cents}"
    :shortest if cents == "00" => "{dollars}"
    :shortest if cents.ends_with("0") => "{dollars}.{cents[..1]}"
    else => "{dollars}.{cents}"
  }
}

fn Entry.name(self) -> Text {
  name = if @is_shouted { @person.shouted } else { @person.usual }
  "{name[..1]}{@residue.text}{name[1..].replace(" ", @gap.text)}"
}

fn Entry.cell(self, field: Field, date: time.Date, order: DateOrder?, counted: Counted) -> Text {
  match field {
    :worker if @slip == :no_worker => ""
    :date if @slip == :bad_date => "{date.year}-02-30"
    :start if @slip == :bad_start => "6.30"
    :end if @slip == :bad_end => "24:01"
    :start | :end if @slip == :no_times => ""
    :wage if @slip == :bad_wage => "1,200"
    :unpaid if @slip == :bad_break => if counted == :hours { "-1" } else { "0.5" }
    :worker => @name()
    :date => date_cell(date, @date_form, order)
    :start => @start.cell()
    :end => if @ends_at_24 { "24:00" } else { @end.cell() }
    :wage => @wage.map(wage => wage_cell(wage, @wage_form)) else ""
    :unpaid => match @break_form {
      :hours_and_minutes => "{@unpaid / 60}:{(@unpaid % 60).zero_pad(2)}"
      :blank_if_none if @unpaid == 0 => ""
      _ if counted == :hours => (F64(@unpaid) / 60.0).to_fixed(2)
      else => "{@unpaid}"
    }
    :note => @notes[0].text
    :remark => @notes[1].text
  }
}

// Quotes a cell only where a spreadsheet would.
fn joined(cells: [Text], separator: Separator) -> Text {
  mark = separator.text[separator.text.size / 2]
  cells
    .map(cell => if cell.has(mark) or cell.has('"') or cell.has('\n') {
      "\"{cell.replace("\"", "\"\"")}\""
    } else {
      cell
    })
    .join(separator.text)
}

fn Entry.line(self, take cells: List<Text>, separator: Separator) -> Text {
  if @slip == :extra_cell { cells.push("more") }
  while @stops_short and cells.last() == "" { _ = cells.pop() }
  if @slip == :no_separators { return cells.join(" ").replace(",", " ").replace(";", " ") }
  line = joined(cells, separator)
  if @slip == :open_quote { return "\"{line}" }
  if @has_stray_tab { "{line}\t" } else { line }
}

data Read { line: Int, name: Text, start: Int, end: Int, wage: Wage, unpaid: Int }

// The lines that have been written, and what should come of them.
type Writer {
  first_day: time.Date,
  chosen_order: DateOrder?,
  heading_order: DateOrder? = none,
  fields: List<Field> = usual_fields,
  counted: Counted = :minutes,
  is_heading_flawed: Bool = false,
  titles: List<Text> = [],
  lines: List<Text> = [],
  names: Map<Person, Text> = Map(),
  wages: Map<Person, Wage> = Map(),
  shifts: List<Read> = [],
  refused: List<Int> = [],
  unused: Set<Text> = Set(),
  may_ask_order: Bool = false,
  must_ask_order: Bool = false,
}

fn Writer.order(self) -> DateOrder? {
  if @heading_order is none { @chosen_order } else { @heading_order }
}

fn Writer.write(edit self, passage: Passage) {
  (entry, separator) = (passage.entry, passage.separator)
  if passage.blank_cells is some(count) { @lines.push(separator.text.repeat(count % 8)) }
  if passage.heading is some(heading) {
    (@fields, @counted) = (heading.fields(), heading.counted)
    (@titles, @heading_order) = (heading.cells(), heading.date_remark.order)
    @is_heading_flawed = heading.flaw() is not none
    opening = if heading.flaw() == :open_quote { "\"" } else { "" }
    for line in "{opening}{joined(@titles, separator)}".lines() {
      @lines.push(line)
      if @is_heading_flawed { @refused.push(@lines.size) }
    }

    for place, field in @fields {
      is_named = not @is_heading_flawed and not @titles[place].is_empty()
      if is_named and not usual_fields.has(field) { _ = @unused.add(@titles[place]) }
    }
  }

  date = @first_day.plus_days(entry.day) else panic("that's a date")
  cells = @fields.map(field => entry.cell(field, date, @order(), @counted))
  @lines.push(entry.line(cells, separator))

  // A line that's spoiled may be refused before its date is looked at.
  if @heading_order is none and entry.date_form is :year_last | :year_last_dots {
    @may_ask_order = true
    if entry.slip is none and not @is_heading_flawed { @must_ask_order = true }
  }

  match @shift_for(entry, date) {
    some(shift) => {
      _ = @names.get_or_insert(entry.person, shift.name)
      @wages[entry.person] = shift.wage
      @shifts.push(shift)

      // A column with no title only matters once a priced line has something in it.
      for place, title in @titles {
        if title.is_empty() and not cells[place].is_empty() {
          _ = @unused.add("column {place + 1} (no title)")
        }
      }
    }
    none => {
      // The line may have been a raise, so the rate before it no longer stands.
      if entry.slip != :no_worker { _ = @wages.swap_remove(entry.person) }
      @refused.push(@lines.size)
    }
  }
}

// Returns none if the last line, which has this entry, should be refused.
fn Writer.shift_for(self, entry: Entry, date: time.Date) -> Read? {
  if @is_heading_flawed { return none }
  if entry.slip is some(slip) and (slip != :bad_break or @fields.has(:unpaid)) { return none }
  if @order() is none and entry.date_form is :year_last | :year_last_dots { return none }

  // Minutes count from Monday, 29 December 1969.
  midnight = (date.day_number() + 3) * 1440
  start = midnight + entry.start.hour * 60 + entry.start.minute
  var end = midnight + if entry.ends_at_24 { 1440 } else { entry.end.hour * 60 + entry.end.minute }
  if end < start { end += 1440 }
  unpaid = if @fields.has(:unpaid) { entry.unpaid } else { 0 }
  if end - start <= unpaid { return none }
  if @counted == :nothing and unpaid > 0 and entry.break_form != :hours_and_minutes { return none }

  name: Text = @names.get(entry.person) else entry.name()
  if @shifts.any(it => it.name == name and max(it.start, start) < min(it.end, end)) { return none }
  wage = entry.wage else try @wages.get(entry.person)
  Read { line: @lines.size, name, start, end, wage, unpaid }
}

test "each line gives the worker, times, rate and break that were written, or a problem" (
  era: Era,
  order: DateOrder?,
  is_from_windows: Bool,
  passages: [Passage],
) {
  first_day = time.Date.of(era.year, era.month, era.day) else panic("that's a date")
  var writer = Writer { first_day, chosen_order: order }
  for passage in passages { writer.write(passage) }

  sheet = read_timesheet(writer.lines.join(if is_from_windows { "\r\n" } else { "\n" }), order)
  shifts = sheet.workers.flat_map(worker => worker.rota.shifts.map(shift => Read {
    line: shift.line,
    name: worker.name,
    start: shift.start,
    end: shift.end,
    wage: shift.wage,
    unpaid: shift.break_end - shift.break_start,
  }))

  expect shifts.sorted_by(shift => shift.line) == writer.shifts
  expect sheet.problems.map(problem => problem.line) == writer.refused
  expect sheet.workers.map(worker => worker.name) == writer.names.values()
  expect if sheet.needs_date_order { writer.may_ask_order } else { not writer.must_ask_order }
  expect Set.of(sheet.unused_columns) == writer.unused
  expect sheet.unused_columns.size == writer.unused.size
}
