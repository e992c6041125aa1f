// Reads the dates, times and numbers in a timesheet's cells, as spreadsheets and people write them.
import json { Json }
import time
import ./chart { Hours, in_minutes }
import ./clock { minutes_a_day }
import ./money { Money, Wage }
import ./numbers { read_number }

pub table DateOrder | label: Str {
  day_first         | "Day first"
  month_first       | "Month first"
}

pub DateOrder is Json

// Whether a date is written like 03/04/2027, and so can't be read without knowing its order.
pub fn needs_order(cell: Str) -> Bool {
  read_date(cell, none) is none and DateOrder.all.any(order => read_date(cell, order) is not none)
}

// Whether a date is written like 4/10/27 or 10-Apr-27.
pub fn has_short_year(cell: Str) -> Bool {
  some([first, _, year]) = date_parts(cell) else return false
  first.size <= 2 and year.size == 2 and [first, year].all(part => read_digits(part) is not none)
}

fn date_parts(cell: Str) -> List<Text>? {
  parts = cell.replace("/", "-").replace(".", "-").split('-').list().map(part => Text(part))
  if parts.size == 3 { parts } else { none }
}

// Reads 2027-04-03 or 3-Apr-2027, or 03/04/2027 if its order is known.
pub fn read_date(cell: Str, order: DateOrder?) -> time.Date? {
  parts = try date_parts(cell)
  (a, c) = (try read_digits(parts[0]), try read_digits(parts[2]))
  b = read_digits(parts[1]) else {
    return if parts[2].size == 4 { time.Date.of(c, try read_month(parts[1]), a) } else { none }
  }

  if parts[0].size == 4 { return time.Date.of(a, b, c) }
  if parts[2].size != 4 { return none }
  match try order {
    :day_first => time.Date.of(c, b, a)
    :month_first => time.Date.of(c, a, b)
  }
}

fn read_month(text: Str) -> Int? {
  1 + try time.month_names.find_where(name => name[..3].equals_no_case_ascii(text))
}

// Reads 6:00, 06:00:00, 0600, 6pm or 6:30 PM as minutes since midnight. It takes 24:00 too.
pub fn read_time(cell: Str) -> Int? {
  claim if cell.is_empty() { result is none }

  text = cell.lower_ascii()
  if text.strip_suffix("am") is some(rest) { return read_half_day(rest.trim()) }
  if text.strip_suffix("pm") is some(rest) { return (try read_half_day(rest.trim())) + 12 * 60 }
  read_clock(
    if text.size == 4 and read_digits(text) is not none { "{text[..2]}:{text[2..]}" } else { text }
  )
}

fn read_half_day(text: Str) -> Int? {
  minutes = try read_clock(if text.has(':') { text } else { "{text}:00" })
  if 60 <= minutes < 13 * 60 { minutes % (12 * 60) } else { none }
}

fn read_clock(text: Str) -> Int? {
  (hours, some(rest)) = text.cut(':') else return none
  (minutes, seconds) = rest.cut(':')
  if minutes.size != 2 or (seconds else "00") != "00" { return none }
  (hour, minute) = (try read_digits(hours), try read_digits(minutes))
  if minute < 60 and hour * 60 + minute <= minutes_a_day { hour * 60 + minute } else { none }
}

pub fn read_wage(cell: Str) -> Wage? {
  Wage.of(try read_number<Money>(cell.strip_prefix("$") else cell))
}

pub table BreakUnit | label: Str          | example: Str {
  minutes           | "minutes"           | "30"
  hours             | "hours"             | "0.5"
  clock             | "hours and minutes" | "0:30"
}

type BreakHours = Hours where 0 <= it <= 24

// Reads 0:30, or a number of these units, to the nearest minute. A blank is no break.
pub fn read_break(cell: Str, unit: BreakUnit) -> Int? {
  if cell.is_empty() { return 0 }
  if cell.has(':') { return read_clock(cell) }
  match unit {
    :minutes => read_digits(cell)
    :hours => in_minutes(try BreakHours.of(try read_number<Hours>(cell)))

    // 10 could be hours or minutes, and only zero is the same in both.
    :clock => if read_number<Hours>(cell) == 0 { 0 } else { none }
  }
}

fn read_digits(text: Str) -> Int? {
  if text.size <= 4 { Int(try text.parse_digits(10)) } else { none }
}
