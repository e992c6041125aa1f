// Time as a timesheet has it: minutes on the factory's wall clock, with no zones. They're counted
// from a Monday's midnight, so that days and weeks are found by plain division.
import time

pub const minutes_a_slot = 30
pub const minutes_a_day = 24 * 60
pub const minutes_a_week = 7 * minutes_a_day
pub const slots_a_day = 48
pub const slots_a_week = 7 * slots_a_day

// Minute 0 is on Monday, 29 December 1969, three days before the day that `time` counts from.
const days_before_1970 = 3

// This is far enough for any date before the year 3000.
const last_minute = 600_000_000

pub type Minute = Int where 0 <= it <= last_minute
pub type Week = Int where 0 <= it <= last_minute / minutes_a_week

// Day 0 is Monday. A slot is one of the half hours that a chart is painted in.
pub type Weekday = Int where 0 <= it < 7
pub type DaySlot = Int where 0 <= it < slots_a_day
pub type WeekSlot = Int where 0 <= it < slots_a_week

pub const every_day: List<Weekday> = [0, 1, 2, 3, 4, 5, 6]
pub const day_names: [Str; 7] = ["Mon", "Tue", "Wed", "Thu", "Fri", "Sat", "Sun"]

pub const full_day_names: [Str; 7] = [
  "Monday", "Tuesday", "Wednesday", "Thursday", "Friday", "Saturday", "Sunday",
]

// Days and weeks count from 0, as minutes do.
pub fn day_of(minute: Minute) -> Int { minute / minutes_a_day }

pub fn week_of(minute: Minute) -> Int { minute / minutes_a_week }

pub fn days_in(week: Week) -> List<Int> {
  claim every day: Int { result.has(day) == (week * 7 <= day < week * 7 + 7) }

  List.filled_by(7, weekday => week * 7 + weekday)
}

pub fn slot_of(minute: Minute) -> WeekSlot { minute / minutes_a_slot % slots_a_week }

// Returns none for a year outside 1970 to 2999, which in a timesheet is a slip of the keys.
pub fn midnight_of(date: time.Date) -> Minute? {
  if date.year < 1970 or date.year > 2999 { return none }
  Minute.of((date.day_number() + days_before_1970) * minutes_a_day)
}

// For example, "22:30".
pub fn time_text(minute: Int) -> Text {
  of_day = minute % minutes_a_day
  "{(of_day / 60).zero_pad(2)}:{(of_day % 60).zero_pad(2)}"
}

// What ends at midnight ends at "24:00".
pub fn end_text(end: Int) -> Text {
  if end % minutes_a_day == 0 { "24:00" } else { time_text(end) }
}

// For example, "22:00–06:00".
pub fn span_text(start: Int, end: Int) -> Text { "{time_text(start)}–{end_text(end)}" }

// The times of a run of half hours.
pub fn slots_text(first: Int, length: Int) -> Text {
  span_text(first * minutes_a_slot, (first + length) * minutes_a_slot)
}

// For example, "Sunday 22:00".
pub fn slot_text(slot: WeekSlot) -> Text {
  "{full_day_names[slot / slots_a_day]} {time_text(slot * minutes_a_slot)}"
}

// The first pay week of 1970 may begin before minute 0.
pub fn date_of(minute: Int) -> time.Date {
  time.Date.from_day_number(minute.floor_div(minutes_a_day) - days_before_1970)
}

// For example, "29 Mar".
pub fn date_text(minute: Int) -> Text {
  date = date_of(minute)
  "{date.day} {month_name(date)}"
}

// For example, "Mar 2027".
pub fn month_text(minute: Minute) -> Text { "{month_name(date_of(minute))} {date_of(minute).year}" }

fn month_name(date: time.Date) -> Text { time.month_names[date.month - 1][..3] }

// For example, "Mon 29 Mar".
pub fn day_text(minute: Minute) -> Text {
  "{day_names[minute / minutes_a_day % 7]} {date_text(minute)}"
}

// For example, "Mon 29 Mar 2027".
pub fn full_day_text(day: Int) -> Text {
  midnight = day * minutes_a_day
  "{day_text(midnight)} {date_of(midnight).year}"
}

// For example, "7h 30m".
pub fn length_text(minutes: Int) -> Text {
  match (minutes / 60, minutes % 60) {
    (hours, 0) => "{hours}h"
    (0, rest) => "{rest}m"
    (hours, rest) => "{hours}h {rest}m"
  }
}
