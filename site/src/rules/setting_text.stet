// Reads what's typed in the fields for a chart's rates and hours.
import ./chart { DayHours, Hours, Rest, WeekHours }
import ./numbers { read_number }
import ./premiums { Percent, Rate }

// The text can't be taken, and this says what to enter instead.
pub data BadSetting { advice: Text }

pub fn read_rate(text: Str) -> Rate {
  rate_in(text) else fail BadSetting { advice: "Enter a percentage from 0 to 1000." }
}

pub fn read_rate_or_blank(text: Str) -> Rate? {
  blank_or(text, rate_in(text), "Enter a percentage from 0 to 1000")
}

pub fn read_week_hours(text: Str) -> WeekHours {
  week_hours_in(text) else fail BadSetting { advice: "Enter from 0 to 168 hours." }
}

pub fn read_rest(text: Str) -> Rest {
  rest_in(text) else fail BadSetting { advice: "Enter a rest of 0 to 12 hours." }
}

pub fn read_day_hours_or_blank(text: Str) -> DayHours? {
  blank_or(text, day_hours_in(text), "Enter from 0 to 24 hours")
}

fn blank_or<T>(text: Str, take number: T?, advice: Str) -> T? {
  if number is none and not text.is_blank() {
    fail BadSetting { advice: "{advice}, or leave it blank for none." }
  }

  number
}

fn rate_in(text: Str) -> Rate? {
  Rate.of(try read_number<Percent>(text.trim().strip_suffix("%") else text))
}

fn week_hours_in(text: Str) -> WeekHours? { WeekHours.of(try read_number<Hours>(text)) }

fn rest_in(text: Str) -> Rest? { Rest.of(try read_number<Hours>(text)) }

fn day_hours_in(text: Str) -> DayHours? { DayHours.of(try read_number<Hours>(text)) }
