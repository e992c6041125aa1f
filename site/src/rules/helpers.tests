import time
import ./clock { Minute, midnight_of }

// Reads a time such as "2027-03-29 22:00".
pub fn at(text: Str) -> Minute {
  date = time.Date.parse(text[..10]) else panic("that's a date")
  midnight = midnight_of(date) else panic("that's a likely year")
  hour = text[11..13].to_int() else panic("that's an hour")
  minute = text[14..].to_int() else panic("that's a minute")
  midnight + hour * 60 + minute
}
