import random
import time
import ./chart { Chart, DayHours, Hours, Rest, Stroke }
import ./clock { Minute, WeekSlot, day_of, midnight_of }
import ./money { Wage }
import ./premiums { Pair, Premium, Terms }
import ./rota { Rota, Shift }
import ./slices { Rules }

// Reads a time such as "2027-03-29 22:00".
pub fn at(text: Str) -> Minute {
  date = time.Date.parse(text[..10]) else panic("that's a date")
  midnight = midnight_of(date) else panic("that's a likely year")
  hour = text[11..13].to_int() else panic("that's an hour")
  minute = text[14..].to_int() else panic("that's a minute")
  midnight + hour * 60 + minute
}

// Nights are 22:00 to 06:00 at 25%, weekends are Saturday and Sunday at 50%, and Monday is a
// holiday at 100%. Overtime is 40% after 40 hours.
pub fn plain_chart(competing: [Pair] = []) -> Chart {
  var chart = Chart.blank(Terms { rates: [25, 50, 100, 40], is_competing: [false; 6] }, 40)
  for pair in competing { chart.terms.is_competing[Int(pair)] = true }
  chart.paint(Stroke { band: :night, days: [0, 1, 2, 3, 4, 5, 6], first: 44, length: 16 })
  chart.paint(Stroke { band: :weekend, days: [5, 6], first: 0, length: 48 })
  chart.paint(Stroke { band: :holiday, days: [0], first: 0, length: 48 })
  chart
}

// Each shift is its start, its length in minutes and its unpaid minutes.
pub fn rota_of(shifts: [(Str, Int, Int)], wage: Wage = 20) -> Rota {
  var rota = Rota()
  for index, (start, length, unpaid) in shifts {
    rota.add(Shift(index + 1, at(start), at(start) + length, unpaid, wage)) catch _ {
      panic("the shifts are apart")
    }
  }

  rota
}

// These are small enough for a generated test to make shifts and bands that meet.
pub data SomeShift {
  rest: Int where 0 <= it <= 2500,
  length: Int where 1 <= it <= 1440,
  unpaid: Int where 0 <= it <= 90,
  is_senior: Bool,
}

pub data SomeRules {
  strokes: [Stroke; 5],
  terms: Terms,
  weekly_after: Hours where 0 <= it <= 30,
  week_starts: WeekSlot,
  rest: Rest,
  daily_after: DayHours?,
  overtime_2_after: DayHours?,
  is_holiday: [Bool; 21],
}

// The first shift is near a Sunday's midnight.
pub fn generated_rota(shifts: [SomeShift]) -> Rota {
  var rota = Rota(), end = at("2027-04-03 20:00")
  for index, shift in shifts[..min(shifts.size, 8)] {
    start = end + shift.rest
    end = start + shift.length
    wage: Wage = if shift.is_senior { 31.07 } else { 17.33 }
    rota.add(Shift(index + 1, start, end, shift.unpaid % shift.length, wage)) catch _ {
      panic("the shifts are apart")
    }
  }

  rota
}

// Generated rules seldom have an Overtime 2 that's reached. These always do, with thresholds that
// a busy rota passes on some days and not on others.
pub fn busy_rules(seed: u32) -> Rules {
  var rng = random.new(seed), chart = plain_chart(Pair.all.filter(_ => rng.below(2) == 0))
  chart.terms.overtime_2_rate = 110
  chart.weekly_after = Hours.units(1000 + rng.below(6000))
  chart.week_starts = rng.below(336)
  chart.rest = Hours.units(rng.below(1201))
  chart.daily_after = if rng.below(3) == 0 { none } else { Hours.units(400 + rng.below(2001)) }
  chart.overtime_2_after = Hours.units(rng.below(2401))
  Rules { chart, holiday_days: [] }
}

// Five weeks of shifts, whose gaps are often within a move of the chart's rest. So working days run
// over the ends of pay weeks, and moves join and part them.
pub fn busy_rota(chart: Chart, seed: u32) -> Rota {
  var rng = random.new(seed), rota = Rota(), end = at("2027-04-03 20:00")
  while end < at("2027-05-08 00:00") {
    near_rest = max(chart.rest_minutes() + (rng.below(9) - 4) * 15, 0)
    start = end + [near_rest, near_rest, rng.below(300), rng.below(4000)][rng.below(4)]
    end = start + 61 + rng.below(900)
    rota.add(Shift(rota.shifts.size + 1, start, end, rng.below(2) * 60, 17.33)) catch _ {
      panic("the shifts are apart")
    }
  }

  rota
}

pub fn generated_rules(given: SomeRules) -> Rules {
  var chart = Chart {
    ..plain_chart(),
    terms: given.terms,
    weekly_after: given.weekly_after,
    week_starts: given.week_starts,
    rest: given.rest,
    daily_after: given.daily_after,
    overtime_2_after: given.overtime_2_after,
  }

  for stroke in given.strokes { chart.paint(stroke) }
  first_day = day_of(at("2027-04-03 00:00"))
  days = List.filled_by(21, index => first_day + index)
  Rules { chart, holiday_days: days.filter(day => given.is_holiday[day - first_day]) }
}

fn place_of(premium: Premium) -> Premium {
  if premium == :overtime_2 { :overtime } else { premium }
}

// A plain model of competing: pick the highest premium, strike out its rivals and go on with the
// rest. If several are the highest, it tries each.
pub fn model_paid(terms: Terms, earned: [Premium]) -> List<Premium> {
  top = earned.map(premium => terms.rate(premium).units).max() else return []
  choices = earned.filter(premium => terms.rate(premium).units == top).map(best => {
    pairs = Pair.all.filter(
      pair => terms.competes(pair) and [pair.first, pair.second].has(place_of(best))
    )
    left = earned.filter(it => {
      place_of(it) != place_of(best)
        and not pairs.any(pair => [pair.first, pair.second].has(place_of(it)))
    })

    ([best] + model_paid(terms, left)).sorted_by(premium => Int(premium))
  })

  choices.min_by(paid => -paid.sum(premium => terms.rate(premium).units)) else []
}
