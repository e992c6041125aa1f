// A pay chart: the bands that are painted over the week, the premiums' terms, the pay week and when
// overtime begins.
import json { Json }
import ./clock {
  DaySlot, WeekSlot, Weekday, minutes_a_slot, minutes_a_week, slots_a_day, slots_a_week,
}
import ./premiums { Premium, Premiums, Terms }

// The premiums that are earned by the hour of the week. Each has a layer of its own.
pub table Band | premium: Premium {
  night        | :night
  weekend      | :weekend
  holiday      | :holiday
}

pub type Hours = Decimal(2)
pub type WeekHours = Hours where 0 <= it <= 168
pub type Rest = Hours where 0 <= it <= 12
pub type DayHours = Hours where 0 <= it <= 24

// Whether each half hour of the week is painted.
pub type Layer = [Bool; slots_a_week]

// `weekly_after` and `daily_after` are the thresholds of overtime, and `rest` is the least that
// parts two working days. Overtime 2 begins after `overtime_2_after` hours of overtime.
pub data Chart {
  layers: [Layer; 3],
  terms: Terms,
  weekly_after: WeekHours,
  week_starts: WeekSlot = 0,
  rest: Rest = 8,
  daily_after: DayHours? = none,
  overtime_2_after: DayHours? = none,
}

// Saved plans keep the names that these fields had at first.
pub Chart is Json {
  weekly_after as "overtime_after"
  overtime_2_after as "second_after"
}

pub fn Chart.blank(terms: Terms, weekly_after: WeekHours) -> Chart {
  Chart { layers: [[false; slots_a_week]; 3], terms, weekly_after }
}

pub fn Chart.is_painted(self, band: Band, slot: WeekSlot) -> Bool { @layers[Int(band)][slot] }

pub fn Chart.bands_at(self, slot: WeekSlot) -> Premiums {
  Premiums {
    night: @is_painted(:night, slot),
    weekend: @is_painted(:weekend, slot),
    holiday: @is_painted(:holiday, slot),
  }
}

// Hours are taken to the nearest minute, so that 37.33 is 37 hours and 20 minutes.
pub fn in_minutes(hours: Hours) -> Int {
  require hours >= 0

  (hours.units * 60 + 50) / 100
}

// Both sides are in hundredths of a minute.
spec fn is_nearest(minutes: Int, hours: Hours) -> Bool {
  (minutes * 100 - hours.units * 60).abs() < 50
}

pub fn Chart.weekly_minutes(self) -> Int {
  claim is_nearest(result, @weekly_after)

  in_minutes(@weekly_after)
}

pub fn Chart.rest_minutes(self) -> Int {
  claim is_nearest(result, @rest)

  in_minutes(@rest)
}

pub fn Chart.daily_minutes(self) -> Int? {
  claim (result is none) == (@daily_after is none)
  claim if result is some(minutes) and @daily_after is some(hours) { is_nearest(minutes, hours) }

  in_minutes(try @daily_after)
}

// How much overtime a working day has before Overtime 2. It's none if Overtime 2 has no effect.
pub fn Chart.overtime_2_minutes(self) -> Int? {
  claim (result is not none)
    == (@overtime_2_after is not none
      and @terms.overtime_2_rate is some(rate)
      and rate > @terms.rate(:overtime))
  claim if result is some(minutes) and @overtime_2_after is some(hours) {
    is_nearest(minutes, hours)
  }

  if @terms.rate(:overtime_2) <= @terms.rate(:overtime) { return none }
  in_minutes(try @overtime_2_after)
}

// A pay week has the number of the calendar week that it starts in.
pub fn Chart.pay_week_of(self, minute: Int) -> Int {
  claim @start_of_week(result) <= minute < @start_of_week(result) + minutes_a_week

  (minute - @week_starts * minutes_a_slot).floor_div(minutes_a_week)
}

pub fn Chart.start_of_week(self, pay_week: Int) -> Int {
  pay_week * minutes_a_week + @week_starts * minutes_a_slot
}

// The same hours on each of several days. They may run on past midnight, and Sunday's then run into
// Monday.
pub data Stroke {
  band: Band,
  days: List<Weekday>,
  first: DaySlot,
  length: Int where 1 <= it <= slots_a_day,
  is_erasing: Bool = false,
}

// One half hour, as a place on the picture of the week.
pub data Cell { day: Weekday, slot: DaySlot }

pub fn Cell.in_week(self) -> WeekSlot { @day * slots_a_day + @slot }

// The stroke that fills the rectangle with these two corners.
pub fn Stroke.between(a: Cell, b: Cell, band: Band, is_erasing: Bool) -> Stroke {
  claim (result.band, result.is_erasing) == (band, is_erasing)
  claim every cell: Cell {
    result.covers(cell.in_week())
      == (min(a.day, b.day) <= cell.day <= max(a.day, b.day)
        and min(a.slot, b.slot) <= cell.slot <= max(a.slot, b.slot))
  }

  var days = List<Weekday>()
  for day in min(a.day, b.day)..=max(a.day, b.day) { days.push(day) }
  Stroke { band, days, first: min(a.slot, b.slot), length: (a.slot - b.slot).abs() + 1, is_erasing }
}

pub fn Stroke.covers(self, slot: WeekSlot) -> Bool {
  // The second case is a stroke that has run on from Sunday into Monday.
  claim result == any day in @days {
    from = day * slots_a_day + @first
    from <= slot < from + @length or from <= slot + slots_a_week < from + @length
  }

  @days.any(day => (slot + slots_a_week - (day * slots_a_day + @first)) % slots_a_week < @length)
}

pub fn Chart.paint(edit self, stroke: Stroke) {
  // A stroke changes the half hours that it covers, in its own layer, and nothing else.
  claim every band: Band {
    every slot: WeekSlot {
      is_hit = band == stroke.band and stroke.covers(slot)
      @is_painted(band, slot)
        == if is_hit { not stroke.is_erasing } else { (old self).is_painted(band, slot) }
    }
  }

  claim self == Chart { ..old self, layers: @layers }

  var layer = @layers[Int(stroke.band)]
  for slot in 0..slots_a_week {
    if stroke.covers(slot) { layer[slot] = not stroke.is_erasing }
  }

  @layers[Int(stroke.band)] = layer
}
