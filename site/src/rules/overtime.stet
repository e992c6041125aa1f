// Counts a worker's paid minutes in order of time, by the working day and by the pay week, to find
// which of them are overtime.
import ./chart { Chart }
import ./clock { Minute, minutes_a_day, minutes_a_slot, minutes_a_week }
import ./rota { Rota }

// What made a minute overtime.
pub type Cause = day | week

// The working day's paid minutes so far and its overtime, and the pay week's minutes that weren't
// overtime.
pub data Tally { day_paid: Int = 0, day_overtime: Int = 0, week_plain: Int = 0 }

// Whether a shift starts at this minute, and is the first or follows a full rest.
pub spec fn begins_day(chart: Chart, rota: Rota, minute: Int) -> Bool {
  any index, shift in rota.shifts {
    shift.start == minute
      and (index == 0 or minute - rota.shifts[index - 1].end >= chart.rest_minutes())
  }
}

pub spec fn begins_week(chart: Chart, minute: Int) -> Bool {
  minute % minutes_a_week == chart.week_starts * minutes_a_slot
}

// The tally as a minute begins, counted one minute at a time.
pub spec fn tally_at(chart: Chart, rota: Rota, minute: Minute) -> Tally {
  decreases minute
  claim 0 <= result.day_overtime <= result.day_paid <= minute and 0 <= result.week_plain <= minute

  if minute == 0 { return Tally {} }
  last = tally_at(chart, rota, minute - 1)
  paid = Int(rota.pays(minute - 1))
  overtime = if last.cause(chart) is none { 0 } else { paid }
  is_new_day = begins_day(chart, rota, minute)
  Tally {
    day_paid: if is_new_day { 0 } else { last.day_paid + paid },
    day_overtime: if is_new_day { 0 } else { last.day_overtime + overtime },
    week_plain: if begins_week(chart, minute) { 0 } else { last.week_plain + paid - overtime },
  }
}

pub spec fn cause_at(chart: Chart, rota: Rota, minute: Minute) -> Cause? {
  tally_at(chart, rota, minute).cause(chart)
}

// Why the next paid minute is overtime, if it is.
pub fn Tally.cause(self, chart: Chart) -> Cause? {
  if chart.daily_minutes() is some(daily) and @day_paid >= daily { return :day }
  if @week_plain >= chart.overtime_minutes() { :week } else { none }
}

// Whether Overtime 2 has taken Overtime's place.
pub fn Tally.is_at_second_rate(self, chart: Chart) -> Bool {
  chart.second_minutes() is some(second) and @day_overtime >= second
}

// How long can be worked, up to a day, before another threshold is reached.
pub fn Tally.steady_for(self, chart: Chart) -> Int {
  var minutes = minutes_a_day
  if chart.daily_minutes() is some(daily) and @day_paid < daily {
    minutes = min(minutes, daily - @day_paid)
  }

  if @cause(chart) is none {
    minutes = min(minutes, chart.overtime_minutes() - @week_plain)
  } else if chart.second_minutes() is some(second) and @day_overtime < second {
    minutes = min(minutes, second - @day_overtime)
  }

  minutes
}

// Counts from..to, which is within one pay week, and no longer than the tally is steady for.
pub fn Tally.after_work(self, chart: Chart, from: Minute, to: Minute) -> Tally {
  paid = to - from
  overtime = if @cause(chart) is none { 0 } else { paid }
  counted = Tally {
    day_paid: @day_paid + paid,
    day_overtime: @day_overtime + overtime,
    week_plain: @week_plain + paid - overtime,
  }

  counted.carried(chart, from, to)
}

// Takes the tally on to a later minute, which may be in a new pay week.
pub fn Tally.carried(self, chart: Chart, from: Minute, to: Minute) -> Tally {
  if chart.pay_week_of(from) == chart.pay_week_of(to) {
    self
  } else {
    Tally { ..self, week_plain: 0 }
  }
}

// Takes the tally from the end of the shift before this one to this one's start.
pub fn Tally.at_shift(self, chart: Chart, rota: Rota, index: Int) -> Tally {
  if index == 0 { return Tally {} }
  (ended, start) = (rota.shifts[index - 1].end, rota.shifts[index].start)
  rested = @carried(chart, ended, start)
  if start - ended < chart.rest_minutes() {
    rested
  } else {
    Tally { week_plain: rested.week_plain }
  }
}
