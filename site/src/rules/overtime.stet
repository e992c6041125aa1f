// Counts a worker's paid minutes in order of time, by the working day and by the pay week, to find
// which of them are overtime.
import ./chart { Chart }
import ./clock { Minute, minutes_a_day, minutes_a_slot, minutes_a_week }
import ./rota { Rota, counts_each_minute_once, is_stretch }

part proofs/overtime

// What made a minute overtime.
pub type Cause = day | week

// The working day's paid minutes so far and its overtime, and the pay week's minutes that weren't
// overtime.
pub data Tally { day_paid: Int = 0, day_overtime: Int = 0, week_plain: Int = 0 }

// Whether a shift starts at this minute, and is the first or follows a full rest.
pub spec fn begins_day(chart: Chart, rota: Rota, minute: Int) -> Bool {
  any index, shift in rota.shifts {
    shift.start == minute
      and (index == 0 or minute - rota.shifts[index - 1].end >= chart.rest_minutes())
  }
}

pub spec fn begins_week(chart: Chart, minute: Int) -> Bool {
  minute % minutes_a_week == chart.week_starts * minutes_a_slot
}

// The tally as a minute begins, counted one minute at a time.
pub spec fn tally_at(chart: Chart, rota: Rota, minute: Minute) -> Tally {
  decreases minute
  claim 0 <= result.day_overtime <= result.day_paid <= minute and 0 <= result.week_plain <= minute

  if minute == 0 { return Tally {} }
  last = tally_at(chart, rota, minute - 1)
  paid = Int(rota.pays(minute - 1))
  overtime = if last.cause(chart) is none { 0 } else { paid }
  is_new_day = begins_day(chart, rota, minute)
  Tally {
    day_paid: if is_new_day { 0 } else { last.day_paid + paid },
    day_overtime: if is_new_day { 0 } else { last.day_overtime + overtime },
    week_plain: if begins_week(chart, minute) { 0 } else { last.week_plain + paid - overtime },
  }
}

pub spec fn cause_at(chart: Chart, rota: Rota, minute: Minute) -> Cause? {
  tally_at(chart, rota, minute).cause(chart)
}

// Whether this is the tally at that minute, but for a working day that begins just then.
pub spec fn Tally.leads_to(self, chart: Chart, rota: Rota, minute: Minute) -> Bool {
  tally_at(chart, rota, minute)
    == if begins_day(chart, rota, minute) { Tally { week_plain: @week_plain } } else { self }
}

// Whether this is the tally at a minute of the shift at this index, or at its end.
pub spec fn Tally.is_at(self, chart: Chart, rota: Rota, index: Int, minute: Minute) -> Bool {
  shift = rota.shifts.get(index) else return false
  if minute < shift.end {
    self == tally_at(chart, rota, minute)
  } else {
    @leads_to(chart, rota, minute)
  }
}

// Why the next paid minute is overtime, if it is.
pub fn Tally.cause(self, chart: Chart) -> Cause? {
  if chart.daily_minutes() is some(daily) and @day_paid >= daily { return :day }
  if @week_plain >= chart.weekly_minutes() { :week } else { none }
}

// Whether Overtime 2 has taken Overtime's place.
pub fn Tally.is_overtime_2(self, chart: Chart) -> Bool {
  chart.overtime_2_minutes() is some(after) and @day_overtime >= after
}

// How long can be worked, up to a day, before another threshold is reached.
pub fn Tally.steady_for(self, chart: Chart) -> Int {
  var minutes = minutes_a_day
  if chart.daily_minutes() is some(daily) and @day_paid < daily {
    minutes = min(minutes, daily - @day_paid)
  }

  if @cause(chart) is none {
    minutes = min(minutes, chart.weekly_minutes() - @week_plain)
  } else if chart.overtime_2_minutes() is some(after) and @day_overtime < after {
    minutes = min(minutes, after - @day_overtime)
  }

  minutes
}

// Counts from..to, which is within one pay week, and no longer than the tally is steady for.
pub fn Tally.after_work(self, chart: Chart, from: Minute, to: Minute) -> Tally {
  paid = to - from
  overtime = if @cause(chart) is none { 0 } else { paid }
  counted = Tally {
    day_paid: @day_paid + paid,
    day_overtime: @day_overtime + overtime,
    week_plain: @week_plain + paid - overtime,
  }

  counted.carried(chart, from, to)
}

// Takes the tally on to a later minute, which may be in a new pay week.
pub fn Tally.carried(self, chart: Chart, from: Minute, to: Minute) -> Tally {
  if chart.pay_week_of(from) == chart.pay_week_of(to) {
    self
  } else {
    Tally { ..self, week_plain: 0 }
  }
}

// Takes the tally from the end of the shift before this one to this one's start.
pub fn Tally.at_shift(self, chart: Chart, rota: Rota, index: Int) -> Tally {
  proved require 0 <= index < rota.shifts.size
  proved require index == 0 or @leads_to(chart, rota, rota.shifts[index - 1].end)
  claim result == tally_at(chart, rota, rota.shifts[index].start)

  proof gap_is_skipped(chart, rota, index)
  if index == 0 { return Tally {} }
  (ended, start) = (rota.shifts[index - 1].end, rota.shifts[index].start)
  rested = @carried(chart, ended, start)
  if start - ended < chart.rest_minutes() {
    rested
  } else {
    Tally { week_plain: rested.week_plain }
  }
}

// The lemmas below say what the tallies come to, for any settings and any shifts.

pub spec fn paid_in(rota: Rota, from: Minute, to: Minute) -> Int {
  range_list(from, to).count(minute => rota.pays(minute))
}

// How many of the paid minutes in from..to aren't overtime.
pub spec fn plain_in(chart: Chart, rota: Rota, from: Minute, to: Minute) -> Int {
  range_list(from, to).count(minute => rota.pays(minute) and cause_at(chart, rota, minute) is none)
}

// Whether a working day begins at `from`, and no other before `to`.
pub spec fn is_one_day(chart: Chart, rota: Rota, from: Minute, to: Int) -> Bool {
  from < to
    and begins_day(chart, rota, from)
    and every minute in from + 1..to { not begins_day(chart, rota, minute) }
}

// Nothing is worked before minute 0.
pub spec fn week_start(chart: Chart, minute: Minute) -> Minute {
  max(minute - (minute + minutes_a_week - chart.week_starts * minutes_a_slot) % minutes_a_week, 0)
}

// A minute is overtime exactly when its working day already has the daily threshold of paid
// minutes, or its pay week the weekly threshold of minutes that weren't overtime. The day is the
// cause if both are. Overtime 2 begins once the day has enough overtime, of either kind.
pub proof fn overtime_is_by_the_rule(chart: Chart, rota: Rota, day_start: Minute, minute: Minute) {
  require is_one_day(chart, rota, day_start, minute + 1)

  spec paid = paid_in(rota, day_start, minute)
  spec by_day = chart.daily_minutes() is some(daily) and paid >= daily
  spec by_week = plain_in(chart, rota, week_start(chart, minute), minute) >= chart.weekly_minutes()
  claim (cause_at(chart, rota, minute) == some(:day)) == by_day
  claim (cause_at(chart, rota, minute) is not none) == (by_day or by_week)
  claim tally_at(chart, rota, minute).is_overtime_2(chart)
    == (chart.overtime_2_minutes() is some(after)
      and paid - plain_in(chart, rota, day_start, minute) >= after)

  day_is_counted(chart, rota, day_start, minute)
  week_is_counted(chart, rota, minute)
}

// So that rule covers every paid minute.
pub proof fn work_is_in_a_working_day(chart: Chart, rota: Rota, minute: Minute) {
  require rota.pays(minute)
  claim any day_start: Minute { is_one_day(chart, rota, day_start, minute + 1) }

  day_is_found(chart, rota, minute)
}

// Nobody works more than the weekly threshold in a pay week without overtime.
pub proof fn plain_week_is_limited(chart: Chart, rota: Rota, last: Minute, end: Minute) {
  require end == last + 1
  claim plain_in(chart, rota, week_start(chart, last), end) <= chart.weekly_minutes()

  week_is_counted(chart, rota, last)
  one_more_minute(chart, rota, week_start(chart, last), last, end)
}

// Nor more than the daily threshold in a working day.
pub proof fn plain_day_is_limited(chart: Chart, rota: Rota, day_start: Minute, end: Minute) {
  require is_one_day(chart, rota, day_start, end)
  claim if chart.daily_minutes() is some(daily) { plain_in(chart, rota, day_start, end) <= daily }

  day_is_counted(chart, rota, day_start, end - 1)
}

// With no daily threshold, overtime simply begins once the pay week's paid minutes reach the weekly
// one.
pub proof fn weekly_alone(chart: Chart, rota: Rota, minute: Minute) {
  require chart.daily_after is none
  decreases minute

  spec paid = rota.paid_between(week_start(chart, minute), minute)
  claim tally_at(chart, rota, minute).week_plain == min(paid, chart.weekly_minutes())
  claim (cause_at(chart, rota, minute) is not none) == (paid >= chart.weekly_minutes())

  if minute > 0 {
    weekly_alone(chart, rota, minute - 1)
    counts_each_minute_once(rota, week_start(chart, minute), minute - 1, minute)
  }
}
