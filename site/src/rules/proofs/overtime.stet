// Joins the tally that's counted a minute at a time to the one that's counted a slice at a time,
// and to plain counts of minutes.
part of overtime

proof fn week_goes_on(chart: Chart, minute: Minute) {
  require minute > 0
  claim chart.pay_week_of(minute) == chart.pay_week_of(minute - 1) + Int(begins_week(chart, minute))
  claim week_start(chart, minute)
    == if begins_week(chart, minute) { minute } else { week_start(chart, minute - 1) }
}

// Until a threshold is reached, a stretch of work can be counted all at once.
pub proof fn work_is_counted(chart: Chart, rota: Rota, index: Int, from: Minute, to: Minute) {
  require is_stretch(rota, index, from, to) and from < rota.shifts[index].end
  require to - from <= tally_at(chart, rota, from).steady_for(chart)
  require from == to or chart.pay_week_of(from) == chart.pay_week_of(to - 1)
  decreases to

  spec first = tally_at(chart, rota, from)
  claim first.after_work(chart, from, to).is_at(chart, rota, index, to)
  claim if to - from < first.steady_for(chart)
      and to < rota.shifts[index].end
      and chart.pay_week_of(from) == chart.pay_week_of(to) {
    cause_at(chart, rota, to) == first.cause(chart)
      and (first.cause(chart) is none
        or tally_at(chart, rota, to).is_overtime_2(chart) == first.is_overtime_2(chart))
  }

  if from < to { work_is_counted(chart, rota, index, from, to - 1) }
}

proof fn idle_time_is_skipped(chart: Chart, rota: Rota, from: Minute, to: Minute) {
  require from <= to
  require every minute in from..to { not rota.pays(minute) }
  require every minute in from + 1..to { not begins_day(chart, rota, minute) }
  decreases to
  claim tally_at(chart, rota, from).carried(chart, from, to).leads_to(chart, rota, to)

  if from < to { idle_time_is_skipped(chart, rota, from, to - 1) }
}

pub proof fn break_is_skipped(chart: Chart, rota: Rota, index: Int, tally: Tally) {
  require 0 <= index < rota.shifts.size
  require tally.is_at(chart, rota, index, rota.shifts[index].break_start)

  spec shift = rota.shifts[index]
  claim tally.carried(chart, shift.break_start, shift.break_end)
    .is_at(chart, rota, index, shift.break_end)

  idle_time_is_skipped(chart, rota, shift.break_start, shift.break_end)
}

// Nothing is counted between a shift and the one before it, or before the first.
proof fn gap_is_skipped(chart: Chart, rota: Rota, index: Int) {
  require 0 <= index < rota.shifts.size

  spec from = if index == 0 { 0 } else { rota.shifts[index - 1].end }
  spec to = rota.shifts[index].start
  claim tally_at(chart, rota, from).carried(chart, from, to).leads_to(chart, rota, to)
  claim from == to or not begins_day(chart, rota, from)
  claim begins_day(chart, rota, to) == (index == 0 or to - from >= chart.rest_minutes())

  idle_time_is_skipped(chart, rota, from, to)
}

proof fn one_more_minute(chart: Chart, rota: Rota, from: Minute, last: Minute, end: Minute) {
  require from <= last and end == last + 1
  claim paid_in(rota, from, end) == paid_in(rota, from, last) + Int(rota.pays(last))
  claim plain_in(chart, rota, from, end)
    == plain_in(chart, rota, from, last)
      + Int(rota.pays(last) and cause_at(chart, rota, last) is none)
}

proof fn day_is_counted(chart: Chart, rota: Rota, day_start: Minute, minute: Minute) {
  require is_one_day(chart, rota, day_start, minute + 1)
  decreases minute

  spec tally = tally_at(chart, rota, minute)
  spec plain = plain_in(chart, rota, day_start, minute)
  claim tally.day_paid == paid_in(rota, day_start, minute)
  claim tally.day_overtime == tally.day_paid - plain
  claim if chart.daily_minutes() is some(daily) { plain <= daily }

  if day_start < minute { day_is_counted(chart, rota, day_start, minute - 1) }
}

proof fn week_is_counted(chart: Chart, rota: Rota, minute: Minute) {
  decreases minute

  spec plain = plain_in(chart, rota, week_start(chart, minute), minute)
  claim tally_at(chart, rota, minute).week_plain == plain and plain <= chart.weekly_minutes()

  if minute > 0 {
    week_is_counted(chart, rota, minute - 1)
    week_goes_on(chart, minute)
  }
}

spec fn latest_day_start(chart: Chart, rota: Rota, minute: Minute) -> Minute {
  decreases minute

  if minute == 0 or begins_day(chart, rota, minute) {
    minute
  } else {
    latest_day_start(chart, rota, minute - 1)
  }
}

proof fn day_is_found(chart: Chart, rota: Rota, minute: Minute) {
  require rota.shifts.size > 0 and rota.shifts[0].start <= minute
  decreases minute
  claim is_one_day(chart, rota, latest_day_start(chart, rota, minute), minute + 1)

  if rota.shifts[0].start < minute { day_is_found(chart, rota, minute - 1) }
}
