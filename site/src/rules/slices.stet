// Cuts a worker's shifts wherever what they earn changes: at the edge of a band, at each overtime
// threshold, around a break, at every midnight, and where a pay week starts.
import ./chart { Chart }
import ./clock { Minute, day_of, minutes_a_day, minutes_a_slot, minutes_a_week, slot_of }
import ./money { Wage }
import ./overtime { Cause, Tally, break_is_skipped, cause_at, tally_at, work_is_counted }
import ./premiums { Premiums }
import ./rota { Rota, Shift, is_stretch }

// A chart, and the dates on which its holiday layer counts. A holiday doesn't come round every week
// as a weekend does.
pub data Rules { chart: Chart, holiday_days: List<Int> }

// A stretch of paid time within one day, all of which earns the same premiums. `line` says which
// shift it's from, and `cause` why it's overtime.
pub data Slice {
  line: Int,
  key start: Minute,
  end: Minute,
  wage: Wage,
  earned: Premiums,
  cause: Cause?,
} where start < end <= start + minutes_a_day

pub fn Slice.minutes(self) -> Int { @end - @start }

pub spec fn Slice.holds(self, minute: Int) -> Bool { @start <= minute < @end }

pub spec fn Slice.is_from(self, shift: Shift) -> Bool {
  shift.pays(@start) and @end <= shift.end and (@line, @wage) == (shift.line, shift.wage)
}

// What one minute earns, said without any slices.
pub spec fn due_at(rules: Rules, rota: Rota, minute: Minute) -> Premiums {
  slot = minute % minutes_a_week / minutes_a_slot
  is_overtime = cause_at(rules.chart, rota, minute) is not none
  is_overtime_2 = tally_at(rules.chart, rota, minute).is_overtime_2(rules.chart)
  Premiums {
    night: rules.chart.is_painted(:night, slot),
    weekend: rules.chart.is_painted(:weekend, slot),
    holiday: rules.chart.is_painted(:holiday, slot)
      and rules.holiday_days.has(minute / minutes_a_day),
    overtime: is_overtime and not is_overtime_2,
    overtime_2: is_overtime and is_overtime_2,
  }
}

pub spec fn Slice.is_right(self, rules: Rules, rota: Rota) -> Bool {
  @start / minutes_a_day == (@end - 1) / minutes_a_day
    and rules.chart.pay_week_of(@start) == rules.chart.pay_week_of(@end - 1)
    and every minute: Minute {
      if @holds(minute) {
        @earned == due_at(rules, rota, minute) and @cause == cause_at(rules.chart, rota, minute)
      }
    }
}

pub fn slice(rules: Rules, rota: Rota) -> List<Slice> {
  // Every paid minute is in exactly one slice, and no other minute is in any.
  claim every minute: Int {
    is_paid = any shift in rota.shifts { shift.pays(minute) }
    result.count(piece => piece.holds(minute)) == if is_paid { 1 } else { 0 }
  }

  claim result.sum(piece => piece.minutes()) == rota.paid_minutes()

  // No slice crosses midnight or the start of a pay week, and each has the premiums that every one
  // of its minutes has earned.
  claim every piece in result { piece.is_right(rules, rota) }

  // Each lies within one shift, and has that shift's wage.
  claim every piece in result {
    any shift in rota.shifts { piece.is_from(shift) }
  }

  var slices = List<Slice>(), tally = Tally {}
  for index, shift in rota.shifts {
    // Shifts never overlap, so the next one's slices can't hold a minute that's already in one.
    invariant every minute: Int {
      is_paid = any done in rota.shifts[..index] { done.pays(minute) }
      slices.count(piece => piece.holds(minute)) == if is_paid { 1 } else { 0 }
    }

    // The tally has counted every minute up to the end of the last shift.
    invariant index == 0 or tally.leads_to(rules.chart, rota, rota.shifts[index - 1].end)

    tally = tally.at_shift(rules.chart, rota, index)
    slices.append(slice_stretch(rules, rota, index, edit tally, shift.start, shift.break_start))
    proof break_is_skipped(rules.chart, rota, index, tally)
    tally = tally.carried(rules.chart, shift.break_start, shift.break_end)
    slices.append(slice_stretch(rules, rota, index, edit tally, shift.break_end, shift.end))
  }

  slices
}

fn slice_stretch(
  rules: Rules,
  rota: Rota,
  index: Int,
  edit tally: Tally,
  from: Minute,
  to: Minute,
) -> List<Slice> {
  proved require is_stretch(rota, index, from, to) and tally.is_at(rules.chart, rota, index, from)
  claim tally.is_at(rules.chart, rota, index, to)
  claim every minute: Int {
    result.count(piece => piece.holds(minute)) == if from <= minute < to { 1 } else { 0 }
  }

  claim result.sum(piece => piece.minutes()) == to - from
  claim every piece in result { piece.is_right(rules, rota) }
  claim every piece in result {
    from <= piece.start
      and piece.end <= to
      and (rota.shifts[index].line, rota.shifts[index].wage) == (piece.line, piece.wage)
  }

  var slices = List<Slice>(), start = from
  while start < to {
    invariant from <= start <= to and tally.is_at(rules.chart, rota, index, start)

    // The slices so far hold each minute before `start` once.
    invariant every minute: Int {
      slices.count(piece => piece.holds(minute)) == if from <= minute < start { 1 } else { 0 }
    }

    piece = first_slice(rules, rota, index, tally, start, to)
    proof work_is_counted(rules.chart, rota, index, start, piece.end)
    tally = tally.after_work(rules.chart, start, piece.end)
    start = piece.end
    slices.push(piece)
  }

  slices
}

// The longest slice that begins at `start` and ends by `limit`.
fn first_slice(
  rules: Rules,
  rota: Rota,
  index: Int,
  tally: Tally,
  start: Minute,
  limit: Minute,
) -> Slice {
  proved require is_stretch(rota, index, start, limit) and start < limit
  proved require tally == tally_at(rules.chart, rota, start)
  claim result.start == start and result.end <= limit
  claim result.end - start <= tally.steady_for(rules.chart)
  claim result.is_right(rules, rota)
  claim (result.line, result.wage) == (rota.shifts[index].line, rota.shifts[index].wage)

  chart = rules.chart
  next_midnight = start - start % minutes_a_day + minutes_a_day
  next_week = chart.start_of_week(chart.pay_week_of(start) + 1)
  next_threshold = start + tally.steady_for(chart)
  end = rules.end_of_bands(start, min(min(limit, next_midnight), min(next_week, next_threshold)))

  cause = tally.cause(chart)
  var earned = rules.bands_at(start)
  if cause is not none {
    earned = earned.plus(if tally.is_overtime_2(chart) { :overtime_2 } else { :overtime })
  }

  prove every minute: Minute {
    if start <= minute < end {
      earned == due_at(rules, rota, minute) and cause == cause_at(chart, rota, minute)
    }
  } by {
    if start <= minute < end { work_is_counted(chart, rota, index, start, minute) }
  }

  shift = rota.shifts[index]
  Slice { line: shift.line, start, end, wage: shift.wage, earned, cause }
}

pub fn Rules.bands_at(self, minute: Minute) -> Premiums {
  painted = @chart.bands_at(slot_of(minute))
  Premiums { ..painted, holiday: painted.holiday and @holiday_days.has(day_of(minute)) }
}

// The first minute after `start` that's in other bands, or `limit` if that comes first.
fn Rules.end_of_bands(self, start: Minute, limit: Minute) -> Minute {
  proved require start < limit
  claim start < result <= limit
  claim every minute: Minute {
    if start <= minute < result { @bands_at(minute) == @bands_at(start) }
  }

  claim result == limit or @bands_at(result) != @bands_at(start)

  bands = @bands_at(start)
  var edge = start - start % minutes_a_slot + minutes_a_slot
  while edge < limit and @bands_at(edge) == bands {
    invariant edge > start and edge % minutes_a_slot == 0

    edge += minutes_a_slot
  }

  min(edge, limit)
}
