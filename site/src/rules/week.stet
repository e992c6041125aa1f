// What a picture of the week shows. It leaves out overtime, which depends on the worker.
import ./chart { Band, Chart }
import ./clock { DaySlot, WeekSlot, Weekday, minutes_a_slot, slot_of, slots_a_day, slots_a_week }
import ./premiums { Percent, Premium, Premiums, every_set }
import ./timesheet { Worker }

// In a week with holidays every date is ticked, and in an ordinary one none is.
pub table WeekKind | label: Str {
  with_holidays    | "Week with holidays"
  ordinary         | "Ordinary week"
}

// The chart with just the paint that counts in this kind of week.
pub fn WeekKind.picture(self, take chart: Chart) -> Chart {
  claim result.terms == (old chart).terms
  claim every slot: WeekSlot {
    painted = (old chart).bands_at(slot)
    result.bands_at(slot)
      == Premiums { ..painted, holiday: painted.holiday and self == :with_holidays }
  }

  if self == :ordinary { chart.layers[Int(Band.holiday)] = [false; slots_a_week] }
  chart
}

// A run of half hours in one day that are all in the same bands.
pub data Block { key first: DaySlot, length: Int, bands: Premiums }

// The day's painted blocks, from left to right.
pub fn blocks_on(chart: Chart, day: Weekday) -> List<Block> {
  var blocks = List<Block>()
  for slot in 0..slots_a_day {
    bands = chart.bands_at(day * slots_a_day + slot)
    if edit blocks.last() is some(last) and last.bands == bands {
      last.length += 1
    } else {
      blocks.push(Block { first: slot, length: 1, bands })
    }
  }

  blocks.filter(block => block.bands != Premiums {})
}

pub fn uplift_at(chart: Chart, slot: WeekSlot) -> Percent {
  chart.terms.uplift(chart.terms.paid(chart.bands_at(slot)))
}

// How many shifts reach into each half hour of the week, over all the timesheet's weeks.
pub fn shifts_by_slot(workers: [Worker]) -> List<Int> {
  var counts = List.filled(slots_a_week, 0)
  for worker in workers {
    for shift in worker.rota.shifts {
      first = shift.start - shift.start % minutes_a_slot
      for minute in first..shift.end by minutes_a_slot { counts[slot_of(minute)] += 1 }
    }
  }

  counts
}

// A case where earning one more premium lowers pay, because it replaces two that add up to more.
pub data Setback { before: Premiums, added: Premium }

// Overtime 2 takes Overtime's place.
pub fn Setback.after(self) -> Premiums {
  claim every premium: Premium {
    result.has(premium)
      == ((@before.has(premium) or premium == @added)
        and not (premium == :overtime and result.overtime_2))
  }

  more = @before.plus(@added)
  Premiums { ..more, overtime: more.overtime and not more.overtime_2 }
}

fn is_overtime_possible(chart: Chart, earned: Premiums) -> Bool {
  // Overtime 2 is only earned where it has an effect. If it begins at once, Overtime never is.
  claim result
    == (not (earned.overtime and earned.overtime_2)
      and (not earned.overtime_2 or chart.overtime_2_minutes() is not none)
      and (not earned.overtime or chart.overtime_2_minutes() != some(0)))

  match (earned.overtime, earned.overtime_2) {
    (false, false) => true
    (true, false) => chart.overtime_2_minutes() != some(0)
    (false, true) => chart.overtime_2_minutes() is not none
    (true, true) => false
  }
}

// Whether a minute could earn just these bands. On a date that isn't ticked, it earns no holiday
// pay.
spec fn can_earn(chart: Chart, earned: Premiums) -> Bool {
  any slot: WeekSlot {
    earned.night == chart.is_painted(:night, slot)
      and earned.weekend == chart.is_painted(:weekend, slot)
      and (chart.is_painted(:holiday, slot) or not earned.holiday)
  }
}

// Any minute may be overtime.
spec fn is_setback(chart: Chart, before: Premiums, added: Premium) -> Bool {
  (terms, after) = (chart.terms, Setback { before, added }.after())
  can_earn(chart, after)
    and is_overtime_possible(chart, before)
    and is_overtime_possible(chart, after)
    and terms.uplift(terms.paid(after)) < terms.uplift(terms.paid(before))
}

// Finds a setback among the bands that are painted together, with or without overtime and holidays.
pub fn find_setback(chart: Chart) -> Setback? {
  claim if result is some(found) { is_setback(chart, found.before, found.added) }
  claim if result is none {
    every before in every_set {
      every added: Premium { not is_setback(chart, before, added) }
    }
  }

  terms = chart.terms
  for index, before in every_set {
    invariant every done in every_set[..index] {
      every added: Premium { not is_setback(chart, done, added) }
    }

    if not is_overtime_possible(chart, before) { continue }
    for place, added in Premium.all {
      invariant every done in Premium.all[..place] { not is_setback(chart, before, done) }

      after = Setback { before, added }.after()
      if not is_overtime_possible(chart, after) { continue }
      is_lower = terms.uplift(terms.paid(after)) < terms.uplift(terms.paid(before))
      if is_lower and is_painted_together(chart, after) { return Setback { before, added } }
    }
  }

  none
}

fn is_painted_together(chart: Chart, earned: Premiums) -> Bool {
  claim result == can_earn(chart, earned)

  for slot in 0..slots_a_week {
    bands = chart.bands_at(slot)
    is_same = (bands.night, bands.weekend) == (earned.night, earned.weekend)
    if is_same and (bands.holiday or not earned.holiday) { return true }
  }

  false
}
