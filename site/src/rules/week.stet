// What a picture of the week shows. It leaves out overtime, which depends on the worker.
import ./chart { Chart }
import ./clock { DaySlot, WeekSlot, Weekday, minutes_a_slot, slot_of, slots_a_day, slots_a_week }
import ./premiums { Percent, Premium, Premiums, every_set }
import ./timesheet { Worker }

// A run of half hours in one day that are all in the same bands.
pub data Block { key first: DaySlot, length: Int, bands: Premiums }

// The day's painted blocks, from left to right.
pub fn blocks_on(chart: Chart, day: Weekday) -> List<Block> {
  var blocks = List<Block>()
  for slot in 0..slots_a_day {
    bands = chart.bands_at(day * slots_a_day + slot)
    if edit blocks.last() is some(last) and last.bands == bands {
      last.length += 1
    } else {
      blocks.push(Block { first: slot, length: 1, bands })
    }
  }

  blocks.filter(block => block.bands != Premiums {})
}

pub fn uplift_at(chart: Chart, slot: WeekSlot) -> Percent {
  chart.terms.uplift(chart.terms.paid(chart.bands_at(slot)))
}

// How many shifts reach into each half hour of the week, over all the timesheet's weeks.
pub fn shifts_by_slot(workers: [Worker]) -> List<Int> {
  var counts = List.filled(slots_a_week, 0)
  for worker in workers {
    for shift in worker.rota.shifts {
      first = shift.start - shift.start % minutes_a_slot
      for minute in first..shift.end by minutes_a_slot { counts[slot_of(minute)] += 1 }
    }
  }

  counts
}

// A case where earning one more premium lowers pay, because it replaces two that add up to more.
pub data Setback { before: Premiums, added: Premium }

// Finds a setback among the bands that are painted together, with or without overtime.
pub fn find_setback(chart: Chart) -> Setback? {
  painted = Set.of(List.filled_by(slots_a_week, slot => chart.bands_at(slot)))
  terms = chart.terms
  for before in every_set {
    for added in Premium.all {
      after = before.plus(added)
      is_lower = terms.uplift(terms.paid(after)) < terms.uplift(terms.paid(before))
      if is_lower and painted.has(Premiums { ..after, overtime: false }) {
        return Setback { before, added }
      }
    }
  }

  none
}
