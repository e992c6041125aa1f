// Which dates can be ticked as holidays, and which painted weekdays are still without one.
import ./chart { Chart }
import ./clock { DaySlot, Weekday, days_in, every_day, minutes_a_day, month_text, slots_a_day }

// The weekdays that have any Holiday paint on either chart, from Monday on.
pub fn painted_weekdays(current: Chart, proposed: Chart) -> List<Weekday> {
  claim every weekday: Weekday {
    result.has(weekday) == any slot: DaySlot {
      current.is_painted(:holiday, weekday * slots_a_day + slot)
        or proposed.is_painted(:holiday, weekday * slots_a_day + slot)
    }
  }

  every_day.filter(weekday => has_holiday(current, weekday) or has_holiday(proposed, weekday))
}

fn has_holiday(chart: Chart, weekday: Weekday) -> Bool {
  for slot in 0..slots_a_day {
    if chart.is_painted(:holiday, weekday * slots_a_day + slot) { return true }
  }

  false
}

pub fn days_on_offer(weeks: [Int], painted: [Weekday]) -> List<Int> {
  claim every day: Size {
    result.has(day) == (weeks.has(day / 7) and painted.has(day % 7))
  }

  weeks.flat_map(week => days_in(week)).filter(day => painted.any(weekday => weekday == day % 7))
}

pub data Month { key title: Text, days: List<Int> }

pub fn by_month(days: [Int]) -> List<Month> {
  var months = Map<Text, List<Int>>()
  for day in days {
    months.get_or_insert(month_text(day * minutes_a_day), []).push(day)
  }

  months.map((title, its_days) => Month { title, days: its_days })
}

// A tick on a date that isn't on offer doesn't count here, since no shift is paid by it.
pub fn unticked_weekdays(offered: [Int], ticked: [Int]) -> List<Weekday> {
  claim every weekday: Weekday {
    result.has(weekday)
      == ((any day in offered { day % 7 == weekday })
        and every day in offered { day % 7 != weekday or not ticked.has(day) })
  }

  every_day.filter(weekday => {
    days = offered.filter(day => day % 7 == weekday)
    not days.is_empty() and not days.any(day => ticked.has(day))
  })
}
