// All that the payroll officer has entered. Everything else on the page is worked out from this.
import json { Json }
import ./cells { DateOrder }
import ./chart { Chart }
import ./clock { Minute, Week, days_in, minutes_a_day, minutes_a_week, slot_of }
import ./slices { Rules }

pub table Side | label: Str {
  current      | "Current"
  proposed     | "Proposed"
}

pub data Plan {
  current: Chart,
  proposed: Chart,
  holiday_days: List<Int>,
  timesheet: Text,
  date_order: DateOrder? = none,
}

pub Plan is Json {
  is_saved = true
  version = 2
  fn upgrade(take old: PlanByWeeks) -> Plan { by_dates(old) }
}

// The first version of a saved plan, in which whole weeks were ticked.
data PlanByWeeks {
  current: Chart,
  proposed: Chart,
  holiday_weeks: List<Int>,
  timesheet: Text,
  date_order: DateOrder? = none,
}

pub PlanByWeeks is Json

fn by_dates(saved: PlanByWeeks) -> Plan {
  // Every minute is a holiday just as it was, and nothing else changes, so neither does any figure.
  claim every minute: Minute {
    result.holiday_days.has(minute / minutes_a_day)
      == saved.holiday_weeks.has(minute / minutes_a_week)
  }

  claim (result.current, result.proposed) == (saved.current, saved.proposed)
  claim (result.timesheet, result.date_order) == (saved.timesheet, saved.date_order)

  // A week that's outside the calendar has no dates.
  weeks = saved.holiday_weeks.filter_map(week => Week.of(week))
  Plan {
    current: saved.current,
    proposed: saved.proposed,
    holiday_days: weeks.flat_map(week => days_in(week)),
    timesheet: saved.timesheet,
    date_order: saved.date_order,
  }
}

pub fn Plan.chart(self, side: Side) -> edit Chart {
  match side {
    :current => @current
    :proposed => @proposed
  }
}

pub fn Plan.rules(self, side: Side) -> Rules {
  claim result.chart == if side == :current { @current } else { @proposed }
  claim result.holiday_days == @holiday_days

  Rules { chart: @chart(side), holiday_days: @holiday_days }
}

pub fn Plan.set_holiday(edit self, day: Int, is_ticked: Bool) {
  // On both charts, a tick decides whether that date's painted minutes earn Holiday. It makes no
  // difference to a minute on any other date.
  claim every side: Side {
    every minute: Minute {
      @rules(side).bands_at(minute).holiday
        == if day * minutes_a_day <= minute < (day + 1) * minutes_a_day {
          is_ticked and @chart(side).is_painted(:holiday, slot_of(minute))
        } else {
          (old self).rules(side).bands_at(minute).holiday
        }
    }
  }

  @holiday_days.retain(other => other != day)
  if is_ticked { @holiday_days.push(day) }
}
