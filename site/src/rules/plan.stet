// All that the payroll officer has entered. Everything else on the page is worked out from this.
import json { Json }
import ./cells { DateOrder }
import ./chart { Chart }
import ./clock { Minute, minutes_a_day, slot_of }
import ./slices { Rules }

pub table Side | label: Str {
  current      | "Current"
  proposed     | "Proposed"
}

pub data Plan {
  current: Chart,
  proposed: Chart,
  holiday_weeks: List<Int>,
  timesheet: Text,
  date_order: DateOrder? = none,
}

pub Plan is Json

pub fn Plan.chart(self, side: Side) -> edit Chart {
  match side {
    :current => @current
    :proposed => @proposed
  }
}

pub fn Plan.rules(self, side: Side) -> Rules {
  claim result.chart == if side == :current { @current } else { @proposed }
  claim result.holiday_weeks == @holiday_weeks

  Rules { chart: @chart(side), holiday_weeks: @holiday_weeks }
}

pub fn Plan.set_holiday(edit self, day: Int, is_ticked: Bool) {
  // On both charts, a tick decides whether that date's painted minutes earn Holiday. It makes no
  // difference to a minute on any other date.
  claim every side: Side {
    every minute: Minute {
      @rules(side).bands_at(minute).holiday
        == if day * minutes_a_day <= minute < (day + 1) * minutes_a_day {
          is_ticked and @chart(side).is_painted(:holiday, slot_of(minute))
        } else {
          (old self).rules(side).bands_at(minute).holiday
        }
    }
  }

  week = day / 7
  @holiday_weeks.retain(other => other != week)
  if is_ticked { @holiday_weeks.push(week) }
}
