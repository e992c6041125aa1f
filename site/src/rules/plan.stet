// All that the payroll officer has entered. Everything else on the page is worked out from this.
import json { Json }
import ./cells { DateOrder }
import ./chart { Chart }
import ./slices { Rules }

pub table Side | label: Str {
  current      | "Current"
  proposed     | "Proposed"
}

pub data Plan {
  current: Chart,
  proposed: Chart,
  holiday_weeks: List<Int>,
  timesheet: Text,
  date_order: DateOrder? = none,
}

pub Plan is Json

pub fn Plan.chart(self, side: Side) -> edit Chart {
  match side {
    :current => @current
    :proposed => @proposed
  }
}

pub fn Plan.rules(self, side: Side) -> Rules {
  claim result.chart == if side == :current { @current } else { @proposed }
  claim result.holiday_weeks == @holiday_weeks

  Rules { chart: @chart(side), holiday_weeks: @holiday_weeks }
}
