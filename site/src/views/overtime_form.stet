// When a chart's overtime begins, and the pay week that it's counted in.
import widgets/toasts
import ../painter
import ../rules/cells { read_number }
import ../rules/chart { Hours, Threshold }
import ../rules/clock {
  DaySlot, Weekday, every_day, full_day_names, minutes_a_slot, slots_a_day, time_text,
}
import ../rules/premiums { short_text }

pub view OvertimeForm() {
  <div class="overtime">
    <ThresholdField/>
    <PayWeekFields/>
  </div>
}

fn read_threshold(text: Str) -> Threshold? { Threshold.of(try read_number<Hours>(text)) }

view ThresholdField() {
  fn set_threshold(text: Str) {
    hours = read_threshold(text) else return toasts.show("Enter from 0 to 168 hours.", kind: :error)
    painter.change_chart(it => it.overtime_after = hours)
  }

  <label>
    "Overtime after"
    <span class="input">
      <input
        inputmode="decimal"
        aria-label="Overtime after, in hours a week"
        value={short_text<Hours>(painter.chart.overtime_after)}
        on.change={set_threshold(value)}
      />
      <span>"hours a week"</span>
    </span>
  </label>
}

view PayWeekFields() {
  live day: Weekday = painter.chart.week_starts / slots_a_day
  live slot: DaySlot = painter.chart.week_starts % slots_a_day

  fn set_day(chosen: Weekday) {
    painter.change_chart(it => it.week_starts = chosen * slots_a_day + it.week_starts % slots_a_day)
  }

  fn set_time(chosen: DaySlot) {
    painter.change_chart(it => it.week_starts += chosen - it.week_starts % slots_a_day)
  }

  <div class="both">
    <label>
      "Pay week starts on"
      <select aria-label="Pay week starts on" value={@day} on.change={set_day(value)}>
        for choice in every_day { <option value={choice}>{full_day_names[choice]}</option> }
      </select>
    </label>
    <label>
      "at"
      <select aria-label="Pay week starts at" value={@slot} on.change={set_time(value)}>
        for choice in 0..slots_a_day {
          <option value={choice}>{time_text(choice * minutes_a_slot)}</option>
        }
      </select>
    </label>
  </div>
}
