// When a chart's overtime begins, and the pay week that it's counted in.
import ../painter
import ../rules/clock { DaySlot, Weekday, every_day, full_day_names, slots_a_day }
import ../rules/setting_text {
  read_day_hours_or_blank, read_rate_or_blank, read_rest, read_week_hours,
}
import ./number_field { NumberField, set_from }
import ./parts { HalfHourOptions }

pub view OvertimeForm() {
  chart = painter.chart

  <section class="overtime">
    <h3>"The {painter.side.name} chart's overtime and pay week"</h3>
    <div class="fields">
      <NumberField
        name="Overtime after, in hours a week"
        unit="hours a week"
        number={chart.weekly_after}
        on.enter={set_from(value, read_week_hours, (it, hours) => it.weekly_after = hours)}
      >
        "Overtime after"
      </NumberField>
      <PayWeekFields/>
    </div>
    <div class="fields">
      <NumberField
        name="Overtime after, in hours a day"
        unit="hours a day"
        number={chart.daily_after}
        on.enter={set_from(value, read_day_hours_or_blank, (it, hours) => it.daily_after = hours)}
      >
        "Overtime after"
      </NumberField>
      <NumberField
        name="Rest between working days, in hours"
        unit="hours or more"
        number={chart.rest}
        on.enter={set_from(value, read_rest, (it, hours) => it.rest = hours)}
      >
        "Rest between working days"
      </NumberField>
    </div>
    <div class="fields">
      <NumberField
        name="Overtime 2 rate"
        unit="%"
        number={chart.terms.overtime_2_rate}
        on.enter={set_from(
          value,
          read_rate_or_blank,
          (it, rate) => it.terms.overtime_2_rate = rate,
        )}
      >
        <i class="swatch premium-overtime_2"></i>"Overtime 2"
      </NumberField>
      <NumberField
        name="Overtime 2 after, in hours of overtime in a working day"
        unit="hours of overtime in a day"
        number={chart.overtime_2_after}
        on.enter={set_from(
          value,
          read_day_hours_or_blank,
          (it, hours) => it.overtime_2_after = hours,
        )}
      >
        "Overtime 2 after"
      </NumberField>
      <IdleOvertime2Note/>
    </div>
  </section>
}

view IdleOvertime2Note() {
  chart = painter.chart

  if chart.overtime_2_minutes() is not none { return }

  until = match (chart.terms.overtime_2_rate, chart.overtime_2_after) {
    (none, none) => return
    (none, some(_)) => "it has a rate"
    (some(_), none) => "it has its hours"
    (some(_), some(_)) => "its rate is above Overtime's"
  }

  <p class="alert warning idle">"Overtime 2 has no effect until {until}."</p>
}

view PayWeekFields() {
  live day: Weekday = painter.chart.week_starts / slots_a_day
  live slot: DaySlot = painter.chart.week_starts % slots_a_day

  fn set_day(chosen: Weekday) {
    painter.change_chart(it => it.week_starts = chosen * slots_a_day + it.week_starts % slots_a_day)
  }

  fn set_time(chosen: DaySlot) {
    painter.change_chart(it => it.week_starts += chosen - it.week_starts % slots_a_day)
  }

  <div class="both">
    <label>
      "Pay week starts on"
      <select aria-label="Pay week starts on" value={@day} on.change={set_day(value)}>
        for choice in every_day { <option value={choice}>{full_day_names[choice]}</option> }
      </select>
    </label>
    <label>
      "at"
      <select aria-label="Pay week starts at" value={@slot} on.change={set_time(value)}>
        <HalfHourOptions/>
      </select>
    </label>
  </div>
}
