// When a chart's overtime begins, and the pay week that it's counted in.
import widgets/toasts
import ../painter
import ../rules/cells { read_number, read_rate }
import ../rules/chart { DayHours, Hours, Rest, WeekHours }
import ../rules/clock {
  DaySlot, Weekday, every_day, full_day_names, minutes_a_slot, slots_a_day, time_text,
}
import ../rules/premiums { short_text }

pub view OvertimeForm() {
  chart = painter.chart

  <section class="overtime">
    <h3>"The {painter.side.name} chart's overtime and pay week"</h3>
    <div class="fields">
      <NumberField
        name="Overtime after, in hours a week"
        unit="hours a week"
        number={chart.weekly_after}
        on.enter={set_weekly(value)}
      >
        "Overtime after"
      </NumberField>
      <PayWeekFields/>
    </div>
    <div class="fields">
      <NumberField
        name="Overtime after, in hours a day"
        unit="hours a day"
        number={chart.daily_after}
        on.enter={set_daily(value)}
      >
        "Overtime after"
      </NumberField>
      <NumberField
        name="Rest between working days, in hours"
        unit="hours or more"
        number={chart.rest}
        on.enter={set_rest(value)}
      >
        "Rest between working days"
      </NumberField>
    </div>
    <div class="fields">
      <NumberField
        name="Overtime 2 rate"
        unit="%"
        number={chart.terms.overtime_2_rate}
        on.enter={set_overtime_2_rate(value)}
      >
        <i class="swatch premium-overtime_2"></i>"Overtime 2"
      </NumberField>
      <NumberField
        name="Overtime 2 after, in hours of overtime in a working day"
        unit="hours of overtime in a day"
        number={chart.overtime_2_after}
        on.enter={set_overtime_2_after(value)}
      >
        "Overtime 2 after"
      </NumberField>
      <IdleOvertime2Note/>
    </div>
  </section>
}

view IdleOvertime2Note() {
  chart = painter.chart

  if chart.overtime_2_minutes() is not none { return }

  until = match (chart.terms.overtime_2_rate, chart.overtime_2_after) {
    (none, none) => return
    (none, some(_)) => "it has a rate"
    (some(_), none) => "it has its hours"
    (some(_), some(_)) => "its rate is above Overtime's"
  }

  <p class="alert warning idle">"Overtime 2 has no effect until {until}."</p>
}

// A field for a number, which is empty for none. It sends what was typed.
view NumberField<D: Decimal>(children: view(), name: Str, unit: Str, number: D?, on.enter: Text) {
  <label>
    <span class="name">children()</span>
    <span class="input">
      <input
        inputmode="decimal"
        aria-label={name}
        placeholder={if number is none { "None" } else { "" }}
        value={number.map(it => short_text(it)) else ""}
        on.change={on.enter(value)}
      />
      <span>{unit}</span>
    </span>
  </label>
}

fn refuse(advice: Str) { toasts.show(advice, kind: :error) }

fn set_weekly(text: Str) {
  hours = read_threshold(text) else return refuse("Enter from 0 to 168 hours.")
  painter.change_chart(it => it.weekly_after = hours)
}

fn set_rest(text: Str) {
  hours = read_rest(text) else return refuse("Enter a rest of 0 to 12 hours.")
  painter.change_chart(it => it.rest = hours)
}

fn set_daily(text: Str) {
  hours = read_day_hours(text)
  if hours is none and not text.is_blank() { return refuse(day_hours_advice) }
  painter.change_chart(it => it.daily_after = hours)
}

fn set_overtime_2_rate(text: Str) {
  rate = read_rate(text)
  if rate is none and not text.is_blank() {
    return refuse("Enter a percentage from 0 to 1000, or leave it blank for none.")
  }

  painter.change_chart(it => it.terms.overtime_2_rate = rate)
}

fn set_overtime_2_after(text: Str) {
  hours = read_day_hours(text)
  if hours is none and not text.is_blank() { return refuse(day_hours_advice) }
  painter.change_chart(it => it.overtime_2_after = hours)
}

const day_hours_advice = "Enter from 0 to 24 hours, or leave it blank for none."

fn read_threshold(text: Str) -> WeekHours? { WeekHours.of(try read_number<Hours>(text)) }

fn read_rest(text: Str) -> Rest? { Rest.of(try read_number<Hours>(text)) }

fn read_day_hours(text: Str) -> DayHours? { DayHours.of(try read_number<Hours>(text)) }

view PayWeekFields() {
  live day: Weekday = painter.chart.week_starts / slots_a_day
  live slot: DaySlot = painter.chart.week_starts % slots_a_day

  fn set_day(chosen: Weekday) {
    painter.change_chart(it => it.week_starts = chosen * slots_a_day + it.week_starts % slots_a_day)
  }

  fn set_time(chosen: DaySlot) {
    painter.change_chart(it => it.week_starts += chosen - it.week_starts % slots_a_day)
  }

  <div class="both">
    <label>
      "Pay week starts on"
      <select aria-label="Pay week starts on" value={@day} on.change={set_day(value)}>
        for choice in every_day { <option value={choice}>{full_day_names[choice]}</option> }
      </select>
    </label>
    <label>
      "at"
      <select aria-label="Pay week starts at" value={@slot} on.change={set_time(value)}>
        for choice in 0..slots_a_day {
          <option value={choice}>{time_text(choice * minutes_a_slot)}</option>
        }
      </select>
    </label>
  </div>
}
