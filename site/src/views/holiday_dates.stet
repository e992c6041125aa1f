// The dates on which the Holiday paint counts.
import ../rules/clock { date_of, day_names, full_day_names, full_day_text, minutes_a_day }
import ../rules/holidays { Month, by_month, days_on_offer, painted_weekdays, unticked_weekdays }
import ../workspace

live painted = painted_weekdays(workspace.plan.current, workspace.plan.proposed)
live offered = days_on_offer(workspace.weeks, @painted)
live ticked = workspace.plan.holiday_days

pub view HolidayDates() {
  if @offered.is_empty() { return }

  <div class="holidays">
    <div class="holiday-dates" role="group" aria-labelledby="holiday-dates">
      <span id="holiday-dates">
        "On both charts, holiday hours count on the dates that are ticked."
      </span>
      <div class="months">
        for month in by_month(@offered) { <Calendar month={month}/> }
      </div>
    </div>

    // It's below the dates, so that they don't move when a tick takes it away.
    <UntickedWarning/>
  </div>
}

// A month as a calendar has it, but with a column for only the weekdays that are painted.
view Calendar(month: Month) {
  <div class="month" role="group" aria-label={month.title}>
    <b>{month.title}</b>
    <div class="calendar">
      for column, weekday in @painted key weekday {
        <small aria-hidden="true" style.grid-column="{column + 1}">{day_names[weekday]}</small>
      }
      for day in month.days {
        column = @painted.count(weekday => weekday < day % 7)
        <label style.grid-column="{column + 1}">
          <input
            type="checkbox"
            aria-label={full_day_text(day)}
            checked={@ticked.has(day)}
            on.change={workspace.set_holiday(day, checked)}
          />
          "{date_of(day * minutes_a_day).day}"
        </label>
      }
    </div>
  </div>
}

view UntickedWarning() {
  names = unticked_weekdays(@offered, @ticked).map(weekday => full_day_names[weekday])

  if names.is_empty() { return }

  <p class="alert warning unticked">
    "No {names.join(" or ")} is ticked, so nobody is paid for the holiday hours on those days."
  </p>
}
