// The dates on which the Holiday paint counts.
import ../rules/clock { full_day_names, full_day_text }
import ../rules/holidays { days_on_offer, painted_weekdays, unticked_weekdays }
import ../workspace

live painted = painted_weekdays(workspace.plan.current, workspace.plan.proposed)
live offered = days_on_offer(workspace.weeks, @painted)
live ticked = workspace.plan.holiday_days

pub view HolidayDates() {
  if @offered.is_empty() { return }

  <div class="holiday-dates" role="group" aria-labelledby="holiday-dates">
    <span id="holiday-dates">
      "On both charts, holiday hours count on the dates that are ticked"
    </span>
    for day in @offered {
      <label>
        <input
          type="checkbox"
          checked={@ticked.has(day)}
          on.change={workspace.set_holiday(day, checked)}
        />
        {full_day_text(day)}
      </label>
    }
  </div>
  <UntickedWarning/>
}

view UntickedWarning() {
  names = unticked_weekdays(@offered, @ticked).map(weekday => full_day_names[weekday])

  if names.is_empty() { return }

  <p class="alert warning unticked">
    "No {names.join(" or ")} is ticked, so nobody is paid for the holiday hours on those days."
  </p>
}
