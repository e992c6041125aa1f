// The page's state: the plan, and all that follows from it.
import ./rules/chart { Chart }
import ./rules/comparison { compare }
import ./rules/plan { Side }
import ./rules/sample { sample_plan }
import ./rules/timesheet { read_timesheet }

pub var plan = sample_plan()

// Each part of the plan is a value of its own, so that painting doesn't read the timesheet again.
pub live timesheet_text = @plan.timesheet
pub live date_order = @plan.date_order
pub live current = @plan.rules(:current)
pub live proposed = @plan.rules(:proposed)

pub live timesheet = read_timesheet(@timesheet_text, @date_order)
pub live weeks = @timesheet.weeks()
pub live comparison = compare(@current, @proposed, @timesheet.workers)

pub fn change_chart(side: Side, make_change: fn(edit Chart)) { make_change(edit @plan.chart(side)) }

pub fn set_holiday_week(week: Int, has_holiday: Bool) {
  @plan.holiday_weeks.retain(other => other != week)
  if has_holiday { @plan.holiday_weeks.push(week) }
}
