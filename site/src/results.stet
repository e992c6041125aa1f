// Which of the reports under the chart is open.

pub table Report | label: Str {
  workers        | "Who gains or loses"
  timesheet      | "Timesheet"
}

pub var report = Report.workers

pub fn show(chosen: Report) { @report = chosen }

pub action edit_timesheet() {
  restart if running

  @report = :timesheet
  await next_draw()
  Window.scroll_to("results")
  Window.focus("timesheet")
}
