// Which of the reports under the chart is open, and whose payslips are.
import ./workspace

pub table Report | label: Str {
  workers        | "Who gains or loses"
  changes        | "What each change costs"
  sharp          | "Sharp shifts"
  timesheet      | "Timesheet"
}

pub var report = Report.workers
var worker_name: Text? = none

pub live worker = workspace.timesheet.workers.first_where(it => it.name == @worker_name)

pub fn open_worker(name: Str) { @worker_name = name }

pub fn close_worker() { @worker_name = none }

// Another tab can remove the worker who's open, and they shouldn't pop up again if they come back.
task forget_missing_worker {
  run while @worker is none

  close_worker()
}

pub fn show(chosen: Report) { @report = chosen }

pub action edit_timesheet() {
  restart if running

  @report = :timesheet
  await next_draw()
  Window.scroll_to("results")
  Window.focus("timesheet")
}
