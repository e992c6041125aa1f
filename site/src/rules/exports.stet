// The results as CSV files, for a spreadsheet.
import csv
import ./chart { Chart }
import ./clock { date_of, end_text, time_text }
import ./comparison { Comparison, ShiftOutcome, compare_shifts }
import ./notices { notices }
import ./payslip { PayLine, payslip }
import ./plan { Plan, Side }
import ./timesheet { Timesheet, Worker }

pub fn differences_csv(comparison: Comparison, sheet: Timesheet) -> Text {
  var file = csv.Writer.for_people(',', [:words])
  file.write_row(["Worker", "Paid minutes", "Current", "Proposed", "Difference"])
  for it in comparison.outcomes {
    file.write_row([it.name, "{it.minutes}", "{it.current}", "{it.proposed}", "{it.difference}"])
  }

  finish(file, sheet)
}

pub fn pay_lines_csv(plan: Plan, sheet: Timesheet) -> Text {
  var file = csv.Writer.for_people(',', [:words])
  file.write_row(["Worker", "Chart", "Week of", "Paid as", "Premium %", "Minutes", "Rate", "Pay"])
  for side in Side.all {
    rules = plan.rules(side)
    for worker in sheet.workers {
      for line in payslip(rules, worker.rota).lines {
        file.write_row(line_cells(worker, side, rules.chart, line))
      }
    }
  }

  finish(file, sheet)
}

fn line_cells(worker: Worker, side: Side, chart: Chart, line: PayLine) -> List<Text> {
  [
    worker.name,
    side.label,
    "{date_of(chart.start_of_week(line.basis.week))}",
    line.basis.paid.label(),
    "{line.uplift}",
    "{line.minutes}",
    "{line.basis.wage}",
    "{line.pay}",
  ]
}

pub fn shifts_csv(plan: Plan, sheet: Timesheet) -> Text {
  var file = csv.Writer.for_people(',', [:words])
  file.write_row([
    "Worker", "Date", "Start", "End", "Paid minutes", "Rate", "Current", "Proposed", "Difference",
  ])
  (current, proposed) = (plan.rules(:current), plan.rules(:proposed))
  for worker in sheet.workers {
    for outcome in compare_shifts(current, proposed, worker.rota) {
      file.write_row(shift_cells(worker, outcome))
    }
  }

  finish(file, sheet)
}

fn shift_cells(worker: Worker, outcome: ShiftOutcome) -> List<Text> {
  shift = outcome.shift
  [
    worker.name,
    "{date_of(shift.start)}",
    time_text(shift.start),
    end_text(shift.end),
    "{shift.paid_minutes()}",
    "{shift.wage}",
    "{outcome.current}",
    "{outcome.proposed}",
    "{outcome.difference}",
  ]
}

// A file is sent on without the page, so it ends with whatever the page says by the totals.
fn finish(take file: csv.Writer, sheet: Timesheet) -> Text {
  found = notices(sheet)
  if not found.is_empty() { file.write_row([]) }
  for notice in found { file.write_row([notice.text()]) }

  // Without this mark, Excel garbles names that have accents.
  "\u{feff}{file.take_text()}"
}
