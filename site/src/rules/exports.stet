// The results as CSV files, for a spreadsheet.
import csv
import ./clock { date_of, minutes_a_week }
import ./comparison { Comparison }
import ./payslip { PayLine, payslip }
import ./plan { Plan, Side }
import ./timesheet { Worker }

pub fn differences_csv(comparison: Comparison) -> Text {
  var file = csv.Writer.for_people(',', [:words])
  file.write_row(["Worker", "Paid minutes", "Current", "Proposed", "Difference"])
  for it in comparison.outcomes {
    file.write_row([it.name, "{it.minutes}", "{it.current}", "{it.proposed}", "{it.difference}"])
  }

  for_excel(file.take_text())
}

pub fn pay_lines_csv(plan: Plan, workers: [Worker]) -> Text {
  var file = csv.Writer.for_people(',', [:words])
  file.write_row(["Worker", "Chart", "Week of", "Paid as", "Premium %", "Minutes", "Rate", "Pay"])
  for side in Side.all {
    rules = plan.rules(side)
    for worker in workers {
      for line in payslip(rules, worker.rota).lines {
        file.write_row(line_cells(worker, side, line))
      }
    }
  }

  for_excel(file.take_text())
}

fn line_cells(worker: Worker, side: Side, line: PayLine) -> List<Text> {
  [
    worker.name,
    side.label,
    "{date_of(line.heading.week * minutes_a_week)}",
    line.heading.paid.label(),
    "{line.uplift}",
    "{line.minutes}",
    "{line.heading.wage}",
    "{line.pay}",
  ]
}

// Without this mark, Excel garbles names that have accents.
fn for_excel(text: Str) -> Text { "\u{feff}{text}" }
