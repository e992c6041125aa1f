// What to know about a timesheet before relying on its totals. No figure is worked out from these.
import ./rota { Shift }
import ./timesheet { Timesheet, Worker }

// A shift that lasts longer, from start to end, is likelier a slip, such as 5:00 for 17:00.
pub const longest_likely_hours = 16

pub type Notice = left_out(lines: Int) | long_shifts(count: Int) | unused_columns(names: List<Text>)

spec fn count_over_16_hours(workers: [Worker]) -> Int {
  workers.sum(worker => worker.rota.shifts.count(shift => shift.end - shift.start > 960))
}

pub fn notices(sheet: Timesheet) -> List<Notice> {
  // Each doubt is told exactly when there's cause for it, and with the right count or names.
  claim every notice: Notice {
    result.has(notice) == match notice {
      :left_out(lines) => lines > 0 and lines == sheet.problems.size
      :long_shifts(count) => count > 0 and count == count_over_16_hours(sheet.workers)
      :unused_columns(names) => names.size > 0 and names == sheet.unused_columns
    }
  }

  var found = List<Notice>()
  if not sheet.problems.is_empty() { found.push(:left_out(sheet.problems.size)) }
  long = long_shifts(sheet)
  if not long.is_empty() { found.push(:long_shifts(long.size)) }
  if not sheet.unused_columns.is_empty() { found.push(:unused_columns(sheet.unused_columns)) }
  found
}

// They're in the order of their lines.
pub fn long_shifts(sheet: Timesheet) -> List<Shift> {
  claim result.size == count_over_16_hours(sheet.workers)
  claim every shift: Shift {
    result.has(shift)
      == (shift.end - shift.start > 960
        and any worker in sheet.workers { worker.rota.shifts.has(shift) })
  }

  sheet.workers
    .flat_map(
      worker => worker.rota.shifts.filter(it => it.end - it.start > longest_likely_hours * 60)
    )
    .sorted_by(shift => shift.line)
}

pub fn Notice.text(self) -> Text {
  match self {
    :left_out(lines) =>
      "These totals leave out {lines.with_noun("line", "lines")} of the timesheet."
    :long_shifts(count) => "These totals include {count.with_noun("shift", "shifts")} of over {longest_likely_hours} hours."
    :unused_columns([name]) => "This column isn't used in the totals: {name}."
    :unused_columns(names) => "These columns aren't used in the totals: {names.join(", ")}."
  }
}
