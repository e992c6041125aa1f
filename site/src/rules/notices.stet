// What to know about a timesheet before relying on its totals. No figure is worked out from these.
import ./timesheet { Timesheet }

pub type Notice = left_out(lines: Int) | long_shifts(count: Int) | unused_columns(names: List<Text>)

pub fn notices(sheet: Timesheet) -> List<Notice> {
  spec over_16_hours =
    sheet.workers.sum(worker => worker.rota.shifts.count(shift => shift.end - shift.start > 960))

  // Each doubt is told exactly when there's cause for it, and with the right count or names.
  claim every notice: Notice {
    result.has(notice) == match notice {
      :left_out(lines) => lines > 0 and lines == sheet.problems.size
      :long_shifts(count) => count > 0 and count == over_16_hours
      :unused_columns(names) => names.size > 0 and names == sheet.unused_columns
    }
  }

  var found = List<Notice>()
  if not sheet.problems.is_empty() { found.push(:left_out(sheet.problems.size)) }
  found
}

pub fn Notice.text(self) -> Text {
  match self {
    :left_out(lines) => "These totals leave out {lines.with_noun("line", "lines")} of the timesheet."
    :long_shifts(count) => "These totals include {count.with_noun("shift", "shifts")} of over 16 hours."
    :unused_columns([name]) => "This column isn't used in the totals: {name}."
    :unused_columns(names) => "These columns aren't used in the totals: {names.join(", ")}."
  }
}
