import ./clock { full_day_text }
import ./timesheet { read_timesheet }

test "the sample reads cleanly, and its holiday is its first Monday" {
  sheet = read_timesheet(sample_plan().timesheet, none)
  expect sheet.problems == [] and sheet.workers.size == 12
  expect sheet.weeks().map(week => full_day_text(week * 7)) == ["Mon 29 Mar 2027", "Mon 5 Apr 2027"]
  expect sample_plan().holiday_days.map(full_day_text) == ["Mon 29 Mar 2027"]
}

// A line of a timesheet that began as the sample. Her own may be for someone of the same name.
type SomeLine = made_up(row: u8, is_indented: Bool) | own(day: u8, is_namesake: Bool) | blank

test "made-up shifts are found wherever they are, and removing them leaves just her own lines" (
  has_heading: Bool,
  given: [SomeLine],
) {
  rows = sample_shifts.lines()
  var lines = List<Text>(), own = List<Text>()
  if has_heading { lines.push(rows[0]) }
  for line in given {
    lines.push(match line {
      :made_up(row, is_indented) => "{if is_indented { "\t" } else { "" }}{rows[1 + row % 52]}"
      :own(day, is_namesake) => {
        name = if is_namesake { "Grace Liu" } else { "Ana" }
        own.push("{name}, 2027-03-{(1 + day % 31).zero_pad(2)}, 20:00, 04:00, 19.00, 30")
        own[own.size - 1]
      }
      :blank => ""
    })
  }

  text = lines.join("\n")
  expect has_sample_shifts(text) == given.any(line => line is :made_up(_, _))
  left = without_sample_shifts(text)
  expect left.lines().filter(line => not line.is_empty()).map(line => Text(line)) == own
}

expect without_sample_shifts(sample_shifts) == ""

expect without_sample_shifts("Date,Name,In,Out\n{sample_shifts}")
  == "Date,Name,In,Out\n{sample_heading}\n"
