// What a first visit shows: a made-up factory in Easter week, with a proposal that helps some of
// its workers and costs others.
import ./chart { Chart, Stroke }
import ./clock { every_day }
import ./plan { Plan }
import ./premiums { Pair, Premium, Terms }

const sample_shifts: Str = embed "sample.csv"

// 29 March 2027.
const easter_monday = 20_909

pub fn sample_plan() -> Plan {
  Plan {
    current: current(),
    proposed: proposed(),
    holiday_days: [easter_monday],
    timesheet: sample_shifts,
  }
}

fn current() -> Chart {
  var chart = Chart.blank(Terms { rates: [25, 50, 100, 50], is_competing: [false; 6] }, 40)
  for pair in [Pair.weekend_holiday, Pair.weekend_overtime, Pair.holiday_overtime] {
    chart.terms.is_competing[Int(pair)] = true
  }

  chart.paint(Stroke { band: :night, days: every_day, first: 44, length: 16 })
  chart.paint(Stroke { band: :weekend, days: [5, 6], first: 0, length: 48 })
  chart.paint(Stroke { band: :holiday, days: [0], first: 0, length: 48 })
  chart
}

// Nights begin earlier and pay more, and overtime begins sooner. In return, Saturday morning is no
// longer the weekend, and nights stop adding to weekends.
fn proposed() -> Chart {
  var chart = Chart { ..current(), weekly_after: 38 }
  chart.terms.rates[Int(Premium.night)] = 30
  chart.terms.is_competing[Int(Pair.night_weekend)] = true
  chart.paint(Stroke { band: :night, days: every_day, first: 40, length: 4 })
  chart.paint(Stroke { band: :weekend, days: [5], first: 0, length: 24, is_erasing: true })
  chart
}

const sample_heading: Text = sample_shifts.lines()[0]
const sample_rows: Set<Text> = Set.of(sample_shifts.lines()[1..].map(line => Text(line)))

// The sample is known line by line, since a paste can land in the middle of it.
fn is_made_up(line: Str) -> Bool { sample_rows.has(line.trim()) }

pub fn has_sample_shifts(timesheet: Str) -> Bool { timesheet.lines().any(is_made_up) }

// The heading goes too if it's at the top, where it only gives the usual order. Lower down, it may
// be undoing another heading.
pub fn without_sample_shifts(timesheet: Str) -> Text {
  var kept = timesheet.split('\n').list().filter(line => not is_made_up(line))
  if kept.first()?.trim() == sample_heading { _ = kept.remove(0) }
  kept.join("\n")
}
