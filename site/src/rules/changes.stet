// Takes a proposal apart into its changes, and prices each on top of those before it. That way
// their costs add up to the whole difference, even though they affect one another.
import fields
import ./chart { Band, Chart, Hours }
import ./clock { length_text, minutes_a_slot, slot_text, slots_a_week }
import ./money { Money }
import ./numbers { short_text }
import ./payslip { payslip }
import ./premiums { MainPremium, Pair, main_premiums, percent_text }
import ./slices { Rules }
import ./timesheet { Worker }

// One thing in which two charts can differ.
pub type Setting =
  | hours(Band)
  | rate(MainPremium)
  | weekly_threshold
  | pay_week
  | rest
  | daily_threshold
  | overtime_2
  | pairing(Pair)

const settings: List<Setting> = Band.all.map(band => Setting.hours(band))
  + main_premiums.map(premium => Setting.rate(premium))
  + [
    Setting.weekly_threshold,
    Setting.pay_week,
    Setting.rest,
    Setting.daily_threshold,
    Setting.overtime_2,
  ]
  + Pair.all.map(pair => Setting.pairing(pair))

pub data Change {
  setting: Setting,
  title: Text,
  detail: Text,
  cost: Money,
  gainers: Int,
  losers: Int,
}

pub Change is fields.Fields

spec fn Setting.is_same_in(self, a: Chart, b: Chart) -> Bool {
  match self {
    :hours(band) => a.layers[Int(band)] == b.layers[Int(band)]
    :rate(premium) => a.terms.rate(premium) == b.terms.rate(premium)
    :weekly_threshold => a.weekly_after == b.weekly_after
    :pay_week => a.week_starts == b.week_starts
    :rest => a.rest == b.rest
    :daily_threshold => a.daily_after == b.daily_after
    :overtime_2 =>
      (a.terms.overtime_2_rate, a.overtime_2_after) == (b.terms.overtime_2_rate, b.overtime_2_after)
    :pairing(pair) => a.terms.competes(pair) == b.terms.competes(pair)
  }
}

// If a chart gains a part that has no Setting, this stops being true.
proof fn settings_are_complete(a: Chart, b: Chart) {
  require every setting in settings { setting.is_same_in(a, b) }
  claim a == b
}

pub fn copy_setting(edit chart: Chart, setting: Setting, source: Chart) {
  claim every other: Setting {
    other.is_same_in(chart, if other == setting { source } else { old chart })
  }

  match setting {
    :hours(band) => chart.layers[Int(band)] = source.layers[Int(band)]
    :rate(premium) => chart.terms.rates[Int(premium)] = source.terms.rate(premium)
    :weekly_threshold => chart.weekly_after = source.weekly_after
    :pay_week => chart.week_starts = source.week_starts
    :rest => chart.rest = source.rest
    :daily_threshold => chart.daily_after = source.daily_after
    :overtime_2 => {
      chart.terms.overtime_2_rate = source.terms.overtime_2_rate
      chart.overtime_2_after = source.overtime_2_after
    }
    :pairing(pair) => chart.terms.is_competing[Int(pair)] = source.terms.competes(pair)
  }
}

pub fn list_changes(current: Rules, proposed: Chart, workers: [Worker]) -> List<Change> {
  // The costs add up to the whole difference, so no setting is left out.
  claim result.sum(change => change.cost.units)
    == totals(Rules { ..current, chart: proposed }, workers).sum(it => it.units)
      - totals(current, workers).sum(it => it.units)

  var changes = List<Change>(), rules = copy current
  var pay = totals(rules, workers)
  spec first_pay = pay
  for place, setting in settings {
    invariant rules.holiday_days == current.holiday_days and pay == totals(rules, workers)

    // The settings that are done match the proposal's, so in the end the charts are the same.
    invariant every done in settings[..place] { done.is_same_in(rules.chart, proposed) }
    invariant changes.sum(change => change.cost.units)
      == pay.sum(it => it.units) - first_pay.sum(it => it.units)

    before = copy rules.chart
    copy_setting(edit rules.chart, setting, proposed)
    if rules.chart == before { continue }
    new_pay = totals(rules, workers)
    gains = List.filled_by(workers.size, index => new_pay[index] - pay[index])
    changes.push(Change {
      setting,
      title: setting.title(),
      detail: setting.detail(before, proposed),
      cost: gains.sum(gain => gain),
      gainers: gains.count(gain => gain > 0),
      losers: gains.count(gain => gain < 0),
    })

    pay = new_pay
  }

  proof settings_are_complete(rules.chart, proposed)
  changes
}

fn totals(rules: Rules, workers: [Worker]) -> List<Money> {
  claim result.size == workers.size
  claim every index, total in result { total == payslip(rules, workers[index].rota).total }

  workers.map(worker => payslip(rules, worker.rota).total)
}

fn Setting.title(self) -> Text {
  match self {
    :hours(band) => "{band.premium.label} hours"
    :rate(premium) => "{premium.label} rate"
    :weekly_threshold => "Overtime threshold"
    :pay_week => "Start of the pay week"
    :rest => "Rest between working days"
    :daily_threshold => "Daily overtime threshold"
    :overtime_2 => "Overtime 2"
    :pairing(pair) => pair.label()
  }
}

fn Setting.detail(self, before: Chart, after: Chart) -> Text {
  match self {
    :hours(band) => hours_detail(band, before, after)
    :rate(premium) =>
      "{percent_text(before.terms.rate(premium))} → {percent_text(after.terms.rate(premium))}"
    :weekly_threshold =>
      "{short_text(before.weekly_after)} → {short_text(after.weekly_after)} hours a week"
    :pay_week => "{slot_text(before.week_starts)} → {slot_text(after.week_starts)}"
    :rest => "{short_text(before.rest)} → {hours_text(after.rest)}"
    :daily_threshold => "{daily_text(before)} → {daily_text(after)}"
    :overtime_2 => "{overtime_2_text(before)} → {overtime_2_text(after)}"
    :pairing(pair) => if after.terms.competes(pair) {
      "Added → highest only"
    } else {
      "Highest only → added"
    }
  }
}

fn daily_text(chart: Chart) -> Text {
  hours = chart.daily_after else return "None"
  "{hours_text(hours)} a day"
}

fn overtime_2_text(chart: Chart) -> Text {
  match (chart.terms.overtime_2_rate, chart.overtime_2_after) {
    (none, none) => "None"
    (some(rate), none) => "{percent_text(rate)}, with no hours"
    (none, some(hours)) => "After {hours_text(hours)}, with no rate"
    (some(rate), some(hours)) => "{percent_text(rate)} after {hours_text(hours)}"
  }
}

fn hours_text(hours: Hours) -> Text {
  "{short_text(hours)} {if hours == 1 { "hour" } else { "hours" }}"
}

// For example, "14h added, 2h taken away".
fn hours_detail(band: Band, before: Chart, after: Chart) -> Text {
  var added = 0, removed = 0
  for slot in 0..slots_a_week {
    (was_painted, is_painted) = (before.is_painted(band, slot), after.is_painted(band, slot))
    if is_painted and not was_painted { added += minutes_a_slot }
    if was_painted and not is_painted { removed += minutes_a_slot }
  }

  var parts = List<Text>()
  if added > 0 { parts.push("{length_text(added)} added") }
  if removed > 0 { parts.push("{length_text(removed)} taken away") }
  parts.join(", ")
}
