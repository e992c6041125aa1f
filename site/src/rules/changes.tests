import ./comparison { compare }
import ./helpers { SomeRules, SomeShift, generated_rota, generated_rules }

test "the changes add up to the whole difference" (
  a: SomeRules,
  b: SomeRules,
  shifts: [SomeShift],
) {
  current = generated_rules(a)
  proposed = Rules { ..current, chart: generated_rules(b).chart }
  workers = [Worker { name: "Ana", rota: generated_rota(shifts) }]
  changes = list_changes(current, proposed.chart, workers)
  expect changes.sum(change => change.cost) == compare(current, proposed, workers).difference()

  // Dropping them all leaves the current chart.
  var chart = copy proposed.chart
  for change in changes { copy_setting(edit chart, change.setting, current.chart) }
  expect chart == current.chart
}
