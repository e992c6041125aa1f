import ./helpers { model_paid }

const all_but_overtime = Premiums { night: true, weekend: true, holiday: true }

fn terms_with(rates: [Rate; 4], competing: [Pair]) -> Terms {
  var terms = Terms { rates, is_competing: [false; 6] }
  for pair in competing { terms.is_competing[Int(pair)] = true }
  terms
}

test "premiums that don't compete add together" {
  terms = terms_with([25, 50, 100, 12.5], [])
  expect terms.paid(all_but_overtime) == all_but_overtime
  expect terms.uplift(all_but_overtime) == 175
  expect terms.uplift(Premiums { night: true, overtime: true }) == 37.5
}

test "the higher of two rivals is paid, whichever it is" {
  earned = Premiums { night: true, weekend: true }
  expect terms_with([25, 50, 100, 50], [:night_weekend]).paid(earned).list() == [:weekend]
  expect terms_with([60, 50, 100, 50], [:night_weekend]).paid(earned).list() == [:night]
}

test "just one of two equal rivals is paid" {
  terms = terms_with([25, 50, 100, 50], [:weekend_overtime])
  expect terms.paid(Premiums { weekend: true, overtime: true }).list() == [:weekend]
}

test "a premium that has been replaced can't replace another" {
  terms = terms_with([25, 50, 100, 50], [:night_weekend, :weekend_holiday])
  expect terms.paid(all_but_overtime).list() == [:night, :holiday]
}

test "a rival that wasn't earned replaces nothing" {
  terms = terms_with([25, 50, 100, 50], Pair.all)
  expect terms.paid(Premiums { night: true }).list() == [:night]
  expect terms.paid(Premiums {}).list() == []
}

test "a minute's pay is explained" {
  terms = terms_with([12.5, 50, 100, 50], [:weekend_holiday])
  expect terms.explain(all_but_overtime) == "Night + Holiday +112.5%, replacing Weekend"
  expect terms.explain(Premiums { weekend: true }) == "Weekend +50%"
  expect terms.explain(Premiums {}) == "Plain time"
}

test "a tie is settled in the way that pays more" {
  terms = terms_with([30, 50, 100, 50], [:night_weekend, :weekend_overtime])
  earned = Premiums { night: true, weekend: true, overtime: true }
  expect terms.paid(earned).list() == [:night, :overtime]
}

type Step = Int where 0 <= it <= 2

// There are few rates here, so that most sets have ties.
test "what's paid agrees with a plain model" (
  steps: [Step; 4],
  overtime_2: Step,
  is_competing: [Bool; 6],
) {
  var terms = Terms {
    rates: [0; 4],
    is_competing,
    overtime_2_rate: Percent.units(overtime_2 * 2500),
  }

  for index, step in steps { terms.rates[index] = Percent.units(step * 2500) }
  for earned in every_set {
    expect terms.paid(earned).list() == model_paid(terms, earned.list())
  }
}
