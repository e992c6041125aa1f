import ./comparison { compare }
import ./money { Money }
import ./sample { sample_plan }
import ./timesheet { read_timesheet }

// Each worker's current pay and gain, for five days of 10 hours under two spellings.
fn week_under(first: Str, second: Str) -> List<(Money, Money)> {
  lines = List.filled_by(
    5,
    day => "{if day < 3 { first } else { second }},2027-04-0{5 + day},07:00,17:00,20",
  )
  plan = sample_plan()
  workers = read_timesheet(lines.join("\n"), none).workers
  compare(plan.rules(:current), plan.rules(:proposed), workers).outcomes
    .map(it => (it.current, it.difference))
}

test "a worker whose name is spelled in two ways keeps their overtime" {
  (first, second) = each(
    ("Mehmet Yılmaz", "MEHMET YILMAZ"),
    ("İpek Demir", "İPEK DEMİR"),
    ("Jan van 't Hof", "Jan van ‘t Hof"),
    ("J. Silva", "J.Silva"),
    (`"Silva, Ana"`, `"Silva,Ana"`),
    ("山田 太郎", "山田太郎"),
  )
  expect week_under(first, second) == [(1100.00, 20.00)]
}

test "other spaces and accents make two workers" {
  (first, second) = each(("Li Na", "Lina"), ("José", "Jose"))
  expect week_under(first, second) == [(600.00, 0.00), (400.00, 0.00)]
}
