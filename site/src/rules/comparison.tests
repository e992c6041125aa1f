import ./helpers { plain_chart, rota_of }

test "each worker's difference is the proposed pay less the current" {
  current = Rules { chart: plain_chart(), holiday_days: [] }
  var proposed = Rules { chart: plain_chart([:night_weekend]), holiday_days: [] }
  proposed.chart.terms.rates[0] = 30
  comparison = compare(current, proposed, [
    Worker { name: "Weeknight", rota: rota_of([("2027-03-30 22:00", 480, 0)]) },
    Worker { name: "Saturday night", rota: rota_of([("2027-04-03 22:00", 480, 0)]) },
    Worker { name: "Day", rota: rota_of([("2027-03-30 08:00", 480, 0)]) },
  ])

  expect comparison.outcomes.map(it => it.difference) == [8, -40, 0]
  expect (comparison.current, comparison.proposed, comparison.difference()) == (640, 608, -32)
  expect comparison.gainers().map(it => it.name) == ["Weeknight"]
  expect comparison.losers().map(it => it.name) == ["Saturday night"]
}

expect [share_text(8, 200), share_text(-40, 280), share_text(0, 5)] == ["+4.0%", "−14.3%", "0.0%"]
expect [share_text(0, 0), share_text(-1, 9000)] == ["", "<0.1%"]
