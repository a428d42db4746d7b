import ./helpers { on, span }

test "only the shifts inside a period count" {
  days: List<Text> = ["2026-12-31", "2027-01-01", "2027-01-14", "2027-01-14", "2027-01-15"]
  shifts = days.map(day => Shift { day: on(day), hours: 7.25 })
  expect Average.over(span("2027-01-01", "2027-01-14"), shifts, [])
    == Average { hours: 21.75, days: 14 }
}

test "a day of leave is left out once, and only if it's in the period" {
  leaves = [
    span("2027-01-03", "2027-01-06"),
    span("2026-12-01", "2027-01-04"),
    span("2027-01-14", "2027-02-01"),
  ]
  expect Average.over(span("2027-01-01", "2027-01-14"), [], leaves).days == 7
}

test "hours worked on a day of leave still count" {
  shifts = [Shift { day: on("2027-01-01"), hours: 4 }]
  leaves = [span("2027-01-01", "2027-01-01")]
  expect Average.over(span("2027-01-01", "2027-01-14"), shifts, leaves)
    == Average { hours: 4, days: 13 }
}

test "an average right at the threshold meets it" {
  expect Average { hours: 1560, days: 364 }.meets(30)
  expect Average { hours: 1560, days: 364 }.shortfall(30) == 0
}

test "an average that would round up to the threshold falls short" {
  close = Average { hours: 1564.28, days: 365 }  // 29.99989 hours a week
  expect not close.meets(30)
  expect close.shortfall(30) == 0.01
  expect close.weekly() == 29.99
}

test "a period that's all leave has no average, and qualifies" {
  away = Average { hours: 0, days: 0 }
  expect away.meets(30)
  expect away.weekly() is none
}
