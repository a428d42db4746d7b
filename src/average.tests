import ./helpers { on, span }

test "only the shifts inside a period count" {
  days: List<Text> = ["2026-12-31", "2027-01-01", "2027-01-14", "2027-01-14", "2027-01-15"]
  shifts = days.map(day => Shift { day: on(day), hours: 7.25 })
  expect Average.over(span("2027-01-01", "2027-01-14"), shifts, [], 30)
    == Average { hours: 21.75, days: 14 }
}

test "a day of leave is left out once, and only if it's in the period" {
  leaves = [
    span("2027-01-03", "2027-01-06"),
    span("2026-12-01", "2027-01-04"),
    span("2027-01-14", "2027-02-01"),
  ]
  expect Average.over(span("2027-01-01", "2027-01-14"), [], leaves, 30).days == 7
}

// A fortnight's average, with these shifts on its one day of leave.
fn with_work_on_leave(threshold: WeeklyHours, hours: List<ShiftHours>) -> Average {
  shifts = hours.map(each => Shift { day: on("2027-01-01"), hours: each })
  leaves = [span("2027-01-01", "2027-01-01")]
  Average.over(span("2027-01-01", "2027-01-14"), shifts, leaves, threshold)
}

test "a day of leave counts, with its hours, only if they pass a seventh of the threshold" {
  left_out = Average { hours: 0, days: 13 }
  expect with_work_on_leave(30, [4.28]) == left_out
  expect with_work_on_leave(30, [4.29]) == Average { hours: 4.29, days: 14 }
  expect with_work_on_leave(28, [4]) == left_out
  expect with_work_on_leave(28, [2, 2.01]) == Average { hours: 4.01, days: 14 }
  expect with_work_on_leave(0, [0]) == left_out
  expect with_work_on_leave(0, [0.01]) == Average { hours: 0.01, days: 14 }
  expect with_work_on_leave(168, [24]) == left_out
}

test "an average right at the threshold meets it" {
  expect Average { hours: 1560, days: 364 }.meets(30)
  expect Average { hours: 1560, days: 364 }.shortfall(30) == 0
}

test "an average that would round up to the threshold falls short" {
  close = Average { hours: 1564.28, days: 365 }  // 29.99989 hours a week
  expect not close.meets(30)
  expect close.shortfall(30) == 0.01
  expect close.weekly() == 29.99
}

test "a period that's all leave has no average, and qualifies" {
  away = Average { hours: 0, days: 0 }
  expect away.meets(30)
  expect away.weekly() is none
}
