// Under the yearly policy, someone who's hired on 2024-05-10 has these periods:
//   newcomer  measured 2024-05-10 to 2025-05-09  locked 2025-07-01 to 2026-06-30
//   regular   measured 2024-10-15 to 2025-10-14  locked for 2026
//   regular   measured 2025-10-15 to 2026-10-14  locked for 2027
import ./helpers { change, daily, departure, hire, leave_over, on, shift_on, span, yearly }
import ./history { Event }
import ./policy { ThresholdChange }

fn standing_on(today: Text, take events: List<Event>, changes: [ThresholdChange] = []) -> Standing {
  events.push(hire("2024-05-10"))
  policy = Policy { ..yearly(), threshold_changes: changes }
  Standing.of(policy, History.of(events), on(today)) else panic("the driver has been hired")
}

test "there's no standing before the hire" {
  expect Standing.of(yearly(), History.of([hire("2024-05-10")]), on("2024-05-09")) is none
  expect Standing.of(yearly(), History.of([]), on("2024-05-09")) is none
}

test "a newcomer is measured, waits, and then stays covered with no hours at all" {
  events = daily("2024-05-10", "2025-05-09", 5)
  expect standing_on("2025-05-08", events).offers.is_empty()
  expect standing_on("2025-05-09", events).offers == [span("2025-07-01", "2026-06-30")]
  expect standing_on(each("2024-05-10", "2025-06-30"), events).status
    == :not_eligible(on("2025-06-30"))
  expect standing_on(each("2025-07-01", "2026-06-30"), events).status == :eligible(on("2026-06-30"))
  expect standing_on("2026-07-01", events).status == :not_eligible(on("2026-12-31"))
}

test "a regular period that qualifies cuts short a newcomer's failed one" {
  events = daily("2024-10-15", "2025-10-14", 5)
  expect standing_on("2025-07-01", events).outcomes[0].verdict == :fell_short
  expect standing_on("2025-07-01", events).status == :not_eligible(on("2025-12-31"))
  expect standing_on("2026-01-01", events).status == :eligible(on("2026-12-31"))
}

test "coverage runs on through every lock that has been earned" {
  events = daily("2024-05-10", "2026-10-14", 5)
  expect standing_on("2025-10-13", events).status == :eligible(on("2026-06-30"))
  expect standing_on("2025-10-14", events).status == :eligible(on("2026-12-31"))
  expect standing_on("2026-10-14", events).status == :eligible(on("2027-12-31"))
}

test "coverage that resumes after a gap is a second offer" {
  events = daily("2024-10-10", "2024-10-14", 24)
    + daily("2024-10-15", "2025-10-14", 4.25)
    + daily("2025-10-15", "2026-10-14", 5)
    + [hire("2024-10-10")]
  standing = Standing.of(yearly(), History.of(events), on("2026-11-01"))
    else panic("the driver has been hired")
  expect standing.status == :eligible(on("2026-11-30"))
  expect standing.offers == [span("2026-11-01", "2026-11-30"), span("2027-01-01", "2027-12-31")]
}

test "protected leave saves a period that the same time off would have lost" {
  events = daily("2024-05-10", "2025-02-09", 5)
  leave = leave_over("2025-02-10", "2025-05-09")
  expect standing_on("2025-07-01", events).status == :not_eligible(on("2025-12-31"))
  expect standing_on("2025-07-01", events + [leave]).status == :eligible(on("2026-06-30"))
}

test "an hour a day through 46 weeks of leave earns no lock" {
  events = daily("2024-05-10", "2025-03-27", 1) + [leave_over("2024-05-10", "2025-03-27")]
  expect standing_on("2025-07-01", events).status == :not_eligible(on("2025-12-31"))
}

test "no shift on a day of leave spoils a period that just qualifies" {
  events = daily("2024-05-10", "2025-05-07", 4.28)
    + [shift_on("2025-05-08", 6.36), leave_over("2025-05-09", "2025-05-09")]
  expect standing_on("2025-05-09", events).outcomes[0].average == Average { hours: 1560, days: 364 }

  shift = shift_on("2025-05-09", each(0, 0.01, 4.28, 4.29, 24))
  expect standing_on("2025-05-09", events + [shift]).outcomes[0].verdict == :qualified
}

test "the hours needed are just enough" {
  events = daily("2024-05-10", "2025-05-08", 4.25)  // 1,547 hours, of 1,564.2857...
  expect standing_on("2025-05-08", events).outcomes[0].verdict == :open(17.29)

  enough = standing_on("2025-05-09", events + [shift_on("2025-05-09", 17.29)])
  short = standing_on("2025-05-09", events + [shift_on("2025-05-09", 17.28)])
  expect enough.outcomes[0].verdict == :qualified
  expect short.outcomes[0].verdict == :fell_short
}

test "a departure suspends a lock, which resumes only after a short break" {
  events = daily("2024-05-10", "2025-07-31", 5) + [departure("2025-07-31")]
  expect standing_on("2025-07-30", events).status == :eligible(on("2026-06-30"))

  away = standing_on(each("2025-08-01", "9999-12-31"), events)
  expect away.status == :departed(on("2025-07-31"))
  expect away.offers.is_empty()
  expect away.outcomes.map(outcome => outcome.verdict) == [:qualified]

  expect standing_on("2025-11-01", events + [hire("2025-10-30")]).status
    == :eligible(on("2026-06-30"))
  expect standing_on("2025-11-01", events + [hire("2025-10-31")]).status
    == :not_eligible(on("2026-11-30"))
}

test "on their last day, a driver is offered that day and nothing after it" {
  events = daily("2024-05-10", "2025-07-31", 5) + [departure("2025-07-31")]
  leaving = standing_on("2025-07-31", events)
  expect leaving.offers == [span("2025-07-31", "2025-07-31")]
  expect leaving.status == :departed(on("2025-07-31"))
  expect leaving.outcomes.map(outcome => outcome.verdict) == [:qualified]
}

test "a period that finishes on a driver's last day earns them no offer" {
  events = daily("2024-05-10", "2025-05-09", 5) + [departure("2025-05-09")]
  leaving = standing_on("2025-05-09", events)
  expect leaving.offers == []
  expect leaving.status == :departed(on("2025-05-09"))
  expect leaving.outcomes.map(outcome => outcome.verdict) == [:qualified]
}

test "a higher threshold doesn't end a lock that was earned before it" {
  events = daily("2024-05-10", "2025-10-14", 4.5)
  raise = change(each("2025-05-10", "2025-07-01", "2025-10-14"), 32)
  standing = standing_on("2026-01-01", events, [raise])
  expect standing.status == :eligible(on("2026-06-30"))
  expect standing.outcomes[1].verdict == :fell_short
}

test "a lower threshold doesn't reopen a period that fell short before it" {
  events = daily("2024-05-10", "2025-10-14", 4)
  cut = change(each("2025-05-10", "2025-07-01"), 28)
  expect standing_on("2025-07-01", events, [cut]).status == :not_eligible(on("2025-12-31"))
  expect standing_on("2026-01-01", events, [cut]).status == :eligible(on("2026-12-31"))
}

test "the hours needed allow for a change that's still to come in the period" {
  events = daily("2024-05-10", "2025-05-08", 4.25)  // 1,547 hours.
  (threshold, needed) = each((Hours(30.1), Hours(22.5)), (Hours(29.75), Hours(4.25)))
  coming = change("2025-05-09", threshold)
  expect standing_on("2025-05-08", events, [coming]).outcomes[0].verdict == :open(needed)

  enough = standing_on("2025-05-09", events + [shift_on("2025-05-09", needed)], [coming])
  short = standing_on("2025-05-09", events + [shift_on("2025-05-09", needed - 0.01)], [coming])
  expect enough.outcomes[0].verdict == :qualified
  expect short.outcomes[0].verdict == :fell_short
}

test "a day of leave counts in one period, and is left out of one with a higher threshold" {
  events: List<Event> = [leave_over("2025-01-06", "2025-01-06"), shift_on("2025-01-06", 5)]
  outcomes = standing_on("2025-01-06", events, [change("2025-07-01", 35)]).outcomes
  expect outcomes.map(outcome => outcome.average)
    == [Average { hours: 5, days: 365 }, Average { hours: 0, days: 364 }]
}
