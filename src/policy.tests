import ./calendar { OutsideCalendar }
import ./helpers { change, on, policy_json, span, yearly }

fn schedule(policy: Policy, hired: Text, today: Text) -> List<Text> {
  policy.periods(on(hired), on(today))
    .map(period => "{period.kind.name} {period.measured}, {period.locked}")
}

test "a newcomer's period runs alongside the first regular one" {
  expect schedule(yearly(), "2024-05-10", each("2024-05-10", "2025-10-13")) == [
    "newcomer 2024-05-10 to 2025-05-09, 2025-07-01 to 2026-06-30",
    "regular 2024-10-15 to 2025-10-14, 2026-01-01 to 2026-12-31",
  ]
}

test "the next period appears on the day that one finishes" {
  expect schedule(yearly(), "2024-05-10", "2025-10-14")[2..]
    == ["regular 2025-10-15 to 2026-10-14, 2027-01-01 to 2027-12-31"]
}

test "a regular period counts only for someone who's there on its first day" {
  expect yearly().regular.first_number(on("2025-10-15")) == 0
  expect yearly().regular.first_number(on("2025-10-16")) == 1
  expect yearly().regular.first_number(on("2020-01-01")) == -5
}

test "a newcomer may be measured from the first of a month" {
  var policy = yearly()
  policy.newcomer.measure_from = :first_of_month
  period = policy.newcomer_period(on(each("2024-05-02", "2024-06-01")))
  expect period.measured == span("2024-06-01", "2025-05-31")
  expect period.locked == span("2025-07-01", "2026-06-30")
}

test "a newcomer's lock is extended to meet the first regular lock" {
  expect yearly().newcomer_period(on("2024-10-20")).locked == span("2025-12-01", "2026-12-31")
}

test "a schedule that's anchored on a 31st doesn't drift" {
  monthly = Regular {
    measure_from: on("2027-01-31"),
    measure_months: 1,
    lock_from: on("2027-03-31"),
    lock_months: 1,
  }

  expect monthly.period(0).measured == span("2027-01-31", "2027-02-27")
  expect monthly.period(1).measured == span("2027-02-28", "2027-03-30")
  expect monthly.period(2).measured == span("2027-03-31", "2027-04-29")
}

test "regular periods overlap if they measure for longer than they lock" {
  var policy = yearly()
  policy.regular.lock_months = 6
  expect schedule(policy, "2025-10-15", "2026-04-15")[1..] == [
    "regular 2025-10-15 to 2026-10-14, 2027-01-01 to 2027-06-30",
    "regular 2026-04-15 to 2027-04-14, 2027-07-01 to 2027-12-31",
  ]
}

test "a lock can't begin before its measuring ends" {
  expect meets_day_of_month_rule(on("2026-01-01"), 12, on("2027-01-01"))
  expect not meets_day_of_month_rule(on("2026-01-02"), 12, on("2027-01-01"))

  // The next period of this one would measure through March 30, and lock from March 28.
  expect not meets_day_of_month_rule(on("2027-01-31"), 1, on("2027-02-28"))
}

test "a period is held to the threshold of its last measured day" {
  period = yearly().regular.period(0)
  expect period.measured == span("2025-10-15", "2026-10-14")

  by_then = change(each("0000-01-01", "2025-10-15", "2026-10-14"), each(0, 32, 168))
  later = change(each("2026-10-15", "2027-01-01", "9999-12-31"), 25)
  expect Policy { ..yearly(), threshold_changes: [later] }.threshold_for(period) == 30
  expect Policy { ..yearly(), threshold_changes: [later, by_then] }.threshold_for(period)
    == by_then.weekly_hours
}

test "the latest change that has come holds, wherever it is in the list" {
  var threshold_changes: List<ThresholdChange> = [
    change("2025-01-01", 40),
    change("2026-01-01", 20),
  ]
  threshold_changes.insert(each(0..=2), change("2026-01-02", 28))
  expect Policy { ..yearly(), threshold_changes }.threshold_for(yearly().regular.period(0)) == 28
}

test "a period past the calendar's end is a failure" {
  expect yearly().periods(on("9998-06-01"), on("9998-06-01")) fails OutsideCalendar {}
}

test "any policy gives a newcomer both kinds of period, or runs out of calendar" (
  policy: Policy,
  hired: Day,
) {
  periods = policy.periods(hired, hired) catch OutsideCalendar(_) { return }
  expect periods.map(period => period.kind) == [:newcomer, :regular]
  expect periods.all(period => period.measured.first >= hired)
}

fn refusal_of(measure_from: Day, months: Int, lock_from: Day) -> Text {
  policy =
    policy_json(measure_from: "{measure_from}", measure_months: months, lock_from: "{lock_from}")
  _ = json.decode_strict<Policy>(policy) catch e { return "{e.public_message()}" }
  "accepted"
}

test "a lock is refused for a reason that's true of it, from any day of a year" {
  months = each(1, 6, 12)
  for number in Int(on("2027-01-01"))..=Int(on("2028-02-29")) {
    measure_from = Day(number)
    after_measuring = measure_from.plus_months(months)
    for wait in -2..=3 {
      lock_from = Day(Int(after_measuring) + wait)
      reason = refusal_of(measure_from, months, lock_from)
      is_on_an_earlier_day = lock_from.date().month == after_measuring.date().month
        and lock_from.date().day < measure_from.date().day
      overlaps = wait < 0
      expect (reason == "accepted") == not (overlaps or is_on_an_earlier_day)
      expect reason.contains("must begin after the measuring ends") == overlaps
      expect reason.contains("day of the month") == (is_on_an_earlier_day and not overlaps)
    }
  }
}

test "measuring that runs past the calendar's end overlaps any lock" {
  expect refusal_of(on("9999-12-31"), each(1, 120_000), on("9999-12-31"))
    .contains("must begin after the measuring ends")
}
