// These tests see the library as another project does, through benefits.stet alone.
import benefits {
  Change, Day, Event, History, Inconsistent, OutsideCalendar, Policy, Shift, Span, Standing,
  Stretch, ThresholdChange, ThresholdChanges, Timeline,
}
import json

const policy_json: [u8] = embed "../demo/policy.json"

fn on(text: Str) -> Day { Day.read(text) else panic("a test has a wrong date") }

fn demo_policy() -> Policy { json.decode_strict<Policy>(policy_json) }

test "a caller can give every kind of event, and read all of a standing" {
  leave = Span { first: on("2027-01-08"), last: on("2027-01-31") }
  var events: List<Event> = [
    :hire(on("2027-01-01")),
    :protected_leave(leave),
    :departure(on("2027-12-31")),
  ]
  for day in on("2027-01-01")..leave.first { events.push(:shift(Shift { day, hours: 4.5 })) }

  standing = Standing.of(demo_policy(), History.of(events), on("2027-04-15"))
    else panic("the driver has been hired")
  expect standing.status == :eligible(on("2027-04-30"))
  expect standing.offers == [Span { first: on("2027-04-15"), last: on("2027-04-30") }]
  expect standing.outcomes.map(outcome => outcome.verdict)
    == [:qualified, :fell_short, :open(132.86)]
  expect standing.outcomes[0].period.kind == :newcomer
  expect standing.outcomes[0].average.weekly() == 31.5
}

test "a caller can read a driver's stretches, changes and months" {
  var events: List<Event> = [:hire(on("2027-01-01")), :departure(on("2027-03-15"))]
  for day in on("2027-01-01")..=on("2027-01-31") { events.push(:shift(Shift { day, hours: 4.5 })) }

  timeline = Timeline.of(demo_policy(), History.of(events), on("2027-04-15"))
    else panic("the driver has been hired")
  range = Span { first: on("2027-02-01"), last: on("2027-04-30") }
  expect timeline.is_employed_during(range)
  expect timeline.stretches(range) == [
    Stretch { days: Span { first: range.first, last: on("2027-03-15") }, state: :covered },
    Stretch { days: Span { first: on("2027-03-16"), last: range.last }, state: :departed },
  ]
  expect timeline.changes(range) == [
    Change { day: on("2027-02-01"), was: :waiting, now: :covered },
    Change { day: on("2027-03-16"), was: :covered, now: :departed },
  ]
  expect timeline.months(range).map(month => month.coverage) == [:full, :partial, :not_employed]
  expect "{timeline.months(range)[0].month}" == "2027-02"
}

test "a caller can change the threshold from a set date, but not twice on one day" {
  raise = ThresholdChange { from: on("2027-01-31"), weekly_hours: 35 }
  policy = Policy { ..demo_policy(), threshold_changes: [raise] }
  standing = Standing.of(policy, History.of([:hire(on("2027-01-01"))]), on("2027-01-01"))
    else panic("the driver has been hired")
  expect standing.outcomes[0].verdict == :open(155)
  expect ThresholdChanges.of([raise, raise]) is none
}

test "a caller can give leave that runs past a departure, but not into a later rehire" {
  events: List<Event> = [
    :hire(on("2027-02-01")),
    :protected_leave(Span { first: on("2027-03-10"), last: on("2027-05-31") }),
    :departure(on("2027-04-20")),
  ]
  expect Standing.of(demo_policy(), History.of(events), on("2027-04-25"))?.status
    == :departed(on("2027-04-20"))
  expect History.of(events + [:hire(on("2027-05-31"))]) fails Inconsistent {
    day,
    conflict: :rehired_on_leave,
  } and day == on("2027-05-31")
}

test "a caller can tell why a call failed" {
  expect History.of([:departure(on("2027-01-04"))]) fails Inconsistent {
    conflict: :stray_departure,
    ..,
  }

  late = on("9999-12-31")
  expect Standing.of(demo_policy(), History.of([:hire(late)]), late) fails OutsideCalendar {}
  expect Timeline.of(demo_policy(), History.of([:hire(late)]), late) fails OutsideCalendar {}
}

test "a policy is written with its changes only if it has some" {
  expect not json.encode(demo_policy()).contains("threshold_changes")

  raise = ThresholdChange { from: on("2027-07-01"), weekly_hours: 32 }
  policy = Policy { ..demo_policy(), threshold_changes: [raise] }
  expect json.decode_strict<Policy>(json.encode(policy)) == policy
}
