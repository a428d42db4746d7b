import random
import ./helpers { departure, hire, leave_over, on, shift_on, span }

fn conflict_in(take events: List<Event>) -> Text {
  _ = History.of(events) catch e { return "{e}" }
  "none"
}

test "a driver can be hired, work and leave on one day, in any order" {
  history = History.of([departure("2027-01-04"), shift_on("2027-01-04", 8), hire("2027-01-04")])
  expect history.service_start(on("2027-01-03"), 13) is none
  expect history.departed_by(on("2027-01-03")) is none
  expect history.departed_by(on(each("2027-01-04", "2027-01-05"))) == on("2027-01-04")
}

test "events that contradict each other are refused" {
  hired = hire("2027-01-04")
  left = departure("2027-01-20")
  expect conflict_in([]) == "none"
  expect conflict_in([hired, hire("2027-02-01")]) == "hired while already employed, on 2027-02-01"
  expect conflict_in([hired, left, left]) == "a departure while not employed, on 2027-01-20"
  expect conflict_in([hired, shift_on("2027-01-03", 8)])
    == "a shift while not employed, on 2027-01-03"
  expect conflict_in([hired, left, shift_on("2027-01-21", 8)])
    == "a shift while not employed, on 2027-01-21"
  expect conflict_in([hired, leave_over("2027-01-03", "2027-01-05")])
    == "protected leave while not employed, on 2027-01-03"
  expect conflict_in([hired, left, leave_over("2027-01-04", "2027-01-20")]) == "none"
  expect conflict_in([hired, left, leave_over("2027-01-21", "2027-01-25")])
    == "protected leave while not employed, on 2027-01-21"
}

test "leave may run past a departure and through a transfer, but not into a rehire after a break" {
  quit: List<Event> = [
    hire("2027-01-04"),
    leave_over("2027-01-10", "2027-01-25"),
    leave_over("2027-01-12", "2027-01-13"),
    departure("2027-01-20"),
  ]
  refusal = "rehired after a break while earlier leave is still running"
  expect conflict_in(quit) == "none"
  expect conflict_in(quit + [hire(each("2027-01-21", "2027-01-26"))]) == "none"
  expect conflict_in(quit + [hire("2027-01-26"), leave_over("2027-01-26", "2027-01-30")]) == "none"

  day = each("2027-01-22", "2027-01-25")
  expect conflict_in(quit + [hire(day)]) == "{refusal}, on {day}"
  expect conflict_in(quit + [hire("2027-01-21"), departure("2027-01-22"), hire("2027-01-24")])
    == "{refusal}, on 2027-01-24"
}

test "a day of more than 24 hours is refused, even on leave" {
  hired = hire("2027-01-04")
  refusal = "shifts that add up to more than 24 hours, on 2027-01-05"
  expect conflict_in(List.filled(66, shift_on("2027-01-05", 24)) + [hired]) == refusal
  expect conflict_in([
    hired,
    shift_on("2027-01-05", 12),
    leave_over("2027-01-05", "2027-01-08"),
    shift_on("2027-01-05", 12.01),
  ]) == refusal
}

test "the first day that's over 24 hours is named, and no other history is refused" (seed: u64) {
  var rng = random.new(seed)
  hired = on("2027-01-04")
  var events: List<Event> = [:hire(hired)], totals = List.filled(3, Hours(0))
  for _ in 0..rng.below(10) {
    at = rng.below(3)
    hours = Hours.units(600 * rng.below(4) + rng.below(2))
    totals[at] += hours
    events.push(:shift(Shift { day: hired + Day(at), hours }))
    if rng.below(4) == 0 { events.push(leave_over("2027-01-05", "2027-01-05")) }
  }

  match totals.find_where(total => total > 24) {
    some(at) => expect History.of(events) fails Inconsistent { day, conflict: :overfull_day }
      and day == hired + Day(at)
    none => expect History.of(events).shifts.sum(shift => shift.hours.units)
      == totals.sum(total => total.units)
  }
}

test "a rehire starts over after 13 weeks away, and not a day sooner" {
  first_spell: List<Event> = [hire("2026-01-05"), departure("2026-12-31")]
  after_90_days = History.of(first_spell + [hire("2027-04-01")])
  after_91_days = History.of(first_spell + [hire("2027-04-02")])
  expect after_90_days.service_start(on("2027-04-02"), 13) == on("2026-01-05")
  expect after_91_days.service_start(on("2027-04-02"), 13) == on("2027-04-02")
  expect after_91_days.departed_by(on("2027-04-02")) is none

  expect after_91_days.service_start(on("2027-04-01"), 13) == on("2026-01-05")
  expect after_91_days.departed_by(on("2027-04-01")) == on("2026-12-31")
}

test "an average knows all of a leave that has begun, and nothing that comes later" {
  history = History.of([
    hire("2027-01-01"),
    shift_on("2027-01-10", 3),
    leave_over("2027-01-10", "2027-01-14"),
    shift_on("2027-01-12", 5),
    shift_on("2027-01-15", 8),
    leave_over("2027-01-20", "2027-01-21"),
  ])
  january = span("2027-01-01", "2027-01-31")
  expect history.average(january, on("2027-01-09"), 30) == Average { hours: 0, days: 31 }
  expect history.average(january, on("2027-01-10"), 30) == Average { hours: 0, days: 26 }
  expect history.average(january, on("2027-01-12"), 30) == Average { hours: 5, days: 27 }
  expect history.average(january, on("2027-01-31"), 30) == Average { hours: 13, days: 25 }
}
