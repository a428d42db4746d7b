// Under the yearly policy, someone who's hired on 2024-05-10 has these periods:
//   newcomer  measured 2024-05-10 to 2025-05-09  locked 2025-07-01 to 2026-06-30
//   regular   measured 2024-10-15 to 2025-10-14  locked for 2026
//   regular   measured 2025-10-15 to 2026-10-14  locked for 2027
import ./helpers { daily, departure, hire, on, span, yearly }
import ./history { Event }
import ./policy { Regular }

fn timeline_on(today: Text, take events: List<Event>) -> Timeline {
  events.push(hire("2024-05-10"))
  Timeline.of(yearly(), History.of(events), on(today)) else panic("the driver has been hired")
}

// Each stretch's first day and state, over the whole calendar.
fn turns(timeline: Timeline) -> List<Text> {
  timeline.stretches(span("0000-01-01", "9999-12-31"))
    .map(stretch => "{stretch.days.first} {stretch.state.name}")
}

fn first_year() -> List<Event> { daily("2024-05-10", "2025-05-09", 5) }

test "there's no timeline before the hire" {
  expect Timeline.of(yearly(), History.of([hire("2024-05-10")]), on("2024-05-09")) is none
  expect Timeline.of(yearly(), History.of([]), on("2024-05-09")) is none
}

test "a period that has its hours is undecided until it finishes" {
  expect turns(timeline_on("2025-05-08", first_year()))
    == ["2024-05-10 waiting", "2025-07-01 undecided"]
  expect turns(timeline_on("2025-05-09", first_year()))
    == ["2024-05-10 waiting", "2025-07-01 covered", "2026-07-01 undecided"]
}

test "where locks overlap, covered comes before undecided, and that before fell short" {
  events = daily("2024-10-15", "2025-10-14", 5)
  expect turns(timeline_on("2025-10-13", events))
    == ["2024-05-10 waiting", "2025-07-01 fell_short", "2026-01-01 undecided"]
  expect turns(timeline_on("2025-10-14", events))
    == ["2024-05-10 waiting", "2025-07-01 fell_short", "2026-01-01 covered", "2027-01-01 undecided"]
}

test "a departure is known from its own day, which is still one employed" {
  events = first_year() + [departure("2025-08-20")]
  expect turns(timeline_on("2025-08-19", events))
    == ["2024-05-10 waiting", "2025-07-01 covered", "2026-07-01 undecided"]
  expect turns(timeline_on(each("2025-08-20", "9999-12-31"), events))
    == ["2024-05-10 waiting", "2025-07-01 covered", "2025-08-21 departed"]
}

test "a lock resumes after a short break, and the driver waits again after a long one" {
  events = first_year() + [departure("2025-08-20")]
  before: List<Text> = ["2024-05-10 waiting", "2025-07-01 covered", "2025-08-21 departed"]
  expect turns(timeline_on("2025-11-18", events + [hire("2025-11-19")])) == before
  expect turns(timeline_on("2025-11-19", events + [hire("2025-11-19")]))
    == before + ["2025-11-19 covered", "2026-07-01 fell_short", "2027-01-01 undecided"]
  expect turns(timeline_on("2025-11-20", events + [hire("2025-11-20")]))
    == before + ["2025-11-20 waiting", "2027-01-01 undecided"]
}

test "a rehire on the day after a departure doesn't split a stretch" {
  events = first_year() + [departure("2025-08-20"), hire("2025-08-21")]
  expect turns(timeline_on("2025-09-01", events)) == turns(timeline_on("2025-09-01", first_year()))
}

test "stretches are cut to the range, which may reach the calendar's end" {
  timeline = timeline_on("2025-05-09", first_year())
  expect timeline.stretches(span("2024-01-01", "2024-05-09")).is_empty()
  expect timeline.stretches(span("2025-06-30", "2025-07-01")) == [
    Stretch { days: span("2025-06-30", "2025-06-30"), state: :waiting },
    Stretch { days: span("2025-07-01", "2025-07-01"), state: :covered },
  ]
  expect timeline.stretches(span("9999-01-01", "9999-12-31"))
    == [Stretch { days: span("9999-01-01", "9999-12-31"), state: :undecided }]
}

test "a change is dated on its first new day, which may be either end of the range" {
  timeline = timeline_on("2025-09-01", first_year() + [departure("2025-08-20")])
  expect timeline.changes(span("2025-07-01", "2025-08-21")) == [
    Change { day: on("2025-07-01"), was: :waiting, now: :covered },
    Change { day: on("2025-08-21"), was: :covered, now: :departed },
  ]
  expect timeline.changes(span("2025-07-02", "2025-08-20")).is_empty()
}

test "a driver who's never covered has no changes" {
  expect timeline_on("2026-03-01", []).changes(span("0000-01-01", "9999-12-31")).is_empty()
}

fn month_names(timeline: Timeline, first: Text, last: Text) -> List<Text> {
  timeline.months(span(first, last)).map(month => "{month.month} {month.coverage.name}")
}

test "a month is judged on all of its days, whichever of them the range has" {
  timeline = timeline_on("2025-09-01", first_year() + [departure("2025-08-30")])
  expect month_names(timeline, "2025-06-30", "2025-09-01")
    == ["2025-06 uncovered", "2025-07 full", "2025-08 partial", "2025-09 not_employed"]
  expect month_names(timeline, "2025-08-01", "2025-08-30") == ["2025-08 partial"]
  expect month_names(timeline, "2024-04-01", "2024-05-01")
    == ["2024-04 not_employed", "2024-05 uncovered"]
}

test "one undecided day makes its month undecided, though the others are covered" {
  policy = Policy {
    ..yearly(),
    regular: Regular { ..yearly().regular, lock_from: on("2027-01-31") },
  }

  history = History.of(daily("2024-10-15", "2025-10-14", 5) + [hire("2024-05-10")])
  timeline = Timeline.of(policy, history, on("2026-02-01")) else panic("the driver has been hired")
  expect month_names(timeline, "2026-12-01", "2027-01-31") == ["2026-12 full", "2027-01 undecided"]
}
