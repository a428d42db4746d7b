// What it means for two histories to have the same past, and what follows from that.
//
// There are three senses, and each implies the next. A proof should ask for the last that will do.
// 1. `have_same_past_events` compares what a user enters, so the rules are stated with it. It's the
//    only one that says who was employed when.
// 2. `have_same_shifts_and_leave` leaves out hires and departures, but still says how long the
//    leave that has begun will run. A proof about a period that's still open needs that.
// 3. `have_same_days` says nothing of any later day. It's enough for a period that has finished.
part of history

// Whether two lists have the same events through `today`, in any order. Their later ones may
// differ.
pub spec fn have_same_past_events(a: [Event], b: [Event], today: Day) -> Bool {
  every event: Event {
    if event.day() <= today { a.count_of(event) == b.count_of(event) }
  }
}

// Whether both have the same shifts through `today`, and the same leave that has begun by then.
pub spec fn have_same_shifts_and_leave(a: History, b: History, today: Day) -> Bool {
  is_permutation(
    a.shifts.filter(shift => shift.day <= today),
    b.shifts.filter(shift => shift.day <= today),
  )
    and is_permutation(
      a.leaves.filter(leave => leave.first <= today),
      b.leaves.filter(leave => leave.first <= today),
    )
}

// Whether each day up to `today` has the same hours in both, and is on leave in both or neither.
pub spec fn have_same_days(a: History, b: History, today: Day) -> Bool {
  every day: Int {
    if day <= Int(today) {
      worked_on(day, a.shifts) == worked_on(day, b.shifts)
        and is_on_leave(day, a.leaves) == is_on_leave(day, b.leaves)
    }
  }
}

// The first sense implies the second.
proof fn the_same_past_is_recorded(
  events: [Event],
  history: History,
  later_events: [Event],
  later_history: History,
  today: Day,
) {
  require history.is_record_of(events), later_history.is_record_of(later_events)
  require have_same_past_events(events, later_events, today)

  claim have_same_shifts_and_leave(history, later_history, today)
}

// The second sense implies the third.
pub proof fn the_same_past_has_the_same_days(a: History, b: History, today: Day) {
  require have_same_shifts_and_leave(a, b, today)

  claim have_same_days(a, b, today)

  // The two know the same by today, and what each knows of a past day is all that it has.
  the_same_is_known(a, b, today)
  past_days_are_known(a, today)
  past_days_are_known(b, today)  // The same goes for the other.
}

// By `today`, the two know the same of every day, even one that's still to come.
pub proof fn the_same_is_known(a: History, b: History, today: Day) {
  require have_same_shifts_and_leave(a, b, today)

  claim every day: Int {
    worked_on(day, a.shifts_by(today)) == worked_on(day, b.shifts_by(today))
  }

  claim every day: Int {
    is_on_leave(day, a.leaves_by(today)) == is_on_leave(day, b.leaves_by(today))
  }
}

// A span that's over has the same average in both.
pub proof fn the_past_is_settled(
  a: History,
  b: History,
  today: Day,
  span: Span,
  threshold: WeeklyHours,
) {
  require have_same_days(a, b, today)

  claim if span.last <= today {
    counted_hours(span, a.shifts, a.leaves, threshold)
        == counted_hours(span, b.shifts, b.leaves, threshold)
      and counted_days(span, a.shifts, a.leaves, threshold)
        == counted_days(span, b.shifts, b.leaves, threshold)
  }
}

// Events that begin after a day have no say in who had left or started over by then.
pub proof fn past_employment_is_settled(
  events: [Event],
  history: History,
  later_events: [Event],
  later_history: History,
  day: Day,
  break_weeks: Weeks,
) {
  require history.is_record_of(events), later_history.is_record_of(later_events)
  require have_same_past_events(events, later_events, day)

  claim have_same_shifts_and_leave(history, later_history, day)
  claim have_same_days(history, later_history, day)
  claim later_history.service_start(day, break_weeks) == history.service_start(day, break_weeks)
  claim later_history.departed_by(day) == history.departed_by(day)

  the_same_past_is_recorded(events, history, later_events, later_history, day)
  the_same_past_has_the_same_days(history, later_history, day)
  only_a_departure_ends_employment(history, events, day)
  only_a_departure_ends_employment(later_history, later_events, day)
  service_runs_from_the_latest_fresh_start(history, events, day, break_weeks)
  prove every past: Day {
    if past <= day {
      events.has(:hire(past)) == later_events.has(:hire(past))
        and events.has(:departure(past)) == later_events.has(:departure(past))
    }
  }

  prove every past: Day {
    if past <= day {
      is_fresh_start(events, past, break_weeks) == is_fresh_start(later_events, past, break_weeks)
        and is_employed_on(events, past) == is_employed_on(later_events, past)
    }
  }
}

// A driver who's employed on a later day, with no long break since today, is in the same service.
pub proof fn service_goes_on(
  events: [Event],
  history: History,
  today: Day,
  later_events: [Event],
  later_history: History,
  later: Day,
  break_weeks: Weeks,
) {
  require history.is_record_of(events), later_history.is_record_of(later_events)
  require today <= later, have_same_past_events(events, later_events, today)
  require is_employed_on(later_events, later)
  require every day: Day {
    if today < day <= later { not is_fresh_start(later_events, day, break_weeks) }
  }

  claim have_same_shifts_and_leave(history, later_history, today)
  claim have_same_days(history, later_history, today)
  claim later_history.departed_by(later)
    == if later_events.has(:departure(later)) { some(later) } else { none }
  claim later_history.service_start(later, break_weeks) == history.service_start(today, break_weeks)

  the_same_past_is_recorded(events, history, later_events, later_history, today)
  the_same_past_has_the_same_days(history, later_history, today)

  // Both answers follow from the events, and those have the same fresh starts up to today.
  only_a_departure_ends_employment(later_history, later_events, later)
  service_runs_from_the_latest_fresh_start(history, events, today, break_weeks)

  // The later history has none since.
  service_runs_from_the_latest_fresh_start(later_history, later_events, later, break_weeks)
  prove every day: Day {
    if day <= today {
      events.has(:hire(day)) == later_events.has(:hire(day))
        and events.has(:departure(day)) == later_events.has(:departure(day))
    }
  }

  prove every day: Day {
    if day <= today {
      is_fresh_start(events, day, break_weeks) == is_fresh_start(later_events, day, break_weeks)
    }
  }
}
