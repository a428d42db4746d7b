// Proves who has departed or starts over, in terms of the hires and departures that were given.
// Shifts and leave have no part in either, so no drop in hours can pass for a break.
part of history

// Whether the driver has a departure on `from` or later, but before `until`.
pub spec fn departs_between(events: [Event], from: Day, until: Day) -> Bool {
  any day: Day { events.has(:departure(day)) and from <= day < until }
}

pub spec fn is_employed_on(events: [Event], day: Day) -> Bool {
  any hired: Day {
    events.has(:hire(hired)) and hired <= day and not departs_between(events, hired, day)
  }
}

// Whether the driver is employed on this day, and it isn't their last.
pub spec fn stays_on_after(events: [Event], day: Day) -> Bool {
  is_employed_on(events, day) and not events.has(:departure(day))
}

// Whether the driver is hired on this day, for the first time or after a long break. It says of the
// events what `Spell.starts_over` says of a spell.
pub spec fn is_fresh_start(events: [Event], day: Day, break_weeks: Weeks) -> Bool {
  events.has(:hire(day)) and every last: Day {
    if events.has(:departure(last)) and last < day { Int(day) - Int(last) - 1 >= 7 * break_weeks }
  }
}

pub proof fn service_runs_from_the_latest_fresh_start(
  history: History,
  events: [Event],
  today: Day,
  break_weeks: Weeks,
) {
  require history.is_record_of(events)

  claim match history.service_start(today, break_weeks) {
    none => every day: Day {
      if events.has(:hire(day)) { today < day }
    }
    some(start) => start <= today
      and is_fresh_start(events, start, break_weeks)
      and every day: Day {
        if start < day <= today { not is_fresh_start(events, day, break_weeks) }
      }
  }

  prove every i in 0..history.spells.size {
    history.spells[i].starts_over(break_weeks)
      == is_fresh_start(events, history.spells[i].hired, break_weeks)
  }
}

pub proof fn only_a_departure_ends_employment(history: History, events: [Event], today: Day) {
  require history.is_record_of(events)

  claim match history.departed_by(today) {
    none => stays_on_after(events, today) or every day: Day {
      if events.has(:hire(day)) { today < day }
    }
    some(last) => is_employed_on(events, today) == (last == today)
      and last <= today
      and events.has(:departure(last))
      and is_employed_on(events, last)
      and every day: Day {
        if last < day <= today { not events.has(:hire(day)) }
      }
  }

  if history.spells.last_where(spell => spell.hired <= today) is some(spell) {
    prove events.has(:hire(spell.hired))
    prove if history.departed_by(today) is none {
      not departs_between(events, spell.hired, today) and not events.has(:departure(today))
    }
  }
}

// A driver who doesn't depart stays employed and never starts over, however little they work.
pub proof fn staying_on_is_no_break(events: [Event], today: Day, later: Day, break_weeks: Weeks) {
  require is_consistent(events), today <= later
  require is_employed_on(events, today), not departs_between(events, today, later)

  claim is_employed_on(events, later)
  claim every day: Day {
    if today < day <= later { not is_fresh_start(events, day, break_weeks) }
  }
}
