// The proofs that a timeline agrees with the roster, with who was employed, and with every later
// timeline. They also show that a day's state doesn't depend on the range, on how far leave runs
// past a departure, or on the order of the threshold changes.
part of timeline

// A past day is covered exactly when its own roster offers it, and a later day exactly when today's
// does.
pub proof fn covered_is_what_the_roster_offers(
  policy: Policy,
  history: History,
  today: Day,
  day: Day,
) {
  claim if Timeline.of(policy, history, today) returns timeline
      and Standing.of(policy, history, min(day, today)) returns standing {
    (timeline is some(stated) and stated.says(day, :covered))
      == (standing is some(told) and covers(told.offers, day))
  }

  prove every stated: Timeline, told: Standing, state: State {
    if stated.is_right(policy, history, today)
        and told.is_right(policy, history, min(day, today))
        and stated.says(day, state) {
      (state is :covered) == covers(told.offers, day)
    }
  } by {
    a_state_agrees_with_a_standing(policy, history, today, day, state, told)
  }
}

proof fn a_state_agrees_with_a_standing(
  policy: Policy,
  history: History,
  today: Day,
  day: Day,
  state: State,
  standing: Standing,
) {
  require is_state(state, policy, history, today, day),
    standing.is_right(policy, history, min(day, today))

  claim (state is :covered) == covers(standing.offers, day)

  spec known = min(day, today)
  if history.service_start(known, policy.break_weeks) is some(start)
      and not history.is_away_on(day, today) {
    prove every all: List<Outcome> {
      if is_replay(all, policy, history, start, known) {
        (state is :covered) == is_earned(all, day)
          and is_earned(finished_of(all), day) == is_earned(all, day)
      }
    } by {
      any_replay_gives_the_state(policy, history, today, day, state, start, known, all)
    }
  }
}

// So a day employed has the state that the periods of any roster from that day to today give it.
pub proof fn any_replay_gives_the_state(
  policy: Policy,
  history: History,
  today: Day,
  day: Day,
  state: State,
  start: Day,
  until: Day,
  replayed: [Outcome],
) {
  require is_state(state, policy, history, today, day), not history.is_away_on(day, today)
  require history.service_start(min(day, today), policy.break_weeks) == start
  require min(day, today) <= until <= today, is_replay(replayed, policy, history, start, until)

  claim state == state_among(replayed, day)

  prove every end: Day, outcomes: List<Outcome> {
    if min(day, today) <= end <= today and is_replay(outcomes, policy, history, start, end) {
      state_among(outcomes, day) == state_among(replayed, day)
    }
  } by {
    if end <= until {
      replays_agree(
        policy,
        start,
        history,
        end,
        outcomes,
        history,
        until,
        replayed,
        min(day, today),
        day,
      )
    } else {
      replays_agree(
        policy,
        start,
        history,
        until,
        replayed,
        history,
        end,
        outcomes,
        min(day, today),
        day,
      )
    }
  }
}

// A day up to the first timeline's date keeps its state, whatever events begin after that date.
pub proof fn a_past_day_keeps_its_state(
  policy: Policy,
  events: List<Event>,
  today: Day,
  later_events: List<Event>,
  later: Day,
  day: Day,
  state: State,
) {
  require day <= today <= later, have_same_past_events(events, later_events, today)

  claim if History.of(events) returns history
      and History.of(later_events) returns later_history
      and Timeline.of(policy, history, today) returns before
      and Timeline.of(policy, later_history, later) returns after {
    (before is some(stated) and stated.says(day, state))
      == (after is some(restated) and restated.says(day, state))
  }

  prove every history: History, later_history: History {
    if history.is_record_of(events) and later_history.is_record_of(later_events) {
      history.service_start(day, policy.break_weeks)
          == later_history.service_start(day, policy.break_weeks)
        and every was: State, now: State {
          if is_state(was, policy, history, today, day)
              and is_state(now, policy, later_history, later, day) {
            was == now
          }
        }
    }
  } by {
    past_employment_is_settled(
      events, history, later_events, later_history, day, policy.break_weeks,
    )
    past_states_agree(policy, history, today, later_history, later, day)
  }
}

proof fn past_states_agree(
  policy: Policy,
  history: History,
  today: Day,
  later_history: History,
  later: Day,
  day: Day,
) {
  require day <= today <= later, have_same_days(history, later_history, day)
  require history.service_start(day, policy.break_weeks)
    == later_history.service_start(day, policy.break_weeks)
  require history.departed_by(day) == later_history.departed_by(day)

  claim every was: State, now: State {
    if is_state(was, policy, history, today, day)
        and is_state(now, policy, later_history, later, day) {
      was == now
    }
  }

  if history.service_start(day, policy.break_weeks) is some(start) {
    prove every end: Day, before: List<Outcome>, later_end: Day, after: List<Outcome> {
      if day <= end
          and day <= later_end
          and is_replay(before, policy, history, start, end)
          and is_replay(after, policy, later_history, start, later_end) {
        state_among(before, day) == state_among(after, day)
      }
    } by {
      if end <= later_end {
        replays_agree(
          policy, start, history, end, before, later_history, later_end, after, day, day,
        )
      } else {
        replays_agree(
          policy, start, later_history, later_end, after, history, end, before, day, day,
        )
      }
    }
  }
}

// Two replays that share their past up to `known` agree on every day up to it. If both end there,
// they agree on every day.
proof fn replays_agree(
  policy: Policy,
  start: Day,
  history: History,
  end: Day,
  before: [Outcome],
  later_history: History,
  later_end: Day,
  after: [Outcome],
  known: Day,
  day: Day,
) {
  require is_replay(before, policy, history, start, end),
    is_replay(after, policy, later_history, start, later_end)
  require known <= end <= later_end, have_same_days(history, later_history, known)
  require day <= known or later_end == known

  claim state_among(before, day) == state_among(after, day)

  finished_periods_keep_their_verdicts(
    policy, start, history, end, before, later_history, later_end, after, known,
  )
  added_periods_lock_later(policy, start, end, periods_of(before), later_end, periods_of(after))
  if later_end == known {
    periods_are_only_added(policy, start, later_end, periods_of(after), end, periods_of(before))
  }

  prove is_in_open_lock(before, day) == is_in_open_lock(after, day)
}

// Nobody is left in doubt about a day that has come, or told that they'd left on a day when they
// were employed, or that they were covered on a day when they weren't.
pub proof fn a_past_day_is_decided(
  policy: Policy,
  events: [Event],
  history: History,
  today: Day,
  timeline: Timeline,
  day: Day,
  state: State,
) {
  require history.is_record_of(events), timeline.is_right(policy, history, today)
  require day <= today, timeline.says(day, state)

  claim state is not :undecided
  claim (state is :departed) == not is_employed_on(events, day)

  only_a_departure_ends_employment(history, events, day)
  service_runs_from_the_latest_fresh_start(history, events, day, policy.break_weeks)
  prove is_state(state, policy, history, today, day)
}

// From a driver's last day until any rehire, it makes no difference to any day's state how far
// their leave runs past that day.
pub proof fn leave_past_a_departure_changes_no_state(
  policy: Policy,
  history: History,
  other: History,
  today: Day,
  day: Day,
  state: State,
) {
  require differ_only_after_leaving(history, other, today)

  claim if Timeline.of(policy, history, today) returns timeline
      and Timeline.of(policy, other, today) returns other_timeline {
    (timeline is some(stated) and stated.says(day, state))
      == (other_timeline is some(restated) and restated.says(day, state))
  }

  prove every was: State, now: State {
    if is_state(was, policy, history, today, day) and is_state(now, policy, other, today, day) {
      was == now
    }
  } by {
    if not history.is_away_on(day, today) {
      past_states_agree(policy, history, today, other, today, day)
    }
  }
}

// Any two ranges that have a day give it the same state.
pub proof fn a_day_has_one_state(timeline: Timeline, range: Span, other_range: Span, day: Day) {
  claim every state: State, other: State {
    if gives(timeline.stretches(range), day, state)
        and gives(timeline.stretches(other_range), day, other) {
      state == other
    }
  }
}

// Every form of statement is read from these days, so the order changes none of them.
pub proof fn the_order_of_changes_changes_no_state(
  policy: Policy,
  reordered: Policy,
  history: History,
  today: Day,
  day: Day,
  state: State,
) {
  require is_reordering(policy, reordered)

  claim if Timeline.of(policy, history, today) returns timeline
      and Timeline.of(reordered, history, today) returns other {
    (timeline is some(stated) and stated.says(day, state))
      == (other is some(restated) and restated.says(day, state))
  }

  prove every was: State, now: State {
    if is_state(was, policy, history, today, day)
        and is_state(now, reordered, history, today, day) {
      was == now
    }
  } by {
    reordered_states_agree(policy, reordered, history, today, day, was, now)
  }
}

proof fn reordered_states_agree(
  policy: Policy,
  reordered: Policy,
  history: History,
  today: Day,
  day: Day,
  was: State,
  now: State,
) {
  require is_reordering(policy, reordered)
  require is_state(was, policy, history, today, day), is_state(now, reordered, history, today, day)

  claim was == now

  prove every period: Period {
    policy.threshold_for(period) == reordered.threshold_for(period)
  }

  if history.service_start(min(day, today), policy.break_weeks) is some(start)
      and not history.is_away_on(day, today) {
    prove every end: Day, outcomes: List<Outcome> {
      if min(day, today) <= end <= today and is_replay(outcomes, reordered, history, start, end) {
        was == state_among(outcomes, day)
      }
    } by {
      any_replay_gives_the_state(policy, history, today, day, was, start, end, outcomes)
    }
  }
}
