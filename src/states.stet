// What a day's state has to be. Nothing here calls the code that builds a timeline.
part of timeline

// Whether a timeline gives the right state to every day from the first known hire, and no state to
// any other.
internal spec fn Timeline.is_right(self, policy: Policy, history: History, today: Day) -> Bool {
  (every day: Day, state: State {
    if @says(day, state) { is_state(state, policy, history, today, day) }
  })
    and every day: Day {
      if history.service_start(min(day, today), policy.break_weeks) is not none {
        any state: State { @says(day, state) }
      }
    }
}

// Whether this is a day's state, as it's known at the end of `today`. The periods may be replayed
// to any date from that day to today, since they all give it the same state.
pub spec fn is_state(state: State, policy: Policy, history: History, today: Day, day: Day) -> Bool {
  opaque

  history.service_start(min(day, today), policy.break_weeks) is some(start)
    and if history.is_away_on(day, today) {
      state is :departed
    } else {
      any end: Day, outcomes: List<Outcome> {
        min(day, today) <= end <= today
          and is_replay(outcomes, policy, history, start, end)
          and state == state_among(outcomes, day)
      }
    }
}

// The state of a day on which the driver is employed. Past the last of these periods' locks come
// those of the regular periods that haven't begun.
pub spec fn state_among(outcomes: [Outcome], day: Day) -> State {
  if is_earned(outcomes, day) { return :covered }
  if is_in_open_lock(outcomes, day) { return :undecided }
  if outcomes.last() is some(latest) and latest.period.locked.last < day { return :undecided }
  if is_in_lock(outcomes, day) { :fell_short } else { :waiting }
}

spec fn is_in_open_lock(outcomes: [Outcome], day: Day) -> Bool {
  any outcome in outcomes {
    outcome.verdict is :open(_) and outcome.period.locked.has(day)
  }
}

spec fn is_in_lock(outcomes: [Outcome], day: Day) -> Bool {
  any outcome in outcomes { outcome.period.locked.has(day) }
}

// Whether these locks give the right state to each day employed in the service from `start`.
spec fn Locks.are_right(self, policy: Policy, history: History, today: Day, start: Day?) -> Bool {
  every day: Day {
    if start is not none
        and history.service_start(min(day, today), policy.break_weeks) == start
        and not history.is_away_on(day, today) {
      is_state(@state_on(day), policy, history, today, day)
    }
  }
}
