// Lemmas that compare two replays of a driver's periods, which several of the proofs share.
part of standing

proof fn earned_days_stay_earned(
  policy: Policy,
  hired: Day,
  history: History,
  today: Day,
  before: [Outcome],
  later_history: History,
  later: Day,
  after: [Outcome],
) {
  require is_replay(before, policy, history, hired, today)
  require is_replay(after, policy, later_history, hired, later)
  require today <= later, have_same_shifts_and_leave(history, later_history, today)

  claim every day: Day {
    if is_earned(before, day) { is_earned(after, day) }
  }

  periods_are_only_added(policy, hired, today, periods_of(before), later, periods_of(after))
  the_same_past_has_the_same_days(history, later_history, today)
  prove every i in 0..before.size {
    after[i].period == before[i].period
      and if before[i].verdict is :qualified { after[i].verdict is :qualified }
  } by {
    the_past_is_settled(
      history,
      later_history,
      today,
      before[i].period.measured,
      policy.threshold_for(before[i].period),
    )
  }
}

proof fn offered_days_stay_earned(
  policy: Policy,
  hired: Day,
  history: History,
  today: Day,
  before: Standing,
  later_history: History,
  later: Day,
  after: [Outcome],
) {
  require before.is_right(policy, history, today)
  require history.service_start(today, policy.break_weeks) == hired
  require is_replay(after, policy, later_history, hired, later)
  require today <= later, have_same_shifts_and_leave(history, later_history, today)

  claim every day: Day {
    if covers(before.offers, day) { is_earned(after, day) }
  }

  match history.departed_by(today) {
    none => earned_days_stay_earned(
      policy, hired, history, today, before.outcomes, later_history, later, after,
    )
    some(last_day) => if last_day == today {
      prove every all: List<Outcome> {
        if is_replay(all, policy, history, hired, today) and before.outcomes == finished_of(all) {
          every day: Day {
            if is_earned(before.outcomes, day) { is_earned(after, day) }
          }
        }
      } by {
        earned_days_stay_earned(policy, hired, history, today, all, later_history, later, after)
      }
    }
  }
}
