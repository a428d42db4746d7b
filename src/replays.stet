// Lemmas that compare two replays of a driver's periods, which several of the proofs share.
part of standing

// A later replay begins with the same periods. Each that had finished by `known` has the same
// verdict in both, whatever happened after that day.
pub proof fn finished_periods_keep_their_verdicts(
  policy: Policy,
  hired: Day,
  history: History,
  today: Day,
  before: [Outcome],
  later_history: History,
  later: Day,
  after: [Outcome],
  known: Day,
) {
  require is_replay(before, policy, history, hired, today)
  require is_replay(after, policy, later_history, hired, later)
  require known <= today <= later, have_same_days(history, later_history, known)

  claim before.size <= after.size and every i in 0..before.size {
    after[i].period == before[i].period
      and if before[i].period.is_finished(known) { after[i].verdict == before[i].verdict }
  }

  periods_are_only_added(policy, hired, today, periods_of(before), later, periods_of(after))
  prove every i in 0..before.size {
    after[i].period == before[i].period
      and if before[i].period.is_finished(known) { after[i].verdict == before[i].verdict }
  } by {
    the_past_is_settled(
      history,
      later_history,
      known,
      before[i].period.measured,
      policy.threshold_for(before[i].period),
    )
  }
}

// A day that was offered is earned in every later replay of the same service.
proof fn offered_days_stay_earned(
  policy: Policy,
  hired: Day,
  history: History,
  today: Day,
  before: Standing,
  later_history: History,
  later: Day,
  after: [Outcome],
) {
  require before.is_right(policy, history, today)
  require history.service_start(today, policy.break_weeks) == hired
  require is_replay(after, policy, later_history, hired, later)
  require today <= later, have_same_days(history, later_history, today)

  claim every day: Day {
    if covers(before.offers, day) { is_earned(after, day) }
  }

  match history.departed_by(today) {
    none => finished_periods_keep_their_verdicts(
      policy, hired, history, today, before.outcomes, later_history, later, after, today,
    )
    some(last_day) => if last_day == today {
      prove every all: List<Outcome> {
        if is_replay(all, policy, history, hired, today) and before.outcomes == finished_of(all) {
          every day: Day {
            if is_earned(before.outcomes, day) { is_earned(after, day) }
          }
        }
      } by {
        finished_periods_keep_their_verdicts(
          policy, hired, history, today, all, later_history, later, after, today,
        )
      }
    }
  }
}

// Whether the same periods are open in both, and the outcomes that `is_compared` picks are the
// same.
spec fn agree_where(a: [Outcome], b: [Outcome], is_compared: fn(Outcome) -> Bool) -> Bool {
  a.size == b.size and every i in 0..a.size {
    (a[i].verdict is :open(_)) == (b[i].verdict is :open(_))
      and if is_compared(a[i]) { a[i] == b[i] }
  }
}

// A driver who has departed keeps just their finished periods, and those still agree.
proof fn finished_periods_agree(a: [Outcome], b: [Outcome], is_compared: fn(Outcome) -> Bool) {
  require agree_where(a, b, is_compared)

  claim agree_where(finished_of(a), finished_of(b), is_compared)

  if a.size > 0 {
    finished_periods_agree(a[..a.size - 1], b[..b.size - 1], is_compared)
  }
}
