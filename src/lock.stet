// The proof that a lock holds, which compares a driver's standings on two dates.
part of standing

// A driver who's eligible through some date is still eligible on every day up to it, and through at
// least that date, whatever shifts and leave come after today. The only exceptions are that they've
// departed, or have started over after a long break.
pub proof fn a_lock_holds(
  policy: Policy,
  history: History,
  today: Day,
  before: Standing,
  later_history: History,
  later: Day,
  after: Standing,
) {
  require Standing.of(policy, history, today) returns some(standing) and standing == before
  require Standing.of(policy, later_history, later) returns some(standing) and standing == after
  require today <= later, have_same_past(history, later_history, today)
  require after.status is not :departed(_)
  require later_history.service_start(later, policy.break_weeks)
    == history.service_start(today, policy.break_weeks)

  claim if before.status is :eligible(promised) and later <= promised {
    after.status is :eligible(through) and through >= promised
  }

  if before.status is :eligible(_)
      and history.service_start(today, policy.break_weeks) is some(hired) {
    earned_days_stay_earned(
      policy, hired, history, today, before.outcomes, later_history, later, after.outcomes,
    )
    prove before.follows_outcomes(today) and after.follows_outcomes(later)
  }
}

pub spec fn have_same_past(a: History, b: History, today: Day) -> Bool {
  a.shifts.filter(shift => shift.day <= today) == b.shifts.filter(shift => shift.day <= today)
    and a.leaves.filter(leave => leave.first <= today)
      == b.leaves.filter(leave => leave.first <= today)
}

proof fn earned_days_stay_earned(
  policy: Policy,
  hired: Day,
  history: History,
  today: Day,
  before: [Outcome],
  later_history: History,
  later: Day,
  after: [Outcome],
) {
  require is_replay(before, policy, history, hired, today)
  require is_replay(after, policy, later_history, hired, later)
  require today <= later, have_same_past(history, later_history, today)

  claim every day: Day {
    if is_earned(before, day) { is_earned(after, day) }
  }

  periods_are_only_added(policy, hired, today, periods_of(before), later, periods_of(after))
  prove every i in 0..before.size {
    after[i].period == before[i].period
      and if before[i].verdict is :qualified { after[i].verdict is :qualified }
  } by {
    the_past_is_settled(history, later_history, today, before[i].period.measured)
  }
}

proof fn the_past_is_settled(a: History, b: History, today: Day, span: Span) {
  require have_same_past(a, b, today)

  claim if span.last <= today {
    worked(span, a.shifts) == worked(span, b.shifts)
      and counted_days(span, a.leaves) == counted_days(span, b.leaves)
  }

  only_the_past_counts(a, today, span)
  only_the_past_counts(b, today, span)
}

proof fn only_the_past_counts(history: History, today: Day, span: Span) {
  claim if span.last <= today {
    worked(span, history.shifts) == worked(span, history.shifts.filter(shift => shift.day <= today))
  }

  claim if span.last <= today {
    counted_days(span, history.leaves)
      == counted_days(span, history.leaves.filter(leave => leave.first <= today))
  }
}
