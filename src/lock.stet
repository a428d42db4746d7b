// The proof that a lock holds, which compares a driver's standings on two dates.
part of standing

// A driver who doesn't depart keeps their coverage, whatever else happens after today.
pub proof fn no_drop_in_hours_ends_a_lock(policy: Policy, before: Snapshot, after: Snapshot) {
  require before.is_right(policy), after.is_right(policy), after.follows(before)
  require is_employed_on(after.events, before.today),
    not departs_between(after.events, before.today, after.today),
    not after.events.has(:departure(after.today))

  claim after.standing.keeps_coverage_of(before.standing, after.today)

  staying_on_is_no_break(after.events, before.today, after.today, policy.break_weeks)
  no_short_break_ends_a_lock(policy, before, after)
}

// So does one who departs, once they're back, unless they were away for long enough to start over.
pub proof fn no_short_break_ends_a_lock(policy: Policy, before: Snapshot, after: Snapshot) {
  require before.is_right(policy), after.is_right(policy), after.follows(before)
  require after.is_in_service_since(before.today, policy)

  claim after.standing.keeps_coverage_of(before.standing, after.today)

  service_goes_on(
    before.events, before.history, before.today, after.events, after.history, after.today,
    policy.break_weeks,
  )
  a_lock_holds(
    policy, before.history, before.today, before.standing, after.history, after.today,
    after.standing,
  )
}

// The same, in terms of two histories.
pub proof fn a_lock_holds(
  policy: Policy,
  history: History,
  today: Day,
  before: Standing,
  later_history: History,
  later: Day,
  after: Standing,
) {
  require before.is_right(policy, history, today), after.is_right(policy, later_history, later)
  require today <= later, have_same_days(history, later_history, today)
  require later_history.departed_by(later) is none
  require later_history.service_start(later, policy.break_weeks)
    == history.service_start(today, policy.break_weeks)

  claim after.keeps_coverage_of(before, later)

  if history.service_start(today, policy.break_weeks) is some(hired) {
    offered_days_stay_earned(
      policy, hired, history, today, before, later_history, later, after.outcomes,
    )
    prove after.follows_outcomes(later)
    prove if before.status is not :departed(_) { before.follows_outcomes(today) }
  }
}
