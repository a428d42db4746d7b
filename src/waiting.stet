// The proof that the date in "not eligible through" holds, like the one in "eligible through".
part of standing

// No hours or leave after today can make a driver eligible by the date that they were told, and
// that date never moves earlier, unless they start over.
pub proof fn not_eligible_holds_too(policy: Policy, before: Snapshot, after: Snapshot, told: Day) {
  require before.is_right(policy), after.is_right(policy), after.follows(before)
  require after.is_in_service_since(before.today, policy)
  require before.standing.status == :not_eligible(told), after.today <= told

  claim after.standing.status is :not_eligible(through) and through >= told

  service_goes_on(
    before.events, before.history, before.today, after.events, after.history, after.today,
    policy.break_weeks,
  )
  if before.history.service_start(before.today, policy.break_weeks) is some(hired) {
    prove before.standing.follows_outcomes(before.today)
      and after.standing.follows_outcomes(after.today)
    lost_days_stay_lost(
      policy, hired, before.history, before.today, before.standing.outcomes, after.history,
      after.today, after.standing.outcomes, told,
    )
    prove not can_be_earned(after.standing.outcomes, after.today)
  }
}

proof fn lost_days_stay_lost(
  policy: Policy,
  hired: Day,
  history: History,
  today: Day,
  before: [Outcome],
  later_history: History,
  later: Day,
  after: [Outcome],
  told: Day,
) {
  require is_replay(before, policy, history, hired, today)
  require is_replay(after, policy, later_history, hired, later)
  require today <= later, have_same_days(history, later_history, today)
  require every day: Day {
    if today <= day <= told { not can_be_earned(before, day) }
  }

  claim every day: Day {
    if today <= day <= told { not can_be_earned(after, day) }
  }

  finished_periods_keep_their_verdicts(
    policy, hired, history, today, before, later_history, later, after, today,
  )
  added_periods_lock_later(policy, hired, today, periods_of(before), later, periods_of(after))

  // Today's last period is still open, so its lock begins after `told`, and so do any added ones.
  prove can_be_earned(before, before[before.size - 1].period.locked.first)
}
