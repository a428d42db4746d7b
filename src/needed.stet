// The proof that the hours needed are right, which compares a period while it's open with the same
// period once it has finished.
part of standing

// The hundredths of an hour that were worked in a period after the earlier snapshot, on days
// outside the leave that had begun by then.
pub spec fn Snapshot.worked_outside_leave_since(self, earlier: Snapshot, period: Period) -> Int {
  begun = earlier.history.leaves_by(earlier.today)
  period.measured.each_day()
    .sum(day => if day > Int(earlier.today) and not is_on_leave(day, begun) {
      worked_on(day, @history.shifts)
    } else {
      0
    })
}

// All of the hundredths that count in a period after the earlier snapshot, even on a long day of
// leave.
pub spec fn Snapshot.counted_since(self, earlier: Snapshot, period: Period, policy: Policy) -> Int {
  period.measured.each_day()
    .sum(
      day => if day > Int(earlier.today)
          and not is_left_out(day, @history.shifts, @history.leaves, policy.threshold_for(period)) {
        worked_on(day, @history.shifts)
      } else {
        0
      }
    )
}

pub spec fn Snapshot.has_leave_after(self, day: Day, period: Period) -> Bool {
  any leave in @history.leaves { day < leave.first <= period.measured.last }
}

// A driver who works the hours that they were told, on the period's remaining days outside the
// leave that had begun, is offered its lock. One who works any less, even with their long days of
// leave added, falls short, unless new leave has lowered the hours since.
pub proof fn the_hours_needed_are_right(
  policy: Policy,
  before: Snapshot,
  after: Snapshot,
  at: Size,
  needed: Hours,
) {
  require before.is_right(policy), after.is_right(policy), after.follows(before)
  require after.is_in_service_since(before.today, policy)
  require at < before.standing.outcomes.size, before.standing.outcomes[at].verdict == :open(needed)
  require before.standing.outcomes[at].period.measured.last <= after.today

  spec period = before.standing.outcomes[at].period

  claim at < after.standing.outcomes.size and after.standing.outcomes[at].period == period
  claim if after.worked_outside_leave_since(before, period) >= needed.units {
    after.standing.outcomes[at].verdict is :qualified and every day: Day {
      if day >= after.today and period.locked.has(day) { covers(after.standing.offers, day) }
    }
  }

  claim if after.counted_since(before, period, policy) < needed.units
      and not after.has_leave_after(before.today, period) {
    after.standing.outcomes[at].verdict is :fell_short
  }

  service_goes_on(
    before.events, before.history, before.today, after.events, after.history, after.today,
    policy.break_weeks,
  )
  if before.history.service_start(before.today, policy.break_weeks) is some(hired) {
    periods_are_only_added(
      policy,
      hired,
      before.today,
      periods_of(before.standing.outcomes),
      after.today,
      periods_of(after.standing.outcomes),
    )
    prove before.standing.outcomes[at].is_right(policy, before.history, before.today)
    prove after.standing.outcomes[at].is_right(policy, after.history, after.today)
    enough_then_is_enough_now(policy, before, after, period, needed.units)
    too_little_then_is_too_little_now(policy, before, after, period, needed.units - 1)
  }
}

proof fn enough_then_is_enough_now(
  policy: Policy,
  before: Snapshot,
  after: Snapshot,
  period: Period,
  hours: Int,
) {
  require have_same_shifts_and_leave(before.history, after.history, before.today),
    period.measured.last <= after.today

  spec more = after.worked_outside_leave_since(before, period)

  claim if more >= hours and is_enough(hours, policy, before.history, period, before.today) {
    qualifies(policy, after.history, period, after.today)
  }

  spec span = period.measured
  spec threshold = policy.threshold_for(period)
  spec known = before.history.shifts_by(before.today)
  spec begun = before.history.leaves_by(before.today)
  the_same_is_known(before.history, after.history, before.today)
  past_days_are_known(after.history, before.today)

  // Each average is a sum over its days, so the two are compared a day at a time.
  surpluses_add_up(span, known, begun, threshold)
  surpluses_add_up(span, after.history.shifts, after.history.leaves, threshold)
  prove span.each_day()
      .sum(day => surplus_on(day, after.history.shifts, after.history.leaves, threshold))
    >= span.each_day().sum(day => surplus_on(day, known, begun, threshold)) + 7 * more
}

proof fn too_little_then_is_too_little_now(
  policy: Policy,
  before: Snapshot,
  after: Snapshot,
  period: Period,
  hours: Int,
) {
  require have_same_shifts_and_leave(before.history, after.history, before.today)

  spec more = after.counted_since(before, period, policy)

  claim more >= 0
  claim if more <= hours
      and not is_enough(hours, policy, before.history, period, before.today)
      and not after.has_leave_after(before.today, period) {
    not qualifies(policy, after.history, period, after.today)
  }

  spec span = period.measured
  spec threshold = policy.threshold_for(period)
  spec known = before.history.shifts_by(before.today)
  spec begun = before.history.leaves_by(before.today)
  the_same_is_known(before.history, after.history, before.today)
  past_days_are_known(after.history, before.today)

  // Each average is a sum over its days, so the two are compared a day at a time.
  surpluses_add_up(span, known, begun, threshold)
  surpluses_add_up(span, after.history.shifts, after.history.leaves, threshold)
  if not after.has_leave_after(before.today, period) {
    prove span.each_day()
        .sum(day => surplus_on(day, after.history.shifts, after.history.leaves, threshold))
      <= span.each_day().sum(day => surplus_on(day, known, begun, threshold)) + 7 * more
  }
}
