// The proof that the hours needed are right, which compares a period while it's open with the same
// period once it has finished.
part of standing

// The hundredths of an hour that were worked in a period after `day`.
pub spec fn Report.worked_after(self, day: Day, period: Period) -> Int {
  worked(period.measured, @history.shifts.filter(shift => shift.day > day))
}

pub spec fn Report.has_leave_after(self, day: Day, period: Period) -> Bool {
  any leave in @history.leaves { day < leave.first <= period.measured.last }
}

// A driver who works the hours that they were told, in what's left of the period, is offered its
// lock. One who works any less falls short, unless new leave has lowered the hours since.
pub proof fn the_hours_needed_are_right(
  policy: Policy,
  before: Report,
  after: Report,
  at: Size,
  needed: Hours,
) {
  require before.is_right(policy), after.is_right(policy), after.follows(before)
  require after.is_in_service_since(before.today, policy)
  require at < before.standing.outcomes.size, before.standing.outcomes[at].verdict == :open(needed)
  require before.standing.outcomes[at].period.measured.last <= after.today

  spec period = before.standing.outcomes[at].period
  spec more = after.worked_after(before.today, period)

  claim at < after.standing.outcomes.size and after.standing.outcomes[at].period == period
  claim if more >= needed.units {
    after.standing.outcomes[at].verdict is :qualified and every day: Day {
      if day >= after.today and period.locked.has(day) { covers(after.standing.offers, day) }
    }
  }

  claim if more < needed.units and not after.has_leave_after(before.today, period) {
    after.standing.outcomes[at].verdict is :fell_short
  }

  service_goes_on(
    before.events, before.history, before.today, after.events, after.history, after.today,
    policy.break_weeks,
  )
  if before.history.service_start(before.today, policy.break_weeks) is some(hired) {
    periods_are_only_added(
      policy,
      hired,
      before.today,
      periods_of(before.standing.outcomes),
      after.today,
      periods_of(after.standing.outcomes),
    )
    prove before.standing.outcomes[at].is_right(policy, before.history, before.today)
    prove after.standing.outcomes[at].is_right(policy, after.history, after.today)
    enough_then_is_enough_now(policy, before.history, before.today, after, period, needed.units)
    enough_then_is_enough_now(policy, before.history, before.today, after, period, needed.units - 1)
  }
}

proof fn enough_then_is_enough_now(
  policy: Policy,
  history: History,
  today: Day,
  after: Report,
  period: Period,
  hours: Int,
) {
  require have_same_past(history, after.history, today), period.measured.last <= after.today

  spec more = after.worked_after(today, period)

  claim more >= 0
  claim if more >= hours and is_enough(hours, policy, history, period, today) {
    qualifies(policy, after.history, period, after.today)
  }

  claim if more <= hours
      and not is_enough(hours, policy, history, period, today)
      and not after.has_leave_after(today, period) {
    not qualifies(policy, after.history, period, after.today)
  }

  spec span = period.measured
  prove history.worked_by(span, today) == after.history.worked_by(span, today)
  prove worked(span, after.history.shifts) == after.history.worked_by(span, today) + more
  prove history.days_counted_by(span, today) == after.history.days_counted_by(span, today)
  prove counted_days(span, after.history.leaves) <= after.history.days_counted_by(span, today)
  prove if not after.has_leave_after(today, period) {
    counted_days(span, after.history.leaves) == after.history.days_counted_by(span, today)
  }
}
