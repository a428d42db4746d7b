// The proofs that neither protected leave nor work ever costs a driver coverage, and that light
// work during leave earns none.
part of standing

// Whether a day's work is a seventh of a period's threshold or less, or is outside the period.
pub spec fn is_light_for(period: Period, policy: Policy, history: History, day: Day) -> Bool {
  not period.measured.has(day)
    or worked_on(Int(day), history.shifts) * 7 <= policy.threshold_for(period).units
}

// A period for which the work on a day of leave is light comes out as if the driver hadn't worked
// that day, down to its average. If it's light for all of their periods, so does their standing.
pub proof fn light_work_on_leave_changes_nothing(
  policy: Policy,
  today: Day,
  history: History,
  resting: History,
  day: Day,
) {
  require is_on_leave(Int(day), history.leaves)
  require resting.spells == history.spells, is_permutation(resting.leaves, history.leaves)
  require is_permutation(resting.shifts, history.shifts.filter(shift => shift.day != day))

  claim if Standing.of(policy, history, today) returns some(standing) {
    Standing.of(policy, resting, today) returns some(other) and every outcome in standing.outcomes {
      if is_light_for(outcome.period, policy, history, day) { other.outcomes.has(outcome) }
    }
  }

  claim if Standing.of(policy, history, today) returns standing
      and (standing is not some(told)
        or every outcome in told.outcomes { is_light_for(outcome.period, policy, history, day) }) {
    Standing.of(policy, resting, today) returns same and same == standing
  }

  if history.service_start(today, policy.break_weeks) is some(hired) {
    spec until = history.departed_by(today) else today
    light_work_changes_no_outcome(policy, history, resting, day, hired, until)
    prove every before: List<Outcome>, after: List<Outcome> {
      if agree_where_light(before, after, policy, history, day) {
        agree_where_light(finished_of(before), finished_of(after), policy, history, day)
      }
    } by {
      finished_periods_agree(
        before,
        after,
        outcome => is_light_for(outcome.period, policy, history, day),
      )
    }
  }
}

proof fn light_work_changes_no_outcome(
  policy: Policy,
  history: History,
  resting: History,
  day: Day,
  hired: Day,
  today: Day,
) {
  require is_on_leave(Int(day), history.leaves), is_permutation(resting.leaves, history.leaves)
  require is_permutation(resting.shifts, history.shifts.filter(shift => shift.day != day))

  claim if replay(policy, history, hired, today) returns before {
    replay(policy, resting, hired, today) returns after
      and agree_where_light(before, after, policy, history, day)
  }

  prove every period: Period {
    if is_light_for(period, policy, history, day) {
      judge(policy, history, period, today) == judge(policy, resting, period, today)
    }
  } by {
    light_work_changes_no_average(
      history,
      resting,
      day,
      period.measured,
      today,
      policy.threshold_for(period),
    )
  }
}

// Whether the same periods are open in both, and those for which the work is light are alike.
spec fn agree_where_light(
  a: [Outcome],
  b: [Outcome],
  policy: Policy,
  history: History,
  day: Day,
) -> Bool {
  agree_where(a, b, outcome => is_light_for(outcome.period, policy, history, day))
}

proof fn light_work_changes_no_average(
  history: History,
  resting: History,
  day: Day,
  span: Span,
  today: Day,
  threshold: WeeklyHours,
) {
  require is_on_leave(Int(day), history.leaves),
    not span.has(day) or worked_on(Int(day), history.shifts) * 7 <= threshold.units
  require is_permutation(resting.leaves, history.leaves)
  require is_permutation(resting.shifts, history.shifts.filter(shift => shift.day != day))

  claim history.hours_counted_by(span, today, threshold)
    == resting.hours_counted_by(span, today, threshold)
  claim history.days_counted_by(span, today, threshold)
    == resting.days_counted_by(span, today, threshold)

  past_days_are_known(history, today)
  past_days_are_known(resting, today)
  prove every other: Int {
    worked_on(other, resting.shifts)
      == if other == Int(day) { 0 } else { worked_on(other, history.shifts) }
  }

  prove every other: Int {
    is_on_leave(other, resting.leaves_by(today)) == is_on_leave(other, history.leaves_by(today))
  }
}

// With more of the same time counted as protected leave, a driver is offered at least the same
// days.
pub proof fn leave_never_costs_coverage(
  policy: Policy,
  today: Day,
  history: History,
  standing: Standing,
  with_leave: History,
  standing_with_leave: Standing,
) {
  require standing.is_right(policy, history, today),
    standing_with_leave.is_right(policy, with_leave, today)
  require with_leave.spells == history.spells, is_permutation(with_leave.shifts, history.shifts)
  require every leave in history.leaves { with_leave.leaves.has(leave) }

  claim standing_with_leave.keeps_coverage_of(standing, today)

  more_never_costs_coverage(policy, today, history, standing, with_leave, standing_with_leave)
}

// With the same leave, and at least as many hours on every day, a driver is offered at least the
// same days. So it's safe to work on leave, even for long enough that the day counts.
pub proof fn hours_never_cost_coverage(
  policy: Policy,
  today: Day,
  history: History,
  standing: Standing,
  with_hours: History,
  standing_with_hours: Standing,
) {
  require standing.is_right(policy, history, today),
    standing_with_hours.is_right(policy, with_hours, today)
  require with_hours.spells == history.spells, is_permutation(with_hours.leaves, history.leaves)
  require every day: Int {
    worked_on(day, with_hours.shifts) >= worked_on(day, history.shifts)
  }

  claim standing_with_hours.keeps_coverage_of(standing, today)

  more_never_costs_coverage(policy, today, history, standing, with_hours, standing_with_hours)
}

// Whether `more` has all of the other history's leave, and at least its hours on every day.
spec fn has_no_less(more: History, history: History) -> Bool {
  (every leave in history.leaves { more.leaves.has(leave) }) and every day: Int {
    worked_on(day, more.shifts) >= worked_on(day, history.shifts)
  }
}

proof fn more_never_costs_coverage(
  policy: Policy,
  today: Day,
  history: History,
  standing: Standing,
  more: History,
  standing_with_more: Standing,
) {
  require standing.is_right(policy, history, today),
    standing_with_more.is_right(policy, more, today)
  require more.spells == history.spells, has_no_less(more, history)

  claim standing_with_more.keeps_coverage_of(standing, today)

  if history.service_start(today, policy.break_weeks) is some(hired) {
    if history.departed_by(today) is none {
      more_keeps_days_earned(
        policy, hired, today, history, standing.outcomes, more, standing_with_more.outcomes,
      )
    } else if history.departed_by(today) == today {
      prove every before: List<Outcome> {
        every after: List<Outcome> {
          if is_replay(before, policy, history, hired, today)
              and is_replay(after, policy, more, hired, today)
              and is_earned(finished_of(before), today) {
            is_earned(finished_of(after), today)
          }
        }
      } by {
        more_keeps_days_earned(policy, hired, today, history, before, more, after)
      }
    }
  }
}

proof fn more_keeps_days_earned(
  policy: Policy,
  hired: Day,
  today: Day,
  history: History,
  before: [Outcome],
  more: History,
  after: [Outcome],
) {
  require is_replay(before, policy, history, hired, today)
  require is_replay(after, policy, more, hired, today)
  require has_no_less(more, history)

  claim every day: Day {
    if is_earned(before, day) { is_earned(after, day) }
  }

  periods_are_only_added(policy, hired, today, periods_of(before), today, periods_of(after))
  prove every i in 0..before.size {
    after[i].period == before[i].period
      and if before[i].verdict is :qualified { after[i].verdict is :qualified }
  } by {
    more_keeps_a_period_qualified(policy, history, more, before[i].period, today)
  }
}

proof fn more_keeps_a_period_qualified(
  policy: Policy,
  history: History,
  more: History,
  period: Period,
  today: Day,
) {
  require has_no_less(more, history)

  claim if qualifies(policy, history, period, today) { qualifies(policy, more, period, today) }

  spec threshold = policy.threshold_for(period)

  // Each average is a sum over its days, so the two are compared a day at a time.
  surpluses_add_up(period.measured, history.shifts, history.leaves, threshold)
  surpluses_add_up(period.measured, more.shifts, more.leaves, threshold)
  sum_le(
    period.measured.each_day(),
    day => surplus_on(day, history.shifts, history.leaves, threshold),
    day => surplus_on(day, more.shifts, more.leaves, threshold),
  )
}
