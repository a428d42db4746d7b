// The proofs that compare two policies, which differ only in their threshold changes.
part of standing

pub spec fn differ_only_in_changes(a: Policy, b: Policy) -> Bool {
  a.weekly_hours == b.weekly_hours
    and a.break_weeks == b.break_weeks
    and a.regular == b.regular
    and a.newcomer == b.newcomer
}

pub spec fn is_reordering(a: Policy, b: Policy) -> Bool {
  differ_only_in_changes(a, b) and is_permutation(a.threshold_changes, b.threshold_changes)
}

// Whether the policies are the same, apart from changes that are dated after `today`.
pub spec fn agree_through(a: Policy, b: Policy, today: Day) -> Bool {
  differ_only_in_changes(a, b) and every change: ThresholdChange {
    if change.from <= today {
      a.threshold_changes.has(change) == b.threshold_changes.has(change)
    }
  }
}

proof fn a_threshold_ignores_order_and_later_changes(a: Policy, b: Policy, period: Period) {
  require agree_through(a, b, period.measured.last)

  claim a.threshold_for(period) == b.threshold_for(period)
}

pub proof fn the_order_of_changes_changes_no_standing(
  policy: Policy,
  reordered: Policy,
  history: History,
  today: Day,
) {
  require is_reordering(policy, reordered)

  claim if Standing.of(policy, history, today) returns standing {
    Standing.of(reordered, history, today) returns same and same == standing
  }

  prove every period: Period {
    policy.threshold_for(period) == reordered.threshold_for(period)
  } by {
    a_threshold_ignores_order_and_later_changes(policy, reordered, period)
  }
}

// It's safe to enter a change ahead of its day, or to withdraw one. Nobody gains or loses an
// offered day by it, or is told another status.
pub proof fn a_change_to_come_changes_no_offer(
  policy: Policy,
  amended: Policy,
  history: History,
  today: Day,
  standing: Standing,
  amended_standing: Standing,
) {
  require agree_through(policy, amended, today)
  require standing.is_right(policy, history, today),
    amended_standing.is_right(amended, history, today)

  claim every day: Day {
    covers(standing.offers, day) == covers(amended_standing.offers, day)
  }

  claim standing.status == amended_standing.status

  if history.service_start(today, policy.break_weeks) is some(hired) {
    spec until = history.departed_by(today) else today
    prove every before: List<Outcome>, after: List<Outcome> {
      if is_replay(before, policy, history, hired, until)
          and is_replay(after, amended, history, hired, until) {
        every day: Day {
          is_earned(before, day) == is_earned(after, day)
            and can_be_earned(before, day) == can_be_earned(after, day)
        }
      }
    } by {
      the_same_days_are_earned(policy, amended, history, hired, until, before, after)
    }
  }
}

proof fn the_same_days_are_earned(
  policy: Policy,
  amended: Policy,
  history: History,
  hired: Day,
  today: Day,
  before: [Outcome],
  after: [Outcome],
) {
  require agree_through(policy, amended, today)
  require is_replay(before, policy, history, hired, today),
    is_replay(after, amended, history, hired, today)

  claim every day: Day {
    is_earned(before, day) == is_earned(after, day)
      and can_be_earned(before, day) == can_be_earned(after, day)
  }

  periods_are_only_added(policy, hired, today, periods_of(before), today, periods_of(after))
  periods_are_only_added(policy, hired, today, periods_of(after), today, periods_of(before))
  prove every i in 0..before.size {
    after[i].period == before[i].period
      and (after[i].verdict is :qualified) == (before[i].verdict is :qualified)
      and (after[i].verdict is :fell_short) == (before[i].verdict is :fell_short)
  } by {
    if before[i].period.measured.last <= today {
      a_threshold_ignores_order_and_later_changes(policy, amended, before[i].period)
    }
  }
}
