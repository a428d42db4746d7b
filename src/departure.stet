// The proofs that a departure ends coverage after the driver's last day, and no sooner, whatever
// leave runs past it.
part of standing

// Whether the driver is employed on this day, going by the events up to the snapshot's date.
pub spec fn Snapshot.expects_employment_on(self, day: Day) -> Bool {
  is_employed_on(@events.filter(event => event.day() <= @today), day)
}

// Nobody is offered a day, or told that they're eligible through one, by which they're known to
// have left.
pub proof fn nothing_is_offered_past_a_departure(policy: Policy, snapshot: Snapshot, day: Day) {
  require snapshot.is_right(policy)

  claim if covers(snapshot.standing.offers, day) { snapshot.expects_employment_on(day) }
  claim if snapshot.standing.status == :eligible(day) { snapshot.expects_employment_on(day) }

  only_a_departure_ends_employment(snapshot.history, snapshot.events, snapshot.today)
  service_runs_from_the_latest_fresh_start(
    snapshot.history, snapshot.events, snapshot.today, policy.break_weeks,
  )
}

// A day that was offered stays offered if the driver is employed on it, even if it's their last.
pub proof fn a_lock_holds_through_the_last_day(policy: Policy, before: Snapshot, after: Snapshot) {
  require before.is_right(policy), after.is_right(policy), after.follows(before)
  require is_employed_on(after.events, after.today),
    not after.has_started_over_since(before.today, policy)

  claim if covers(before.standing.offers, after.today) {
    covers(after.standing.offers, after.today)
  }

  service_goes_on(
    before.events, before.history, before.today, after.events, after.history, after.today,
    policy.break_weeks,
  )
  if not after.events.has(:departure(after.today)) {
    no_short_break_ends_a_lock(policy, before, after)
  } else if before.history.service_start(before.today, policy.break_weeks) is some(hired) {
    prove every all: List<Outcome> {
      if is_replay(all, policy, after.history, hired, after.today)
          and covers(before.standing.offers, after.today) {
        is_earned(finished_of(all), after.today)
      }
    } by {
      offered_days_stay_earned(
        policy, hired, before.history, before.today, before.standing, after.history, after.today,
        all,
      )
    }
  }
}

// Whether the driver has left by `today`, and the histories agree on every day through their last.
// So one may have leave that runs past that day, where the other's ends on it.
pub spec fn differ_only_after_leaving(a: History, b: History, today: Day) -> Bool {
  a.spells == b.spells and a.departed_by(today) is some(last_day) and have_same_days(a, b, last_day)
}

// From a driver's last day until any rehire, it makes no difference to their standing how far their
// leave runs past that day.
pub proof fn leave_past_a_departure_changes_no_standing(
  policy: Policy,
  history: History,
  other: History,
  today: Day,
) {
  require differ_only_after_leaving(history, other, today)

  claim if Standing.of(policy, history, today) returns standing {
    Standing.of(policy, other, today) returns same and same == standing
  }

  if history.service_start(today, policy.break_weeks) is some(hired)
      and history.departed_by(today) is some(last_day) {
    the_same_days_finish_alike(policy, history, other, hired, last_day)
  }

  prove every before: List<Outcome>, after: List<Outcome> {
    if agree_where_finished(before, after) { finished_of(before) == finished_of(after) }
  } by {
    finished_periods_agree(before, after, outcome => outcome.verdict is not :open(_))
  }
}

proof fn the_same_days_finish_alike(
  policy: Policy,
  history: History,
  other: History,
  hired: Day,
  today: Day,
) {
  require have_same_days(history, other, today)

  claim if replay(policy, history, hired, today) returns before {
    replay(policy, other, hired, today) returns after and agree_where_finished(before, after)
  }

  prove every period: Period {
    if period.is_finished(today) {
      judge(policy, history, period, today) == judge(policy, other, period, today)
    }
  } by {
    the_past_is_settled(history, other, today, period.measured, policy.threshold_for(period))
  }
}

spec fn agree_where_finished(a: [Outcome], b: [Outcome]) -> Bool {
  agree_where(a, b, outcome => outcome.verdict is not :open(_))
}
