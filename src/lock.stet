// The proof that a lock holds, which compares a driver's standings on two dates.
part of standing

// What a driver was told on one day, and what that was worked out from.
pub spec data Report { events: List<Event>, history: History, today: Day, standing: Standing }

pub spec fn Report.is_right(self, policy: Policy) -> Bool {
  is_consistent(@events)
    and @history.is_record_of(@events)
    and @standing.is_right(policy, @history, @today)
}

// So what's proved of reports holds for every answer that the library gives.
pub proof fn every_report_is_right(policy: Policy, events: List<Event>, today: Day) {
  claim if History.of(events) returns history
      and Standing.of(policy, history, today) returns some(standing) {
    Report { events, history, today, standing }.is_right(policy)
  }
}

// Whether this report is on the same day as the other or later, with no past event corrected.
pub spec fn Report.follows(self, earlier: Report) -> Bool {
  earlier.today <= @today and have_same_past_events(earlier.events, @events, earlier.today)
}

pub spec fn Report.has_started_over_since(self, since: Day, policy: Policy) -> Bool {
  any day: Day {
    since < day <= @today and is_fresh_start(@events, day, policy.break_weeks)
  }
}

// Whether the driver is still employed at the end of today, and hasn't started over since that day.
pub spec fn Report.is_in_service_since(self, since: Day, policy: Policy) -> Bool {
  stays_on_after(@events, @today) and not @has_started_over_since(since, policy)
}

// Whether a driver still has all the coverage that they were told of, from `today` on.
internal spec fn Standing.keeps_coverage_of(self, earlier: Standing, today: Day) -> Bool {
  (every day: Day {
    if day >= today and covers(earlier.offers, day) { covers(@offers, day) }
  })
    and if earlier.status is :eligible(promised) and today <= promised {
      @status is :eligible(through) and through >= promised
    }
}

// A driver who doesn't depart keeps their coverage, whatever else happens after today.
pub proof fn no_drop_in_hours_ends_a_lock(policy: Policy, before: Report, after: Report) {
  require before.is_right(policy), after.is_right(policy), after.follows(before)
  require is_employed_on(after.events, before.today),
    not departs_between(after.events, before.today, after.today),
    not after.events.has(:departure(after.today))

  claim after.standing.keeps_coverage_of(before.standing, after.today)

  staying_on_is_no_break(after.events, before.today, after.today, policy.break_weeks)
  no_short_break_ends_a_lock(policy, before, after)
}

// So does one who departs, once they're back, unless they were away for long enough to start over.
pub proof fn no_short_break_ends_a_lock(policy: Policy, before: Report, after: Report) {
  require before.is_right(policy), after.is_right(policy), after.follows(before)
  require after.is_in_service_since(before.today, policy)

  claim after.standing.keeps_coverage_of(before.standing, after.today)

  service_goes_on(
    before.events, before.history, before.today, after.events, after.history, after.today,
    policy.break_weeks,
  )
  a_lock_holds(
    policy, before.history, before.today, before.standing, after.history, after.today,
    after.standing,
  )
}

// The same, in terms of two histories.
pub proof fn a_lock_holds(
  policy: Policy,
  history: History,
  today: Day,
  before: Standing,
  later_history: History,
  later: Day,
  after: Standing,
) {
  require before.is_right(policy, history, today), after.is_right(policy, later_history, later)
  require today <= later, have_same_shifts_and_leave(history, later_history, today)
  require later_history.departed_by(later) is none
  require later_history.service_start(later, policy.break_weeks)
    == history.service_start(today, policy.break_weeks)

  claim after.keeps_coverage_of(before, later)

  if history.service_start(today, policy.break_weeks) is some(hired) {
    offered_days_stay_earned(
      policy, hired, history, today, before, later_history, later, after.outcomes,
    )
    prove after.follows_outcomes(later)
    prove if before.status is not :departed(_) { before.follows_outcomes(today) }
  }
}

proof fn offered_days_stay_earned(
  policy: Policy,
  hired: Day,
  history: History,
  today: Day,
  before: Standing,
  later_history: History,
  later: Day,
  after: [Outcome],
) {
  require before.is_right(policy, history, today)
  require history.service_start(today, policy.break_weeks) == hired
  require is_replay(after, policy, later_history, hired, later)
  require today <= later, have_same_shifts_and_leave(history, later_history, today)

  claim every day: Day {
    if covers(before.offers, day) { is_earned(after, day) }
  }

  match history.departed_by(today) {
    none => earned_days_stay_earned(
      policy, hired, history, today, before.outcomes, later_history, later, after,
    )
    some(last_day) => if last_day == today {
      prove every all: List<Outcome> {
        if is_replay(all, policy, history, hired, today) and before.outcomes == finished_of(all) {
          every day: Day {
            if is_earned(before.outcomes, day) { is_earned(after, day) }
          }
        }
      } by {
        earned_days_stay_earned(policy, hired, history, today, all, later_history, later, after)
      }
    }
  }
}

proof fn earned_days_stay_earned(
  policy: Policy,
  hired: Day,
  history: History,
  today: Day,
  before: [Outcome],
  later_history: History,
  later: Day,
  after: [Outcome],
) {
  require is_replay(before, policy, history, hired, today)
  require is_replay(after, policy, later_history, hired, later)
  require today <= later, have_same_shifts_and_leave(history, later_history, today)

  claim every day: Day {
    if is_earned(before, day) { is_earned(after, day) }
  }

  periods_are_only_added(policy, hired, today, periods_of(before), later, periods_of(after))
  the_same_past_has_the_same_days(history, later_history, today)
  prove every i in 0..before.size {
    after[i].period == before[i].period
      and if before[i].verdict is :qualified { after[i].verdict is :qualified }
  } by {
    the_past_is_settled(
      history,
      later_history,
      today,
      before[i].period.measured,
      policy.threshold_for(before[i].period),
    )
  }
}
