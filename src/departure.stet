// The proof that a departure ends coverage after the driver's last day, and no sooner.
part of standing

// Whether the driver is employed on this day, going by the events up to the report's date.
pub spec fn Report.expects_employment_on(self, day: Day) -> Bool {
  is_employed_on(@events.filter(event => event.day() <= @today), day)
}

// Nobody is offered a day, or told that they're eligible through one, by which they're known to
// have left.
pub proof fn nothing_is_offered_past_a_departure(policy: Policy, report: Report, day: Day) {
  require report.is_right(policy)

  claim if covers(report.standing.offers, day) { report.expects_employment_on(day) }
  claim if report.standing.status == :eligible(day) { report.expects_employment_on(day) }

  only_a_departure_ends_employment(report.history, report.events, report.today)
  service_runs_from_the_latest_fresh_start(
    report.history, report.events, report.today, policy.break_weeks,
  )
}

// A day that was offered stays offered if the driver is employed on it, even if it's their last.
pub proof fn a_lock_holds_through_the_last_day(policy: Policy, before: Report, after: Report) {
  require before.is_right(policy), after.is_right(policy), after.follows(before)
  require is_employed_on(after.events, after.today),
    not after.has_started_over_since(before.today, policy)

  claim if covers(before.standing.offers, after.today) {
    covers(after.standing.offers, after.today)
  }

  service_goes_on(
    before.events, before.history, before.today, after.events, after.history, after.today,
    policy.break_weeks,
  )
  if not after.events.has(:departure(after.today)) {
    no_short_break_ends_a_lock(policy, before, after)
  } else if before.history.service_start(before.today, policy.break_weeks) is some(hired) {
    prove every all: List<Outcome> {
      if is_replay(all, policy, after.history, hired, after.today)
          and covers(before.standing.offers, after.today) {
        is_earned(finished_of(all), after.today)
      }
    } by {
      offered_days_stay_earned(
        policy, hired, before.history, before.today, before.standing, after.history, after.today,
        all,
      )
    }
  }
}
