// The proof that a departure ends coverage after the driver's last day.
part of standing

// Whether the driver is employed on this day, going by the events up to the report's date.
pub spec fn Report.expects_employment_on(self, day: Day) -> Bool {
  is_employed_on(@events.filter(event => event.day() <= @today), day)
}

// Nobody is offered a day, or told that they're eligible through one, by which they're known to
// have left.
pub proof fn nothing_is_offered_past_a_departure(policy: Policy, report: Report, day: Day) {
  require report.is_right(policy)

  claim if covers(report.standing.offers, day) { report.expects_employment_on(day) }
  claim if report.standing.status == :eligible(day) { report.expects_employment_on(day) }

  only_a_departure_ends_employment(report.history, report.events, report.today)
  service_runs_from_the_latest_fresh_start(
    report.history, report.events, report.today, policy.break_weeks,
  )
}
