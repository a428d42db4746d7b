// Decides a driver's standing on a date. This is the library's entry point.
import ./average { Average, Hours }
import ./calendar { Day, Span, merged }
import ./history { History }
import ./policy { Period, Policy }

// An open period is still being measured, and takes `needed` more hours to qualify.
pub type Verdict = qualified | fell_short | open(needed: Hours)

pub data Outcome { period: Period, average: Average, verdict: Verdict }

// `through` is the last day that the status is locked in for, whatever hours the driver works.
pub type Status = eligible(through: Day) | not_eligible(through: Day) | departed(last_day: Day)

pub data Standing {
  status: Status,
  offers: List<Span>,       // The coverage that has been earned for today or later, earliest first.
  outcomes: List<Outcome>,  // The newcomer period, and then the regular ones in order.
}

// A driver's standing at the end of `today`, or none if they haven't been hired by then. It fails
// only if a period falls outside the calendar.
pub fn Standing.of(policy: Policy, history: History, today: Day) -> Standing? {
  hired = try history.service_start(today, policy.break_weeks)
  if history.departed_before(today) is some(last_day) {
    finished =
      replay(policy, history, hired, last_day).filter(outcome => outcome.verdict is not :open(_))
    return Standing { status: :departed(last_day), offers: [], outcomes: finished }
  }

  standing_from(replay(policy, history, hired, today), today)
}

fn replay(policy: Policy, history: History, hired: Day, today: Day) -> List<Outcome> {
  policy.periods(hired, today).map(period => judge(policy, history, period, today))
}

fn judge(policy: Policy, history: History, period: Period, today: Day) -> Outcome {
  average = history.average(period.measured, today)
  verdict: Verdict = if not period.is_finished(today) {
    :open(average.shortfall(policy.weekly_hours))
  } else if average.meets(policy.weekly_hours) {
    :qualified
  } else {
    :fell_short
  }

  Outcome { period, average, verdict }
}

// A period that fell short takes nothing away from one that qualified. That's what makes a lock
// hold, and an overlap favor the driver.
fn standing_from(take outcomes: List<Outcome>, today: Day) -> Standing {
  offers = locked_days(outcomes.filter(outcome => outcome.verdict is :qualified), today)
  if offers.first() is some(offer) and offer.has(today) {
    return Standing { status: :eligible(offer.last), offers, outcomes }
  }

  possible = locked_days(outcomes.filter(outcome => outcome.verdict is not :fell_short), today)
  soonest = possible.first() else panic("the latest period is still open")
  Standing { status: :not_eligible(soonest.first - 1), offers, outcomes }
}

// The days from `today` on that are in any of these periods' locks.
fn locked_days(outcomes: [Outcome], today: Day) -> List<Span> {
  merged(outcomes.filter_map(outcome => outcome.period.locked.rest_from(today)))
}
