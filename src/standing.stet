// Decides a driver's standing on a date. This is the library's entry point.
import ./average {
  Average, Hours, WeeklyHours, counted_days, counted_hours, is_left_out, is_on_leave, surplus_on,
  surpluses_add_up, worked_on,
}
import ./calendar { Day, OutsideCalendar, Span, are_apart, covers, merged }
import ./history {
  Event, History, departs_between, have_same_days, have_same_past_events,
  have_same_shifts_and_leave, is_consistent, is_employed_on, is_fresh_start,
  only_a_departure_ends_employment, past_days_are_known, service_goes_on,
  service_runs_from_the_latest_fresh_start, staying_on_is_no_break, stays_on_after,
  the_past_is_settled, the_same_is_known,
}
import ./policy {
  Period, Policy, ThresholdChange, added_periods_lock_later, periods_are_only_added,
}

part snapshot, replays                                    // What the proofs share.
part lock, needed, waiting, leave, departure, thresholds  // The proofs, by subject.

// An open period is still being measured, and takes `needed` more hours to qualify, on days outside
// the leave that has begun.
pub type Verdict = qualified | fell_short | open(needed: Hours)

pub data Outcome { period: Period, average: Average, verdict: Verdict }

// `through` is the last day that the status is locked in for, whatever hours the driver works. A
// driver has departed from the end of their last day, and may still be offered that day.
pub type Status = eligible(through: Day) | not_eligible(through: Day) | departed(last_day: Day)

pub data Standing {
  status: Status,
  offers: List<Span>,       // The coverage that has been earned for today or later, earliest first.
  outcomes: List<Outcome>,  // The newcomer period, and then the regular ones in order.
}

// Whether a period has finished by `today`, with enough hours on its days that aren't left out.
pub spec fn qualifies(policy: Policy, history: History, period: Period, today: Day) -> Bool {
  threshold = policy.threshold_for(period)
  period.measured.last <= today
    and counted_hours(period.measured, history.shifts, history.leaves, threshold) * 7
      >= threshold.units * counted_days(period.measured, history.shifts, history.leaves, threshold)
}

// Whether this many more hundredths of an hour would be enough, on days outside the leave that has
// begun.
pub spec fn is_enough(
  more: Int,
  policy: Policy,
  history: History,
  period: Period,
  today: Day,
) -> Bool {
  threshold = policy.threshold_for(period)
  (history.hours_counted_by(period.measured, today, threshold) + more) * 7
    >= threshold.units * history.days_counted_by(period.measured, today, threshold)
}

internal spec fn Outcome.is_right(self, policy: Policy, history: History, today: Day) -> Bool {
  threshold = policy.threshold_for(@period)
  @average.hours.units == history.hours_counted_by(@period.measured, today, threshold)
    and @average.days == history.days_counted_by(@period.measured, today, threshold)
    and (@verdict is :qualified) == qualifies(policy, history, @period, today)
    and (@verdict is :open(_)) == (today < @period.measured.last)
    and if @verdict is :open(needed) {
      needed >= 0
        and is_enough(needed.units, policy, history, @period, today)
        and (needed == 0 or not is_enough(needed.units - 1, policy, history, @period, today))
    }
}

// Whether there's an outcome for each of the driver's periods, and each one is right.
pub spec fn is_replay(
  outcomes: [Outcome],
  policy: Policy,
  history: History,
  hired: Day,
  today: Day,
) -> Bool {
  policy.is_schedule(hired, today, periods_of(outcomes))
    and every outcome in outcomes { outcome.is_right(policy, history, today) }
}

pub spec fn periods_of(outcomes: [Outcome]) -> [Period] { outcomes.map(outcome => outcome.period) }

pub spec fn finished_of(outcomes: [Outcome]) -> [Outcome] {
  outcomes.filter(outcome => outcome.verdict is not :open(_))
}

// Whether some period that qualified has this day in its lock, whatever the other periods came to.
pub spec fn is_earned(outcomes: [Outcome], day: Day) -> Bool {
  any outcome in outcomes {
    outcome.verdict is :qualified
      and outcome.period.locked.first <= day <= outcome.period.locked.last
  }
}

// Whether some period that qualified, or still could, has this day in its lock.
pub spec fn can_be_earned(outcomes: [Outcome], day: Day) -> Bool {
  any outcome in outcomes {
    outcome.verdict is not :fell_short
      and outcome.period.locked.first <= day <= outcome.period.locked.last
  }
}

// The offers are exactly the earned days, and an eligible driver is told the end of today's run of
// them. Anyone else is told the last day before one that can be earned.
internal spec fn Standing.follows_outcomes(self, today: Day) -> Bool {
  (every day: Day {
    covers(@offers, day) == (day >= today and is_earned(@outcomes, day))
  })
    and are_apart(@offers)
    and match @status {
      :eligible(through) => today <= through and every day: Day {
        if today <= day and day - through <= 1 { is_earned(@outcomes, day) == (day <= through) }
      }
      :not_eligible(through) => not is_earned(@outcomes, today)
        and today <= through
        and (every day: Day {
          if today <= day <= through { not can_be_earned(@outcomes, day) }
        })
        and Day.of(Int(through) + 1) is some(next)
        and can_be_earned(@outcomes, next)
      :departed(_) => false
    }
}

// A driver who has departed keeps the periods that finished by their last day, and is offered
// nothing past it. Anyone else's standing follows from their periods.
internal spec fn Standing.is_right(self, policy: Policy, history: History, today: Day) -> Bool {
  match history.departed_by(today) {
    some(last_day) => @status == :departed(last_day)
      and @offers.size <= 1
      and (every day: Day {
        covers(@offers, day) == (today <= day <= last_day and is_earned(@outcomes, day))
      })
      and history.service_start(today, policy.break_weeks) is some(start)
      and any all: List<Outcome> {
        is_replay(all, policy, history, start, last_day) and @outcomes == finished_of(all)
      }
    none => @follows_outcomes(today)
      and history.service_start(today, policy.break_weeks) is some(start)
      and is_replay(@outcomes, policy, history, start, today)
  }
}

// A driver's standing at the end of `today`, or none if they haven't been hired by then. It fails
// only if a period falls outside the calendar.
pub fn Standing.of(policy: Policy, history: History, today: Day) -> Standing?
    fails OutsideCalendar {
  claim never panics
  claim terminates
  claim if policy.has_room_after(today) { succeeds }
  claim if succeeds {
    (result is none) == (history.service_start(today, policy.break_weeks) is none)
  }

  claim if succeeds and result is some(standing) { standing.is_right(policy, history, today) }

  hired = try history.service_start(today, policy.break_weeks)
  if history.departed_by(today) is some(last_day) {
    finished =
      replay(policy, history, hired, last_day).filter(outcome => outcome.verdict is not :open(_))

    // Their last day is still one of their employment, so they keep it if they earned it.
    is_covered = today == last_day
      and finished.any(
        outcome => outcome.verdict is :qualified and outcome.period.locked.has(today)
      )
    offers: List<Span> = if is_covered { [Span { first: today, last: today }] } else { [] }
    return Standing { status: :departed(last_day), offers, outcomes: finished }
  }

  standing_from(replay(policy, history, hired, today), today)
}

internal fn replay(policy: Policy, history: History, hired: Day, today: Day) -> List<Outcome> {
  claim if hired <= today and policy.has_room_after(today) { succeeds }
  claim if succeeds { is_replay(result, policy, history, hired, today) }

  periods = policy.periods(hired, today)
  outcomes = periods.map(period => judge(policy, history, period, today))
  prove periods_of(outcomes) == periods
  outcomes
}

fn judge(policy: Policy, history: History, period: Period, today: Day) -> Outcome {
  claim result.period == period and result.is_right(policy, history, today)

  threshold = policy.threshold_for(period)
  average = history.average(period.measured, today, threshold)
  verdict: Verdict = if not period.is_finished(today) {
    :open(average.shortfall(threshold))
  } else if average.meets(threshold) {
    :qualified
  } else {
    :fell_short
  }

  Outcome { period, average, verdict }
}

// A period that fell short takes nothing away from one that qualified. That's what makes a lock
// hold, and an overlap favor the driver.
fn standing_from(take outcomes: List<Outcome>, today: Day) -> Standing {
  // There's always a lock that's still undecided, and no such lock has begun.
  proved require any outcome in outcomes { outcome.verdict is :open(_) }
  proved require every outcome in outcomes {
    if outcome.verdict is :open(_) { today < outcome.period.locked.first }
  }

  claim result.outcomes == old outcomes and result.follows_outcomes(today)

  offers = locked_days(outcomes.filter(outcome => outcome.verdict is :qualified), today)

  // The offers are in order and none begins before today, so only the first can include it.
  prove covers(offers, today) == (offers.size > 0 and offers[0].has(today))

  if offers.first() is some(offer) and offer.has(today) {
    return Standing { status: :eligible(offer.last), offers, outcomes }
  }

  possible = locked_days(outcomes.filter(outcome => outcome.verdict is not :fell_short), today)
  prove every outcome in outcomes {
    if outcome.verdict is :open(_) { covers(possible, outcome.period.locked.first) }
  }

  soonest = possible.first() else panic("the latest period is still open")
  prove covers(possible, soonest.first)
  Standing { status: :not_eligible(soonest.first - 1), offers, outcomes }
}

// The days from `today` on that are in any of these periods' locks.
internal fn locked_days(outcomes: [Outcome], today: Day) -> List<Span> {
  claim every day: Day {
    covers(result, day)
      == (day >= today and any outcome in outcomes { outcome.period.locked.has(day) })
  }

  claim are_apart(result)

  merged(outcomes.filter_map(outcome => outcome.period.locked.rest_from(today)))
}
