// The company's thresholds, and the periods that it measures drivers over.
import json { Json }
import ./average { WeeklyHours }
import ./calendar { Day, MonthDay, OutsideCalendar, Span, months_follow_on }

part schedule

// The calendar has 120,000 months in all.
pub type Months = Int where 1 <= it <= 120_000
pub type WaitMonths = Int where 0 <= it <= 120_000
pub type Weeks = Int where it >= 1

pub data Policy {
  weekly_hours: WeeklyHours,  // The average that earns coverage, until the earliest change.
  break_weeks: Weeks,  // A driver who's rehired after at least this long is a newcomer again.
  regular: Regular,
  newcomer: Newcomer,
  threshold_changes: ThresholdChanges = [],
}

// A policy with no changes is written without the field.
pub Policy is Json { omits_defaults = true }

// A threshold that's in force on `from`, and until the next change's day.
pub data ThresholdChange { from: Day, weekly_hours: WeeklyHours }

// They may be in any order.
pub type ThresholdChanges = List<ThresholdChange>
  where have_different_days(it), "two entries are from the same day"

fn have_different_days(changes: [ThresholdChange]) -> Bool {
  claim result == every j in 0..changes.size {
    every i in 0..j { changes[i].from != changes[j].from }
  }

  var days = Set<Day>()
  for at, change in changes {
    invariant every day: Day {
      days.has(day) == any i in 0..at { changes[i].from == day }
    }

    if days.has(change.from) { return false }
    days.add(change.from)
  }

  true
}

// A period is held to the threshold of its last measured day, whatever the report's date. So its
// hours needed are right from the start, and its result stands once it has finished.
internal fn Policy.threshold_for(self, period: Period) -> WeeklyHours {
  claim @is_in_force(result, period.measured.last)

  latest = @threshold_changes
    .filter(change => change.from <= period.measured.last)
    .max_by(change => change.from)
  latest?.weekly_hours else @weekly_hours
}

// Whether this threshold is that of a change that has come by `day` with no other since, or the
// policy's own if none has come.
internal spec fn Policy.is_in_force(self, threshold: WeeklyHours, day: Day) -> Bool {
  if every change in @threshold_changes { day < change.from } { return threshold == @weekly_hours }
  any change in @threshold_changes {
    change.from <= day
      and change.weekly_hours == threshold
      and every other in @threshold_changes { not (change.from < other.from <= day) }
  }
}

// Any one of the company's regular periods. The others come before and after it, one for every
// `lock_months`, so that each lock begins as the last one ends.
pub data Regular { measure_from: Day, measure_months: Months, lock_from: Day, lock_months: Months }
  where is_lock_after_measuring(measure_from, measure_months, lock_from),
    "the lock must begin after the measuring ends",
    meets_day_of_month_rule(measure_from, measure_months, lock_from),
    "when lock_from's month is just measure_months after measure_from's, its day of the month can't be earlier than measure_from's"

// A newcomer's lock begins on the first of the month after the measuring ends, plus `wait_months`.
pub data Newcomer {
  measure_from: NewcomerStart,
  measure_months: Months,
  wait_months: WaitMonths,
  lock_months: Months,
}

// `first_of_month` is the first one that's on or after the day of the hire.
pub type NewcomerStart = hire_day | first_of_month

pub type Kind = newcomer | regular

// The hours worked in `measured` decide the driver's standing throughout `locked`.
pub data Period { kind: Kind, measured: Span, locked: Span } where measured.last < locked.first

// The rule on when a regular lock may begin: over `measure_months` calendar months after
// `measure_from`, or just that many and on no earlier day of the month. It compares days of the
// month, since a short month could hide an overlap that other periods of the schedule would have.
fn meets_day_of_month_rule(measure_from: Day, measure_months: Months, lock_from: Day) -> Bool {
  spec start = measure_from.month_day()

  claim result == not lock_from.month_day()
    .is_before(MonthDay { month: start.month + measure_months, day: start.day })
  claim if result {
    is_lock_after_measuring(measure_from, measure_months, lock_from)
  }

  apart = measure_from.months_until(lock_from)
  apart > measure_months
    or apart == measure_months and measure_from.date().day <= lock_from.date().day
}

// This only picks a refusal's message. Every policy that meets the rule above passes it, so it's
// asked first just to give a plain overlap the plainer reason.
fn is_lock_after_measuring(measure_from: Day, measure_months: Months, lock_from: Day) -> Bool {
  next = measure_from.plus_months(measure_months) catch OutsideCalendar(_) { return false }
  next <= lock_from
}

// The `count` months that begin `offset` months after `anchor`. Both ends are counted from the
// anchor, so a schedule that's anchored on a 31st doesn't drift after February.
fn months_from(anchor: Day, offset: Int, count: Months) -> Span {
  claim if succeeds {
    result.first.month_day() == anchor.months_on(offset)
      and result.ends_just_before(anchor.months_on(offset + count))
  }

  Span { first: anchor.plus_months(offset), last: anchor.plus_months(offset + count) - 1 }
}

// Period 0 is the one that the policy gives.
internal fn Regular.period(self, number: Int) -> Period {
  claim succeeds
    == (@measure_from.months_on(number * @lock_months).month >= 0
      and @lock_from.months_on((number + 1) * @lock_months).month < 120_000)
  claim if succeeds {
    @has_period(result) and @offset_of(result) == number * @lock_months
  }

  Period {
    kind: :regular,
    measured: months_from(@measure_from, number * @lock_months, @measure_months),
    locked: Span { first: @lock_start(number), last: @lock_start(number + 1) - 1 },
  }
}

fn Regular.lock_start(self, number: Int) -> Day { @lock_from.plus_months(number * @lock_months) }

// The number of the first period that someone who's hired on this day is there for all of.
internal fn Regular.first_number(self, hired: Day) -> Int {
  claim if succeeds { @is_first_offset(result * @lock_months, hired) }

  number = @measure_from.months_until(hired).ceil_div(@lock_months)
  if @measure_from.plus_months(number * @lock_months) < hired { number + 1 } else { number }
}

fn first_of_month_from(day: Day) -> Day {
  claim if succeeds { result.month_day() == first_on_or_after(day) }

  if day == day.start_of_month() { day } else { day.start_of_month().plus_months(1) }
}

// If a newcomer's lock would end before their first regular one begins, it's extended to meet it.
internal fn Policy.newcomer_period(self, hired: Day) -> Period {
  claim if succeeds {
    every number: Int {
      if @regular.is_first_offset(number * @regular.lock_months, hired) {
        @newcomer.has_period(
          result,
          hired,
          @regular.lock_from.months_on(number * @regular.lock_months),
        )
      }
    }
  }

  start = match @newcomer.measure_from {
    :hire_day => hired
    :first_of_month => first_of_month_from(hired)
  }

  measured = months_from(start, 0, @newcomer.measure_months)
  proof months_follow_on(measured.last, measured.last + 1)
  lock = months_from(
    first_of_month_from(measured.last + 1),
    @newcomer.wait_months,
    @newcomer.lock_months,
  )
  handover = @regular.lock_start(@regular.first_number(hired))
  Period {
    kind: :newcomer,
    measured,
    locked: Span { first: lock.first, last: max(lock.last, handover - 1) },
  }
}

// A driver's newcomer period, and then each of their regular ones that has begun by `today`. If
// none of those is still being measured, the next one is included too.
internal fn Policy.periods(self, hired: Day, today: Day) -> List<Period> {
  claim never panics
  claim if hired <= today and @has_room_after(today) { succeeds }
  claim if succeeds { @is_schedule(hired, today, result) }

  // No day falls between two locks, and the last lock is still to come.
  claim if succeeds {
    has_no_gaps(result) and result[result.size - 1].locked.first > today
  }

  first = @regular.first_number(hired)
  var periods: List<Period> = [@newcomer_period(hired), @regular.period(first)]
  loop {
    decreases 120_000 - periods[periods.size - 1].measured.first.month_day().month
    invariant @begins_schedule(hired, today, periods) and has_no_gaps(periods)
    invariant @regular.offset_of(periods[periods.size - 1])
      == (first + periods.size - 2) * @regular.lock_months
    invariant if hired <= today {
      periods[periods.size - 1].measured.first.month_day().month
        <= today.month_day().month + @regular.lock_months
    }

    prove @regular.measure_from.months_on((first + periods.size - 1) * @regular.lock_months).month
      == periods[periods.size - 1].measured.first.month_day().month + @regular.lock_months
    next = @regular.period(first + periods.size - 1)
    if not is_due(next, periods[periods.size - 1], today) { return periods }
    periods.push(next)
  }
}

fn is_due(period: Period, previous: Period, today: Day) -> Bool {
  period.measured.first <= today or previous.is_finished(today)
}

// Whether all of the measuring is done by the end of `today`.
internal fn Period.is_finished(self, today: Day) -> Bool { @measured.last <= today }
