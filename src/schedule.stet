// What a driver's periods have to be, as dates on the calendar. Nothing here calls the functions
// that lay the periods out, so that a slip in one of those can't change what's claimed of it.
part of policy

// Whether these are a driver's periods, in order, up to the last one that's due.
internal spec fn Policy.is_schedule(self, hired: Day, today: Day, periods: [Period]) -> Bool {
  @begins_schedule(hired, today, periods)
    and today < periods[periods.size - 1].measured.last
    and today.month_day().is_before(
      @regular.measure_from.months_on(
        @regular.offset_of(periods[periods.size - 1]) + @regular.lock_months
      )
    )
}

spec fn Policy.begins_schedule(self, hired: Day, today: Day, periods: [Period]) -> Bool {
  periods.size >= 2
    and @newcomer.has_period(periods[0], hired, periods[1].locked.first.month_day())
    and @regular.is_first_offset(@regular.offset_of(periods[1]), hired)
    and (every i in 1..periods.size { @regular.has_period(periods[i]) })
    and every i in 2..periods.size {
      @regular.offset_of(periods[i]) == @regular.offset_of(periods[i - 1]) + @regular.lock_months
        and (periods[i].measured.first <= today or periods[i - 1].measured.last <= today)
    }
}

// How many months after the policy's own period this one comes.
spec fn Regular.offset_of(self, period: Period) -> Int {
  period.measured.first.month_day().month - @measure_from.month_day().month
}

// Whether this is one of the company's regular periods.
internal spec fn Regular.has_period(self, period: Period) -> Bool {
  offset = @offset_of(period)
  period.kind is :regular
    and offset % @lock_months == 0
    and period.measured.first.month_day() == @measure_from.months_on(offset)
    and period.measured.ends_just_before(@measure_from.months_on(offset + @measure_months))
    and period.locked.first.month_day() == @lock_from.months_on(offset)
    and period.locked.ends_just_before(@lock_from.months_on(offset + @lock_months))
}

// Whether the driver is hired by the first day of the period at this offset, and not by the first
// day of the one before.
spec fn Regular.is_first_offset(self, offset: Int, hired: Day) -> Bool {
  @measure_from.months_on(offset - @lock_months).is_before(hired.month_day())
    and not @measure_from.months_on(offset).is_before(hired.month_day())
}

// Whether this is the period of a newcomer whose first regular lock begins on `handover`.
spec fn Newcomer.has_period(self, period: Period, hired: Day, handover: MonthDay) -> Bool {
  lock_month = period.measured.last.month_day().month + 1 + @wait_months
  lock_end = MonthDay { month: lock_month + @lock_months, day: 1 }
  period.kind is :newcomer
    and match @measure_from {
      :hire_day => period.measured.first == hired
      :first_of_month => period.measured.first.month_day() == first_on_or_after(hired)
    }
    and period.measured.ends_just_before(period.measured.first.months_on(@measure_months))
    and period.locked.first.month_day() == MonthDay { month: lock_month, day: 1 }
    and period.locked.ends_just_before(
      if lock_end.is_before(handover) { handover } else { lock_end }
    )
}

spec fn first_on_or_after(day: Day) -> MonthDay {
  date = day.month_day()
  if date.day == 1 { date } else { MonthDay { month: date.month + 1, day: 1 } }
}

// Whether the calendar goes on long enough after `today` for a newcomer's period, and for the next
// few regular ones.
internal spec fn Policy.has_room_after(self, today: Day) -> Bool {
  months_left = 120_000 - today.month_day().month
  lead = @regular.lock_from.month_day().month - @regular.measure_from.month_day().month
  @newcomer.measure_months + @newcomer.wait_months + @newcomer.lock_months + 2 < months_left
    and lead + 3 * @regular.lock_months < months_left
}

spec fn has_no_gaps(periods: [Period]) -> Bool {
  every i in 1..periods.size { periods[i].locked.first - periods[i - 1].locked.last <= 1 }
}

// Of the regular periods that have begun, a driver has just those whose first day they were hired
// by.
pub proof fn a_regular_period_applies_if_hired_by_its_first_day(
  policy: Policy,
  hired: Day,
  today: Day,
  periods: [Period],
  period: Period,
) {
  require policy.is_schedule(hired, today, periods), policy.regular.has_period(period)

  claim if period.measured.first <= today {
    periods.has(period) == (hired <= period.measured.first)
  }

  nothing_before_the_hire_is_measured(policy, hired, today, periods)
  if hired <= period.measured.first <= today {
    periods_come_in_order(policy.regular, period, periods[1])
    periods_come_in_order(policy.regular, periods[periods.size - 1], period)
    none_is_skipped(policy, hired, today, periods, period, periods.size - 1)
  }
}

proof fn none_is_skipped(
  policy: Policy,
  hired: Day,
  today: Day,
  periods: [Period],
  period: Period,
  at: Int,
) {
  require policy.is_schedule(hired, today, periods), policy.regular.has_period(period)
  require 1 <= at < periods.size
  require policy.regular.offset_of(periods[1])
    <= policy.regular.offset_of(period)
    <= policy.regular.offset_of(periods[at])
  decreases at

  claim periods.has(period)

  periods_come_in_order(policy.regular, period, periods[at])
  if period != periods[at] {
    none_is_skipped(policy, hired, today, periods, period, at - 1)
  }
}

// From a driver's first lock until today, every day is in the lock of a period that has finished.
pub proof fn no_day_is_left_undecided(
  policy: Policy,
  hired: Day,
  today: Day,
  periods: [Period],
  day: Day,
) {
  require policy.is_schedule(hired, today, periods), day <= today
  require any period in periods { period.locked.first <= day }

  claim any period in periods { period.locked.has(day) and period.measured.last <= today }

  if periods.find_last_where(period => period.locked.first <= day) is some(at) {
    prove at + 1 < periods.size and day < periods[at + 1].locked.first
    prove periods[at].locked.has(day)
  }
}

// So a driver who starts over is judged on nothing from their earlier service.
pub proof fn nothing_before_the_hire_is_measured(
  policy: Policy,
  hired: Day,
  today: Day,
  periods: [Period],
) {
  require policy.is_schedule(hired, today, periods)

  claim every period in periods { hired <= period.measured.first }

  prove hired <= periods[0].measured.first
  prove every i in 1..periods.size { hired <= periods[i].measured.first } by {
    offsets_rise(policy, hired, today, periods, 1, i)
  }
}

proof fn offsets_rise(policy: Policy, hired: Day, today: Day, periods: [Period], i: Int, j: Int) {
  require policy.is_schedule(hired, today, periods), 1 <= i <= j < periods.size
  decreases j

  claim policy.regular.offset_of(periods[i]) + (j - i) <= policy.regular.offset_of(periods[j])

  if i < j { offsets_rise(policy, hired, today, periods, i, j - 1) }
}

proof fn periods_come_in_order(regular: Regular, a: Period, b: Period) {
  require regular.has_period(a), regular.has_period(b)

  claim if regular.offset_of(a) == regular.offset_of(b) { a == b }
  claim if regular.offset_of(a) < regular.offset_of(b) {
    regular.offset_of(a) + regular.lock_months <= regular.offset_of(b)
      and a.locked.first < b.locked.first
  }
}

pub proof fn periods_are_only_added(
  policy: Policy,
  hired: Day,
  today: Day,
  before: [Period],
  later: Day,
  after: [Period],
) {
  require policy.is_schedule(hired, today, before), policy.is_schedule(hired, later, after)
  require today <= later

  claim before.size <= after.size and every i in 0..before.size { before[i] == after[i] }

  prove every i in 1..before.size { i < after.size and before[i] == after[i] } by {
    a_period_keeps_its_place(policy, hired, today, before, later, after, i)
  }

  prove before[1] == after[1]
  prove before[0].measured.first == after[0].measured.first
  prove before[0].measured == after[0].measured
  prove before[0] == after[0]
}

proof fn a_period_keeps_its_place(
  policy: Policy,
  hired: Day,
  today: Day,
  before: [Period],
  later: Day,
  after: [Period],
  at: Int,
) {
  require policy.is_schedule(hired, today, before), policy.is_schedule(hired, later, after)
  require today <= later, 1 <= at < before.size
  decreases at

  claim at < after.size and before[at] == after[at]

  if at > 1 {
    a_period_keeps_its_place(policy, hired, today, before, later, after, at - 1)
  }

  prove at < after.size
  periods_come_in_order(policy.regular, before[at], after[at])
  periods_come_in_order(policy.regular, after[at], before[at])
}

// A period that appears after today can't lock in a day before today's last period does.
pub proof fn added_periods_lock_later(
  policy: Policy,
  hired: Day,
  today: Day,
  before: [Period],
  later: Day,
  after: [Period],
) {
  require policy.is_schedule(hired, today, before), policy.is_schedule(hired, later, after)
  require today <= later

  claim every i in before.size..after.size {
    before[before.size - 1].locked.first < after[i].locked.first
  }

  periods_are_only_added(policy, hired, today, before, later, after)
  prove every i in before.size..after.size {
    before[before.size - 1].locked.first < after[i].locked.first
  } by {
    offsets_rise(policy, hired, later, after, before.size - 1, i)
    periods_come_in_order(policy.regular, after[before.size - 1], after[i])
  }
}
