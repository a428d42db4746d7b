// A period's average weekly hours, and how it compares with a threshold.
import ./calendar { Day, Span }

pub type Hours = Decimal(2)
pub type ShiftHours = Hours where 0 <= it <= 24
pub type WeeklyHours = Hours where 0 <= it <= 168

// All of a shift's hours count on the day that it begins.
pub data Shift { day: Day, hours: ShiftHours }

// The hours worked in a period, over its days. A day of protected leave is left out of both, unless
// its shifts come to more than a seventh of the weekly threshold. It's kept as a fraction so that
// nothing is rounded.
pub data Average { hours: Hours, days: Size } where hours >= 0

// The hours of all of one day's shifts, in hundredths.
pub spec fn worked_on(day: Int, shifts: [Shift]) -> Int {
  shifts.sum(shift => if Int(shift.day) == day { shift.hours.units } else { 0 })
}

// Whether no day has more than 24 hours.
pub spec fn fit_their_days(shifts: [Shift]) -> Bool {
  every day: Int { worked_on(day, shifts) <= 2400 }
}

pub spec fn is_on_leave(day: Int, leaves: [Span]) -> Bool {
  any leave in leaves { Int(leave.first) <= day <= Int(leave.last) }
}

pub spec fn is_left_out(day: Int, shifts: [Shift], leaves: [Span], threshold: WeeklyHours) -> Bool {
  is_on_leave(day, leaves) and worked_on(day, shifts) * 7 <= threshold.units
}

// The hours worked on a span's days that aren't left out, in hundredths.
pub spec fn counted_hours(
  span: Span,
  shifts: [Shift],
  leaves: [Span],
  threshold: WeeklyHours,
) -> Int {
  span.each_day().sum(day => if is_left_out(day, shifts, leaves, threshold) {
    0
  } else {
    worked_on(day, shifts)
  })
}

// How many of a span's days aren't left out.
pub spec fn counted_days(
  span: Span,
  shifts: [Shift],
  leaves: [Span],
  threshold: WeeklyHours,
) -> Int {
  span.each_day().count(day => not is_left_out(day, shifts, leaves, threshold))
}

// Shifts and leaves may be in any order, and leaves may overlap.
internal fn Average.over(
  span: Span,
  shifts: [Shift],
  leaves: [Span],
  threshold: WeeklyHours,
) -> Average {
  proved require fit_their_days(shifts)

  claim result.hours.units == counted_hours(span, shifts, leaves, threshold)
  claim result.days == counted_days(span, shifts, leaves, threshold)
  claim result.hours.units <= 2400 * result.days

  daily = daily_hours(span, shifts)
  var hours: Hours = 0, days = 0
  for day in Int(span.first)..Int(span.last) + 1 {
    invariant days == range_list(Int(span.first), day)
      .count(past => not is_left_out(past, shifts, leaves, threshold))

    worked = daily[day - Int(span.first)]
    if worked * 7 > threshold or not leaves.any(leave => leave.has(Day(day))) {
      hours += worked
      days += 1
    }
  }

  Average { hours, days }
}

// The hours worked on each of a span's days, in order.
fn daily_hours(span: Span, shifts: [Shift]) -> List<Hours> {
  claim result.size == span.days()
  claim every at, hours in result { hours.units == worked_on(Int(span.first) + at, shifts) }

  var daily = List.filled(span.days(), Hours(0))
  for shift in shifts {
    if span.has(shift.day) { daily[Int(shift.day) - Int(span.first)] += shift.hours }
  }

  daily
}

// A period whose days are all left out meets every threshold.
internal fn Average.meets(self, threshold: WeeklyHours) -> Bool {
  // This is hours / (days / 7) >= threshold, multiplied out.
  claim result == (@hours.units * 7 >= threshold.units * @days)

  @hours * 7 >= threshold * @days
}

// The fewest further hours that would bring this average up to the threshold.
internal fn Average.shortfall(self, threshold: WeeklyHours) -> Hours {
  claim result >= 0

  required = Hours.units((threshold.units * @days).ceil_div(7))
  max(required - @hours, 0)
}

// Hours a week, for showing only, or none if every day was left out. It's rounded down, so an
// average that falls short never looks as if it had met the threshold.
pub fn Average.weekly(self) -> Hours? {
  claim (result is none) == (@days == 0)
  claim if result is some(shown) {
    shown.units * @days <= @hours.units * 7 < (shown.units + 1) * @days
  }

  if @days == 0 { none } else { (@hours * 7).div(@days, :down) }
}

// How far one day puts a driver ahead of the threshold, in sevenths of a hundredth of an hour.
pub spec fn surplus_on(day: Int, shifts: [Shift], leaves: [Span], threshold: WeeklyHours) -> Int {
  surplus = worked_on(day, shifts) * 7 - threshold.units
  if is_on_leave(day, leaves) { max(surplus, 0) } else { surplus }
}

// So two averages can be compared a day at a time.
pub proof fn surpluses_add_up(span: Span, shifts: [Shift], leaves: [Span], threshold: WeeklyHours) {
  claim counted_hours(span, shifts, leaves, threshold) * 7
      - threshold.units * counted_days(span, shifts, leaves, threshold)
    == span.each_day().sum(day => surplus_on(day, shifts, leaves, threshold))

  sum_scaled(
    span.each_day(),
    threshold.units,
    day => if is_left_out(day, shifts, leaves, threshold) { 0 } else { 1 },
    day => if is_left_out(day, shifts, leaves, threshold) { 0 } else { threshold.units },
  )
}
