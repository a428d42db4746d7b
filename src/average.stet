// A period's average weekly hours, and how it compares with a threshold.
import ./calendar { Day, Span }

pub type Hours = Decimal(2)
pub type ShiftHours = Hours where 0 <= it <= 24
pub type WeeklyHours = Hours where 0 <= it <= 168

// All of a shift's hours count on the day that it begins.
pub data Shift { day: Day, hours: ShiftHours }

// The hours worked in a period, over its days that aren't protected leave. It's kept as a fraction
// so that nothing is rounded.
pub data Average { hours: Hours, days: Size } where hours >= 0

// The hours of all of one day's shifts, in hundredths.
pub spec fn worked_on(day: Int, shifts: [Shift]) -> Int {
  shifts.sum(shift => if Int(shift.day) == day { shift.hours.units } else { 0 })
}

// Whether no day has more than 24 hours.
pub spec fn fit_their_days(shifts: [Shift]) -> Bool {
  every day: Int { worked_on(day, shifts) <= 2400 }
}

// The hours worked in a span, in hundredths.
pub spec fn worked(span: Span, shifts: [Shift]) -> Int {
  shifts.sum(shift => if span.first <= shift.day <= span.last { shift.hours.units } else { 0 })
}

// How many of a span's days aren't in any leave.
pub spec fn counted_days(span: Span, leaves: [Span]) -> Int {
  range_list(Int(span.first), Int(span.last) + 1).count(day => not is_on_leave(day, leaves))
}

pub spec fn is_on_leave(day: Int, leaves: [Span]) -> Bool {
  any leave in leaves { Int(leave.first) <= day <= Int(leave.last) }
}

// Shifts and leaves may be in any order, and leaves may overlap.
internal fn Average.over(span: Span, shifts: [Shift], leaves: [Span]) -> Average {
  claim result.hours.units == worked(span, shifts)
  claim result.days == counted_days(span, leaves)

  var hours: Hours = 0
  for shift in shifts {
    if span.has(shift.day) { hours += shift.hours }
  }

  var days = 0
  for day in Int(span.first)..Int(span.last) + 1 {
    if not leaves.any(leave => leave.has(Day(day))) { days += 1 }
  }

  Average { hours, days }
}

// A period that's all leave has no days, and meets every threshold.
internal fn Average.meets(self, threshold: WeeklyHours) -> Bool {
  // This is hours / (days / 7) >= threshold, multiplied out.
  claim result == (@hours.units * 7 >= threshold.units * @days)

  @hours * 7 >= threshold * @days
}

// The fewest further hours that would bring this average up to the threshold.
internal fn Average.shortfall(self, threshold: WeeklyHours) -> Hours {
  claim result >= 0

  required = Hours.units((threshold.units * @days).ceil_div(7))
  max(required - @hours, 0)
}

// Hours a week, for showing only, or none if the period was all leave. It's rounded down, so an
// average that falls short never looks as if it had met the threshold.
pub fn Average.weekly(self) -> Hours? {
  claim (result is none) == (@days == 0)
  claim if result is some(shown) {
    shown.units * @days <= @hours.units * 7 < (shown.units + 1) * @days
  }

  if @days == 0 { none } else { (@hours * 7).div(@days, :down) }
}

pub proof fn the_shortfall_is_just_enough(average: Average, threshold: WeeklyHours, more: Average) {
  require more.days == average.days, more.hours >= average.hours

  claim more.meets(threshold) == (more.hours - average.hours >= average.shortfall(threshold))
}

pub proof fn leave_never_hurts(
  span: Span,
  shifts: [Shift],
  leaves: [Span],
  more_leaves: [Span],
  threshold: WeeklyHours,
) {
  require every leave in leaves { more_leaves.has(leave) }

  claim if Average.over(span, shifts, leaves).meets(threshold) {
    Average.over(span, shifts, more_leaves).meets(threshold)
  }
}
