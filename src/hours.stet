// A history's average over a span of days, as it's known on a given date.
part of history

// The average over a span, as it's known at the end of `today`. Later shifts don't count yet, and
// nor does leave that begins later.
internal fn History.average(self, span: Span, today: Day, threshold: WeeklyHours) -> Average {
  claim result.hours.units == @hours_counted_by(span, today, threshold)
    and result.days == @days_counted_by(span, today, threshold)
  claim if span.last <= today {
    result.hours.units == counted_hours(span, @shifts, @leaves, threshold)
  }

  claim if span.last <= today {
    result.days == counted_days(span, @shifts, @leaves, threshold)
  }

  shifts = @shifts_between(span.first, min(span.last, today))
  leaves =
    @leaves.filter(leave => leave.first <= min(span.last, today) and span.first <= leave.last)
  proof past_days_are_known(self, today)
  Average.over(span, shifts, leaves, threshold)
}

// It searches for them, so that the cost of a period doesn't grow with the driver's whole career.
fn History.shifts_between(self, first: Day, last: Day) -> [Shift] {
  claim every day: Int {
    worked_on(day, result)
      == if Int(first) <= day <= Int(last) { worked_on(day, @shifts) } else { 0 }
  }

  rest = @shifts[@shifts.partition_point(shift => shift.day < first)..]
  rest[..rest.partition_point(shift => shift.day <= last)]
}

internal spec fn History.shifts_by(self, today: Day) -> [Shift] {
  @shifts.filter(shift => shift.day <= today)
}

internal spec fn History.leaves_by(self, today: Day) -> [Span] {
  @leaves.filter(leave => leave.first <= today)
}

internal spec fn History.hours_counted_by(
  self,
  span: Span,
  today: Day,
  threshold: WeeklyHours,
) -> Int {
  counted_hours(span, @shifts_by(today), @leaves_by(today), threshold)
}

internal spec fn History.days_counted_by(
  self,
  span: Span,
  today: Day,
  threshold: WeeklyHours,
) -> Int {
  counted_days(span, @shifts_by(today), @leaves_by(today), threshold)
}

// All of a day's hours and leave are known once it has come, and none of its hours until then.
pub proof fn past_days_are_known(history: History, today: Day) {
  claim every day: Int {
    worked_on(day, history.shifts_by(today))
      == if day <= Int(today) { worked_on(day, history.shifts) } else { 0 }
  }

  claim every day: Int {
    if day <= Int(today) {
      is_on_leave(day, history.leaves_by(today)) == is_on_leave(day, history.leaves)
    }
  }
}
