// Days, and stretches of them.
import time

// A date from the years 0 to 9999, as a count of days, so `day + 1` is the next one. It's read and
// written as 2027-01-31.
pub type Day = distinct Int where -719_528 <= it <= 2_932_896

pub const calendar_end: Day = 2_932_896  // 9999-12-31

// A date was needed from before the year 0 or after the year 9999.
pub data OutsideCalendar {}

OutsideCalendar is Shown {
  fn text(self) -> LogLine { "a period would fall outside the years 0 to 9999" }
}

pub fn Day.from_date(date: time.Date) -> Day {
  claim time.date_of_epoch_day(Int(result)) == date

  Day(date.day_number())
}

pub fn Day.date(self) -> time.Date { time.Date.from_day_number(Int(self)) }

pub Day is Shown {
  fn text(self) -> Text { "{@date()}" }
}

pub Day is FromText {
  misfit = "must be a date, such as 2027-01-31"

  fn read(text: Str) -> Day? { Day.from_date(try time.Date.parse(text)) }
}

// A date as claims speak of it: a month, counted from January of the year 0, and a day of that
// month. It may be outside the calendar.
pub spec data MonthDay { month: Int, day: Int }

internal spec fn Day.month_day(self) -> MonthDay {
  opaque

  claim 0 <= result.month < 120_000 and 1 <= result.day <= days_in(result.month)

  date = time.date_of_epoch_day(Int(self))
  MonthDay { month: date.year * 12 + date.month - 1, day: date.day }
}

pub spec fn days_in(month: Int) -> Int {
  opaque

  claim 28 <= result <= 31

  time.month_length(month.floor_div(12), month.floor_mod(12) + 1)
}

// The same day of the month, that many months on, or that month's last day if it's too short.
internal spec fn Day.months_on(self, months: Int) -> MonthDay {
  month = @month_day().month + months
  MonthDay { month, day: min(@month_day().day, days_in(month)) }
}

pub spec fn MonthDay.is_before(self, other: MonthDay) -> Bool {
  @month < other.month or @month == other.month and @day < other.day
}

pub proof fn days_are_in_date_order(a: Day, b: Day) {
  about a.month_day(), b.month_day()

  claim (a < b) == a.month_day().is_before(b.month_day())
}

// The first of a month is the day after the month before it ends.
pub proof fn months_follow_on(day: Day, next: Day) {
  require Int(next) == Int(day) + 1

  claim next.month_day().month
    == day.month_day().month + if next.month_day().day == 1 { 1 } else { 0 }
}

// If the month that this reaches is too short, the result is its last day.
internal fn Day.plus_months(self, months: Int) -> Day {
  claim succeeds == (0 <= @months_on(months).month < 120_000)
  claim if succeeds { result.month_day() == @months_on(months) }

  Day.from_date(@date().plus_months(months) else fail OutsideCalendar {})
}

// Counts how often the month changes between this day and `other`, whatever their days of the
// month.
internal fn Day.months_until(self, other: Day) -> Int {
  claim result == other.month_day().month - @month_day().month

  @date().year_month().months_until(other.date().year_month())
}

internal fn Day.start_of_month(self) -> Day {
  claim result.month_day() == MonthDay { month: @month_day().month, day: 1 }

  Day.from_date(@date().with_day(1))
}

// The days from `first` through `last`, including both.
pub data Span { first: Day, last: Day } where first <= last

pub Span is Shown {
  fn text(self) -> Text { "{@first} to {@last}" }
}

pub fn Span.has(self, day: Day) -> Bool { @first <= day <= @last }

pub fn Span.days(self) -> Int { Int(@last) - Int(@first) + 1 }

internal spec fn Span.each_day(self) -> [Int] { range_list(Int(@first), Int(@last) + 1) }

// What's left of this span from `day` on, if anything.
internal fn Span.rest_from(self, day: Day) -> Span? {
  if @last < day { none } else { Span { first: max(@first, day), last: @last } }
}

// The days that are in both spans, if there are any.
internal fn Span.overlap(self, other: Span) -> Span? {
  first = max(@first, other.first)
  last = min(@last, other.last)
  if last < first { none } else { Span { first, last } }
}

pub spec fn month_number(month: time.YearMonth) -> Int { month.year * 12 + month.month - 1 }

// The calendar months that this span has any days of, in order.
internal fn Span.months(self) -> List<time.YearMonth> {
  claim result.size == @last.month_day().month - @first.month_day().month + 1
  claim every i, month in result { month_number(month) == @first.month_day().month + i }

  first = @first.date().year_month()
  List.filled_by(
    @first.months_until(@last) + 1,
    at => first.plus_months(at) else panic("the span is inside the calendar"),
  )
}

internal fn Span.of_month(month: time.YearMonth) -> Span {
  claim every day: Day {
    result.has(day) == (day.month_day().month == month_number(month))
  }

  Span { first: Day.from_date(month.first_day()), last: Day.from_date(month.last_day()) }
}

internal fn Span.is_whole_months(self) -> Bool {
  @first.date().day == 1 and @last.date() == @last.date().year_month().last_day()
}

internal spec fn Span.ends_just_before(self, date: MonthDay) -> Bool {
  Day.of(Int(@last) + 1) is some(next) and next.month_day() == date
}

pub spec fn covers(spans: [Span], day: Day) -> Bool {
  any span in spans { span.first <= day <= span.last }
}

// Whether the spans are in order, with at least a day between any two.
pub spec fn are_apart(spans: [Span]) -> Bool {
  every j in 0..spans.size {
    every i in 0..j { spans[j].first - spans[i].last > 1 }
  }
}

// Joins the spans that overlap or touch, and returns them earliest first.
pub fn merged(spans: [Span]) -> List<Span> {
  claim every day: Day { covers(result, day) == covers(spans, day) }
  claim are_apart(result)

  sorted = spans.sorted_by(span => span.first)
  var joined = List<Span>()
  for at, span in sorted {
    invariant every day: Day { covers(joined, day) == covers(sorted[..at], day) }
    invariant if joined.last() is some(latest) {
      every i in at..sorted.size { latest.first <= sorted[i].first }
    }

    if joined.last() is some(latest) and span.first - latest.last <= 1 {
      joined[joined.size - 1] = Span { first: latest.first, last: max(latest.last, span.last) }
    } else {
      joined.push(span)
    }
  }

  joined
}

// The last day before the next one, after `day`, that enters or leaves these merged spans.
pub fn steady_through(spans: [Span], day: Day) -> Day {
  proved require are_apart(spans)

  claim day <= result
  claim every later: Day {
    if day <= later <= result { covers(spans, later) == covers(spans, day) }
  }

  span = spans.first_where(span => day <= span.last) else return calendar_end
  if span.first <= day { span.last } else { span.first - 1 }
}
