// Days, and stretches of them.
import time

// A date from the years 0 to 9999, as a count of days, so `day + 1` is the next one. It's read and
// written as 2027-01-31.
pub type Day = distinct Int where -719_528 <= it <= 2_932_896

// A date was needed from before the year 0 or after the year 9999.
pub data OutsideCalendar {}

OutsideCalendar is Shown {
  fn text(self) -> LogLine { "a period would fall outside the years 0 to 9999" }
}

pub fn Day.from_date(date: time.Date) -> Day { Day(date.day_number()) }

pub fn Day.date(self) -> time.Date { time.Date.from_day_number(Int(self)) }

pub Day is Shown {
  fn text(self) -> Text { "{@date()}" }
}

pub Day is FromText {
  misfit = "must be a date, such as 2027-01-31"

  fn read(text: Str) -> Day? { Day.from_date(try time.Date.parse(text)) }
}

// If the month that this reaches is too short, the result is its last day.
pub fn Day.plus_months(self, months: Int) -> Day {
  Day.from_date(@date().plus_months(months) else fail OutsideCalendar {})
}

// Counts how often the month changes between this day and `other`, whatever their days of the
// month.
pub fn Day.months_until(self, other: Day) -> Int {
  @date().year_month().months_until(other.date().year_month())
}

pub fn Day.start_of_month(self) -> Day { Day.from_date(@date().with_day(1)) }

// The days from `first` through `last`, including both.
pub data Span { first: Day, last: Day } where first <= last

pub Span is Shown {
  fn text(self) -> Text { "{@first} to {@last}" }
}

pub fn Span.has(self, day: Day) -> Bool { @first <= day <= @last }

pub fn Span.days(self) -> Int { Int(@last) - Int(@first) + 1 }

// What's left of this span from `day` on, if anything.
pub fn Span.rest_from(self, day: Day) -> Span? {
  if @last < day { none } else { Span { first: max(@first, day), last: @last } }
}

pub spec fn covers(spans: [Span], day: Day) -> Bool {
  any span in spans { span.first <= day <= span.last }
}

// Whether the spans are in order, with at least a day between any two.
pub spec fn are_apart(spans: [Span]) -> Bool {
  every j in 0..spans.size {
    every i in 0..j { spans[j].first - spans[i].last > 1 }
  }
}

// Joins the spans that overlap or touch, and returns them earliest first.
pub fn merged(spans: [Span]) -> List<Span> {
  claim every day: Day { covers(result, day) == covers(spans, day) }
  claim are_apart(result)

  sorted = spans.sorted_by(span => span.first)
  var joined = List<Span>()
  for at, span in sorted {
    invariant every day: Day { covers(joined, day) == covers(sorted[..at], day) }
    invariant if joined.last() is some(latest) {
      every i in at..sorted.size { latest.first <= sorted[i].first }
    }

    if joined.last() is some(latest) and span.first - latest.last <= 1 {
      joined[joined.size - 1] = Span { first: latest.first, last: max(latest.last, span.last) }
    } else {
      joined.push(span)
    }
  }

  joined
}
