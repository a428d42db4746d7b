// Short ways to write the values that tests need.
import ./average { Hours, Shift, ShiftHours, WeeklyHours }
import ./calendar { Day, Span }
import ./history { Event }
import ./policy { Newcomer, Policy, Regular, ThresholdChange }

pub fn on(text: Text) -> Day { Day.read(text) else panic("a test has a wrong date") }

pub fn span(first: Text, last: Text) -> Span { Span { first: on(first), last: on(last) } }

pub fn hire(day: Text) -> Event { :hire(on(day)) }

pub fn departure(day: Text) -> Event { :departure(on(day)) }

pub fn shift_on(day: Text, hours: ShiftHours) -> Event { :shift(Shift { day: on(day), hours }) }

// A shift on each of these days.
pub fn daily(first: Text, last: Text, hours: ShiftHours) -> List<Event> {
  var events = List<Event>()
  for day in on(first)..=on(last) { events.push(:shift(Shift { day, hours })) }
  events
}

// Just these hours, as a shift of 12 on each day from `first`, and then one for the rest.
pub fn hours_from(first: Text, hours: Hours) -> List<Event> {
  List.filled_by(hours.units.ceil_div(1200), at => Event.shift(Shift {
    day: on(first) + Day(at),
    hours: min(hours - Hours(12 * at), 12),
  }))
}

pub fn leave_over(first: Text, last: Text) -> Event { :protected_leave(span(first, last)) }

// A driver's events, as rows of a history's file. The name is written as it's given.
pub fn rows_of(name: Str, events: [Event]) -> List<Text> {
  events.map(event => match event {
    :hire(day) => "{name},hire,{day},,"
    :shift(shift) => "{name},shift,{shift.day},{shift.hours},"
    :protected_leave(leave) => "{name},protected_leave,{leave.first},,{leave.last}"
    :departure(day) => "{name},departure,{day},,"
  })
}

pub fn change(from: Text, weekly_hours: WeeklyHours) -> ThresholdChange {
  ThresholdChange { from: on(from), weekly_hours }
}

// Measures from October 15, for the calendar year that follows.
pub fn yearly() -> Policy {
  Policy {
    weekly_hours: 30,
    break_weeks: 13,
    regular: Regular {
      measure_from: on("2025-10-15"),
      measure_months: 12,
      lock_from: on("2027-01-01"),
      lock_months: 12,
    },
    newcomer: Newcomer {
      measure_from: :hire_day,
      measure_months: 12,
      wait_months: 1,
      lock_months: 12,
    },
  }
}

// A policy as its file would have it, so it may be one that's refused. Unless it's told otherwise,
// it measures each month for the month that follows.
pub fn policy_json(
  weekly_hours: Int = 30,
  threshold_changes: Str? = none,
  break_weeks: Int = 13,
  measure_from: Str = "2027-02-01",
  measure_months: Int = 1,
  lock_from: Str = "2027-03-01",
  newcomer_lock_months: Int = 1,
) -> Text {
  changes = threshold_changes.map(list => "\"threshold_changes\": {list},") else ""
  """
    \{
      "weekly_hours": {weekly_hours}, {changes}
      "break_weeks": {break_weeks},
      "regular": \{"measure_from": "{measure_from}", "measure_months": {measure_months}, "lock_from": "{lock_from}", "lock_months": 1},
      "newcomer": \{"measure_from": "hire_day", "measure_months": 1, "wait_months": 0, "lock_months": {newcomer_lock_months}}
    }
    """
}
