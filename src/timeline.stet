// Gives each of a driver's days a state, and reads any range of dates from those.
import time
import ./calendar { Day, OutsideCalendar, Span, calendar_end, merged, steady_through }
import ./history { History }
import ./policy { Policy }
import ./standing { Outcome, locked_days, replay }

// A day has the first of these that fits.
pub type State =
  | departed    // It's after a last day, and before any rehire.
  | covered     // It's in the lock of a period that qualified.
  | undecided   // It's in the lock of a period that hasn't finished, or even begun.
  | fell_short  // It's in the lock of a period that fell short.
  | waiting     // It's in no lock yet.

pub data Stretch { days: Span, state: State }

// A day on which coverage starts or stops. `was` is the state of the day before.
pub data Change { day: Day, was: State, now: State }

// A calendar month has the first of these that fits.
pub type Coverage =
  | undecided  // Some day is undecided.
  | full       // Every day is covered.
  | partial    // Some day is covered.
  | uncovered  // The driver is employed on some day.
  | not_employed

pub data Month { month: time.YearMonth, coverage: Coverage }

// Every day from a driver's first hire to the calendar's end, in the longest runs of one state.
// It's built without a range, so that no day's state can depend on one.
pub type Timeline { runs: List<Stretch> = [] }

// A driver's days as they're known at the end of `today`, or none if they haven't been hired by
// then. It fails only if a period falls outside the calendar.
pub fn Timeline.of(policy: Policy, history: History, today: Day) -> Timeline?
    fails OutsideCalendar {
  var timeline = Timeline {}, locks = Locks {}
  for at, spell in history.spells {
    if spell.hired > today { break }

    // A service is replayed just once, however many short breaks it has.
    if spell.starts_over(policy.break_weeks) {
      end = history.service_end(spell.hired, today, policy.break_weeks)
      locks = Locks.of(replay(policy, history, spell.hired, end), spell.hired)
    }

    last_day = if spell.departed is some(last) and last <= today { last } else { calendar_end }
    timeline.add_employed(Span { first: spell.hired, last: last_day }, locks)

    rehire = history.spells.get(at + 1)?.hired
    away_through = if rehire is some(day) and day <= today { day - 1 } else { calendar_end }
    if last_day < away_through {
      timeline.add(Span { first: last_day + 1, last: away_through }, :departed)
    }
  }

  if timeline.runs.is_empty() { none } else { timeline }
}

fn Timeline.add_employed(edit self, days: Span, locks: Locks) {
  var first = days.first
  loop {
    last = min(locks.steady_through(first), days.last)
    @add(Span { first, last }, locks.state_on(first))
    if last == days.last { return }
    first = last + 1
  }
}

fn Timeline.add(edit self, days: Span, state: State) {
  if @runs.last() is some(latest) and latest.state == state {
    @runs[@runs.size - 1].days = Span { first: latest.days.first, last: days.last }
  } else {
    @runs.push(Stretch { days, state })
  }
}

// The locks of one service's periods, merged by how the periods came out. They may overlap.
data Locks { qualified: List<Span> = [], unfinished: List<Span> = [], fell_short: List<Span> = [] }

fn Locks.of(outcomes: [Outcome], hired: Day) -> Locks {
  // The latest period is still open, and the locks of those that haven't begun follow on from its.
  to_come = Span { first: outcomes[outcomes.size - 1].period.locked.first, last: calendar_end }
  open = locked_days(outcomes.filter(outcome => outcome.verdict is :open(_)), hired)
  Locks {
    qualified: locked_days(outcomes.filter(outcome => outcome.verdict is :qualified), hired),
    unfinished: merged(open + [to_come]),
    fell_short: locked_days(outcomes.filter(outcome => outcome.verdict is :fell_short), hired),
  }
}

fn Locks.state_on(self, day: Day) -> State {
  if @qualified.any(span => span.has(day)) { return :covered }
  if @unfinished.any(span => span.has(day)) { return :undecided }
  if @fell_short.any(span => span.has(day)) { return :fell_short }
  :waiting
}

// A day through which the state is sure to stay as it is on `day`.
fn Locks.steady_through(self, day: Day) -> Day {
  min(
    steady_through(@qualified, day),
    min(steady_through(@unfinished, day), steady_through(@fell_short, day)),
  )
}

// The longest runs of one state, cut to the range, earliest first. A day before the first hire is
// in none of them.
pub fn Timeline.stretches(self, range: Span) -> List<Stretch> {
  @runs.filter_map(run => Stretch { days: try run.days.overlap(range), state: run.state })
}

// Whether the driver is employed on any of these days.
pub fn Timeline.is_employed_during(self, range: Span) -> Bool {
  @stretches(range).any(stretch => stretch.state is not :departed)
}

// The range's days on which the driver enters or leaves `covered`, earliest first. The day before
// one may be outside the range.
pub fn Timeline.changes(self, range: Span) -> List<Change> {
  var changes = List<Change>()
  for at in 1..@runs.size {
    change = Change { day: @runs[at].days.first, was: @runs[at - 1].state, now: @runs[at].state }
    if range.has(change.day) and (change.was is :covered or change.now is :covered) {
      changes.push(change)
    }
  }

  changes
}

// Each calendar month that the range has any days of, in order. A month is judged on all of its
// days, even those outside the range.
pub fn Timeline.months(self, range: Span) -> List<Month> {
  range.months().map(month => Month { month, coverage: @coverage_of(Span.of_month(month)) })
}

fn Timeline.coverage_of(self, days: Span) -> Coverage {
  stretches = @stretches(days)
  if stretches.any(stretch => stretch.state is :undecided) { return :undecided }
  if stretches.has(Stretch { days, state: :covered }) { return :full }
  if stretches.any(stretch => stretch.state is :covered) { return :partial }
  if stretches.any(stretch => stretch.state is not :departed) { return :uncovered }
  :not_employed
}
