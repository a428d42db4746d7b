// Gives each of a driver's days a state, and reads any range of dates from those.
import time
import ./calendar {
  Day, OutsideCalendar, Span, are_apart, calendar_end, covers, merged, steady_through,
}
import ./history {
  Event, History, a_spell_decides_its_days, have_same_days, have_same_past_events, is_employed_on,
  only_a_departure_ends_employment, past_employment_is_settled,
  service_runs_from_the_latest_fresh_start,
}
import ./policy { Period, Policy, added_periods_lock_later, periods_are_only_added }
import ./standing {
  Outcome, Standing, differ_only_after_leaving, finished_of, finished_periods_keep_their_verdicts,
  is_earned, is_reordering, is_replay, locked_days, periods_of, replay,
}

part states, agreement

// A day has the first of these that fits.
pub type State =
  | departed    // It's after a last day, and before any rehire.
  | covered     // It's in the lock of a period that qualified.
  | undecided   // It's in the lock of a period that hasn't finished, or even begun.
  | fell_short  // It's in the lock of a period that fell short.
  | waiting     // It's in no lock yet.

pub data Stretch { days: Span, state: State }

// A day on which coverage starts or stops. `was` is the state of the day before.
pub data Change { day: Day, was: State, now: State }

// A calendar month has the first of these that fits.
pub type Coverage =
  | undecided  // Some day is undecided.
  | full       // Every day is covered.
  | partial    // Some day is covered.
  | uncovered  // The driver is employed on some day.
  | not_employed

pub data Month { month: time.YearMonth, coverage: Coverage }

// Every day from a driver's first hire to the calendar's end, in the longest runs of one state.
// It's built without a range, so that no day's state can depend on one.
pub type Timeline { runs: List<Stretch> = [] }
  claim are_longest_runs(@runs)

// Whether each stretch begins on the day after the one before it ends, and has another state.
pub spec fn are_longest_runs(stretches: [Stretch]) -> Bool {
  (every j in 0..stretches.size {
    every i in 0..j { stretches[i].days.last < stretches[j].days.first }
  })
    and every i in 1..stretches.size {
      stretches[i].days.first - stretches[i - 1].days.last == 1
        and stretches[i].state != stretches[i - 1].state
    }
}

pub spec fn gives(stretches: [Stretch], day: Day, state: State) -> Bool {
  any stretch in stretches {
    stretch.days.first <= day <= stretch.days.last and stretch.state == state
  }
}

internal spec fn Timeline.says(self, day: Day, state: State) -> Bool { gives(@runs, day, state) }

internal spec fn Timeline.says_of_any(self, days: Span, state: State) -> Bool {
  any day: Day { days.has(day) and @says(day, state) }
}

spec fn Timeline.ends_on(self, day: Int) -> Bool {
  @runs.last() is some(latest) and Int(latest.days.last) == day
}

// A driver's days as they're known at the end of `today`, or none if they haven't been hired by
// then. It fails only if a period falls outside the calendar.
pub fn Timeline.of(policy: Policy, history: History, today: Day) -> Timeline?
    fails OutsideCalendar {
  claim never panics
  claim terminates
  claim if policy.has_room_after(today) { succeeds }
  claim if succeeds {
    (result is none) == (history.service_start(today, policy.break_weeks) is none)
  }

  claim if succeeds and result is some(timeline) { timeline.is_right(policy, history, today) }

  var timeline = Timeline {}, locks = Locks {}
  for at, spell in history.spells {
    invariant timeline.runs.is_empty() == (at == 0)
    invariant if at > 0 {
      history.spells[at - 1].hired <= today
        and timeline.ends_on(Int(history.day_before_rehire(at - 1, today)))
        and locks.are_right(
          policy,
          history,
          today,
          history.service_start(history.spells[at - 1].hired, policy.break_weeks),
        )
    }

    // Every state so far is right, and every day before this spell has one.
    invariant every day: Day, state: State {
      if timeline.says(day, state) { is_state(state, policy, history, today, day) }
    }

    invariant every day: Day {
      if at > 0 and history.spells[0].hired <= day <= history.day_before_rehire(at - 1, today) {
        any state: State { timeline.says(day, state) }
      }
    }

    if spell.hired > today { break }
    proof a_spell_decides_its_days(history, at, today, policy.break_weeks)

    // A service is replayed just once, however many short breaks it has.
    if spell.starts_over(policy.break_weeks) {
      locks = Locks.of_service(policy, history, spell.hired, today)
    }

    last_day = spell.employed_through(today)
    timeline.add_employed(Span { first: spell.hired, last: last_day }, locks)

    away_through = history.day_before_rehire(at, today)
    if last_day < away_through {
      timeline.add(Span { first: last_day + 1, last: away_through }, :departed)
    }
  }

  if timeline.runs.is_empty() { none } else { timeline }
}

fn Timeline.add_employed(edit self, days: Span, locks: Locks) {
  proved require @runs.is_empty() or @ends_on(Int(days.first) - 1)

  claim @ends_on(Int(days.last))
  claim every day: Day, state: State {
    @says(day, state)
      == ((old self).says(day, state) or days.has(day) and state == locks.state_on(day))
  }

  var first = days.first
  loop {
    decreases Int(days.last) - Int(first)
    invariant days.has(first) and (@runs.is_empty() or @ends_on(Int(first) - 1))
    invariant every day: Day, state: State {
      @says(day, state)
        == ((old self).says(day, state)
          or days.first <= day < first and state == locks.state_on(day))
    }

    last = min(locks.steady_through(first), days.last)
    @add(Span { first, last }, locks.state_on(first))
    if last == days.last { return }
    first = last + 1
  }
}

fn Timeline.add(edit self, days: Span, state: State) {
  proved require @runs.is_empty() or @ends_on(Int(days.first) - 1)

  claim @ends_on(Int(days.last))
  claim every day: Day, said: State {
    @says(day, said) == ((old self).says(day, said) or days.has(day) and said == state)
  }

  if @runs.last() is some(latest) and latest.state == state {
    @runs[@runs.size - 1].days = Span { first: latest.days.first, last: days.last }
  } else {
    @runs.push(Stretch { days, state })
  }
}

// The locks of one service's periods, merged by how the periods came out. They may overlap.
type Locks { qualified: List<Span> = [], unfinished: List<Span> = [], fell_short: List<Span> = [] }
  claim are_apart(@qualified) and are_apart(@unfinished) and are_apart(@fell_short)

fn Locks.of_service(policy: Policy, history: History, start: Day, today: Day) -> Locks {
  proved require start <= today, any spell in history.spells { spell.hired == start }

  claim if policy.has_room_after(today) { succeeds }
  claim if succeeds { result.are_right(policy, history, today, start) }

  end = history.service_end(start, today, policy.break_weeks)
  Locks.of(replay(policy, history, start, end), start)
}

fn Locks.of(outcomes: [Outcome], hired: Day) -> Locks {
  proved require outcomes.last() is some(latest) and latest.verdict is :open(_)

  claim every day: Day {
    if hired <= day { result.state_on(day) == state_among(outcomes, day) }
  }

  // The latest period is still open, and the locks of those that haven't begun follow on from its.
  to_come = Span { first: outcomes[outcomes.size - 1].period.locked.first, last: calendar_end }
  open = locked_days(outcomes.filter(outcome => outcome.verdict is :open(_)), hired)
  Locks {
    qualified: locked_days(outcomes.filter(outcome => outcome.verdict is :qualified), hired),
    unfinished: merged(open + [to_come]),
    fell_short: locked_days(outcomes.filter(outcome => outcome.verdict is :fell_short), hired),
  }
}

fn Locks.state_on(self, day: Day) -> State {
  if @qualified.any(span => span.has(day)) { return :covered }
  if @unfinished.any(span => span.has(day)) { return :undecided }
  if @fell_short.any(span => span.has(day)) { return :fell_short }
  :waiting
}

// A day through which the state is sure to stay as it is on `day`.
fn Locks.steady_through(self, day: Day) -> Day {
  claim day <= result
  claim every later: Day {
    if day <= later <= result { @state_on(later) == @state_on(day) }
  }

  min(
    steady_through(@qualified, day),
    min(steady_through(@unfinished, day), steady_through(@fell_short, day)),
  )
}

// The longest runs of one state, cut to the range, earliest first. A day before the first hire is
// in none of them.
pub fn Timeline.stretches(self, range: Span) -> List<Stretch> {
  claim every day: Day, state: State {
    gives(result, day, state) == (range.has(day) and @says(day, state))
  }

  claim are_longest_runs(result)

  var stretches = List<Stretch>()
  for at, run in @runs {
    invariant every day: Day, state: State {
      gives(stretches, day, state) == (range.has(day) and gives(@runs[..at], day, state))
    }

    invariant if stretches.last() is some(latest) {
      at > 0
        and latest.days.last == min(@runs[at - 1].days.last, range.last)
        and (latest.days.last == range.last or latest.state == @runs[at - 1].state)
    }

    if run.days.overlap(range) is some(days) { stretches.push(Stretch { days, state: run.state }) }
  }

  stretches
}

// Whether the driver is employed on any of these days.
pub fn Timeline.is_employed_during(self, range: Span) -> Bool {
  claim result == any state: State { state is not :departed and @says_of_any(range, state) }

  @stretches(range).any(stretch => stretch.state is not :departed)
}

internal spec fn Timeline.has_change(self, change: Change) -> Bool {
  (change.was is :covered) != (change.now is :covered)
    and @says(change.day, change.now)
    and Day.of(Int(change.day) - 1) is some(before)
    and @says(before, change.was)
}

// The range's days on which the driver enters or leaves `covered`, earliest first. The day before
// one may be outside the range.
pub fn Timeline.changes(self, range: Span) -> List<Change> {
  claim every change: Change {
    result.has(change) == (range.has(change.day) and @has_change(change))
  }

  claim every i in 1..result.size { result[i - 1].day < result[i].day }

  var changes = List<Change>()
  for at in 1..@runs.size {
    change = Change { day: @runs[at].days.first, was: @runs[at - 1].state, now: @runs[at].state }
    if range.has(change.day) and (change.was is :covered or change.now is :covered) {
      changes.push(change)
    }
  }

  changes
}

// Each calendar month that the range has any days of, in order. A month is judged on all of its
// days, even those outside the range.
pub fn Timeline.months(self, range: Span) -> List<Month> {
  claim result.map(month => month.month) == range.months()
  claim every month in result {
    month.coverage == @first_that_fits(Span.of_month(month.month))
  }

  range.months().map(month => Month { month, coverage: @coverage_of(Span.of_month(month)) })
}

internal spec fn Timeline.first_that_fits(self, days: Span) -> Coverage {
  if @says_of_any(days, :undecided) { return :undecided }
  if every day: Day {
    if days.has(day) { @says(day, :covered) }
  } {
    return :full
  }

  if @says_of_any(days, :covered) { return :partial }
  if @says_of_any(days, :fell_short) or @says_of_any(days, :waiting) { return :uncovered }
  :not_employed
}

fn Timeline.coverage_of(self, days: Span) -> Coverage {
  claim result == @first_that_fits(days)

  stretches = @stretches(days)
  prove every stretch in stretches {
    gives(stretches, stretch.days.first, stretch.state)
      and gives(stretches, stretch.days.last, stretch.state)
  }

  proof one_state_makes_one_run(stretches, days, :covered)
  prove every state: State {
    @says_of_any(days, state) == any stretch in stretches { stretch.state == state }
  }

  if stretches.any(stretch => stretch.state is :undecided) { return :undecided }
  if stretches.has(Stretch { days, state: :covered }) { return :full }
  if stretches.any(stretch => stretch.state is :covered) { return :partial }
  if stretches.any(stretch => stretch.state is not :departed) { return :uncovered }
  :not_employed
}

proof fn one_state_makes_one_run(stretches: [Stretch], days: Span, state: State) {
  require are_longest_runs(stretches)
  require every stretch in stretches {
    days.first <= stretch.days.first and stretch.days.last <= days.last
  }

  claim stretches.has(Stretch { days, state }) == every day: Day {
    if days.has(day) { gives(stretches, day, state) }
  }
}
