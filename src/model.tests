// Compares the library with a slow model that goes a day at a time, on random policies and careers.
// The model shares the library's types, and none of its logic.
import random
import time
import ./average { Average, Hours, Shift, WeeklyHours }
import ./calendar { Day, Span, calendar_end }
import ./fleet { FleetReader }
import ./helpers { rows_of }
import ./history { Event, History }
import ./policy { Newcomer, Period, Policy, Regular, ThresholdChange }
import ./report
import ./standing { Outcome, Standing, Status, Verdict }
import ./timeline { Change, Coverage, Month, State, Stretch, Timeline }

const diary_start: Day = 19_700  // In December 2023.
const diary_days = 1100
const stated_days = 1728  // A statement goes on past the diary's end, through August 2028.

// One day of a driver's career. A diary has one for each day from `diary_start`.
data Entry {
  is_employed: Bool = false,
  is_last_day: Bool = false,
  hours: Hours = 0,
  on_leave_since: Day? = none,
}

fn random_policy(edit rng: random.Rng) -> Policy {
  measure_from = diary_start + Day(rng.below(1500))
  measure_months = 1 + rng.below(12)
  Policy {
    weekly_hours: Hours.units(2800 + 50 * rng.below(3)),
    break_weeks: 1 + rng.below(3),
    regular: Regular {
      measure_from,
      measure_months,
      lock_from: measure_from + Day(31 * measure_months + rng.below(60)),
      lock_months: 1 + rng.below(12),
    },
    newcomer: Newcomer {
      measure_from: if rng.below(2) == 0 { :hire_day } else { :first_of_month },
      measure_months: 1 + rng.below(12),
      wait_months: rng.below(3),
      lock_months: 1 + rng.below(12),
    },
    threshold_changes: random_threshold_changes(edit rng, measure_from),
  }
}

// A third of policies have none. Most changes fall within a day of where a period might end. Their
// thresholds run from 20 to 36, across seven times each day's 3 to 5 hours.
fn random_threshold_changes(edit rng: random.Rng, measure_from: Day) -> List<ThresholdChange> {
  var changes = List<ThresholdChange>()
  if rng.below(3) == 0 { return changes }
  for _ in 0..=rng.below(12) {
    any_day = diary_start + Day(rng.below(stated_days) - 40)
    boundary = match rng.below(3) {
      0 => months_after(measure_from, rng.below(72) - 48)
      1 => next_first(any_day)
      else => any_day
    }

    from = boundary - Day(rng.below(3))
    if changes.any(change => change.from == from) { continue }
    changes.push(ThresholdChange { from, weekly_hours: Hours.units(2000 + 50 * rng.below(33)) })
  }

  changes
}

// Returns one career twice over, as a diary and as shuffled events. Its hours stay near the
// threshold, on leave too, and some of its days have two identical shifts. Leave may run past a
// departure, into a break or across a transfer.
fn random_career(edit rng: random.Rng) -> (List<Entry>, List<Event>) {
  var diary = List.filled(diary_days, Entry {}), events = List<Event>()
  var first = rng.below(60), hours: Hours = 4
  while first < diary_days {
    last = min(first + rng.below(1000), diary_days - 1)
    events.push(:hire(diary_start + Day(first)))
    events.push(:departure(diary_start + Day(last)))
    diary[last].is_last_day = true
    for at in first..=last {
      day = diary_start + Day(at)
      diary[at].is_employed = true
      if rng.below(120) == 0 { hours = Hours(3 + rng.below(3)) }
      if rng.below(if last - at < 10 { 15 } else { 150 }) == 0 {
        leave_end = min(at + rng.below(70), diary_days - 1)
        events.push(:protected_leave(Span { first: day, last: diary_start + Day(leave_end) }))
        for off in at..=leave_end {
          diary[off].on_leave_since = diary[off].on_leave_since else day
        }
      }

      if diary[at].on_leave_since is none or rng.below(5) == 0 {
        diary[at].hours = hours
        if rng.below(10) == 0 {
          half = Shift { day, hours: Hours.units(hours.units / 2) }
          events.extend([:shift(half), :shift(half)])
        } else {
          events.push(:shift(Shift { day, hours }))
        }
      }
    }

    first = last + 1 + if rng.below(6) == 0 { 0 } else { rng.below(25) }
    while first > last + 1 and diary.get(first)?.on_leave_since is not none { first += 1 }
  }

  rng.shuffle(edit events)
  (diary, events)
}

fn months_after(day: Day, months: Int) -> Day {
  date = time.Date.from_day_number(Int(day)).plus_months(months) else panic("the dates are recent")
  Day(date.day_number())
}

fn next_first(from: Day) -> Day {
  var day = from
  while time.Date.from_day_number(Int(day)).day != 1 { day += 1 }
  day
}

fn model_periods(policy: Policy, hired: Day, today: Day) -> List<Period> {
  regular = policy.regular
  var periods = List<Period>()
  for number in -60..60 {
    offset = number * regular.lock_months
    measured = Span {
      first: months_after(regular.measure_from, offset),
      last: months_after(regular.measure_from, offset + regular.measure_months) - 1,
    }

    locked = Span {
      first: months_after(regular.lock_from, offset),
      last: months_after(regular.lock_from, offset + regular.lock_months) - 1,
    }

    is_due = measured.first <= today or periods.all(period => period.measured.last <= today)
    if measured.first >= hired and is_due {
      periods.push(Period { kind: :regular, measured, locked })
    }
  }

  newcomer = policy.newcomer
  start = if newcomer.measure_from is :hire_day { hired } else { next_first(hired) }
  end = months_after(start, newcomer.measure_months)
  lock_start = months_after(next_first(end), newcomer.wait_months)
  var lock_end = months_after(lock_start, newcomer.lock_months)
  while lock_end < periods[0].locked.first { lock_end += 1 }
  periods.insert(0, Period {
    kind: :newcomer,
    measured: Span { first: start, last: end - 1 },
    locked: Span { first: lock_start, last: lock_end - 1 },
  })

  periods
}

// Each change holds from its day until the next one's.
fn model_threshold(policy: Policy, day: Day) -> WeeklyHours {
  var threshold = policy.weekly_hours
  for change in policy.threshold_changes.sorted_by(change => change.from) {
    if day < change.from { break }
    threshold = change.weekly_hours
  }

  threshold
}

fn model_outcome(policy: Policy, diary: [Entry], period: Period, today: Day) -> Outcome {
  threshold = model_threshold(policy, period.measured.last)
  var hours: Hours = 0, days = 0
  for day in period.measured.first..=period.measured.last {
    entry = diary.get(Int(day - diary_start)) else Entry {}
    known_hours: Hours = if day <= today { entry.hours } else { 0 }
    is_on_leave = entry.on_leave_since is some(since) and since <= today
    if is_on_leave and known_hours * 7 <= threshold { continue }
    hours += known_hours
    days += 1
  }

  var needed: Hours = 0
  while (hours + needed + 1) * 7 < threshold * days { needed += 1 }
  while (hours + needed) * 7 < threshold * days { needed += 0.01 }
  verdict: Verdict = if today < period.measured.last {
    :open(needed)
  } else if needed == 0 {
    :qualified
  } else {
    :fell_short
  }

  Outcome { period, average: Average { hours, days }, verdict }
}

fn verdicts_for(outcomes: [Outcome], day: Day) -> List<Verdict> {
  outcomes
    .filter(outcome => outcome.period.locked.first <= day <= outcome.period.locked.last)
    .map(outcome => outcome.verdict)
}

fn model_standing(policy: Policy, diary: [Entry], today: Day) -> Standing? {
  var hired: Day? = none, last_day = diary_start
  for day in diary_start..=today {
    if not diary[Int(day - diary_start)].is_employed { continue }
    if hired is none or Int(day - last_day) > 7 * policy.break_weeks { hired = day }
    last_day = day
  }

  var outcomes = model_periods(policy, try hired, last_day)
    .map(period => model_outcome(policy, diary, period, last_day))
  has_left = diary[Int(last_day - diary_start)].is_last_day
  var offers = List<Span>(), run_start: Day? = none
  for day in today..today + 1000 {
    if verdicts_for(outcomes, day).has(:qualified) and not (has_left and day > last_day) {
      run_start = run_start else day
    } else if run_start.take() is some(first) {
      offers.push(Span { first, last: day - 1 })
    }
  }

  if has_left {
    outcomes.retain(outcome => outcome.period.measured.last <= last_day)
    return Standing { status: :departed(last_day), offers, outcomes }
  }

  var chance = today
  while verdicts_for(outcomes, chance).all(verdict => verdict is :fell_short) { chance += 1 }
  status: Status = if verdicts_for(outcomes, today).has(:qualified) {
    :eligible(offers[0].last)
  } else {
    :not_eligible(chance - 1)
  }

  Standing { status, offers, outcomes }
}

test "a standing matches the model's" (seed: u64) {
  var rng = random.new(seed)
  policy = random_policy(edit rng)
  (diary, events) = random_career(edit rng)
  history = History.of(events)
  for _ in 0..12 {
    today = diary_start + Day(rng.below(diary_days))
    expect Standing.of(policy, history, today) == model_standing(policy, diary, today)
  }
}

// The day of each, and those on either side. One may be before the diary, but none is after it.
fn around_hires_and_departures(events: [Event]) -> List<Day> {
  var days = List<Day>()
  for event in events {
    if event is :hire(day) | :departure(day) { days.extend([day - 1, day, day + 1]) }
  }

  days.filter(day => day < diary_start + Day(diary_days))
}

test "a standing matches the model's around each hire and departure" (seed: u64) {
  var rng = random.new(seed)
  policy = random_policy(edit rng)
  (diary, events) = random_career(edit rng)
  history = History.of(events)
  for today in around_hires_and_departures(events) {
    expect Standing.of(policy, history, today) == model_standing(policy, diary, today)
  }
}

test "what a driver is told one day still holds the next" (seed: u64) {
  var rng = random.new(seed)
  policy = random_policy(edit rng)
  history = History.of(random_career(edit rng).1)
  var told: Status? = none
  for today in diary_start..diary_start + Day(diary_days) {
    status = Standing.of(policy, history, today)?.status else continue
    match (told, status) {
      (_, :departed(_)) => {}
      (some(:eligible(promised)), _) if today <= promised =>
        expect status is :eligible(through) and through >= promised
      (some(:not_eligible(promised)), _) if today <= promised =>
        expect status is :not_eligible(through) and through >= promised
      else => {}
    }

    told = status
  }
}

// The state of each day from `diary_start`, or none if it's before the first known hire. It lays
// out the periods that haven't begun too.
fn model_states(policy: Policy, diary: [Entry], today: Day) -> List<State?> {
  var states = List<State?>(), outcomes = List<Outcome>()
  var last_employed: Day? = none
  for day in diary_start..diary_start + Day(stated_days) {
    entry = diary[Int(min(day, today) - diary_start)]
    if not entry.is_employed or day > today and entry.is_last_day {
      states.push(last_employed.map(_ => State.departed))
      continue
    }

    if last_employed is not some(last) or Int(day - last) > 7 * policy.break_weeks {
      outcomes = model_periods(policy, day, diary_start + Day(stated_days))
        .map(period => model_outcome(policy, diary, period, today))
    }

    last_employed = day
    verdicts = verdicts_for(outcomes, day)
    states.push(
      if verdicts.has(:qualified) {
        State.covered
      } else if verdicts.any(verdict => verdict is :open(_)) {
        State.undecided
      } else if verdicts.has(:fell_short) {
        State.fell_short
      } else {
        State.waiting
      }
    )
  }

  states
}

fn model_state(states: [State?], day: Day) -> State? {
  if day < diary_start { none } else { states[Int(day - diary_start)] }
}

fn model_stretches(states: [State?], range: Span) -> List<Stretch> {
  var stretches = List<Stretch>(), first = range.first
  for day in range.first..=range.last {
    if day < range.last and model_state(states, day + 1) == model_state(states, day) { continue }
    if model_state(states, day) is some(state) {
      stretches.push(Stretch { days: Span { first, last: day }, state })
    }

    first = day + 1
  }

  stretches
}

fn model_starts_and_stops(states: [State?], range: Span) -> List<Change> {
  var changes = List<Change>()
  for day in range.first..=range.last {
    (before, after) = (model_state(states, day - 1), model_state(states, day))
    if (before == :covered) == (after == :covered) { continue }
    (some(was), some(now)) = (before, after) else panic("nobody is covered on their first day")
    changes.push(Change { day, was, now })
  }

  changes
}

fn model_months(states: [State?], range: Span) -> List<Month> {
  var months = List<Month>(), first = range.first
  while time.Date.from_day_number(Int(first)).day != 1 { first -= 1 }
  while first <= range.last {
    next = next_first(first + 1)
    days = List.filled_by(Int(next - first), at => model_state(states, first + Day(at)))
    coverage: Coverage = if days.any(state => state == :undecided) {
      :undecided
    } else if days.all(state => state == :covered) {
      :full
    } else if days.any(state => state == :covered) {
      :partial
    } else if days.any(state => state is not none and state != :departed) {
      :uncovered
    } else {
      :not_employed
    }

    months.push(Month { month: time.Date.from_day_number(Int(first)).year_month(), coverage })
    first = next
  }

  months
}

// A random day, and the diary's days around each hire and departure.
fn telling_days(edit rng: random.Rng, events: [Event]) -> List<Day> {
  [diary_start + Day(rng.below(diary_days))]
    + around_hires_and_departures(events).filter(day => diary_start <= day)
}

// It may begin before the diary does, and is as likely to be short as long.
fn random_range(edit rng: random.Rng) -> Span {
  first = diary_start + Day(rng.below(stated_days) - 40)
  last = first + Day(rng.below(if rng.below(2) == 0 { 40 } else { stated_days }))
  Span { first, last: min(last, diary_start + Day(stated_days - 1)) }
}

fn all_stated_days() -> Span {
  Span { first: diary_start, last: diary_start + Day(stated_days - 1) }
}

test "a timeline matches the model's" (seed: u64) {
  var rng = random.new(seed)
  policy = random_policy(edit rng)
  (diary, events) = random_career(edit rng)
  history = History.of(events)
  for today in telling_days(edit rng, events) {
    states = model_states(policy, diary, today)
    timeline = Timeline.of(policy, history, today) else {
      expect states.all(state => state is none)
      continue
    }

    for range in [all_stated_days(), random_range(edit rng), random_range(edit rng)] {
      expect timeline.stretches(range) == model_stretches(states, range)
      expect timeline.changes(range) == model_starts_and_stops(states, range)
      expect timeline.months(range) == model_months(states, range)
    }
  }
}

test "a day is covered exactly when a roster offers it, and a past day keeps its state" (
  seed: u64,
) {
  var rng = random.new(seed)
  policy = random_policy(edit rng)
  history = History.of(random_career(edit rng).1)
  today = diary_start + Day(rng.below(diary_days))
  timeline = Timeline.of(policy, history, today) else return
  for stretch in timeline.stretches(all_stated_days()) {
    for day in [stretch.days.first, stretch.days.last] {
      standing = Standing.of(policy, history, min(day, today)) else panic("they've been hired")
      expect (stretch.state is :covered) == standing.offers.any(offer => offer.has(day))
    }
  }

  past = Span { first: diary_start, last: today }
  later = today + Day(rng.below(diary_days))
  expect Timeline.of(policy, history, later)?.stretches(past) == timeline.stretches(past)
}

test "the order of the threshold changes makes no difference" (seed: u64) {
  var rng = random.new(seed)
  policy = random_policy(edit rng)
  history = History.of(random_career(edit rng).1)
  var threshold_changes: List<ThresholdChange> = copy policy.threshold_changes
  rng.shuffle(edit threshold_changes)
  shuffled = Policy { ..policy, threshold_changes }
  today = diary_start + Day(rng.below(diary_days))
  expect Standing.of(shuffled, history, today) == Standing.of(policy, history, today)
  expect Timeline.of(shuffled, history, today)?.stretches(all_stated_days())
    == Timeline.of(policy, history, today)?.stretches(all_stated_days())
}

test "from their last day on, a driver is answered as if their leave had ended on it" (seed: u64) {
  var rng = random.new(seed)
  policy = random_policy(edit rng)
  var events = random_career(edit rng).1
  last_day = History.of(events).spells.last()?.departed else panic("every career ends")
  events.push(:protected_leave(Span { first: last_day, last: calendar_end }))
  history = History.of(events)
  cut = History.of(events.map(event => match event {
    :protected_leave(leave) =>
      Event.protected_leave(Span { ..leave, last: min(leave.last, last_day) })
    else => event
  }))

  for today in [last_day, last_day + 1, last_day + Day(rng.below(diary_days))] {
    expect Standing.of(policy, history, today) == Standing.of(policy, cut, today)
    expect Timeline.of(policy, history, today)?.stretches(all_stated_days())
      == Timeline.of(policy, cut, today)?.stretches(all_stated_days())
  }
}

fn model_cells(name: Text, standing: Standing) -> List<Text> {
  status = match standing.status {
    :eligible(through) => "eligible through {through}"
    :not_eligible(through) => "not eligible through {through}"
    :departed(last_day) => "departed on {last_day}"
  }

  offers = standing.offers.map(offer => "{offer.first} to {offer.last}")
  var targets = List<Text>()
  for outcome in standing.outcomes {
    measured = outcome.period.measured
    if outcome.verdict is :open(needed) {
      targets.push("{needed} in {measured.first} to {measured.last}")
    }
  }

  cells: List<Text> = [name, status, offers.join("; "), targets.join("; ")]
  cells.map(cell => if cell.is_empty() { "-" } else { cell })
}

// Columns are at least two spaces apart.
fn printed_cells(line: Str) -> List<Text> {
  line.split_text("  ").filter(cell => not cell.is_blank()).map(cell => "{cell.trim()}")
}

test "a fleet's roster, from its shuffled CSV rows, matches the model's" (seed: u64) {
  var rng = random.new(seed)
  policy = random_policy(edit rng)
  var diaries = Map<Text, List<Entry>>(), rows = List<Text>()
  for name in ["ana", "ben", "cruz"] {
    (diary, events) = random_career(edit rng)
    diaries[name] = diary
    rows.extend(rows_of(name, events))
  }

  rng.shuffle(edit rows)
  var reader = FleetReader.new()
  reader.add_line("driver,event,date,hours,through")
  for row in rows { reader.add_line(row) }
  drivers = reader.finish()

  // On the first of these days, some of the drivers may not have been hired.
  for offset in [rng.below(60), rng.below(diary_days), rng.below(diary_days)] {
    today = diary_start + Day(offset)
    expect report.roster(policy, drivers, today).lines()[1..].map(line => printed_cells(line))
      == diaries.filter_map(
        (name, diary) => model_cells(name, try model_standing(policy, diary, today))
      )
  }
}
