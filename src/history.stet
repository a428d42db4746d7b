// What happened to one driver: hires, shifts, protected leave and departures. This file checks
// those events against each other, and its parts answer questions about them.
import ./average {
  Average, Hours, Shift, WeeklyHours, counted_days, counted_hours, fit_their_days, is_on_leave,
  worked_on,
}
import ./calendar { Day, Span, calendar_end }
import ./policy { Weeks }

part consistency  // Proves which events are refused.
part service      // Says who's employed when, and what a service and a fresh start are.
part employment   // Proves that, in terms of the events.
part spells       // Says where each spell and break ends, for a timeline.
part hours        // Averages the hours.
part past         // Compares two histories that have the same past.

// A rehire is another `hire`. A departure's day is the last one of the employment. Leave begins
// on a day employed, and may run past a departure.
pub type Event = hire(Day) | shift(Shift) | protected_leave(Span) | departure(Day)

// One unbroken stretch of employment.
pub data Spell {
  hired: Day,
  departed: Day? = none,
  days_away: Int?,  // The days between the spell before and this one, if there was one.
}

pub type History {
  pub readonly spells: List<Spell> = [],  // Earliest first.
  pub readonly shifts: List<Shift> = [],  // Earliest first.
  pub readonly leaves: List<Span> = [],
}
  claim are_in_order(@spells)
  claim fit_their_days(@shifts)
  claim every j in 0..@shifts.size {
    every i in 0..j { @shifts[i].day <= @shifts[j].day }
  }

// Each spell ends before the next begins, and knows how many days lie between the two.
spec fn are_in_order(spells: [Spell]) -> Bool {
  (every spell in spells {
    if spell.departed is some(last) { spell.hired <= last }
  })
    and (every j in 0..spells.size {
      every i in 0..j { spells[i].departed is some(last) and last < spells[j].hired }
    })
    and every i, spell in spells {
      match spell.days_away {
        none => i == 0
        some(days) => i > 0
          and spells[i - 1].departed is some(last)
          and days == Int(spell.hired) - Int(last) - 1
      }
    }
}

// Whether a history holds just these events, in whatever order they came. Nothing is dropped,
// repeated or made up, even where two shifts are identical.
internal spec fn History.is_record_of(self, events: [Event]) -> Bool {
  (every shift: Shift { @shifts.count_of(shift) == events.count_of(:shift(shift)) })
    and (every leave: Span {
      @leaves.count_of(leave) == events.count_of(:protected_leave(leave))
    })
    and are_spells_of(@spells, events)
}

// Every hire begins a spell, and every departure ends one. Nothing else does.
spec fn are_spells_of(spells: [Spell], events: [Event]) -> Bool {
  (every day: Day {
    events.has(:hire(day)) == any spell in spells { spell.hired == day }
  })
    and every day: Day {
      events.has(:departure(day)) == any spell in spells { spell.departed == day }
    }
}

// Each of these means that an event is missing, repeated or misdated, and a guess could cost a
// driver coverage.
pub table Conflict | message: LogLine {
  hired_twice      | "hired while already employed"
  stray_shift      | "a shift while not employed"
  stray_leave      | "protected leave while not employed"
  stray_departure  | "a departure while not employed"
  overfull_day     | "shifts that add up to more than 24 hours"
  rehired_on_leave | "rehired after a break while earlier leave is still running"
}

pub data Inconsistent { day: Day, conflict: Conflict }

Inconsistent is Shown {
  fn text(self) -> LogLine { "{@conflict.message}, on {@day}" }
}

// Events may be in any order. It fails if they contradict each other.
pub fn History.of(take events: List<Event>) -> History fails Inconsistent {
  claim never panics
  claim succeeds == (is_consistent(old events) and has_no_overfull_day(old events))
  claim if succeeds { result.is_record_of(old events) }

  events.sort_by(event => event.order())
  proof order_makes_no_difference(events, old events)
  var history = History {}, day_hours: Hours = 0
  for at, event in events {
    invariant history.is_record_of(events[..at]) and is_consistent(events[..at])
    invariant every day: Int {
      worked_on(day, history.shifts) == hours_given_for(day, events[..at])
    }

    invariant history.ends_with_a_day_of(day_hours)
    invariant every shift in history.shifts {
      every i in at..events.size { shift.day <= events[i].day() }
    }

    proof what_fits_is_consistent(history, events[..at], event)
    proof later_events_mend_nothing(events, at + 1)
    history.record(event, edit day_hours)
  }

  history
}

// The day that an event happens on, or begins on.
internal spec fn Event.day(self) -> Day {
  match self {
    :hire(day) | :departure(day) => day
    :shift(shift) => shift.day
    :protected_leave(leave) => leave.first
  }
}

// Within a day, a hire comes first and a departure last.
fn Event.order(self) -> (Day, Int) {
  match self {
    :hire(day) => (day, 0)
    :shift(shift) => (shift.day, 1)
    :protected_leave(leave) => (leave.first, 1)
    :departure(day) => (day, 2)
  }
}

// `day_hours` is the running total for the day of the latest shift.
fn History.record(edit self, event: Event, edit day_hours: Hours) {
  // Events come in the order of their days.
  proved require every spell in @spells {
    spell.hired <= event.day()
      and if event is :hire(day) and spell.departed is some(last) { last < day }
  }

  proved require every shift in @shifts { shift.day <= event.day() }
  proved require @ends_with_a_day_of(day_hours)

  claim succeeds == ((old self).fits(event) and (old self).has_hours_left_for(event))
  claim if succeeds { @ends_with_a_day_of(day_hours) }

  is_employed = @spells.last() is some(latest) and latest.departed is none
  match event {
    :hire(day) => {
      if is_employed { fail Inconsistent { day, conflict: :hired_twice } }
      departed = @spells.last()?.departed
      days_away = departed.map(last => Int(day) - Int(last) - 1)

      // Leave runs on through a transfer, which has no day away.
      if days_away is some(days) and days > 0 and @leaves.any(leave => day <= leave.last) {
        fail Inconsistent { day, conflict: :rehired_on_leave }
      }

      @spells.push(Spell { hired: day, days_away })
    }
    :shift(shift) => {
      if not is_employed { fail Inconsistent { day: shift.day, conflict: :stray_shift } }
      if @shifts.last()?.day != shift.day { day_hours = 0 }
      day_hours += shift.hours
      if day_hours > 24 {
        fail Inconsistent { day: shift.day, conflict: :overfull_day }
      }

      @shifts.push(shift)
    }
    :protected_leave(leave) => {
      if not is_employed {
        fail Inconsistent { day: leave.first, conflict: :stray_leave }
      }

      @leaves.push(leave)
    }
    :departure(day) => {
      if not is_employed { fail Inconsistent { day, conflict: :stray_departure } }
      @spells[@spells.size - 1].departed = day
    }
  }
}
