// Which events contradict each other, and the proof that a history refuses those and no others.
part of history

// This says nothing of the order that the events are listed in.
pub spec fn is_consistent(events: [Event]) -> Bool {
  opaque

  has_no_repeats(events)
    and departs_before_each_rehire(events)
    and (every event in events { is_employed_on(events, event.day()) })
    and leave_ends_before_each_return(events)
}

spec fn has_no_repeats(events: [Event]) -> Bool {
  every day: Day {
    events.count_of(:hire(day)) <= 1 and events.count_of(:departure(day)) <= 1
  }
}

spec fn departs_before_each_rehire(events: [Event]) -> Bool {
  every hired: Day {
    every rehired: Day {
      if events.has(:hire(hired)) and events.has(:hire(rehired)) and hired < rehired {
        departs_between(events, hired, rehired)
      }
    }
  }
}

// The only hire that earlier leave may run into is a transfer.
spec fn leave_ends_before_each_return(events: [Event]) -> Bool {
  every leave: Span, day: Day {
    if events.has(:protected_leave(leave))
        and events.has(:hire(day))
        and leave.first < day <= leave.last {
      departs_the_day_before(events, day)
    }
  }
}

spec fn departs_the_day_before(events: [Event], day: Day) -> Bool {
  any last: Day { events.has(:departure(last)) and Int(last) + 1 == Int(day) }
}

spec fn has_no_overfull_day(events: [Event]) -> Bool {
  every day: Int { hours_given_for(day, events) <= 2400 }
}

// The hours of the shifts that are dated on this day, in hundredths.
spec fn hours_given_for(day: Int, events: [Event]) -> Int {
  events.sum(event => if event is :shift(shift) and Int(shift.day) == day {
    shift.hours.units
  } else {
    0
  })
}

spec fn History.has_hours_left_for(self, event: Event) -> Bool {
  if event is :shift(shift) {
    worked_on(Int(shift.day), @shifts) + shift.hours.units <= 2400
  }
}

// Whether the last shift, if there is one, is on the latest day, and that day has these hours.
spec fn History.ends_with_a_day_of(self, hours: Hours) -> Bool {
  if @shifts.last() is some(latest) {
    hours.units == worked_on(Int(latest.day), @shifts)
      and every shift in @shifts { shift.day <= latest.day }
  }
}

// Whether this can be the next event of a history.
spec fn History.fits(self, event: Event) -> Bool {
  is_employed = @spells.size > 0 and @spells[@spells.size - 1].departed is none
  match event {
    :hire(day) => not is_employed
      and if @spells.last()?.departed is some(last) and Int(last) + 1 < Int(day) {
        every leave in @leaves { leave.last < day }
      }
    else => is_employed
  }
}

// The order that `History.of` has to replay events in.
spec fn is_no_later(a: Event, b: Event) -> Bool {
  a.day() < b.day()
    or a.day() == b.day()
      and (a is :hire(_) or b is :departure(_) or a is not :departure(_) and b is not :hire(_))
}

proof fn order_makes_no_difference(a: [Event], b: [Event]) {
  require is_permutation(a, b)

  claim is_consistent(a) == is_consistent(b)

  prove every event: Event {
    a.count_of(event) == b.count_of(event) and a.has(event) == b.has(event)
  }

  prove departs_before_each_rehire(a) == departs_before_each_rehire(b)
}

proof fn what_fits_is_consistent(history: History, done: [Event], next: Event) {
  require history.is_record_of(done), is_consistent(done)
  require every event in done { is_no_later(event, next) }

  claim history.fits(next) == is_consistent(done + [next])

  spec all = done + [next]
  if history.spells.last() is some(latest) {
    match latest.departed {
      none => after_a_hire(done, latest.hired, next, all)
      some(last) => {
        prove every leave: Span {
          history.leaves.has(leave) == done.has(:protected_leave(leave))
        }

        after_a_departure(done, last, next, all)
      }
    }
  }
}

spec fn is_one_more(all: [Event], done: [Event], next: Event) -> Bool {
  (every event: Event {
    all.count_of(event) == done.count_of(event) + if event == next { 1 } else { 0 }
  })
    and (every event: Event { all.has(event) == (done.has(event) or event == next) })
    and every event in done { is_no_later(event, next) }
}

// While the driver is employed, anything fits but a hire.
proof fn after_a_hire(done: [Event], hired: Day, next: Event, all: [Event]) {
  require is_consistent(done), is_one_more(all, done, next), done.has(:hire(hired))
  require every day: Day {
    if done.has(:departure(day)) { day < hired }
  }

  claim is_consistent(all) == (next is not :hire(_))

  prove not departs_between(all, hired, next.day())

  if next is not :hire(_) {
    prove every event in all { is_employed_on(all, event.day()) }
    prove leave_ends_before_each_return(all)
  }
}

// While they're away, only a hire fits. After a break, their leave has to be over too.
proof fn after_a_departure(done: [Event], last: Day, next: Event, all: [Event]) {
  require is_consistent(done), is_one_more(all, done, next), done.has(:departure(last))
  require every day: Day {
    if done.has(:hire(day)) { day <= last }
  }

  claim is_consistent(all)
    == (next is :hire(day)
      and if Int(last) + 1 < Int(day) {
        every leave: Span {
          if done.has(:protected_leave(leave)) { leave.last < day }
        }
      })

  prove all.has(:departure(last)) and all.has(next)
  prove every event in done { event.day() <= last }

  if next is :hire(day) {
    prove departs_the_day_before(all, day) == (Int(last) + 1 == Int(day))
    prove has_no_repeats(all)
    prove departs_before_each_rehire(all)
    prove every event in done { is_employed_on(all, event.day()) }
  }
}

proof fn later_events_mend_nothing(sorted: [Event], count: Int) {
  require 0 <= count <= sorted.size
  require every j in 0..sorted.size {
    every i in 0..j { is_no_later(sorted[i], sorted[j]) }
  }

  claim if is_consistent(sorted) { is_consistent(sorted[..count]) }
}
