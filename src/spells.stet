// Where each spell, break and service ends. Only a timeline needs these, since it gives a state to
// every day of a career, and a standing looks at just the latest service.
part of history

// A spell's last day, or the calendar's if no departure is known by `today`.
internal fn Spell.employed_through(self, today: Day) -> Day {
  if @departed is some(last) and last <= today { last } else { calendar_end }
}

// The day before the spell after this one, or the calendar's last if none is known by `today`.
internal fn History.day_before_rehire(self, at: Size, today: Day) -> Day {
  if @spells.get(at + 1) is some(next) and next.hired <= today {
    next.hired - 1
  } else {
    calendar_end
  }
}

// The last day, up to `today`, that the driver was employed in the service that began on `start`.
internal fn History.service_end(self, start: Day, today: Day, break_weeks: Weeks) -> Day {
  proved require start <= today, any spell in @spells { spell.hired == start }

  claim start <= result <= today
  claim every day: Day {
    if @service_start(min(day, today), break_weeks) == start and not @is_away_on(day, today) {
      min(day, today) <= result
    }
  }

  next =
    @spells.first_where(spell => start < spell.hired <= today and spell.starts_over(break_weeks))
  until = if next is some(spell) { spell.hired - 1 } else { today }
  @departed_by(until) else until
}

// Whether this day is after a last day and before any rehire, as far as is known by `today`.
internal spec fn History.is_away_on(self, day: Day, today: Day) -> Bool {
  @departed_by(min(day, today)) is some(last) and last < day
}

// From a known hire until the next, every day is in the same service. The driver is away on just
// those that come after a known departure.
pub proof fn a_spell_decides_its_days(history: History, at: Size, today: Day, break_weeks: Weeks) {
  require at < history.spells.size, history.spells[at].hired <= today

  spec spell = history.spells[at]
  claim history.service_start(spell.hired, break_weeks) is not none
  claim if spell.starts_over(break_weeks) {
    history.service_start(spell.hired, break_weeks) == spell.hired
  } else {
    at > 0
      and history.service_start(spell.hired, break_weeks)
        == history.service_start(history.spells[at - 1].hired, break_weeks)
  }

  claim every day: Day {
    if spell.hired <= day <= history.day_before_rehire(at, today) {
      history.service_start(min(day, today), break_weeks)
          == history.service_start(spell.hired, break_weeks)
        and history.is_away_on(day, today) == (spell.employed_through(today) < day)
    }
  }

  claim spell.hired <= spell.employed_through(today) <= history.day_before_rehire(at, today)
}
