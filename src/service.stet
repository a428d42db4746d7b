// Who's employed when.
//
// A *spell* runs from a hire to the next departure. A driver *starts over* with their first spell,
// and with any that follows a break of at least the policy's `break_weeks`. The day of that hire is
// a *fresh start*. A *service* runs from one fresh start until the next, so it may have several
// spells with short breaks between them. Each service has its own periods, and nothing carries over
// from an earlier one.
part of history

// Whether this spell's hire is a fresh start.
internal fn Spell.starts_over(self, break_weeks: Weeks) -> Bool {
  days = @days_away else return true
  days / 7 >= break_weeks
}

// The latest fresh start up to `today`, which the driver's periods count from. It's none if they
// haven't been hired by then.
internal fn History.service_start(self, today: Day, break_weeks: Weeks) -> Day? {
  @spells.last_where(spell => spell.hired <= today and spell.starts_over(break_weeks))?.hired
}

// The driver's last day, if they've left by the end of `today` and haven't come back by then.
internal fn History.departed_by(self, today: Day) -> Day? {
  departed = try @spells.last_where(spell => spell.hired <= today)?.departed
  if departed <= today { departed } else { none }
}
