// The terms in which the proofs speak of what a driver was told, and compare two such answers.
part of standing

// What a driver was told on one day, and what that was worked out from.
pub spec data Snapshot { events: List<Event>, history: History, today: Day, standing: Standing }

pub spec fn Snapshot.is_right(self, policy: Policy) -> Bool {
  is_consistent(@events)
    and @history.is_record_of(@events)
    and @standing.is_right(policy, @history, @today)
}

// So what's proved of snapshots holds for every answer that the library gives.
pub proof fn every_snapshot_is_right(policy: Policy, events: List<Event>, today: Day) {
  claim if History.of(events) returns history
      and Standing.of(policy, history, today) returns some(standing) {
    Snapshot { events, history, today, standing }.is_right(policy)
  }
}

// Whether this snapshot is on the same day as the other or later, with no past event corrected.
pub spec fn Snapshot.follows(self, earlier: Snapshot) -> Bool {
  earlier.today <= @today and have_same_past_events(earlier.events, @events, earlier.today)
}

pub spec fn Snapshot.has_started_over_since(self, since: Day, policy: Policy) -> Bool {
  any day: Day {
    since < day <= @today and is_fresh_start(@events, day, policy.break_weeks)
  }
}

// Whether the driver is still employed at the end of today, and hasn't started over since that day.
pub spec fn Snapshot.is_in_service_since(self, since: Day, policy: Policy) -> Bool {
  stays_on_after(@events, @today) and not @has_started_over_since(since, policy)
}

// Whether a driver still has all the coverage that they were told of, from `today` on.
internal spec fn Standing.keeps_coverage_of(self, earlier: Standing, today: Day) -> Bool {
  (every day: Day {
    if day >= today and covers(earlier.offers, day) { covers(@offers, day) }
  })
    and if earlier.status is :eligible(promised) and today <= promised {
      @status is :eligible(through) and through >= promised
    }
}
