// The table of which duties an absence has taken each officer off, so that PRESENT can put them
// back.
import server/store
import ./calendar { Period, Span }
import ./names { Name }
import ./roster { asks, Change, Roster }

// It holds no times, since a duty goes by those that it has now.
pub data StandDown {}
pub data StandDownIndexes { officer: store.Index<Name> }

pub StandDownIndexes is store.Indexes<(Name, Name), StandDown> {
  fn add_keys(edit self, key: (Name, Name), _row: StandDown) { @officer.add(key.1) }
}

pub type StandDowns {
  // These are keyed by duty and then officer.
  rows: store.Table<(Name, Name), StandDown, store.InMemory, StandDownIndexes> = store.Table(),
}

pub StandDowns is store.Tables

pub fn StandDowns.new() -> StandDowns { StandDowns {} }

// ## What the table means, for claims

pub spec fn StandDowns.has(self, duty: Name, officer: Name) -> Bool {
  @rows.row((duty, officer)) is not none
}

// Each is for a live duty, and a known officer who isn't on it.
pub spec fn StandDowns.are_off(self, live: Roster) -> Bool {
  every duty: Name, officer: Name {
    if @has(duty, officer) { is_off(live, duty, officer) }
  }
}

pub spec fn is_off(live: Roster, duty: Name, officer: Name) -> Bool {
  live.duties.row(duty) is not none
    and live.officers.row(officer) is not none
    and not live.has_booking(duty, officer)
}

// An absence took the officer off the duty, and its times now overlap the period.
pub spec fn StandDowns.is_due(
  self,
  live: Roster,
  duty: Name,
  officer: Name,
  period: Period,
) -> Bool {
  @has(duty, officer)
    and live.duties.row(duty) is some(it)
    and it.span.start < period.end
    and period.start < it.span.end
}

// ## Reading

pub fn StandDowns.duties_of(self, officer: Name) -> List<Name> {
  claim every duty: Name { result.has(duty) == @has(duty, officer) }
  claim result.all_distinct(duty => duty)

  @rows.all_with_key(it => it.officer, officer).keys().map(key => key.0)
}

// A duty that waits for an officer, with the times that it has now.
pub data Due { duty: Name, span: Span }

// Returns the duties that wait for the officer and now overlap the period, by start and then name.
pub fn StandDowns.during(self, live: Roster, officer: Name, period: Period) -> List<Due> {
  claim every it in result {
    @is_due(live, it.duty, officer, period) and live.duties.row(it.duty)?.span == it.span
  }

  claim every duty: Name {
    if @is_due(live, duty, officer, period) {
      any it in result { it.duty == duty }
    }
  }

  claim result.all_distinct(it => it.duty)

  all = @duties_of(officer).map(duty => {
    Due { duty, span: live.span(duty) else panic("a canceled duty is forgotten") }
  })

  overlapping = all.filter(it => it.span.start < period.end and period.start < it.span.end)
  overlapping.sorted_by(it => (it.span.start, it.duty[..]))
}

// ## Changing

// `removals` are the changes that an absence made.
pub fn StandDowns.add(edit self, officer: Name, removals: [Change]) {
  claim every duty: Name, it: Name {
    is_new = it == officer and any removal in removals { removal.duty == duty }
    @has(duty, it) == ((old self).has(duty, it) or is_new)
  }

  for removal in removals { @rows.put((removal.duty, officer), StandDown {}) }
}

// Forgets the duties that these published changes cancel, and the officers that they put back.
pub fn StandDowns.settle(edit self, changes: [Change]) {
  claim every duty: Name, officer: Name {
    is_settled = asks(changes, duty, :cancel) or asks(changes, duty, :assign(officer))
    @has(duty, officer) == ((old self).has(duty, officer) and not is_settled)
  }

  for change in changes {
    match change.action {
      :cancel => @forget(change.duty)
      :assign(officer) => @rows.remove((change.duty, officer))
      :set(_) | :unassign(_) => {}
    }
  }
}

fn StandDowns.forget(edit self, duty: Name) {
  claim every name: Name, officer: Name {
    @has(name, officer) == ((old self).has(name, officer) and name != duty)
  }

  keys = @rows.all().under(duty).keys()
  for at, key in keys {
    invariant every it: (Name, Name) {
      @rows.row(it) == if keys[..at].has(it) { none } else { (old @rows).row(it) }
    }

    @rows.remove(key)
  }
}
