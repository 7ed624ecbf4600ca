// Which duties an absence has taken each officer off, so that PRESENT can put them back.
import server/store
import ./calendar { Period, Span }
import ./names { Name }
import ./problems
import ./roster { Change, Roster }

// It holds no times, since a duty goes by those that it has now.
pub data StandDown {}
pub data StandDownIndexes { officer: store.Index<Name> }

pub StandDownIndexes is store.Indexes<(Name, Name), StandDown> {
  fn add_keys(edit self, key: (Name, Name), _row: StandDown) { @officer.add(key.1) }
}

pub type StandDowns {
  // These are keyed by duty and then officer.
  rows: store.Table<(Name, Name), StandDown, store.InMemory, StandDownIndexes> = store.Table(),
}

pub StandDowns is store.Tables

pub fn StandDowns.new() -> StandDowns { StandDowns {} }

pub fn StandDowns.duties_of(self, officer: Name) -> List<Name> {
  @rows.all_with_key(it => it.officer, officer).keys().map(key => key.0)
}

// Returns the duties that wait for the officer and now overlap the period, by start and then name.
pub fn StandDowns.during(self, live: Roster, officer: Name, period: Period) -> List<(Name, Span)> {
  all = @duties_of(officer).map(duty => {
    (duty, live.span(duty) else panic("a canceled duty is forgotten"))
  })

  overlapping = all.filter(((_, span)) => span.start < period.end and period.start < span.end)
  overlapping.sorted_by(it => (it.1.start, it.0[..]))
}

// `removals` are the changes that an absence made.
pub fn StandDowns.add(edit self, officer: Name, removals: [Change]) {
  for removal in removals { @rows.put((removal.duty, officer), StandDown {}) }
}

// Forgets the duties that these published changes cancel, and the officers that they put back.
pub fn StandDowns.settle(edit self, changes: [Change]) {
  for change in changes {
    match change.action {
      :cancel => for key in @rows.all().under(change.duty).keys() { @rows.remove(key) }
      :assign(officer) => @rows.remove((change.duty, officer))
      :set(_) | :unassign(_) => {}
    }
  }
}

// Puts the officer on each of the duties in turn, and returns those changes. They may still be
// absent for one, and their other shifts, its times or the rules may have changed since they came
// off it. So each gets the same check as a draft, and is left out if it has a problem.
pub fn put_back(edit live: Roster, officer: Name, duties: [(Name, Span)]) -> List<Change> {
  var returns = List<Change>()
  for (duty, span) in duties {
    // Trying it on a copy would be slow, since a copy has all of this publication's edits so far.
    live.book(duty, officer, span)
    if problems.of_shift(live, officer, duty, span.start).is_empty() {
      returns.push(Change { duty, action: :assign(officer) })
    } else {
      live.unbook(duty, officer)
    }
  }

  returns
}
