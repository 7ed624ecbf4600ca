// Which duties an absence has taken each officer off, so that PRESENT can put them back.
import server/store
import ./names { Name }
import ./roster { Change }

// It holds no times, since a duty goes by those that it has now.
pub data StandDown {}
pub data StandDownIndexes { officer: store.Index<Name> }

pub StandDownIndexes is store.Indexes<(Name, Name), StandDown> {
  fn add_keys(edit self, key: (Name, Name), _row: StandDown) { @officer.add(key.1) }
}

pub type StandDowns {
  // These are keyed by duty and then officer.
  rows: store.Table<(Name, Name), StandDown, store.InMemory, StandDownIndexes> = store.Table(),
}

pub StandDowns is store.Tables

pub fn StandDowns.new() -> StandDowns { StandDowns {} }

pub fn StandDowns.duties_of(self, officer: Name) -> List<Name> {
  @rows.all_with_key(it => it.officer, officer).keys().map(key => key.0)
}

// `removals` are the changes that an absence made.
pub fn StandDowns.add(edit self, officer: Name, removals: [Change]) {
  for removal in removals { @rows.put((removal.duty, officer), StandDown {}) }
}

// Forgets the duties that these published changes cancel, and the officers that they put back.
pub fn StandDowns.settle(edit self, changes: [Change]) {
  for change in changes {
    match change.action {
      :cancel => for key in @rows.all().under(change.duty).keys() { @rows.remove(key) }
      :assign(officer) => @rows.remove((change.duty, officer))
      :set(_) | :unassign(_) => {}
    }
  }
}
