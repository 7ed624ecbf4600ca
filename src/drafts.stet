// The planners' private drafts. A draft holds only what differs from the live roster, with at most
// one change for each duty, and one for each officer on it.
import server/store
import ./names { Name }
import ./problems { Drafted }
import ./rejection { Rejection }
import ./roster { are_in_order, Change, Roster, subject }

// Every draft is rechecked at each publication, so this limits how long a planner can hold up the
// others. A change to a duty also counts once for each of its live crew.
const max_draft_size = 5_000

// The planner, the duty and the officer. A duty's own change has "" for the officer, and so comes
// before the assignments to it.
type EntryKey = (Name, Name, Text)

pub type Drafts { entries: store.Table<EntryKey, Drafted> = store.Table() }
pub Drafts is store.Tables

pub fn Drafts.new() -> Drafts { Drafts {} }

// ## What the table means, for claims

// Each change is under its own key.
pub spec fn Drafts.is_valid(self) -> Bool {
  every key: EntryKey {
    if @entries.row(key) is some(entry) {
      key.1 == entry.change.duty and key.2 == subject(entry.change)
    }
  }
}

pub spec fn Drafts.has_entry(self, planner: Name, entry: Drafted) -> Bool {
  @entries.row(key_of(planner, entry.change)) == entry
}

pub spec fn Drafts.has_none_of(self, planner: Name) -> Bool {
  every key: EntryKey {
    if key.0 == planner { @entries.row(key) is none }
  }
}

// Everyone's draft but this planner's is as it was.
pub spec fn Drafts.differs_only_for(self, before: Drafts, planner: Name) -> Bool {
  every key: EntryKey {
    key.0 == planner or @entries.row(key) == before.entries.row(key)
  }
}

spec fn has_crew_of(entry: Drafted, live: Roster) -> Bool {
  if entry.change.action is :cancel {
    entry.crew is some(crew) and every officer: Name {
      crew.has(officer) == live.has_booking(entry.change.duty, officer)
    }
  }
}

// ## Reading

pub fn Drafts.entries_of(self, planner: Name) -> List<Drafted> {
  claim result.is_empty() == @has_none_of(planner)
  claim every entry: Drafted {
    if @has_entry(planner, entry) { result.has(entry) }
  }

  claim if @is_valid() {
    every entry in result { @has_entry(planner, entry) }
  }

  claim if @is_valid() { are_in_order(result.map(entry => entry.change)) }

  rows = @rows_of(planner)
  prove every j in 0..rows.size {
    every i in 0..j {
      if rows[i].0.1 == rows[j].0.1 { rows[i].0.2 < rows[j].0.2 }
    }
  }

  rows.map(row => row.1)
}

fn Drafts.rows_of(self, planner: Name) -> List<(EntryKey, Drafted)> {
  claim every row in result { row.0.0 == planner and @entries.row(row.0) == row.1 }
  claim every key: EntryKey {
    if key.0 == planner and @entries.row(key) is some(entry) { result.has((key, entry)) }
  }

  claim every j in 0..result.size {
    every i in 0..j { result[i].0 < result[j].0 }
  }

  @entries.all().under(planner).to_list()
}

pub proof fn reads_only_own(one: Drafts, other: Drafts, owner: Name, planner: Name) {
  require other.differs_only_for(one, owner), planner != owner
  claim one.entries_of(planner) == other.entries_of(planner)

  same_members_sorted(one.rows_of(planner), other.rows_of(planner), (a, b) => a.0 < b.0)
}

pub fn Drafts.changes_of(self, planner: Name) -> List<Change> {
  @entries_of(planner).map(entry => entry.change)
}

// Returns the planners whose drafts aren't empty.
pub fn Drafts.planners(self) -> List<Name> {
  claim every planner: Name { result.has(planner) or @has_none_of(planner) }
  claim result.all_distinct(planner => planner)

  var found = List<Name>()
  for row in @entries.all() {
    invariant every key: EntryKey {
      @entries.row(key) is none or _rest.rows_left().get(key) is not none or found.has(key.0)
    }

    invariant every j in 0..found.size {
      every i in 0..j { found[i] < found[j] }
    }

    invariant every key: EntryKey {
      if _rest.rows_left().get(key) is not none and found.last() is some(last) { last <= key.0 }
    }

    planner = row.key().0
    if found.last() != planner { found.push(planner) }
  }

  found
}

fn key_of(planner: Name, change: Change) -> EntryKey {
  match change.action {
    :set(_) | :cancel => (planner, change.duty, "")
    :assign(officer) | :unassign(officer) => (planner, change.duty, officer)
  }
}

// ## Editing a draft

// Adds changes, whether or not they keep the force's rules. If it fails, it may have added some.
pub fn Drafts.add(edit self, live: Roster, planner: Name, changes: [Change]) {
  claim if (old self).is_valid() { @is_valid() }
  claim @differs_only_for(old self, planner)

  // A CANCEL is saved with the live crew, and keeps that for as long as it's in the draft.
  claim every key: EntryKey {
    if @entries.row(key) is some(entry) {
      (old @entries).row(key) == entry or has_crew_of(entry, live)
    }
  }

  // There's room for any one change, so a draft that's too large can always be split.
  claim if (old self).has_none_of(planner) and changes.size == 1 {
    never (fails Rejection { code: :full, .. })
  }

  size_before = @size_of(live, planner)
  for change in changes {
    @check_names(live, planner, change)
    @put(live, planner, change)
  }

  has_parts = size_before > 0 or changes.size > 1
  if has_parts and @size_of(live, planner) > max(size_before, max_draft_size) {
    fail Rejection(:full, "a draft may touch {max_draft_size} shifts, so publish it in parts")
  }
}

fn Drafts.put(edit self, live: Roster, planner: Name, change: Change) {
  claim if (old self).is_valid() { @is_valid() }
  claim @differs_only_for(old self, planner)
  claim if change.action is :set(_) | :cancel
      and @entries.row(key_of(planner, change)) is some(entry) {
    was = (old @entries).row(key_of(planner, change))
    entry.basis == if was is some(earlier) { earlier.basis } else { live.duties.row(change.duty) }
  }

  claim every it: EntryKey {
    if @entries.row(it) is some(entry) {
      (old @entries).row(it) == entry or has_crew_of(entry, live)
    }
  }

  key = key_of(planner, change)

  // A duty's change keeps its first basis. Otherwise, a planner who retyped it just as a colleague
  // published would overwrite their edit without having seen it.
  basis = match change.action {
    :assign(_) | :unassign(_) => none
    :set(_) | :cancel => if @entries.get(key) is some(earlier) {
      earlier.basis
    } else {
      live.duty(change.duty)
    }
  }

  if change.action is :cancel {
    keys = @entries.all().under((planner, change.duty)).keys()
    prove every it in keys { it.0 == planner }
    for of_duty in keys { @entries.remove(of_duty) }
  }

  if live.already_has(change) {
    @entries.remove(key)
  } else {
    crew = if change.action is :cancel { some(live.crew_names(change.duty)) } else { none }
    @entries.put(key, Drafted { change, basis, crew })
  }
}

// Refuses a change that names something that the planner's view of the roster doesn't have.
fn Drafts.check_names(self, live: Roster, planner: Name, change: Change) {
  claim if fails { fails Rejection { code: :missing, .. } }

  drafted = @entries.get(key_of(planner, change))?.change.action
  match change.action {
    :set(duty) => for post in duty.posts {
      if post.need is :officer(officer) { live.check_officer(officer) }
    }
    :cancel => @check_duty(live, planner, change.duty)
    :assign(officer) => {
      @check_duty(live, planner, change.duty)
      live.check_officer(officer)
    }
    :unassign(officer) => if drafted is none and not live.is_booked(change.duty, officer) {
      fail Rejection(:missing, "{officer} isn't on {change.duty}")
    }
  }
}

fn Drafts.check_duty(self, live: Roster, planner: Name, duty: Name) {
  exists = match @entries.read((planner, duty, ""), entry => entry.change.action is :set(_)) {
    some(is_set) => is_set
    none => live.span(duty) is not none
  }

  if not exists { fail Rejection(:missing, "there's no duty {duty}") }
}

fn Drafts.size_of(self, live: Roster, planner: Name) -> Int {
  claim if @has_none_of(planner) { result == 0 }

  keys = @entries.all().under(planner).keys()
  keys.size + keys.sum(((_, duty, officer)) => if officer == "" { live.crew_size(duty) } else { 0 })
}

// Takes back the change to one officer on a duty, or with no officer, the duty's own.
pub fn Drafts.drop(edit self, planner: Name, duty: Name, officer: Name?) {
  claim if (old self).is_valid() { @is_valid() }
  claim @differs_only_for(old self, planner)

  key: EntryKey = (planner, duty, if officer is some(name) { name } else { "" })
  if not @entries.has(key) { fail Rejection(:missing, "your draft has no such change") }
  @entries.remove(key)
}

pub fn Drafts.discard(edit self, planner: Name) {
  claim @has_none_of(planner) and @differs_only_for(old self, planner)

  for key in @entries.all().under(planner).keys() { @entries.remove(key) }
}

// Removes the changes that a colleague has now published too. If they stayed, they could undo a
// later publication without anyone being told.
pub fn Drafts.drop_published(edit self, live: Roster, planner: Name) {
  claim if (old self).is_valid() { @is_valid() }
  claim @differs_only_for(old self, planner)
  claim if (old self).has_none_of(planner) { @has_none_of(planner) }
  claim if (old self).is_valid() {
    every entry: Drafted {
      @has_entry(planner, entry)
        == ((old self).has_entry(planner, entry) and not live.reflects(entry.change))
    }
  }

  changes = @changes_of(planner)
  for at, change in changes {
    invariant every i in 0..at {
      if live.reflects(changes[i]) { @entries.row(key_of(planner, changes[i])) is none }
    }

    if live.already_has(change) { @entries.remove(key_of(planner, change)) }
  }
}
