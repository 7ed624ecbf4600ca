// The planners' private drafts. A draft holds only what differs from the live roster, with at most
// one change for each duty, and one for each officer on it.
import server/store
import ./names { Name }
import ./problems { Drafted }
import ./rejection { Rejection }
import ./roster { Change, Roster }

// Every draft is rechecked at each publication, so this limits how long a planner can hold up the
// others. A change to a duty also counts once for each of its live crew.
const max_draft_size = 5_000

// The planner, the duty and the officer. A duty's own change has "" for the officer, and so comes
// before the assignments to it.
type EntryKey = (Name, Name, Text)

pub type Drafts { entries: store.Table<EntryKey, Drafted> = store.Table() }
pub Drafts is store.Tables

pub fn Drafts.new() -> Drafts { Drafts {} }

pub fn Drafts.entries_of(self, planner: Name) -> List<Drafted> {
  @entries.all().under(planner).values()
}

pub fn Drafts.changes_of(self, planner: Name) -> List<Change> {
  @entries.all().under(planner).map(row => row.value().change)
}

// Returns the planners whose drafts aren't empty.
pub fn Drafts.planners(self) -> List<Name> {
  var found = List<Name>()
  loop {
    var rest = @entries.all().after(found.last())
    row = rest.next() else return found
    found.push(row.key().0)
  }
}

fn key_of(planner: Name, change: Change) -> EntryKey {
  match change.action {
    :set(_) | :cancel => (planner, change.duty, "")
    :assign(officer) | :unassign(officer) => (planner, change.duty, officer)
  }
}

// ## Editing a draft

// Adds changes, whether or not they keep the force's rules. If it fails, it may have added some.
pub fn Drafts.add(edit self, live: Roster, planner: Name, changes: [Change]) {
  size_before = @size_of(live, planner)
  for change in changes {
    @check_names(live, planner, change)
    @put(live, planner, change)
  }

  if @size_of(live, planner) > max(size_before, max_draft_size) {
    fail Rejection(:full, "a draft may touch {max_draft_size} shifts, so publish it in parts")
  }
}

fn Drafts.put(edit self, live: Roster, planner: Name, change: Change) {
  key = key_of(planner, change)

  // A duty's change keeps its first basis. Otherwise, a planner who retyped it just as a colleague
  // published would overwrite their edit without having seen it.
  basis = match change.action {
    :assign(_) | :unassign(_) => none
    :set(_) | :cancel => if @entries.get(key) is some(earlier) {
      earlier.basis
    } else {
      live.duty(change.duty)
    }
  }

  if change.action is :cancel {
    for of_duty in @entries.all().under((planner, change.duty)).keys() { @entries.remove(of_duty) }
  }

  if live.already_has(change) {
    @entries.remove(key)
  } else {
    @entries.put(key, Drafted { change, basis })
  }
}

// Refuses a change that names something that the planner's view of the roster doesn't have.
fn Drafts.check_names(self, live: Roster, planner: Name, change: Change) {
  drafted = @entries.get(key_of(planner, change))?.change.action
  match change.action {
    :set(duty) => for post in duty.posts {
      if post.need is :officer(officer) { live.check_officer(officer) }
    }
    :cancel => @check_duty(live, planner, change.duty)
    :assign(officer) => {
      @check_duty(live, planner, change.duty)
      live.check_officer(officer)
    }
    :unassign(officer) => if drafted is none and not live.is_booked(change.duty, officer) {
      fail Rejection(:missing, "{officer} isn't on {change.duty}")
    }
  }
}

fn Drafts.check_duty(self, live: Roster, planner: Name, duty: Name) {
  exists = match @entries.read((planner, duty, ""), entry => entry.change.action is :set(_)) {
    some(is_set) => is_set
    none => live.span(duty) is not none
  }

  if not exists { fail Rejection(:missing, "there's no duty {duty}") }
}

fn Drafts.size_of(self, live: Roster, planner: Name) -> Int {
  keys = @entries.all().under(planner).keys()
  keys.size + keys.sum(((_, duty, officer)) => if officer == "" { live.crew_size(duty) } else { 0 })
}

// Takes back the change to one officer on a duty, or with no officer, the duty's own.
pub fn Drafts.drop(edit self, planner: Name, duty: Name, officer: Name?) {
  key: EntryKey = (planner, duty, if officer is some(name) { name } else { "" })
  if not @entries.has(key) { fail Rejection(:missing, "your draft has no such change") }
  @entries.remove(key)
}

pub fn Drafts.discard(edit self, planner: Name) {
  for key in @entries.all().under(planner).keys() { @entries.remove(key) }
}

// Removes the changes that a colleague has now published too. If they stayed, they could undo a
// later publication without anyone being told.
pub fn Drafts.drop_published(edit self, live: Roster, planner: Name) {
  for change in @changes_of(planner) {
    if live.already_has(change) { @entries.remove(key_of(planner, change)) }
  }
}
