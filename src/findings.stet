// What the latest check of each draft found, and whose publications are to blame. A draft is
// rechecked as part of every publication, so whatever is new or worse is that publication's doing.
import server/store
import ./names { Name }
import ./problems { Problem }

pub data Cause { planner: Name, publication: Int }

// A problem with no causes is the planner's own.
pub data Finding { problem: Problem, causes: List<Cause> }

pub type Findings {
  rows: store.Table<(Name, Text), Finding> = store.Table(),  // by planner and the problem's id
}

pub Findings is store.Tables

pub fn Findings.new() -> Findings { Findings {} }

// Returns a planner's findings by their ids.
pub fn Findings.of(self, planner: Name) -> Map<Text, Finding> {
  Map.of_pairs(@rows.all().under(planner).map(row => (row.key().1, row.value())))
}

// Saves a new check of a planner's draft. `cause` is the publication that led to it, or none if the
// planner edited the draft.
pub fn Findings.update(edit self, planner: Name, found: [Problem], cause: Cause?) {
  var earlier = @of(planner)
  for problem in found {
    id = problem.id()
    was = earlier.swap_remove(id)
    finding = Finding { problem, causes: causes_of(problem, was, cause) }
    if was != finding { @rows.put((planner, id), finding) }
  }

  for id, _ in earlier { @rows.remove((planner, id)) }
}

// Each planner is listed once, with the latest of their publications that's to blame.
fn causes_of(problem: Problem, was: Finding?, cause: Cause?) -> List<Cause> {
  // A publication that brings a new problem is named, and nobody else is.
  claim if was is none and cause is some(it) { result == [it] }

  // Nobody is blamed for a planner's own edit, and nobody who was blamed is forgotten.
  claim if was is none and cause is none { result.is_empty() }
  claim if was is some(earlier) {
    (if cause is none { result == earlier.causes }) and every blamed in earlier.causes {
      any it in result { it.planner == blamed.planner }
    }
  }

  earlier = was else return if cause is some(it) { [it] } else { [] }
  latest = cause else return earlier.causes
  if not problem.is_worse_than(earlier.problem) { return earlier.causes }
  earlier.causes.filter(it => it.planner != latest.planner) + [latest]
}
