// All that the server saves. The live roster changes only by a publication, and whatever
// changes it or a draft also rechecks the drafts, so the findings are never out of date.
import server/saved_state
import server/store
import ./audit
import ./calendar { Minute }
import ./drafts { Drafts }
import ./findings { Cause, Findings }
import ./names { Name }
import ./problems
import ./rejection { Rejection }
import ./roster { Change, Roster }
import ./staffing { Officer }
import ./working_time { Limits }

pub type Content =
  | changes(List<Change>)
  | officer(name: Name, officer: Officer)
  | limits(from: Minute, limits: Limits)

pub data Publication { planner: Name, at: Moment, content: Content }

pub type State {
  pub readonly live: Roster = Roster(),
  pub readonly drafts: Drafts = Drafts(),
  pub readonly findings: Findings = Findings(),
  pub readonly publications: store.Table<Int, Publication> = store.Table(),  // numbered from 1
}

pub State is store.Tables

pub const database = saved_state.Database<State>.new()

pub fn State.new() -> State { State {} }

// ## Drafting

pub fn State.add_to_draft(edit self, planner: Name, changes: [Change]) {
  @drafts.add(@live, planner, changes)
  @recheck(planner, none)
}

pub fn State.drop_from_draft(edit self, planner: Name, duty: Name, officer: Name?) {
  @drafts.drop(planner, duty, officer)
  @recheck(planner, none)
}

pub fn State.discard_draft(edit self, planner: Name) {
  @drafts.discard(planner)
  @recheck(planner, none)
}

// Returns the live roster with the planner's draft laid over it.
pub fn State.preview(self, planner: Name) -> Roster {
  var view = copy @live
  _ = view.apply(@drafts.changes_of(planner))  // Those that are stranded are among the findings.
  view
}

fn State.recheck(edit self, planner: Name, cause: Cause?) {
  @findings.update(planner, problems.of_draft(@live, @drafts.entries_of(planner)), cause)
}

// ## Publishing
// Each of these returns the publication's number. If it fails, the caller has to discard the State,
// as a change to the store does.

pub fn State.publish_draft(edit self, planner: Name, now: Moment) -> Int {
  draft = @drafts.entries_of(planner)
  if draft.is_empty() { fail Rejection(:empty, "your draft has no changes") }
  found = problems.of_draft(@live, draft)
  if not found.is_empty() {
    count = found.count(problem => problem.is_listed())
    fail Rejection(:broken, "your draft has {count.with_noun("problem", "problems")}")
  }

  changes = draft.map(entry => entry.change)
  if not @live.apply(changes).is_empty() { panic("a stranded change is a problem") }
  @discard_draft(planner)
  @record(Publication { planner, at: now, content: :changes(changes) })
}

pub fn State.publish_officer(
  edit self,
  planner: Name,
  now: Moment,
  name: Name,
  officer: Officer,
) -> Int {
  @live.set_officer(name, officer)
  refuse_if_any(problems.of_officer(@live, name))
  @record(Publication { planner, at: now, content: :officer(name, officer) })
}

pub fn State.publish_limits(
  edit self,
  planner: Name,
  now: Moment,
  from: Minute,
  limits: Limits,
) -> Int {
  @live.set_limits(from, limits)
  refuse_if_any(problems.of_limits(@live, from))
  @record(Publication { planner, at: now, content: :limits(from, limits) })
}

fn refuse_if_any(found: [problems.Problem]) {
  if found.is_empty() { return }
  ids = found.first_items(10).map(problem => problem.id()).join(" ")
  fail Rejection(:broken, "the live roster would have problems, such as {ids}")
}

fn State.record(edit self, take publication: Publication) -> Int {
  number = @publications.size() + 1
  cause = Cause { planner: publication.planner, publication: number }
  @publications.insert(number, publication)
  for planner in @drafts.planners() {
    @drafts.drop_published(@live, planner)
    @recheck(planner, cause)
  }

  number
}

// ## The last line of defense

pub State is saved_state.Stored {
  // This runs after every change, and nothing is saved if a rule is broken.
  fn rules(before: State, after: State, edit tx: saved_state.Tx) {
    (was, live) = (before.live, after.live)
    bookings_match = audit.bookings_match(was, live)
    tx.guard_rule("a booking has an officer, and its duty's times", bookings_match)
    if not bookings_match { return }  // The other rules rely on it.

    tx.guard_rule("everyone has their rest and hours", audit.keeps_working_time(was, live))
    tx.guard_rule("every duty has its posts filled", audit.keeps_posts_filled(was, live))

    is_recorded =
      after.publications.size() > before.publications.size() or audit.is_unchanged(was, live)
    tx.guard_rule("the roster changes only by a publication", is_recorded)
    tx.guard_rule(
      "a publication is never edited or removed",
      after.publications.all_old_rows(before.publications, _ => false),
    )
  }
}
