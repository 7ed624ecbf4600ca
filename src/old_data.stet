// All that data from an earlier release needs. test/old_data.py opens some.
//
// Two things take code, which is here: rechecking drafts at startup, and refusing a draft with
// times that can't be entered now. The rest is read as it was saved, and means this:
// - A CANCEL with no `Drafted.crew` has no newcomers, so it stands down whoever is on the duty.
// - A `posts` or `hours` problem with no `Finding.lasting` names all of its causes until it's gone,
//   since nothing says which kind of post or which week they were blamed for.
// - A `Content.old_presence` is a PRESENT from before they put anyone back.
// - An ABSENT from that time has no rows in `StandDowns`, so no duty waits for its officer.
import zone { Zone }
import ./calendar { is_allowed }
import ./names { Name }
import ./rejection { Rejection }
import ./roster { Change, Roster }
import ./state { State }

// ## At startup

// An earlier release's check may have found other problems than today's does. Unless those drafts
// are rechecked before the next publication, it will seem to have brought the difference.
//
// Nothing saved says which release checked a draft, so this goes by signs, and a new draft that
// shows one is rechecked too, which changes nothing. The rest are left alone, so that a restart
// stays quick.
pub fn recheck_doubtful_drafts(edit state: State) {
  claim if (old state).is_valid() { state.is_valid() }

  for planner in state.drafts.planners() {
    is_doubtful = lacks_long_weeks(state, planner)
      or may_list_other_vacancies(state, planner)
      or may_hide_lost_officer(state, planner)
    if is_doubtful { state.refresh_findings(planner) }
  }
}

// An `hours` problem used to be saved without its times and its weeks. A draft's all come from one
// check, so the first will tell.
fn lacks_long_weeks(state: State, planner: Name) -> Bool {
  state.findings.first_of_kind(planner, "hours") is some(problem) and problem.span is none
}

// The matching used to leave other posts empty.
fn may_list_other_vacancies(state: State, planner: Name) -> Bool {
  state.findings.first_of_kind(planner, "posts") is not none
}

// A draft used to be able to swap an officer whom a post names for another, with no problem. This
// only picks the drafts to recheck. What refuses that swap is `problems.loses_named_officer`.
fn may_hide_lost_officer(state: State, planner: Name) -> Bool {
  state.drafts.changes_of(planner).any(change => unassigns_named(state.live, change))
}

fn unassigns_named(live: Roster, change: Change) -> Bool {
  :unassign(officer) = change.action else return false
  live.duty(change.duty) is some(duty) and duty.posts.any(post => post.need == :officer(officer))
}

// ## Before a draft is published

// The allowed years used to go by UTC, so a saved draft may have times that can't be entered now.
// So may one that was saved in another zone.
pub fn check_years(local: Zone, changes: [Change]) {
  for change in changes {
    :set(duty) = change.action else continue
    if not (is_allowed(local, duty.span.start) and is_allowed(local, duty.span.end)) {
      fail Rejection(:broken, "{change.label()} is outside the years 2000 to 2999")
    }
  }
}
