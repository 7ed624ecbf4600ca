import ./examples { assign, cancel, officer_with, roster_of, set, unassign }
import ./staffing
import ./calendar

fn monday() -> Roster {
  roster_of([set("late", 14, 22, ["driver"]), assign("late", "pc1")])
}

fn draft_after(changes: [Change]) -> List<Change> {
  var all = Drafts()
  all.add(monday(), "ann", changes)
  all.changes_of("ann")
}

test "a draft holds only what differs from the live roster" {
  expect draft_after([assign("late", "pc1")]).is_empty()
  expect draft_after([assign("late", "pc2"), unassign("late", "pc2")]).is_empty()
  expect draft_after([unassign("late", "pc1"), assign("late", "pc1")]).is_empty()
  expect draft_after([cancel("late"), set("late", 14, 22, ["driver"])]).is_empty()
  expect draft_after([set("new", 0, 1), assign("new", "pc2"), cancel("new")]).is_empty()
  expect draft_after([assign("late", "pc2"), cancel("late")]) == [cancel("late")]
}

test "a duty's own change comes before the assignments to it" {
  expect draft_after([assign("late", "pc2"), set("late", 0, 1)])
    == [set("late", 0, 1), assign("late", "pc2")]
}

test "a change has to name what's there" {
  changes: List<Change> = each(
    [cancel("new")],
    [assign("new", "pc1")],
    [assign("late", "pc9")],
    [unassign("late", "pc2")],
    [cancel("late"), assign("late", "pc2")],
  )
  expect draft_after(changes) fails Rejection { code: :missing, .. }
}

test "a duty's change keeps its basis until it's dropped" {
  var all = Drafts(), live = monday()
  all.add(live, "ann", [set("late", 14, 23)])
  _ = live.apply([set("late", 13, 22)])
  all.add(live, "ann", [set("late", 14, 24)])
  expect all.entries_of("ann")[0].basis == monday().duty("late")

  all.drop("ann", "late", none)
  all.add(live, "ann", [set("late", 14, 24)])
  expect all.entries_of("ann")[0].basis == live.duty("late")
}

test "a draft's size is limited, and counts the crew of a duty that it changes" {
  var all = Drafts()
  all.add(monday(), "ann", List.filled_by(max_draft_size - 1, at => set("d{at}", 0, 1)))

  var too_large = copy all
  expect too_large.add(monday(), "ann", [cancel("late")]) fails Rejection { code: :full, .. }
  all.add(monday(), "ann", [unassign("late", "pc1")])
  all.add(monday(), "bob", [cancel("late")])
}

// The match has a post for each of its crew, so nobody can be taken off it either.
fn match_with(officers: Int) -> Roster {
  post = staffing.Post { need: :anyone, count: min(officers, 5_000) }
  span = calendar.Span { start: examples.at_hour(9), end: examples.at_hour(19) }
  roster_of(
    [Change { duty: "match", action: :set(roster.Duty { span, posts: [post] }) }]
      + List.filled_by(officers, at => assign("match", "pc{at}"))
  )
}

test "a duty can be moved or canceled, however large its crew" {
  live = match_with(each(max_draft_size - 1, max_draft_size, max_draft_size + 1))
  change = each(cancel("match"), set("match", 10, 20))
  var all = Drafts()
  all.add(live, "ann", [change])
  expect all.changes_of("ann") == [change]

  // Anything more can be published separately.
  expect all.add(live, "ann", [set("other", 0, 1)]) fails Rejection { code: :full, .. }
}
