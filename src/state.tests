import ./examples { assign, cancel, officer_with, set, unassign }

const now = Moment.epoch()

// On Monday, pc1 drives the late patrol.
fn monday() -> State {
  var state = State()
  _ = state.publish_officer("sue", now, "pc1", officer_with(["driver"]))
  state.publish("sue", [set("late", 14, 22, ["driver"]), assign("late", "pc1")])
  state
}

fn State.publish(edit self, planner: Name, changes: [Change]) {
  @add_to_draft(planner, changes)
  _ = @publish_draft(planner, now)
}

// ## Blame

// Lists Ann's problems, each with the planners who are blamed for it.
fn State.blame(self) -> List<Text> {
  @findings.of("ann")
    .map((id, finding) => "{id}:{finding.causes.map(it => " {it.planner}").join("")}")
}

test "only the publication that breaks a change is blamed, until it's put right" {
  var state = monday()
  state.add_to_draft("ann", [set("early", 33, 40), assign("early", "pc1")])
  expect state.blame().is_empty()

  state.publish("bob", [set("late", 15, 23, ["driver"])])
  state.publish("cat", [set("late", 15, 23)])  // This is the last edit, but it does no harm.
  state.add_to_draft("ann", [set("other", 100, 101)])
  expect state.blame() == ["clash/early/pc1/late: bob"]

  state.publish("cat", [set("late", 15, 24)])
  expect state.blame() == ["clash/early/pc1/late: bob cat"]

  state.publish("bob", [unassign("late", "pc1")])
  expect state.blame().is_empty()
}

test "nobody else is blamed for a planner's own problem" {
  var state = monday()
  state.add_to_draft("ann", [unassign("late", "pc1")])
  state.publish("bob", [set("late", 13, 21, ["driver"])])
  expect state.blame() == ["posts/late:"]

  state.discard_draft("ann")
  expect state.blame().is_empty()
}

test "two planners can't each take away the other's cover" {
  var state = monday()
  _ = state.publish_officer("sue", now, "pc2", officer_with(["driver"]))
  state.publish("sue", [assign("late", "pc2")])
  state.add_to_draft("ann", [unassign("late", "pc1")])
  state.publish("bob", [unassign("late", "pc2")])
  expect state.blame() == ["posts/late: bob"]
  expect state.publish_draft("ann", now) fails Rejection { code: :broken, .. }
}

test "a supervisor who ends a skill is blamed too" {
  var state = monday()
  _ = state.publish_officer("sue", now, "pc2", officer_with(["driver"]))
  state.add_to_draft("ann", [unassign("late", "pc1"), assign("late", "pc2")])
  _ = state.publish_officer("sue", now, "pc2", officer_with([]))
  expect state.blame() == ["posts/late: sue"]
}

test "everyone who edits a duty under a draft is named" {
  var state = monday()
  state.add_to_draft("ann", [set("late", 14, 22)])
  state.publish("bob", [set("late", 13, 22)])
  state.publish("cat", [cancel("late")])
  expect state.blame() == ["edited/late: bob cat"]
}

test "a change that a colleague publishes first leaves the draft" {
  var state = monday()
  state.add_to_draft("ann", [set("late", 14, 22), unassign("late", "pc1")])
  state.publish("bob", [set("late", 14, 22)])
  expect state.drafts.changes_of("ann") == [unassign("late", "pc1")] and state.blame().is_empty()
}

// ## The store's rules

// Returns whether the store's rules let these changes through, when nothing has checked them.
fn is_saved(changes: [Change], is_recorded: Bool = true) -> Bool {
  before = monday()
  var after = copy before, tx = saved_state.fake_tx("", now)
  _ = after.live.apply(changes)
  if is_recorded {
    _ = after.record(Publication { planner: "ann", at: now, content: :changes(changes) })
  }

  saved_state.run_rules(before, after, edit tx)
  tx.broken_rule is none
}

test "the store itself refuses a double booking or too little rest" {
  (from, is_fine) = each((1, true), (2, false), (14, false), (32, false), (33, true))
  expect is_saved([set("other", from, from + 2), assign("other", "pc1")]) == is_fine
}

test "the store itself refuses a shift that isn't in a publication" {
  expect not is_saved([set("other", 40, 42), assign("other", "pc1")], is_recorded: false)
}
