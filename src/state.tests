import ./examples { assign, officer_with, set }

const now = Moment.epoch()

// On Monday, pc1 drives the late patrol.
fn monday() -> State {
  var state = State()
  _ = state.publish_officer("sue", now, "pc1", officer_with(["driver"]))
  state.drafts.add(state.live, "sue", [set("late", 14, 22, ["driver"]), assign("late", "pc1")])
  _ = state.publish_draft("sue", now)
  state
}

// Returns whether the store's rules let these changes through, when nothing has checked them.
fn is_saved(changes: [Change], is_recorded: Bool = true) -> Bool {
  before = monday()
  var after = copy before, tx = saved_state.fake_tx("", now)
  _ = after.live.apply(changes)
  if is_recorded {
    _ = after.record(Publication { planner: "ann", at: now, content: :changes(changes) })
  }

  saved_state.run_rules(before, after, edit tx)
  tx.broken_rule is none
}

test "the store itself refuses a double booking or too little rest" {
  (from, is_fine) = each((1, true), (2, false), (14, false), (32, false), (33, true))
  expect is_saved([set("other", from, from + 2), assign("other", "pc1")]) == is_fine
}

test "the store itself refuses a shift that isn't in a publication" {
  expect not is_saved([set("other", 40, 42), assign("other", "pc1")], is_recorded: false)
}
