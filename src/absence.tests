import ./examples { assign, at_hour, cancel, period, set, unassign }

// ## Going home sick

// pc1 goes home from the late patrol at 20:00. Returns the changes after the one that takes them
// off.
fn State.go_home(edit self, clock: Moment) -> List<Change> {
  @publish_absence("sue", clock, "pc1", period(20, 48)).changes[1..]
}

fn clock_at(hours: Int) -> Moment { Moment.from_seconds(at_hour(hours) * 60) }

test "a part worked is kept from the moment that its duty starts, up to the absence" {
  (clock, is_kept) = each((clock_at(14) - 1ms, false), (clock_at(14), true), (clock_at(999), true))
  var state = monday()
  expect state.go_home(clock)
    == if is_kept { [set("worked.3", 14, 20), assign("worked.3", "pc1")] } else { [] }
}

test "a part worked takes the next name that no live duty has, whatever is in a draft" {
  var state = monday()
  state.publish("bob", [set("worked.4", 0, 1), set("worked.5", 0, 1), set("worked.7", 0, 1)])
  state.add_to_draft("ann", [set("worked.6", 0, 1)])
  expect state.go_home(clock_at(20)) == [set("worked.6", 14, 20), assign("worked.6", "pc1")]
  expect state.blame() == ["edited/worked.6: sue"]
}

test "a part worked is cut short in its turn by an absence that began earlier" {
  var state = monday()
  _ = state.go_home(clock_at(20))
  expect state.publish_absence("sue", clock_at(20), "pc1", period(18, 20)).changes
    == [unassign("worked.3", "pc1"), set("worked.4", 14, 18), assign("worked.4", "pc1")]
}

// ## Coming back

test "a duty waits for its absent officer until it's canceled, or they're assigned to it" {
  var state = monday()
  _ = state.publish_absence("sue", now, "pc1", period(0, 24))
  state.publish("bob", [set("late", 38, 46)])

  (changes, is_waiting): (List<Change>, Bool) = each(
    ([cancel("late")], false),
    ([assign("late", "pc1")], false),
    ([set("late", 39, 47)], true),
    ([cancel("late"), set("late", 39, 47)], true),  // In one draft, these are an edit.
  )
  state.add_to_draft("bob", changes)
  expect state.stand_downs.duties_of("pc1") == ["late"]
  _ = state.publish_draft("bob", now)
  expect state.stand_downs.duties_of("pc1").has("late") == is_waiting
}
