import ./examples { assign, at_hour, cancel, officer_with, period, set, unassign }
import ./working_time { default_limits }

const now = Moment.epoch()

// On Monday, pc1 drives the late patrol.
fn monday() -> State {
  var state = State()
  _ = state.publish_officer("sue", now, "pc1", officer_with(["driver"]))
  state.publish("sue", [set("late", 14, 22, ["driver"]), assign("late", "pc1")])
  state
}

fn State.publish(edit self, planner: Name, changes: [Change]) {
  @add_to_draft(planner, changes)
  _ = @publish_draft(planner, now)
}

// ## Blame

// Lists Ann's problems, each with the planners who are blamed for it.
fn State.blame(self) -> List<Text> {
  @findings.warnings_for("ann")
    .map((id, warning) => "{id}:{warning.causes.map(it => " {it.planner}").join("")}")
}

test "only the publication that breaks a change is blamed, until it's put right" {
  var state = monday()
  state.add_to_draft("ann", [set("early", 33, 40), assign("early", "pc1")])
  expect state.blame().is_empty()

  state.publish("bob", [set("late", 15, 23, ["driver"])])
  state.publish("cat", [set("late", 15, 23)])  // This is the last edit, but it does no harm.
  state.add_to_draft("ann", [set("other", 100, 101)])
  expect state.blame() == ["clash/early/pc1/late: bob"]

  state.publish("cat", [set("late", 15, 24)])
  expect state.blame() == ["clash/early/pc1/late: bob cat"]

  state.publish("bob", [unassign("late", "pc1")])
  expect state.blame().is_empty()
}

test "nobody else is blamed for a planner's own problem" {
  var state = monday()
  state.add_to_draft("ann", [unassign("late", "pc1")])
  state.publish("bob", [set("late", 13, 21, ["driver"])])
  expect state.blame() == ["posts/late:"]

  state.discard_draft("ann")
  expect state.blame().is_empty()
}

test "two planners can't each take away the other's cover" {
  var state = monday()
  _ = state.publish_officer("sue", now, "pc2", officer_with(["driver"]))
  state.publish("sue", [assign("late", "pc2")])
  state.add_to_draft("ann", [unassign("late", "pc1")])
  state.publish("bob", [unassign("late", "pc2")])
  expect state.blame() == ["posts/late: bob"]
  expect state.publish_draft("ann", now) fails Rejection { code: :broken, .. }
}

test "a colleague who fills one vacancy and opens another is named" {
  var state = monday()
  _ = state.publish_officer("sue", now, "pc2", officer_with(["driver"]))
  for medic in ["pc3", "pc4"] {
    _ = state.publish_officer("sue", now, medic, officer_with(["medic"]))
  }

  state.publish("sue", [
    set("late", 14, 22, ["driver", "medic"]),
    assign("late", "pc2"),
    assign("late", "pc3"),
  ])

  // Ann can spare one of the two drivers, but has yet to replace the medic.
  state.add_to_draft("ann", [unassign("late", "pc1"), unassign("late", "pc3")])
  expect state.blame() == ["posts/late:"]

  state.publish("bob", [unassign("late", "pc2"), assign("late", "pc4")])
  expect state.blame() == ["posts/late: bob"]
}

// The late patrol has these posts. Its crew is pc1 and pc2, who drive, and pc3 and pc4, who are
// medics.
fn fully_crewed(posts: [Name]) -> State {
  var state = monday()
  crew: List<(Name, Name)> = [("pc2", "driver"), ("pc3", "medic"), ("pc4", "medic")]
  for (name, skill) in crew {
    _ = state.publish_officer("sue", now, name, officer_with([skill]))
  }

  state.publish("sue", [set("late", 14, 22, posts)] + crew.map(it => assign("late", it.0)))
  state
}

test "each colleague is named until the kind of post that they left short is filled" {
  var state = fully_crewed(["driver", "medic"])
  state.add_to_draft("ann", [unassign("late", "pc1"), unassign("late", "pc3")])
  state.publish("bob", [unassign("late", "pc2")])
  state.publish("cat", [unassign("late", "pc4")])
  expect state.blame() == ["posts/late: bob cat"]

  (officer, left): (Name, Name) = each(("pc2", "cat"), ("pc4", "bob"))
  state.publish("dan", [assign("late", officer)])
  expect state.blame() == ["posts/late: {left}"]
}

test "a colleague isn't named for a post that the planner puts in place of theirs" {
  var state = fully_crewed(["driver"])
  state.add_to_draft("ann", [unassign("late", "pc1")])
  state.publish("bob", [unassign("late", "pc2")])
  state.add_to_draft("ann", [set("late", 14, 22, ["dog"])])
  expect state.blame() == ["posts/late:"]
}

test "a colleague is still named when an officer with two skills moves their vacancy" {
  var state = fully_crewed(["driver", "medic"])
  _ = state.publish_officer("sue", now, "pc1", officer_with(["driver", "medic"]))
  state.add_to_draft("ann", [unassign("late", "pc2"), unassign("late", "pc3")])
  state.publish("bob", [unassign("late", "pc4")])
  before = state.findings.warnings_for("ann")["posts/late"].flaw

  state.add_to_draft("ann", [set("late", 14, 22, ["medic", "driver"])])
  expect state.findings.warnings_for("ann")["posts/late"].flaw != before
  expect state.blame() == ["posts/late: bob"]
}

test "a colleague isn't named for a vacancy that an absence had already left" {
  var state = fully_crewed(["driver", "medic"])
  for medic in ["pc3", "pc4"] { _ = state.publish_absence("sue", now, medic, period(0, 24)) }
  state.add_to_draft("ann", [unassign("late", "pc1")])
  state.publish("bob", [unassign("late", "pc2")])
  state.add_to_draft("ann", [set("late", 14, 23, ["driver", "medic"])])
  expect state.blame() == ["posts/late: bob"]

  state.publish("bob", [assign("late", "pc2")])
  expect state.blame() == ["posts/late:"]
}

test "an absence is blamed if it leaves a draft short, and not if it only leaves the live duty so" {
  var state = fully_crewed(["driver", "medic"])
  state.add_to_draft("ann", [unassign("late", "pc1")])
  for medic in ["pc3", "pc4"] { _ = state.publish_absence("sue", now, medic, period(0, 24)) }
  expect state.blame().is_empty()

  _ = state.publish_absence("dan", now, "pc2", period(0, 24))
  expect state.blame() == ["posts/late: dan"]
}

test "a colleague who fills a short duty breaks a draft that only swapped its vacancy" {
  var state = fully_crewed(["driver", "medic"])
  state.publish("sue", [unassign("late", "pc2"), unassign("late", "pc4")])
  _ = state.publish_absence("sue", now, "pc3", period(0, 24))
  state.add_to_draft("ann", [unassign("late", "pc1"), assign("late", "pc4")])
  expect state.blame().is_empty()

  state.publish("bob", [assign("late", "pc4")])
  expect state.blame() == ["posts/late: bob"]
}

test "a supervisor who ends a skill is blamed too" {
  var state = monday()
  _ = state.publish_officer("sue", now, "pc2", officer_with(["driver"]))
  state.add_to_draft("ann", [unassign("late", "pc1"), assign("late", "pc2")])
  _ = state.publish_officer("sue", now, "pc2", officer_with([]))
  expect state.blame() == ["posts/late: sue"]
}

test "everyone who edits a duty under a draft is named" {
  var state = monday()
  state.add_to_draft("ann", [set("late", 14, 22)])
  state.publish("bob", [set("late", 13, 22)])
  state.publish("cat", [cancel("late")])
  expect state.blame() == ["edited/late: bob cat"]
}

test "a CANCEL has a problem for each new officer, apart from an edit of its duty" {
  var state = fully_crewed([])
  state.publish("sue", [unassign("late", "pc3"), unassign("late", "pc4")])
  state.add_to_draft("ann", [cancel("late")])
  state.publish("bob", [set("late", 13, 22), assign("late", "pc3")])
  state.publish("cat", [assign("late", "pc4")])
  expect state.blame() == ["edited/late: bob", "edited/late/pc3: bob", "edited/late/pc4: cat"]

  // A DUTY keeps the crew, and a second CANCEL goes by the crew that's there by then.
  state.add_to_draft("ann", [set("late", 14, 23)])
  expect state.blame() == ["edited/late: bob"]
  state.add_to_draft("ann", [cancel("late")])
  expect state.blame() == ["edited/late: bob"]
}

test "a change that a colleague publishes first leaves the draft" {
  var state = monday()
  state.add_to_draft("ann", [set("late", 14, 22), unassign("late", "pc1")])
  state.publish("bob", [set("late", 14, 22)])
  expect state.drafts.changes_of("ann") == [unassign("late", "pc1")] and state.blame().is_empty()
}

test "a publication is blamed for an absence only if more of the shift is absent" {
  var state = monday()
  state.add_to_draft("ann", [set("early", 40, 48), assign("early", "pc1")])
  _ = state.publish_absence("sue", now, "pc1", period(30, 42))
  _ = state.publish_absence("bob", now, "pc1", period(25, 42))
  expect state.blame() == ["absent/early/pc1: sue"]

  _ = state.publish_absence("cat", now, "pc1", period(47, 50))
  _ = state.publish_presence("dan", now, "pc1", period(25, 42))
  expect state.blame() == ["absent/early/pc1: sue cat"]
}

// ## Hours

// From the second week on, pc1 may work 16 hours in seven days.
fn short_weeks() -> State {
  var state = monday()
  _ = state.publish_limits("sue", now, at_hour(168), Limits { ..default_limits, max_week: 16 * 60 })
  state
}

fn shift_on(day: Int, duty: Name, hours: Int) -> List<Change> {
  [set(duty, day * 24, day * 24 + hours), assign(duty, "pc1")]
}

test "a colleague is named until their own week is put right, in whichever month it falls" {
  day = each(20..48)
  var state = short_weeks()
  state.add_to_draft("ann", shift_on(day, "a", 6) + shift_on(day + 1, "b", 6))
  state.publish("cat", shift_on(day - 4, "before", 8))
  state.publish("bob", shift_on(day + 5, "after", 6))
  state.publish("dan", [set("other", 100, 101)])
  expect state.blame().sorted() == ["hours/a/pc1: cat bob", "hours/b/pc1: cat bob"]

  state.publish("dan", [cancel("after")])
  expect state.blame().sorted() == ["hours/a/pc1: cat", "hours/b/pc1: cat"]
}

test "a colleague is named with their latest publication whose week is still over" {
  var state = short_weeks()
  state.add_to_draft("ann", shift_on(20, "a", 10))
  state.publish("bob", shift_on(15, "before", 8))
  state.publish("bob", shift_on(25, "after", 8))
  expect state.findings.warnings_for("ann")["hours/a/pc1"].causes
    == [Cause { planner: "bob", publication: 5 }]

  state.publish("cat", [cancel("after")])
  expect state.findings.warnings_for("ann")["hours/a/pc1"].causes
    == [Cause { planner: "bob", publication: 4 }]
}

test "a shift that's added to a long week names whoever overfilled it" {
  var state = short_weeks()
  state.add_to_draft("ann", shift_on(20, "a", 10))
  state.publish("bob", shift_on(25, "after", 8))
  state.add_to_draft("ann", shift_on(22, "b", 1))
  expect state.blame() == ["hours/a/pc1: bob", "hours/b/pc1: bob"]
}

test "a colleague who moves a long week onto another shift is named, though it's no longer" {
  var state = short_weeks()
  state.publish("sue", shift_on(25, "x", 8))
  state.add_to_draft("ann", shift_on(20, "a", 10) + shift_on(40, "b", 10))
  expect state.blame() == ["hours/a/pc1:"]

  state.publish("bob", [set("x", 45 * 24, 45 * 24 + 8)])
  state.publish("cat", [set("other", 100, 101)])
  expect state.blame() == ["hours/b/pc1: bob"]
}

// ## More clashes than are listed

// Ann puts pc1 on a long day. The hours h0 to h11 are inside it, have no crew, and need no rest.
fn long_day() -> State {
  var state = monday()
  _ = state.publish_limits("sue", now, at_hour(48), Limits { ..default_limits, min_rest: 0 })
  state.publish("sue", List.filled_by(12, at => set("h{at}", 48 + at, 49 + at)))
  state.add_to_draft("ann", [set("day", 48, 60), assign("day", "pc1")])
  state
}

fn on_hours(from: Int, to: Int) -> List<Change> {
  List.filled_by(to - from, at => assign("h{from + at}", "pc1"))
}

fn State.blame_for(self, other: Name) -> List<Name>? {
  @findings.warnings_for("ann")
    .get("clash/day/pc1/{other}")
    .map(it => it.causes.map(cause => cause.planner))
}

test "a colleague who removes a clash isn't blamed for the one that's listed in its place" {
  var state = long_day()
  state.add_to_draft("ann", on_hours(0, 11))
  expect state.blame_for("h10") is none

  state.publish("bob", [cancel("h0")])
  expect state.blame_for("h10") == []
}

test "a colleague is named for a clash that wasn't listed when they brought it" {
  var state = long_day()
  state.add_to_draft("ann", on_hours(0, 10))
  state.publish("bob", on_hours(10, 11))
  state.publish("cat", [set("other", 100, 101)])
  expect state.findings.warnings_for("ann").size == 20
  expect state.publish_draft("ann", now) fails Rejection {
    message: "your draft has 20 problems",
    ..,
  }

  state.drop_from_draft("ann", "h0", "pc1")
  expect state.blame_for("h10") == ["bob"] and state.blame_for("h9") == []
}

test "a colleague is still named for a clash that left the list and came back" {
  var state = long_day()
  state.publish("bob", on_hours(1, 11))
  state.add_to_draft("ann", on_hours(0, 1))
  expect state.blame_for("h0") == [] and state.blame_for("h10") is none

  state.publish("cat", [cancel("h1")])
  expect state.blame_for("h10") == ["bob"]
}

test "a colleague whose clashes have all gone isn't named for another's" {
  var state = long_day()
  state.publish("bob", on_hours(0, 10))
  state.publish("cat", on_hours(10, 12))
  state.publish("dan", List.filled_by(10, at => cancel("h{at}")))
  expect state.blame() == ["clash/day/pc1/h10: cat", "clash/day/pc1/h11: cat"]
}

test "a colleague who swaps one long clash for too many short ones is named for them all" {
  var state = long_day()
  state.publish("bob", [set("long", 48, 60), assign("long", "pc1")])
  state.publish("cat", [cancel("long")] + on_hours(0, 11))
  expect state.blame_for("h0") == ["cat"]

  state.publish("dan", [cancel("h0")])
  expect state.blame_for("h10") == ["bob", "cat"]  // Unlisted clashes share their blame.
}

// ## The store's rules

// Returns the rule that refuses an edit of the live roster, when nothing has checked it.
fn refusal(before: State, make_edit: fn(edit Roster), is_recorded: Bool = true) -> Text? {
  var after = copy before
  make_edit(edit after.live)
  if is_recorded {
    _ = after.record(Publication { planner: "ann", at: now, content: :changes([]) })
  }

  broken_rule(before, after)
}

fn broken_rule(before: State, after: State) -> Text? {
  var tx = saved_state.fake_tx("", now)
  saved_state.run_rules(before, after, edit tx)
  tx.broken_rule.map(rule => "{rule.text()}")
}

fn State.refusal_of(self, changes: [Change]) -> Text? {
  refusal(self, live => { _ = live.apply(changes) })
}

fn unless(is_fine: Bool, rule: Str) -> Text? {
  if is_fine { none } else { rule }
}

const overworked = "everyone has their rest and hours"
const unfilled = "only an absence leaves a duty shorter"

test "the store itself refuses a double booking or too little rest" {
  (from, is_fine) = each((1, true), (2, false), (14, false), (32, false), (33, true))
  expect monday().refusal_of([set("other", from, from + 2), assign("other", "pc1")])
    == unless(is_fine, overworked)
}

test "the store itself refuses a shift that's too long" {
  expect monday().refusal_of([set("late", 10, 22, ["driver"])]) is none
  expect monday().refusal_of([set("late", 9, 22, ["driver"])]) == overworked
}

test "the store itself refuses too many hours, in a week that ends with this shift or a later one" {
  var state = monday()
  state.publish("sue", [set("late", 0, 12, ["driver"])])
  for day in 1..5 {
    state.publish("sue", [set("d{day}", day * 24, day * 24 + 12), assign("d{day}", "pc1")])
  }

  // Those make exactly 60 hours, from hour 0 to hour 108.
  (from, is_fine) = each((167, false), (168, true), (-61, false), (-62, true))
  expect state.refusal_of([set("extra", from, from + 2), assign("extra", "pc1")])
    == unless(is_fine, overworked)
}

test "the store itself refuses rules that a shift would break, even with the shift before them" {
  var state = monday()
  state.publish("sue", [set("next", 38, 46), assign("next", "pc1")])
  (rest, shift, most, is_fine) =
    each((16, 8, 16, true), (17, 8, 16, false), (16, 7, 16, false), (16, 8, 15, false))
  limits = Limits { min_rest: rest * 60, max_shift: shift * 60, max_week: most * 60 }
  expect refusal(state, live => live.set_limits(at_hour(38), limits)) == unless(is_fine, overworked)
  expect refusal(state, live => live.set_limits(at_hour(38) + 1, limits)) is none
}

test "the store itself refuses a post that nobody fills" {
  var state = monday()
  _ = state.publish_officer("sue", now, "pc1", officer_with(["driver", "medic"]))
  expect state.refusal_of([set("late", 14, 22, ["medic"])]) is none

  change = each(
    unassign("late", "pc1"),
    set("late", 14, 22, ["dog"]),
    set("late", 14, 22, ["driver", "medic"]),
    set("new", 50, 52, ["driver"]),
  )
  expect state.refusal_of([change]) == unfilled
}

test "the store itself lets a short duty stay short, but not get shorter or be edited" {
  var state = monday()
  _ = state.live.apply([set("late", 14, 22, ["driver", "medic"])])
  state.live.set_officer("pc2", officer_with(["medic"]))
  expect state.refusal_of([unassign("late", "pc1"), assign("late", "pc2")]) is none
  expect state.refusal_of([unassign("late", "pc1")]) == unfilled
  expect state.refusal_of([set("late", 14, 21, ["driver", "medic"])]) == unfilled
}

test "the store itself refuses the loss of a skill that a duty relies on" {
  (until, is_fine) = each((at_hour(22), true), (at_hour(22) - 1, false))
  officer = Officer { skills: [staffing.Skill { name: "driver", until }] }
  expect refusal(monday(), live => live.set_officer("pc1", officer)) == unless(is_fine, unfilled)
}

test "the store itself refuses a shift in an absence, whichever came first" {
  (from, to, is_fine) = each((0, 14, true), (0, 15, false), (21, 999, false), (22, 999, true))
  expected = unless(is_fine, "nobody is on duty while absent")
  expect refusal(monday(), live => live.add_absence("pc1", period(from, to))) == expected

  var state = monday()
  state.live.set_officer("pc2", officer_with([]))
  state.live.add_absence("pc2", period(from, to))
  expect state.refusal_of([assign("late", "pc2")]) == expected
}

test "the store itself lets an absence leave short only the duties that it overlaps" {
  (from, is_fine) = each((21, true), (22, false))
  found = refusal(monday(), live => {
    live.add_absence("pc1", period(from, 30))
    _ = live.apply([unassign("late", "pc1")])
  })

  expect found == unless(is_fine, unfilled)
}

test "the store itself refuses a booking for an unknown officer" {
  expect monday().refusal_of([assign("late", "pc9")])
    == "a booking has an officer, and its duty's times"
}

test "the store itself refuses any edit of the roster that isn't in a publication" {
  part = each(0..5)
  found = refusal(
    monday(),
    live => match part {
      0 => _ = live.apply([set("other", 40, 42), assign("other", "pc1")])
      1 => _ = live.apply([set("late", 14, 22)])
      2 => live.set_officer("pc2", officer_with([]))
      3 => live.add_absence("pc1", period(0, 1))
      else => live.set_limits(at_hour(0), default_limits)
    },
    is_recorded: false,
  )
  expect found == "the roster changes only by a publication"
}

test "the store itself refuses an edit of an earlier publication" {
  before = monday()
  var after = copy before
  _ = after.publications.update(2, it => { it.planner = "bob" })
  expect broken_rule(before, after) == "a publication is never edited or removed"
}
