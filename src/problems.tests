import ./examples { assign, at_hour, cancel, officer_with, period, roster_of, set, unassign }
import ./warnings

// On Monday, pc1 drives the late patrol. Tuesday's early patrol needs nobody yet.
fn monday() -> Roster {
  roster_of([set("late", 14, 22, ["driver"]), assign("late", "pc1"), set("early", 30, 38)])
}

fn drafted(basis: Roster, changes: [Change]) -> List<Drafted> {
  changes.map(change => Drafted { change, basis: basis.duty(change.duty) })
}

fn summary(found: [Problem]) -> List<Text> {
  found.map(problem => "{problem.id()}: {problem.changes.join(", ")}")
}

fn check(changes: [Change]) -> List<Text> {
  summary(of_draft(monday(), drafted(monday(), changes)))
}

test "a draft is judged as a whole" {
  expect check([]).is_empty()
  expect check([assign("early", "pc1")]) == ["clash/early/pc1/late: ASSIGN early pc1"]
  expect check([unassign("late", "pc1")]) == ["posts/late: UNASSIGN late pc1"]
  expect check([assign("early", "pc1"), unassign("late", "pc1"), assign("late", "pc2")]).is_empty()
  expect check([assign("early", "pc1"), cancel("late")]).is_empty()
}

test "moving a duty is checked for all of its crew" {
  expect check([set("late", 9, 22, ["driver"])]) == ["length/late/pc1: DUTY late"]
  expect check([set("late", 10, 19, ["driver"]), assign("early", "pc1")]).is_empty()
}

test "a change to a duty's posts isn't blamed for a lack of rest" {
  expect check([set("late", 14, 22), assign("early", "pc1")])
    == ["clash/early/pc1/late: ASSIGN early pc1"]
}

test "a vacancy is put down to the removal, and to a replacement who can't fill it" {
  expect check([unassign("late", "pc1"), assign("late", "pc3")])
    == ["posts/late: UNASSIGN late pc1, ASSIGN late pc3"]
  expect check([set("early", 30, 38, ["driver", "medic"]), assign("early", "pc2")])
    == ["posts/early: DUTY early"]
}

test "a vacancy isn't put down to the removal of an officer who couldn't help to fill it" {
  everyone = ["pc1", "pc2", "pc3"].map(officer => assign("raid", officer))
  live = roster_of([set("raid", 0, 8, ["driver", "medic"])] + everyone)

  // pc2 can't be the medic, but would free pc1 to be.
  gone: Name = each("pc1", "pc2")
  expect summary(of_draft(live, drafted(live, [unassign("raid", gone), unassign("raid", "pc3")])))
    == ["posts/raid: UNASSIGN raid {gone}"]
}

// The raid has pc1, who can drive or be its medic, but not both.
fn short_raid() -> Roster {
  roster_of([set("raid", 0, 8, ["driver", "medic"]), assign("raid", "pc1")])
}

fn vacancies_after(changes: [Change]) -> List<Int> {
  of_draft(short_raid(), drafted(short_raid(), changes)).map(problem => problem.shortfall())
}

test "a change to a short duty's crew is a problem only if it would lack more officers" {
  expect vacancies_after([assign("raid", "pc3")]).is_empty()
  expect vacancies_after([unassign("raid", "pc1"), assign("raid", "pc2")]).is_empty()
  expect vacancies_after([unassign("raid", "pc1"), assign("raid", "pc3")]) == [2]
}

test "an officer whom a post names can't be swapped for another, unless that post goes too" {
  span = Span { start: at_hour(0), end: at_hour(8) }
  (driver, witness) =
    (Post { need: :skill("driver"), count: 1 }, Post { need: :officer("pc3"), count: 1 })
  court = Change { duty: "court", action: :set(Duty { span, posts: [driver, witness] }) }
  live = roster_of([court, assign("court", "pc3")])

  swap = [unassign("court", "pc3"), assign("court", "pc2")]
  expect summary(of_draft(live, drafted(live, swap))) == ["posts/court: UNASSIGN court pc3"]
  expect of_draft(live, drafted(live, [set("court", 0, 8, ["driver"])] + swap)).is_empty()
  expect of_draft(live, drafted(live, [cancel("court")])).is_empty()
}

test "a change to a short duty's times or posts has to fill it" {
  change = each(set("raid", 0, 7, ["driver", "medic"]), set("raid", 0, 8, ["medic", "driver"]))
  expect vacancies_after([change]) == [1]
  expect vacancies_after([change, assign("raid", "pc2")]).is_empty()
}

test "an officer on a short duty may lose a skill, unless it would lack more officers" {
  (skills, is_fine): (List<Name>, Bool) = each((["driver"], true), (["medic"], true), ([], false))
  var after = short_raid()
  after.set_officer("pc1", officer_with(skills))
  expect of_officer(short_raid(), after, "pc1").is_empty() == is_fine
}

test "an officer can't be assigned or moved into an absence, but still counts for the posts" {
  var live = monday()
  live.add_absence("pc1", period(22, 24))
  live.add_absence("pc2", period(0, 15))
  (changes, expected): (List<Change>, List<Text>) = each(
    ([set("late", 15, 23, ["driver"])], ["absent/late/pc1: DUTY late"]),
    ([unassign("late", "pc1"), assign("late", "pc2")], ["absent/late/pc2: ASSIGN late pc2"]),
    ([set("late", 15, 22, ["driver"]), assign("late", "pc2")], []),
    ([set("late", 15, 23), unassign("late", "pc1")], []),
  )
  expect summary(of_draft(live, drafted(live, changes))) == expected
}

test "hours count the live shifts that are almost a week before or after" {
  var live = roster_of([])
  for day in 0..5 {
    _ = live.apply([set("d{day}", day * 24, day * 24 + 12), assign("d{day}", "pc1")])
  }

  // The live shifts make exactly 60 hours, from hour 0 to hour 108.
  (from, is_over) = each((167, true), (168, false), (-61, true), (-62, false))
  found = of_draft(live, drafted(live, [set("extra", from, from + 2), assign("extra", "pc1")]))
  expect found.filter(problem => warnings.is_shown(problem)).map(problem => problem.id())
    == if is_over { ["hours/extra/pc1"] } else { [] }
}

test "a change doesn't work once its duty has been edited or canceled under it" {
  var live = monday()
  draft = drafted(live, [assign("early", "pc2"), set("late", 14, 23, ["driver"])])
  _ = live.apply([cancel("early"), set("late", 13, 22, ["driver"])])
  expect summary(of_draft(live, draft))
    == ["edited/late: DUTY late", "gone/early/pc2: ASSIGN early pc2"]
}

test "new limits are checked against every shift from their date on" {
  short_night = each(1, 39, 40, 41, 99)
  var live = roster_of([])
  for day in 0..100 {
    start = day * 24 - if day == short_night { 1 } else { 0 }
    _ = live.apply([set("d{day}", start, day * 24 + 8), assign("d{day}", "pc1")])
  }

  strict = working_time.Limits { ..working_time.default_limits, min_rest: 16 * 60 }
  live.set_limits(at_hour(short_night * 24), strict)
  expect of_limits(live, at_hour(short_night * 24)).is_empty()
  live.set_limits(at_hour(0), strict)
  expect of_limits(live, at_hour(0)).map(problem => problem.id())
    == ["clash/d{short_night - 1}/pc1/d{short_night}"]
}

test "a clash is put down to the assignment, and not to the new duty that it's for" {
  expect check([set("court", 9, 12), assign("court", "pc1")])
    == ["clash/court/pc1/late: ASSIGN court pc1"]
}

test "two of a draft's own shifts clash on whichever night they meet" {
  night = each(2..32) * 24
  found = check([
    set("a", night - 8, night - 1),
    assign("a", "pc2"),
    set("b", night + 1, night + 8),
    assign("b", "pc2"),
  ])
  expect found == ["clash/a/pc2/b: ASSIGN a pc2", "clash/b/pc2/a: ASSIGN b pc2"]
}
