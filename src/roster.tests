import ./examples { assign, at_hour, cancel, period, roster_of, set, unassign }

fn Roster.starts_of(self, officer: Name) -> List<Minute> {
  @shifts(officer, at_hour(0), at_hour(100)).map(shift => shift.span.start)
}

test "a duty takes its crew with it when it moves or is canceled" {
  var it = roster_of([set("late", 14, 22), assign("late", "pc1"), assign("late", "pc2")])
  expect it.apply([set("late", 38, 46), unassign("late", "pc2")]).is_empty()
  expect it.starts_of("pc1") == [at_hour(38)] and it.starts_of("pc2").is_empty()

  expect it.apply([cancel("late"), assign("late", "pc3")]) == [assign("late", "pc3")]
  expect it.starts_of("pc1").is_empty() and it.crew("late").is_empty()
}

test "an officer's shifts come in order of time, each with the limits in force at its start" {
  var it = roster_of([set("a", 48, 50), assign("a", "pc1"), set("b", 47, 49), assign("b", "pc1")])
  strict = Limits { ..default_limits, min_rest: day }
  it.set_limits(at_hour(48), strict)

  expect it.shifts("pc1", at_hour(47), at_hour(48)).map(shift => shift.limits)
    == [default_limits, strict]
  expect it.shifts("pc1", at_hour(47) + 1, at_hour(48) - 1).is_empty()
}

test "a roster already has a change once it's been made" {
  var it = roster_of([set("late", 14, 22), assign("late", "pc1")])
  change = each(set("late", 14, 23), cancel("late"), assign("late", "pc2"), unassign("late", "pc1"))
  expect not it.already_has(change)
  _ = it.apply([change])
  expect it.already_has(change)
}

type Hour = Int where 0 <= it <= 12

test "absences are the longest runs of the hours that are marked one by one" (
  steps: List<(Bool, Hour, Hour)>,
) {
  var it = roster_of([]), is_absent = List.filled(14, false)
  it.add_absence("pc2", period(3, 5))
  for (is_added, one, other) in steps {
    (from, to) = (min(one, other), max(one, other) + 1)
    if is_added {
      it.add_absence("pc1", period(from, to))
    } else {
      it.remove_absence("pc1", period(from, to))
    }

    for at in from..to { is_absent[at] = is_added }
  }

  var runs = List<Period>(), start = 0
  for at in 0..14 {
    if is_absent[at] { continue }
    if start < at { runs.push(period(start, at)) }
    start = at + 1
  }

  expect it.absences_during("pc1", first_minute, last_minute) == runs
  expect it.absences_during("pc2", first_minute, last_minute) == [period(3, 5)]
  expect it.minutes_absent("pc1", Span { start: at_hour(4), end: at_hour(9) })
    == 60 * is_absent[4..9].count(marked => marked)
}

test "an absence may run from the first minute to the last" {
  var it = roster_of([])
  always = Period { start: first_minute, end: last_minute }
  for _ in 0..2 { it.add_absence("pc1", always) }
  expect it.absences_during("pc1", at_hour(0), at_hour(1)) == [always]

  it.remove_absence("pc1", always)
  expect it.absences.size() == 0
}
