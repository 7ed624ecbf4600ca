import ./examples { at_hour }

// The times are in hours from the start of Monday.
fn shift(duty: Name, from: Int, to: Int, limits: Limits = default_limits) -> Shift {
  Shift { duty, span: Span { start: at_hour(from), end: at_hour(to) }, limits }
}

fn is_clean(shifts: [Shift]) -> Bool { breaches(shifts).all(found => found.is_empty()) }

test "rest is measured across midnight, and exactly enough is enough" {
  late = shift("late", 14, 22)
  expect is_clean([late, shift("early", 33, 40)])
  expect breaches([shift("early", 30, 38), late])
    == [[:clash("late", 8 * hour, 11 * hour)], [:clash("early", 8 * hour, 11 * hour)]]
}

test "an overlap is a clash even if no rest is required" {
  limits = Limits { ..default_limits, min_rest: 0 }
  night = shift("night", 22, 30, limits)
  expect is_clean([night, shift("early", 30, 34, limits)])
  expect breaches([night, shift("early", 29, 34, limits)])[0] == [:clash("early", -hour, 0)]
  expect breaches([night, shift("twin", 22, 30, limits)])[0] == [:clash("twin", -8 * hour, 0)]
}

test "the later shift's limits set the rest between two" {
  strict = Limits { ..default_limits, min_rest: 14 * hour }
  expect is_clean([shift("a", 0, 8, strict), shift("b", 20, 28)])
  expect not is_clean([shift("a", 0, 8), shift("b", 20, 28, strict)])
}

test "a shift can't be too long" {
  expect is_clean([]) and is_clean([shift("a", 0, 12)])
  expect breaches([shift("a", 0, 13)]) == [[:too_long(13 * hour, 12 * hour)]]
}

test "hours are added up over any seven days, and not by the calendar's weeks" {
  // These run from Friday to Tuesday.
  five = List.filled_by(5, i => shift("day", (4 + i) * 24, (4 + i) * 24 + 12))
  expect is_clean(five)

  found =
    breaches(five + [shift("extra", 9 * 24, 9 * 24 + 1), shift("later", 30 * 24, 30 * 24 + 8)])
  expect found[..6].all(wrong => wrong == [:over_hours(61 * hour, 60 * hour)])
  expect found[6].is_empty()
}

test "a shift lists only its first clashes, and adds up the rest" {
  found = breaches(List.filled(30, shift("a", 0, 1)))[0]
  expect found.count(it => it is :clash(_, _, _)) == max_clashes
  expect found[max_clashes..] == [:unlisted(19 * 12 * hour)]
}

type Slot = Int where 0 <= it <= 40
type Hours = Int where 1 <= it <= 6

test "shifts pass exactly if no 168 hours, counted one by one, are over the limit" (
  times: List<(Slot, Hours)>,
  most: Slot,
) {
  limits = Limits { min_rest: 0, max_shift: day, max_week: (most + 1) * hour }
  var shifts = List<Shift>(), is_worked = List.filled(500, false)
  for (slot, hours) in times {
    if is_worked[slot * 6] { continue }
    shifts.push(shift("a", slot * 6, slot * 6 + hours, limits))
    for at in 0..hours { is_worked[slot * 6 + at] = true }
  }

  totals = List.filled_by(300, from => is_worked[from..from + 168].count(worked => worked))
  expect is_clean(shifts) == totals.all(total => total <= most + 1)
}
