// The rules for one officer's rest and hours.
import ./calendar { day, hour, Minute, Span, week }
import ./names { Name }

// A shift lists only this many clashes, so that a draft's problems can't grow with the square of
// its size.
const max_clashes = 10

// These are all in minutes.
pub type Rest = Int where 0 <= it <= 3 * day
pub type ShiftLength = Int where 1 <= it <= day
pub type WeekLength = Int where 1 <= it <= week

pub data Limits { min_rest: Rest, max_shift: ShiftLength, max_week: WeekLength }

// These apply until a supervisor sets the force's own.
pub const default_limits = Limits { min_rest: 11 * hour, max_shift: 12 * hour, max_week: 60 * hour }

// Shifts that start further apart than this have no bearing on each other.
pub const reach = week + day

// One duty of one officer. `limits` are those in force at its start, and they govern its length,
// the rest before it, and the hours in the seven days that end with it.
pub data Shift { duty: Name, span: Span, limits: Limits }

pub type Breach =
  | clash(other: Name, gap: Int, min_rest: Rest)  // If the two overlap, `gap` is negative.
  | too_long(minutes: Int, limit: ShiftLength)
  | over_hours(minutes: Int, limit: WeekLength)
  | unlisted(minutes: Int)  // The clashes past `max_clashes` are this short of rest between them.

// ## The rules, as the claims state them

pub spec fn rests_between(first: Shift, second: Shift) -> Bool {
  first.span.end + second.limits.min_rest <= second.span.start
}

pub spec fn minutes_in_week(shift: Shift, end: Int) -> Int {
  max(min(shift.span.end, end) - max(shift.span.start, end - week), 0)
}

pub spec fn worked_in_week(shifts: [Shift], end: Int) -> Int {
  shifts.sum(shift => minutes_in_week(shift, end))
}

spec fn is_rested(shifts: [Shift], at: Int) -> Bool {
  every other in 0..shifts.size {
    other == at
      or rests_between(shifts[at], shifts[other])
      or rests_between(shifts[other], shifts[at])
  }
}

// Every week that ends with a shift, and has some of this one in it, is within its limit.
spec fn is_within_hours(shifts: [Shift], shift: Shift) -> Bool {
  every last in shifts {
    if shift.span.start < last.span.end and last.span.end - week < shift.span.end {
      worked_in_week(shifts, last.span.end) <= last.limits.max_week
    }
  }
}

pub spec fn keeps_rules(shifts: [Shift], at: Int) -> Bool {
  is_rested(shifts, at)
    and shifts[at].span.end - shifts[at].span.start <= shifts[at].limits.max_shift
    and is_within_hours(shifts, shifts[at])
}

// ## Finding breaches

// Returns what's wrong with each of an officer's shifts, which may be in any order.
pub fn breaches(shifts: [Shift]) -> List<List<Breach>> {
  claim result.size == shifts.size
  claim every at in 0..shifts.size { result[at].is_empty() == keeps_rules(shifts, at) }

  weeks = shifts.map(last => week_ending_with(shifts, last))
  List.filled_by(shifts.size, at => breaches_of(shifts, weeks, at))
}

fn breaches_of(shifts: [Shift], weeks: [Week], at: Size) -> List<Breach> {
  require at < shifts.size
  proved require weeks.size == shifts.size
  proved require every i in 0..shifts.size { is_week_of(weeks[i], shifts, shifts[i]) }
  claim result.is_empty() == keeps_rules(shifts, at)

  shift = shifts[at]
  var found = clashes(shifts, at)
  if shift.span.minutes() > shift.limits.max_shift {
    found.push(:too_long(shift.span.minutes(), shift.limits.max_shift))
  }

  if worst_week(weeks, shift.span) is some(worst) {
    found.push(:over_hours(worst.minutes, worst.limit))
  }

  found
}

// Nobody is in two places at once, whatever the force's limits are.
pub proof fn never_double_booked(shifts: [Shift], at: Size, other: Size, minute: Int) {
  require at < shifts.size, other < shifts.size, other != at
  claim if breaches(shifts)[at].is_empty()
      and shifts[at].span.start <= minute < shifts[at].span.end {
    not (shifts[other].span.start <= minute < shifts[other].span.end)
  }
}

fn clashes(shifts: [Shift], at: Size) -> List<Breach> {
  require at < shifts.size
  claim result.is_empty() == is_rested(shifts, at)

  shift = shifts[at]
  var found = List<Breach>(), unlisted = 0
  for index, other in shifts {
    if index == at { continue }
    gap = max(shift.span.start, other.span.start) - min(shift.span.end, other.span.end)
    min_rest = if other.span.start > shift.span.start {
      other.limits.min_rest
    } else {
      shift.limits.min_rest
    }

    if gap >= min_rest { continue }
    if found.size < max_clashes {
      found.push(:clash(other.duty, gap, min_rest))
    } else {
      unlisted += min_rest - gap
    }
  }

  if unlisted > 0 { found.push(:unlisted(unlisted)) }
  found
}

// The 168 hours up to `end`. The busiest such stretch always ends as a shift does, so no others
// need to be added up.
pub data Week { end: Int, minutes: Int, limit: WeekLength }

pub fn Week.has_some_of(self, span: Span) -> Bool { span.start < @end < span.end + week }

spec fn is_week_of(it: Week, shifts: [Shift], last: Shift) -> Bool {
  it.end == last.span.end
    and it.minutes == worked_in_week(shifts, last.span.end)
    and it.limit == last.limits.max_week
}

pub fn week_ending_with(shifts: [Shift], last: Shift) -> Week {
  claim is_week_of(result, shifts, last)

  end = last.span.end
  Week { end, minutes: minutes_up_to(shifts, end), limit: last.limits.max_week }
}

// Returns how much of the shifts is in the 168 hours up to `end`.
pub fn minutes_up_to(shifts: [Shift], end: Minute) -> Int {
  claim result == worked_in_week(shifts, end)

  shifts.sum(shift => minutes_between(shift.span, end - week, end))
}

fn minutes_between(span: Span, from: Int, to: Int) -> Int {
  if span.end <= from or to <= span.start { 0 } else { min(span.end, to) - max(span.start, from) }
}

// Of the weeks that have some of `span` in them, returns the one that's furthest over its limit.
fn worst_week(weeks: [Week], span: Span) -> Week? {
  claim (result is none) == every it in weeks {
    if span.start < it.end and it.end - week < span.end { it.minutes <= it.limit }
  }

  weeks
    .filter(it => it.minutes > it.limit and it.has_some_of(span))
    .max_by(it => it.minutes - it.limit)
}
