// Checks a draft against the live roster. The live roster keeps every rule, and a duty that's short
// may stay so, so only what the draft touches has to be looked at.
import ./calendar { last_minute, Minute, Span, week }
import ./lawful {
  fits, is_lawful, is_no_shorter, keeps_named_officers, keeps_those_named, lacks_at_most,
  leaves_none_shorter,
}
import ./names { Name }
import ./roster { asks, Change, Duty, Roster }
import ./staffing { Need, Post, Staffing }
import ./working_time { Breach, reach, Shift, Week }

// A change in a draft.
pub data Drafted {
  change: Change,
  basis: Duty? = none,       // the live duty as it was when the change was drafted
  crew: List<Name>? = none,  // for a CANCEL, the live crew then
}

pub type Fault =
  | shift(officer: Name, breach: Breach)
  | unfilled(vacancies: List<Post>)
  | no_duty(officer: Name)  // The officer is assigned to a duty that isn't there.
  | overtaken(now: Duty?)  // The live duty is no longer the one that the change was based on.
  | joined(officer: Name)  // The officer has been put on the duty since its CANCEL was drafted.
  | long_week(officer: Name, week: Week)  // The week that ends with the duty is over its limit.
  | absent(officer: Name, minutes: Int)  // The officer is absent for this much of the duty.

pub data Problem {
  duty: Name,
  fault: Fault,
  changes: List<Text> = [],  // the labels of the draft's changes that don't work
  span: Span? = none,  // for a shift that's over its hours, its times, which say what weeks it's in
  live_gaps: List<Post> = [],  // for a change to a duty's crew alone, the posts that it lacks live
}

// Names the problem. It keeps its id while it gets better or worse.
pub fn Problem.id(self) -> Text {
  match @fault {
    :shift(officer, :clash(other, _, _)) => "clash/{@duty}/{officer}/{other}"
    :shift(officer, :too_long(_, _)) => "length/{@duty}/{officer}"
    :shift(officer, :over_hours(_, _)) => "hours/{@duty}/{officer}"
    :shift(officer, :unlisted(_)) => "unlisted/{@duty}/{officer}"
    :unfilled(_) => "posts/{@duty}"
    :no_duty(officer) => "gone/{@duty}/{officer}"
    :overtaken(_) => "edited/{@duty}"
    :joined(officer) => "edited/{@duty}/{officer}"
    :long_week(officer, _) => "week/{@duty}/{officer}"
    :absent(officer, _) => "absent/{@duty}/{officer}"
  }
}

// Whether one problem has got worse. This is none if the two are of different kinds, or of a kind
// that isn't blamed as a whole.
pub spec fn has_worsened(was: Fault, now: Fault) -> Bool? {
  match (was, now) {
    (:shift(_, :clash(_, had, needed)), :shift(_, :clash(_, has, needs))) =>
      has - had < needs - needed
    (:shift(_, :too_long(worked, allowed)), :shift(_, :too_long(works, allows))) =>
      works - worked > allows - allowed
    (:long_week(_, then), :long_week(_, it)) => it.minutes - then.minutes > it.limit - then.limit
    (:absent(_, missed), :absent(_, misses)) => misses > missed
    (:unfilled(lacked), :unfilled(lacks)) =>
      lacks.sum(post => post.count) > lacked.sum(post => post.count)
    (:no_duty(_), :no_duty(_)) | (:joined(_), :joined(_)) => false
    (:overtaken(then), :overtaken(duty)) => duty != then
    else => none
  }
}

// `earlier` has the same id.
pub fn Problem.is_worse_than(self, earlier: Problem) -> Bool {
  claim if has_worsened(earlier.fault, @fault) is some(is_worse) { result == is_worse }

  if @fault is :overtaken(_) { @fault != earlier.fault } else { @shortfall() > earlier.shortfall() }
}

// How many minutes or officers it would take to put the problem right.
pub fn Problem.shortfall(self) -> Int {
  match @fault {
    :shift(_, :clash(_, gap, min_rest)) => min_rest - gap
    :shift(_, :too_long(minutes, limit)) => minutes - limit
    :shift(_, :over_hours(minutes, limit)) => minutes - limit
    :shift(_, :unlisted(minutes)) => minutes
    :long_week(_, it) => it.minutes - it.limit
    :absent(_, minutes) => minutes
    :unfilled(vacancies) => vacancies.sum(post => post.count)
    :no_duty(_) | :overtaken(_) | :joined(_) => 0
  }
}

pub fn Problem.vacancies(self) -> [Post] {
  if @fault is :unfilled(posts) { posts } else { [] }
}

// How many officers the duty lacks for one kind of post.
pub fn Problem.vacancies_for(self, need: Need) -> Int {
  @vacancies().first_where(post => post.need == need)?.count else 0
}

spec fn knows_whole_crew(entry: Drafted, live: Roster) -> Bool {
  every officer: Name {
    if entry.crew is some(seen) and live.has_booking(entry.change.duty, officer) {
      seen.has(officer)
    }
  }
}

// `after` is a lawful live roster with the changes made.
spec fn is_dry_run(live: Roster, after: Roster, changes: [Change]) -> Bool {
  is_lawful(live) and after.differs_only_by(live, changes) and after.bookings_match()
}

// The roster as a draft would leave it, and all that stops the draft from being published.
pub data DryRun { view: Roster, found: List<Problem> }

pub fn of_draft(live: Roster, draft: [Drafted]) -> List<Problem> { dry_run(live, draft).found }

// A duty's own change has to come before the assignments to it. A long week may be found twice.
pub fn dry_run(live: Roster, draft: [Drafted]) -> DryRun {
  claim if result.found.is_empty() {
    every entry in draft {
      entry.change.action is :assign(_) | :unassign(_)
        or entry.basis == live.duties.row(entry.change.duty)
    }
  }

  claim if result.found.is_empty() {
    every entry in draft { knows_whole_crew(entry, live) }
  }

  claim if result.found.is_empty() and is_lawful(live) {
    view = live.with_changes(draft.map(entry => entry.change))
    is_lawful(view) and leaves_none_shorter(live, view) and keeps_named_officers(live, view)
  }

  changes = draft.map(entry => entry.change)
  var after = copy live

  // allow(lost-edit): This is a dry run.
  stranded = after.apply(changes)

  var found = draft.filter_map(entry => overtaken(live, entry))
  found.append(draft.flat_map(entry => newcomers(live, entry)))
  for change in stranded {
    :assign(officer) = change.action else panic("only an assignment can be stranded")
    found.push(Problem { duty: change.duty, fault: :no_duty(officer), changes: [change.label()] })
  }

  found.append(staffing_problems(live, after, changes))
  found.append(time_problems(live, after, changes))
  DryRun { view: after, found }
}

// Returns the problems of a roster in which only this officer's skills have changed.
pub fn of_officer(live: Roster, after: Roster, officer: Name) -> List<Problem> {
  claim if result.is_empty() {
    every duty: Name {
      if after.has_booking(duty, officer) { is_no_shorter(live, after, duty) }
    }
  }

  after.duties_of(officer).filter_map(duty => posts_problem(live, after, duty, []))
}

// Returns each officer's first problem, in a roster whose limits have changed from `from` on.
pub fn of_limits(after: Roster, from: Minute) -> List<Problem> {
  claim every officer: Name, shift: Shift {
    is_later = after.has_shift(officer, shift) and shift.span.start >= from
    if result.is_empty() and is_later and after.officers.row(officer) is not none {
      fits(after, officer, shift)
    }
  }

  after.officers.all().keys().filter_map(officer => first_breach(after, officer, from))
}

// Returns the problems of the officer's shift on a duty that starts at `start`.
pub fn of_shift(after: Roster, officer: Name, duty: Name, start: Minute) -> List<Problem> {
  claim every shift: Shift {
    if after.has_shift(officer, shift) and shift.duty == duty and shift.span.start == start {
      result.is_empty()
        == (fits(after, officer, shift) and after.is_present_for(officer, shift.span))
    }
  }

  change = Change { duty, action: :assign(officer) }
  shift_problems(after, officer, Map.of_pairs([
    (duty, Placement { start, change: change.label() }),
  ]))
}

fn overtaken(live: Roster, entry: Drafted) -> Problem? {
  if entry.change.action is :assign(_) | :unassign(_) { return none }
  now = live.duty(entry.change.duty)
  if now == entry.basis { return none }
  Problem { duty: entry.change.duty, fault: :overtaken(now), changes: [entry.change.label()] }
}

// Returns a problem for each officer whom a CANCEL would stand down, but its planner hasn't seen.
fn newcomers(live: Roster, entry: Drafted) -> List<Problem> {
  claim result.is_empty() == knows_whole_crew(entry, live)

  crew = entry.crew else return []
  seen = Set.of(crew)
  live.crew_names(entry.change.duty).filter(officer => not seen.has(officer)).map(officer => {
    Problem { duty: entry.change.duty, fault: :joined(officer), changes: [entry.change.label()] }
  })
}

// ## Posts

fn staffing_problems(live: Roster, after: Roster, changes: [Change]) -> List<Problem> {
  claim if result.is_empty() and is_dry_run(live, after, changes) {
    every duty: Name { is_no_shorter(live, after, duty) and after.knows_crew(duty) }
  }

  claim if result.is_empty() and is_dry_run(live, after, changes) {
    keeps_named_officers(live, after)
  }

  groups = changes.group_by(change => change.duty)
  var found = List<Problem>()
  for duty, of_duty in groups {
    invariant every it: Name {
      if found.is_empty() and after.bookings_match() and groups.has(it) and not _rest.has(it) {
        is_no_shorter(live, after, it)
          and keeps_those_named(live, after, it)
          and after.knows_crew(it)
      }
    }

    if posts_problem(live, after, duty, of_duty) is some(problem) { found.push(problem) }
  }

  // A duty that the draft doesn't touch keeps its posts and crew, so it needs no check.
  prove every duty: Name {
    if is_lawful(live)
        and after.differs_only_by(live, changes)
        and every it in changes { it.duty != duty } {
      is_no_shorter(live, after, duty) and after.knows_crew(duty)
    }
  }

  found
}

// `changes` are the draft's changes to this duty.
fn posts_problem(live: Roster, after: Roster, name: Name, changes: [Change]) -> Problem? {
  claim if result is none {
    is_no_shorter(live, after, name) and keeps_those_named(live, after, name)
  }

  claim if after.bookings_match() { after.knows_crew(name) }

  duty = try after.duty(name)
  crew = after.crew(name)
  staffed = staffing.staff(duty.posts, crew, duty.span.end)
  vacancies = staffed.vacant()
  if vacancies.is_empty() { return none }

  allowed = allowance(live, name, duty)
  is_too_short = staffed.vacancies.sum() > allowed.lack
  if not is_too_short and not loses_named_officer(live, after, name, duty) { return none }

  Problem {
    duty: name,
    fault: :unfilled(vacancies),
    changes: failing_changes(after, staffed, changes).map(change => change.label()),
    live_gaps: allowed.live_gaps,
  }
}

// How many officers a duty may lack, and the vacancies in the live duty that allow it.
data Allowance { lack: Int = 0, live_gaps: List<Post> = [] }

// A duty that an absence has left short may stay so, unless its times or posts change. One vacancy
// may be swapped for another.
fn allowance(live: Roster, name: Name, duty: Duty) -> Allowance {
  claim live.duties.row(name) == duty or result.lack == 0
  claim every lack: Int {
    if live.duties.row(name) == duty and lacks_at_most(live, name, lack) { result.lack <= lack }
  }

  if live.duty(name) != duty { return Allowance {} }
  crew = live.crew(name)
  staffed = staffing.staff(duty.posts, crew, duty.span.end)

  // Adding up the vacancies would trust the matching, and one too many would let a draft through.
  Allowance { lack: staffed.least_lack(), live_gaps: staffed.vacant() }
}

// Nobody can stand in for an officer who is asked for by name, however short the duty may be.
fn loses_named_officer(live: Roster, after: Roster, name: Name, duty: Duty) -> Bool {
  duty.posts.any(post => {
    post.need is :officer(it) and live.is_booked(name, it) and not after.is_booked(name, it)
  })
}

// Returns those of a short duty's changes that its problem lists. An assignment still works if its
// officer fills a post, and a removal if its officer would be no help.
fn failing_changes(after: Roster, staffed: Staffing, changes: [Change]) -> List<Change> {
  spares = staffed.spares()
  open = staffed.open_needs()
  changes.filter(change => match change.action {
    :assign(officer) => spares.has(officer)
    :unassign(officer) => {
      removed = after.member(officer)
      open.any(need => removed.can_fill(need, staffed.end))
    }
    :set(_) | :cancel => true
  })
}

// ## Rest, hours and absence

// A shift that the draft adds or moves, and the label of the change that does so.
data Placement { start: Minute, change: Text }

fn time_problems(live: Roster, after: Roster, changes: [Change]) -> List<Problem> {
  claim if result.is_empty() and is_dry_run(live, after, changes) {
    lawful.keeps_working_time(after) and lawful.books_nobody_absent(after)
  }

  batches = placements(live, after, changes)
  var found = List<Problem>()
  for (officer, _), placed in batches {
    invariant every key, batch in batches {
      every shift: Shift {
        is_checked = not _rest.has(key) and batch.get(shift.duty)?.start == shift.span.start
        if found.is_empty() and is_checked and after.has_shift(key.0, shift) {
          fits(after, key.0, shift) and after.is_present_for(key.0, shift.span)
        }
      }
    }

    found.append(shift_problems(after, officer, placed))
  }

  prove every officer: Name, shift: Shift {
    if found.is_empty()
        and after.has_shift(officer, shift)
        and is_placed(batches, officer, shift.duty, shift.span.start) {
      fits(after, officer, shift) and after.is_present_for(officer, shift.span)
    }
  }

  prove if found.is_empty() and is_dry_run(live, after, changes) {
    lawful.keeps_working_time(after) and lawful.books_nobody_absent(after)
  } by {
    lawful.changed_shifts_are_enough(live, after)
    lawful.changed_shifts_are_attended(live, after)
  }

  found
}

// A batch is for one officer and one month or so, so that a check needn't read all of their shifts
// between two that are far apart.
type Batches = Map<(Name, Int), Map<Name, Placement>>

spec fn is_placed(batches: Batches, officer: Name, duty: Name, start: Minute) -> Bool {
  batches.get((officer, start / (4 * week))) is some(batch) and batch.get(duty)?.start == start
}

spec fn places(change: Change, officer: Name, live: Roster, after: Roster) -> Bool {
  change.action == :assign(officer)
    or (change.action is :set(_)
      and live.has_booking(change.duty, officer)
      and live.duties.row(change.duty)?.span != after.duties.row(change.duty)?.span)
}

// Returns the placements in batches, each by duty.
fn placements(live: Roster, after: Roster, changes: [Change]) -> Batches {
  claim every change in changes {
    every officer: Name {
      if after.duties.row(change.duty) is some(duty) and places(change, officer, live, after) {
        is_placed(result, officer, change.duty, duty.span.start)
      }
    }
  }

  var placed: Batches = Map()
  for change in changes {
    span = after.span(change.duty) else continue
    officers: List<Name> = match change.action {
      :assign(officer) => [officer]
      :set(_) if live.span(change.duty) != span => live.crew_names(change.duty)
      :set(_) | :cancel | :unassign(_) => []
    }

    place(edit placed, officers, change, span.start)
  }

  placed
}

fn place(edit batches: Batches, officers: [Name], change: Change, start: Minute) {
  claim every officer in officers { is_placed(batches, officer, change.duty, start) }
  claim every officer: Name, duty: Name, at: Minute {
    if is_placed(old batches, officer, duty, at) and (duty != change.duty or at == start) {
      is_placed(batches, officer, duty, at)
    }
  }

  for officer in officers {
    edit batch = batches.get_or_insert((officer, start / (4 * week)), Map())
    batch[change.duty] = Placement { start, change: change.label() }
  }
}

fn shift_problems(after: Roster, officer: Name, placed: Map<Name, Placement>) -> List<Problem> {
  claim every shift: Shift {
    is_checked =
      after.has_shift(officer, shift) and placed.get(shift.duty)?.start == shift.span.start
    if result.is_empty() and is_checked {
      fits(after, officer, shift) and after.is_present_for(officer, shift.span)
    }
  }

  // It finds no problem that isn't there.
  claim result.is_empty() or any shift: Shift {
    after.has_shift(officer, shift)
      and placed.has(shift.duty)
      and not (fits(after, officer, shift) and after.is_present_for(officer, shift.span))
  }

  starts = placed.map((_, placement) => placement.start)
  first = starts.min() else panic("a batch is never empty")
  last = starts.max() else panic("a batch is never empty")
  shifts = after.shifts(officer, first - reach, last + reach)

  var found = List<Problem>()
  for at, breaches in working_time.breaches(shifts) {
    duty = shifts[at].duty
    placement = placed.get(duty) else continue
    for breach in breaches {
      span = if breach is :over_hours(_, _) { some(shifts[at].span) } else { none }
      found.push(Problem {
        duty,
        fault: :shift(officer, breach),
        changes: [placement.change],
        span,
      })
    }
  }

  prove every at in 0..shifts.size {
    if found.is_empty() and placed.get(shifts[at].duty)?.start == shifts[at].span.start {
      fits(after, officer, shifts[at])
    }
  } by {
    lawful.near_is_enough(after, officer, shifts, at)
  }

  prove every at in 0..shifts.size {
    if fits(after, officer, shifts[at]) { working_time.keeps_rules(shifts, at) }
  } by {
    lawful.fits_among_any(after, officer, shifts, at)
  }

  prove found.is_empty()
    or any shift in shifts { placed.has(shift.duty) and not fits(after, officer, shift) }

  found.append(long_weeks(officer, shifts, found.filter_map(problem => problem.span)))
  found.append(shifts.filter_map(shift => absence(after, officer, shift, placed)))
  found
}

fn absence(after: Roster, officer: Name, shift: Shift, placed: Map<Name, Placement>) -> Problem? {
  placement = try placed.get(shift.duty)
  minutes = after.minutes_absent(officer, shift.span)
  if minutes == 0 { return none }
  Problem { duty: shift.duty, fault: :absent(officer, minutes), changes: [placement.change] }
}

// Returns the weeks that put the `overworked` shifts over their hours. Each is a problem of its
// own, since a list of them for each shift could grow with the square of the draft's size.
fn long_weeks(officer: Name, shifts: [Shift], overworked: [Span]) -> List<Problem> {
  if overworked.is_empty() { return [] }
  shifts.filter_map(last => {
    it = working_time.week_ending_with(shifts, last)
    if it.minutes <= it.limit or not overworked.any(span => it.has_some_of(span)) { return none }
    Problem { duty: last.duty, fault: :long_week(officer, it) }
  })
}

fn first_breach(after: Roster, officer: Name, from: Minute) -> Problem? {
  claim every shift: Shift {
    is_later = after.has_shift(officer, shift) and shift.span.start >= from
    if result is none and is_later { fits(after, officer, shift) }
  }

  // A check takes time with the square of the number of shifts, so years of them go in batches.
  later = after.shifts(officer, from, last_minute)
  var done = 0
  while done < later.size {
    invariant 0 <= done <= later.size and every at in 0..done { fits(after, officer, later[at]) }

    end = min(done + 40, later.size)
    found = breach_between(after, officer, later[done].span.start, later[end - 1].span.start)
    if found is not none { return found }
    done = end
  }

  none
}

fn breach_between(after: Roster, officer: Name, first: Minute, last: Minute) -> Problem? {
  claim every shift: Shift {
    is_checked = after.has_shift(officer, shift) and first <= shift.span.start <= last
    if result is none and is_checked { fits(after, officer, shift) }
  }

  shifts = after.shifts(officer, first - reach, last + reach)
  for at, breaches in working_time.breaches(shifts) {
    breach = breaches.first() else continue
    return Problem { duty: shifts[at].duty, fault: :shift(officer, breach) }
  }

  prove every at in 0..shifts.size {
    if first <= shifts[at].span.start <= last { fits(after, officer, shifts[at]) }
  } by {
    lawful.near_is_enough(after, officer, shifts, at)
  }

  none
}
