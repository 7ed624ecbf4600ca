// Checks a draft against the live roster. The live roster keeps every rule, so only what the draft
// touches has to be looked at.
import ./calendar { last_minute, Minute, week }
import ./names { Name }
import ./roster { Change, Duty, Roster }
import ./staffing { Post }
import ./working_time { Breach, reach }

// A change in a draft. `basis` is the live duty as it was when the change was drafted.
pub data Drafted { change: Change, basis: Duty? = none }

pub type Fault =
  | shift(officer: Name, breach: Breach)
  | unfilled(vacancies: List<Post>)
  | no_duty(officer: Name)  // The officer is assigned to a duty that isn't there.
  | overtaken(now: Duty?)   // The live duty is no longer the one that the change was based on.

// `changes` has the labels of the draft's changes that don't work.
pub data Problem { duty: Name, fault: Fault, changes: List<Text> = [] }

// Names the problem. It keeps its id while it gets better or worse.
pub fn Problem.id(self) -> Text {
  match @fault {
    :shift(officer, :clash(other, _, _)) => "clash/{@duty}/{officer}/{other}"
    :shift(officer, :too_long(_, _)) => "length/{@duty}/{officer}"
    :shift(officer, :over_hours(_, _)) => "hours/{@duty}/{officer}"
    :shift(officer, :unlisted(_)) => "unlisted/{@duty}/{officer}"
    :unfilled(_) => "posts/{@duty}"
    :no_duty(officer) => "gone/{@duty}/{officer}"
    :overtaken(_) => "edited/{@duty}"
  }
}

// A shift's unlisted clashes are only saved so that the right colleagues can be named later.
pub fn Problem.is_listed(self) -> Bool { @fault is not :shift(_, :unlisted(_)) }

// `earlier` has the same id.
pub fn Problem.is_worse_than(self, earlier: Problem) -> Bool {
  if @fault is :overtaken(_) { @fault != earlier.fault } else { @shortfall() > earlier.shortfall() }
}

// How many minutes or officers it would take to put the problem right.
pub fn Problem.shortfall(self) -> Int {
  match @fault {
    :shift(_, :clash(_, gap, min_rest)) => min_rest - gap
    :shift(_, :too_long(minutes, limit)) => minutes - limit
    :shift(_, :over_hours(minutes, limit)) => minutes - limit
    :shift(_, :unlisted(minutes)) => minutes
    :unfilled(vacancies) => vacancies.sum(post => post.count)
    :no_duty(_) | :overtaken(_) => 0
  }
}

// Returns all that stops the draft from being published. A duty's own change has to come before
// the assignments to it.
pub fn of_draft(live: Roster, draft: [Drafted]) -> List<Problem> {
  claim if result.is_empty() {
    every entry in draft {
      entry.change.action is :assign(_) | :unassign(_)
        or entry.basis == live.duties.row(entry.change.duty)
    }
  }

  changes = draft.map(entry => entry.change)
  var after = copy live

  // allow(lost-edit): This is a dry run.
  stranded = after.apply(changes)

  var found = draft.filter_map(entry => overtaken(live, entry))
  for change in stranded {
    :assign(officer) = change.action else panic("only an assignment can be stranded")
    found.push(Problem { duty: change.duty, fault: :no_duty(officer), changes: [change.label()] })
  }

  for duty, of_duty in changes.group_by(change => change.duty) {
    if understaffed(after, duty, of_duty) is some(problem) { found.push(problem) }
  }

  for (officer, _), placed in placements(live, after, changes) {
    found.append(shift_problems(after, officer, placed))
  }

  found
}

// Returns the problems of a roster in which only this officer's skills have changed.
pub fn of_officer(after: Roster, officer: Name) -> List<Problem> {
  after.duties_of(officer).filter_map(duty => understaffed(after, duty, []))
}

// Returns each officer's first problem, in a roster whose limits have changed from `from` on.
pub fn of_limits(after: Roster, from: Minute) -> List<Problem> {
  after.officers.all().keys().filter_map(officer => first_breach(after, officer, from))
}

fn overtaken(live: Roster, entry: Drafted) -> Problem? {
  if entry.change.action is :assign(_) | :unassign(_) { return none }
  now = live.duty(entry.change.duty)
  if now == entry.basis { return none }
  Problem { duty: entry.change.duty, fault: :overtaken(now), changes: [entry.change.label()] }
}

// ## Posts

// `changes` are the draft's changes to this duty.
fn understaffed(after: Roster, name: Name, changes: [Change]) -> Problem? {
  duty = try after.duty(name)
  crew = after.crew(name)
  staffed = staffing.staff(duty.posts, crew, duty.span.end)
  vacancies = staffed.vacant(duty.posts)
  if vacancies.is_empty() { return none }

  // An assignment still works if its officer fills a post.
  var spare = Set<Name>()
  for at, member in crew {
    if staffed.seats[at] is none { spare.add(member.name) }
  }

  failing = changes.filter(change => {
    if change.action is :assign(officer) { spare.has(officer) } else { true }
  })

  Problem {
    duty: name,
    fault: :unfilled(vacancies),
    changes: failing.map(change => change.label()),
  }
}

// ## Rest and hours

// A shift that the draft adds or moves, and the label of the change that does so.
data Placement { start: Minute, change: Text }

// Returns the placements in batches, each by duty. A batch is for one officer and one month or so,
// so that a check needn't read all of their shifts between two that are far apart.
fn placements(
  live: Roster,
  after: Roster,
  changes: [Change],
) -> Map<(Name, Int), Map<Name, Placement>> {
  var placed = Map<(Name, Int), Map<Name, Placement>>()
  for change in changes {
    span = after.span(change.duty) else continue
    officers: List<Name> = match change.action {
      :assign(officer) => [officer]
      :set(_) if live.span(change.duty) != span => live.crew_names(change.duty)
      :set(_) | :cancel | :unassign(_) => []
    }

    for officer in officers {
      edit batch = placed.get_or_insert((officer, span.start / (4 * week)), Map())
      batch[change.duty] = Placement { start: span.start, change: change.label() }
    }
  }

  placed
}

fn shift_problems(after: Roster, officer: Name, placed: Map<Name, Placement>) -> List<Problem> {
  starts = placed.map((_, placement) => placement.start)
  first = starts.min() else panic("a batch is never empty")
  last = starts.max() else panic("a batch is never empty")
  shifts = after.shifts(officer, first - reach, last + reach)

  var found = List<Problem>()
  for at, breaches in working_time.breaches(shifts) {
    duty = shifts[at].duty
    placement = placed.get(duty) else continue
    for breach in breaches {
      found.push(Problem { duty, fault: :shift(officer, breach), changes: [placement.change] })
    }
  }

  found
}

fn first_breach(after: Roster, officer: Name, from: Minute) -> Problem? {
  // A check takes time with the square of the number of shifts, so years of them go in batches.
  for batch in after.shifts(officer, from, last_minute).chunks(40) {
    first = batch[0].span.start
    shifts = after.shifts(officer, first - reach, batch[batch.size - 1].span.start)
    for at, breaches in working_time.breaches(shifts) {
      breach = breaches.first() else continue
      return Problem { duty: shifts[at].duty, fault: :shift(officer, breach) }
    }
  }

  none
}
