// ABSENT and PRESENT. An absence takes its officer off their duties, but keeps the part of one that
// they've worked. The duties then wait in `stand_downs` for a PRESENT to put the officer back.
part of state

import ./calendar { has_begun, Span }
import ./lawful { fits }
import ./problems { Problem }
import ./roster { asks, Booking, Duty, in_force }
import ./stand_downs { Due, is_off }
import ./working_time { Shift }

// What an ABSENT or a PRESENT did, for its reply.
pub data Receipt {
  number: Int,               // its publication's
  changes: List<Change>,     // what it changed in the live roster's duties and crews
  skipped: List<Skip> = [],  // the duties that a PRESENT left out, earliest first
}

// ## Taking an officer off

// The receipt's changes take the officer off their duties, earliest first, and then keep any part
// worked.
pub fn State.publish_absence(
  edit self,
  planner: Name,
  now: Moment,
  officer: Name,
  period: Period,
) -> Receipt {
  claim fails == ((old @live).officers.row(officer) is none)
  claim if succeeds and (old self).is_valid() {
    @is_valid()
      and @has_checked_every_draft(old @drafts)
      and every it: Name { @keeps_draft(old @drafts, it) }
  }

  claim if succeeds { @spares_bystanders(old @findings) }
  claim if succeeds {
    every minute in period.start..period.end { @live.is_absent(officer, minute) }
  }

  claim if succeeds and (old self).is_valid() {
    lawful.keeps_time_worked(old @live, @live, period.start, now)
  }

  // The only shifts that go are the officer's own that the absence overlaps.
  claim if succeeds and (old self).is_valid() {
    every duty: Name, it: Name {
      if (old @live).bookings.row((duty, it)) is some(was) {
        is_missed = it == officer and was.span.start < period.end and period.start < was.span.end
        @live.has_booking(duty, it) == not is_missed
      }
    }
  }

  // The only one that comes is theirs, on a new duty with no posts that ends as the absence starts.
  claim if succeeds {
    every duty: Name, it: Name {
      if @live.has_booking(duty, it) and not (old @live).has_booking(duty, it) {
        it == officer
          and (old @live).duties.row(duty) is none
          and @live.duties.row(duty) is some(added)
          and added.posts.is_empty()
          and added.span.end == period.start
          and added.span.start * 60_000 <= now.ms()
      }
    }
  }

  // Those that go start to wait for a PRESENT.
  claim if succeeds and (old self).is_valid() {
    every duty: Name, it: Name {
      is_taken = (old @live).has_booking(duty, it) and not @live.has_booking(duty, it)
      @stand_downs.has(duty, it) == ((old @stand_downs).has(duty, it) or is_taken)
    }
  }

  @live.check_officer(officer)
  under_way = shift_under_way(@live, officer, period.start, now)
  var changes = take_off(edit @live, officer, period)
  @live.add_absence(officer, period)
  @stand_downs.add(officer, changes)
  prove if is_lawful(old @live) { is_lawful(@live) } by {
    lawful.changed_shifts_are_enough(old @live, @live)
  }

  if under_way is some(whole) {
    span = Span { start: whole.span.start, end: period.start }
    name = name_for_part_worked(@live, @next_number())
    changes.append(add_part_worked(edit @live, officer, name, span))
    spec part = Shift { ..whole, duty: name, span }
    prove if is_lawful(old @live) { is_lawful(@live) } by {
      lawful.part_keeps_working_time(old @live, @live, officer, whole, part)
    }
  }

  prove if is_lawful(old @live) {
    lawful.keeps_time_worked(old @live, @live, period.start, now)
  }

  number = @record(Publication { planner, at: now, content: :absence(officer, period, changes) })
  Receipt { number, changes }
}

// Takes the officer off each duty that overlaps the period, and returns those changes, earliest
// first.
fn take_off(edit live: Roster, officer: Name, period: Period) -> List<Change> {
  claim live.differs_only_in_duties(old live) and identical(live.duties, old live.duties)
  claim every duty: Name {
    (any it in result { it.duty == duty })
      == ((old live).has_booking(duty, officer) and not live.has_booking(duty, officer))
  }

  claim every duty: Name, it: Name {
    was = (old live.bookings).row((duty, it))
    is_missed =
      was is some(booking) and booking.span.start < period.end and period.start < booking.span.end
    live.bookings.row((duty, it)) == if it == officer and is_missed { none } else { was }
  }

  missed = live.shifts_during(officer, period.start, period.end)
  for at, shift in missed {
    invariant every key: (Name, Name) {
      is_done = key.1 == officer and any i in 0..at { missed[i].duty == key.0 }
      live.bookings.row(key) == if is_done { none } else { (old live.bookings).row(key) }
    }

    live.unbook(shift.duty, officer)
  }

  missed.map(shift => Change { duty: shift.duty, action: :unassign(officer) })
}

// ## Keeping a part worked

// Returns the officer's shift that starts before `minute` and ends after it, if it has begun by
// `now`.
fn shift_under_way(live: Roster, officer: Name, minute: Minute, now: Moment) -> Shift? {
  claim if result is some(it) {
    live.has_shift(officer, it)
      and it.span.start < minute < it.span.end
      and has_begun(it.span.start, now)
  }

  claim every duty: Name {
    if live.bookings.row((duty, officer)) is some(it) and it.span.start < minute < it.span.end {
      result is not none or not has_begun(it.span.start, now)
    }
  }

  earlier = live.shifts(officer, minute - calendar.day, minute - 1)
  earlier.first_where(it => minute < it.span.end and has_begun(it.span.start, now))
}

// Adds the part worked as a duty with no posts, and returns those changes.
fn add_part_worked(edit live: Roster, officer: Name, name: Name, span: Span) -> List<Change> {
  claim result == [
    Change { duty: name, action: :set(Duty { span, posts: [] }) },
    Change { duty: name, action: :assign(officer) },
  ]

  claim live.differs_only_in_duties(old live)
  claim live.duties.row(name) == Duty { span, posts: [] }
  claim live.duties.differs_only_at(old live.duties, name)
  claim live.bookings.row((name, officer)) == Booking { span }
  claim live.bookings.differs_only_at(old live.bookings, (name, officer))

  duty = Duty { span, posts: [] }
  live.add_duty(name, duty)
  live.book(name, officer, span)
  [Change { duty: name, action: :set(duty) }, Change { duty: name, action: :assign(officer) }]
}

// The name has the publication's number, or else the next one that no live duty's has.
fn name_for_part_worked(live: Roster, publication: Int) -> Name {
  claim live.duties.row(result) is none

  var number = publication
  loop {
    name = Name.of("worked.{number}") else panic("any number makes a name")
    if not live.duties.has(name) { return name }
    number += 1
  }
}

// ## Putting an officer back

// What keeps an officer off a duty. Of several, the first is the one that's given.
pub type Obstacle = absent | clash | length | hours

// A duty that wasn't given back, and what was in the way when it was tried.
pub data Skip { duty: Name, officer: Name, obstacle: Obstacle }

// The skips are the officer's, and of just the duties that are due.
pub spec fn State.are_due(self, skipped: [Skip], officer: Name, period: Period) -> Bool {
  (every it in skipped { it.officer == officer }) and every duty: Name {
    (any it in skipped { it.duty == duty }) == @stand_downs.is_due(@live, duty, officer, period)
  }
}

// No roster that keeps the force's rules has the officer on this duty as well as those that they're
// on now.
spec fn cannot_add(live: Roster, duty: Name, officer: Name) -> Bool {
  opaque
  every more: Roster {
    if more.includes(live) and more.has_booking(duty, officer) { not is_lawful(more) }
  }
}

// The receipt's changes put the officer back on their duties, earliest first.
pub fn State.publish_presence(
  edit self,
  planner: Name,
  now: Moment,
  officer: Name,
  period: Period,
) -> Receipt {
  claim if succeeds and (old self).is_valid() {
    @is_valid() and @has_checked_every_draft(old @drafts) and leaves_none_shorter(old @live, @live)
  }

  claim if succeeds and (old self).is_valid() {
    every it: Name { @keeps_draft(old @drafts, it) }
  }

  claim if succeeds { @spares_bystanders(old @findings) }

  // It's never refused for a duty that can't be given back.
  claim if (old @live).officers.row(officer) is not none {
    every minute in period.start..period.end {
      succeeds or not (old @live).is_absent(officer, minute)
    }
  }

  // Nobody comes off a duty, and those that anyone goes on are returned and published.
  claim if succeeds and (old self).is_valid() {
    every duty: Name, it: Name {
      @live.has_booking(duty, it)
        == ((old @live).has_booking(duty, it) or asks(result.changes, duty, :assign(it)))
    }
  }

  claim if succeeds {
    (old @publications).row(result.number) is none
      and @publications.row(result.number)?.content == :presence(officer, period, result.changes)
  }

  // Each is one that an absence took this officer off, and that they weren't on.
  claim if succeeds and (old self).is_valid() {
    every it in result.changes {
      it.action == :assign(officer)
        and (old @stand_downs).is_due(old @live, it.duty, officer, period)
        and not (old @live).has_booking(it.duty, officer)
    }
  }

  // Such a duty is only left out if having it too would break the force's rules.
  claim if succeeds and (old self).is_valid() {
    every duty: Name {
      if (old @stand_downs).is_due(old @live, duty, officer, period) {
        @live.has_booking(duty, officer) or cannot_add(@live, duty, officer)
      }
    }
  }

  // Then it goes on waiting, and one that's given back doesn't.
  claim if succeeds and (old self).is_valid() {
    every duty: Name, it: Name {
      @stand_downs.has(duty, it)
        == ((old @stand_downs).has(duty, it) and not @live.has_booking(duty, it))
    }
  }

  claim if succeeds and (old self).is_valid() { @are_due(result.skipped, officer, period) }

  @live.check_officer(officer)
  if @live.absences_during(officer, period.start, period.end).is_empty() {
    fail Rejection(:missing, "{officer} isn't absent in that time")
  }

  @live.remove_absence(officer, period)

  // No shift has changed yet, so none needs a check.
  prove if is_lawful(old @live) { is_lawful(@live) }

  due = @stand_downs.during(@live, officer, period)
  Comeback { returns, skipped } = put_back(edit @live, officer, due)
  @stand_downs.settle(returns)
  prove if (old self).is_valid() { leaves_none_shorter(old @live, @live) } by {
    lawful.larger_crews_are_no_shorter(old @live, @live)
  }

  number = @record(Publication { planner, at: now, content: :presence(officer, period, returns) })
  Receipt { number, changes: returns, skipped }
}

// What came of the duties that were tried, each earliest first.
data Comeback { returns: List<Change>, skipped: List<Skip> }

spec fn is_open(live: Roster, duty: Name, officer: Name, span: Span) -> Bool {
  is_off(live, duty, officer) and live.duties.row(duty)?.span == span
}

// Puts the officer on each of the duties in turn. They may still be absent for one, and their other
// shifts, its times or the rules may have changed since they came off it. So each gets the same
// check as a draft, and is left out if it has a problem.
fn put_back(edit live: Roster, officer: Name, duties: [Due]) -> Comeback {
  spec is_sound = is_lawful(old live)
    and duties.all_distinct(it => it.duty)
    and every it in duties { is_open(old live, it.duty, officer, it.span) }

  claim every change in result.returns {
    change.action == :assign(officer) and any it in duties { it.duty == change.duty }
  }

  claim every it in result.skipped { it.officer == officer }
  claim if is_sound { is_lawful(live) and live.includes(old live) }
  claim if is_sound {
    every duty: Name, it: Name {
      live.has_booking(duty, it)
        == ((old live).has_booking(duty, it) or asks(result.returns, duty, :assign(it)))
    }
  }

  claim if is_sound {
    every it in duties {
      live.has_booking(it.duty, officer) or cannot_add(live, it.duty, officer)
    }
  }

  claim if is_sound {
    every duty: Name {
      (any it in result.skipped { it.duty == duty })
        == ((any it in duties { it.duty == duty }) and not live.has_booking(duty, officer))
    }
  }

  var made = List<Change>(), skipped = List<Skip>()
  for at, Due { duty, span } in duties {
    invariant every change in made {
      change.action == :assign(officer) and any i in 0..at { duties[i].duty == change.duty }
    }

    invariant if is_sound { is_lawful(live) and live.includes(old live) }
    invariant if is_sound {
      every name: Name, it: Name {
        live.has_booking(name, it)
          == ((old live).has_booking(name, it) or asks(made, name, :assign(it)))
      }
    }

    invariant if is_sound {
      every i in 0..at {
        live.has_booking(duties[i].duty, officer) or cannot_add(live, duties[i].duty, officer)
      }
    }

    invariant if is_sound {
      every name: Name {
        (any it in skipped { it.duty == name })
          == ((any i in 0..at { duties[i].duty == name }) and not live.has_booking(name, officer))
      }
    }

    match try_booking(edit live, duty, officer, span) {
      none => made.push(Change { duty, action: :assign(officer) })
      some(obstacle) => skipped.push(Skip { duty, officer, obstacle })
    }
  }

  Comeback { returns: made, skipped }
}

// Books the officer, or else returns why not.
fn try_booking(edit live: Roster, duty: Name, officer: Name, span: Span) -> Obstacle? {
  spec is_sound = is_lawful(old live) and is_open(old live, duty, officer, span)
  claim if is_sound { is_lawful(live) and live.includes(old live) }
  claim if is_sound {
    every name: Name, it: Name {
      live.has_booking(name, it)
        == ((old live).has_booking(name, it) or (result is none and name == duty and it == officer))
    }
  }

  claim if is_sound { result is none or cannot_add(live, duty, officer) }
  claim if is_sound {
    every other: Name {
      if cannot_add(old live, other, officer) { cannot_add(live, other, officer) }
    }
  }

  // Trying it on a copy would be slow, since a copy has all of this publication's edits so far.
  live.book(duty, officer, span)
  spec shift = Shift { duty, span, limits: in_force(live.limits, span.start) }
  prove live.has_shift(officer, shift)
  found = problems.of_shift(live, officer, duty, span.start)
  obstacle = found.map(problem => obstacle_of(problem)).min_by(it => Int(it)) else {
    prove if is_sound { is_lawful(live) } by { lawful.changed_shifts_are_enough(old live, live) }

    return none
  }

  spec trial = live
  live.unbook(duty, officer)

  // If any lawful roster had this shift too, the check would have found no problem.
  prove every more: Roster {
    if is_sound and more.includes(live) and more.has_booking(duty, officer) and is_lawful(more) {
      fits(trial, officer, shift) and trial.is_present_for(officer, span)
    }
  } by {
    lawful.fits_among_fewer(more, trial, officer, shift)
  }

  obstacle
}

fn obstacle_of(problem: Problem) -> Obstacle {
  match problem.fault {
    :absent(_, _) => :absent
    :shift(_, :clash(_, _, _) | :unlisted(_)) => :clash
    :shift(_, :too_long(_, _)) => :length
    :shift(_, :over_hours(_, _)) | :long_week(_, _) => :hours
    :unfilled(_) | :no_duty(_) | :overtaken(_) | :joined(_) =>
      panic("only a draft has that problem")
  }
}
