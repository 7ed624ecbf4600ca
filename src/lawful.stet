// What it means for a whole roster to keep the force's rules, and why it's enough to check the part
// that has changed. This is all for proofs, and none of it runs.
import ./calendar { last_minute, Minute, week }
import ./names { Name }
import ./roster { in_force, Roster }
import ./staffing { can_fill_posts, Member }
import ./working_time { keeps_rules, minutes_in_week, reach, rests_between, Shift, worked_in_week }

pub spec fn is_lawful(live: Roster) -> Bool {
  live.bookings_match()
    and (every duty: Name { live.knows_crew(duty) })
    and keeps_working_time(live)
    and books_nobody_absent(live)
}

pub spec fn books_nobody_absent(live: Roster) -> Bool {
  every duty: Name, officer: Name {
    if live.bookings.row((duty, officer)) is some(it) { live.is_present_for(officer, it.span) }
  }
}

// ## Rest and hours

pub spec fn keeps_working_time(live: Roster) -> Bool {
  every officer: Name, shift: Shift {
    if live.has_shift(officer, shift) {
      is_short_enough(shift)
        and is_rested(live, officer, shift)
        and ends_a_fair_week(live, officer, shift)
    }
  }
}

spec fn is_short_enough(shift: Shift) -> Bool {
  shift.span.end - shift.span.start <= shift.limits.max_shift
}

spec fn is_rested(live: Roster, officer: Name, shift: Shift) -> Bool {
  every other: Shift {
    if live.has_shift(officer, other) and other.duty != shift.duty {
      rests_between(shift, other) or rests_between(other, shift)
    }
  }
}

// However many of the officer's shifts are added up, the week that ends with `last` isn't over its
// limit.
spec fn ends_a_fair_week(live: Roster, officer: Name, last: Shift) -> Bool {
  opaque
  every worked: List<Shift> {
    if are_shifts_of(live, officer, worked) {
      worked_in_week(worked, last.span.end) <= last.limits.max_week
    }
  }
}

spec fn are_shifts_of(live: Roster, officer: Name, shifts: [Shift]) -> Bool {
  shifts.all_distinct(shift => shift.duty)
    and every shift in shifts { live.has_shift(officer, shift) }
}

// The shift breaks no rule, and isn't part of any week that does.
pub spec fn fits(live: Roster, officer: Name, shift: Shift) -> Bool {
  opaque
  is_short_enough(shift) and is_rested(live, officer, shift) and every last: Shift {
    if live.has_shift(officer, last) and minutes_in_week(shift, last.span.end) > 0 {
      ends_a_fair_week(live, officer, last)
    }
  }
}

// `shifts` has every one of the officer's that starts within reach of `shift`.
pub spec fn has_all_near(shifts: [Shift], live: Roster, officer: Name, shift: Shift) -> Bool {
  every other: Shift {
    is_near = shift.span.start - reach <= other.span.start <= shift.span.start + reach
    if live.has_shift(officer, other) and is_near { shifts.has(other) }
  }
}

// A shift that keeps the rules among those near it keeps them in the whole roster.
pub proof fn near_is_enough(live: Roster, officer: Name, shifts: [Shift], at: Size) {
  require at < shifts.size, keeps_rules(shifts, at)
  require has_all_near(shifts, live, officer, shifts[at])
  claim fits(live, officer, shifts[at])

  shift = shifts[at]
  prove every last: Shift {
    if live.has_shift(officer, last) and minutes_in_week(shift, last.span.end) > 0 {
      ends_a_fair_week(live, officer, last)
    }
  } by {
    prove every worked: List<Shift> {
      if are_shifts_of(live, officer, worked) {
        worked_in_week(worked, last.span.end) <= last.limits.max_week
      }
    } by {
      some_add_up_to_less(worked, shifts, last.span.end)
    }
  }
}

// And a shift that keeps the rules in the whole roster keeps them among any of its shifts.
pub proof fn fits_among_any(live: Roster, officer: Name, shifts: [Shift], at: Size) {
  require at < shifts.size, are_shifts_of(live, officer, shifts), fits(live, officer, shifts[at])
  claim keeps_rules(shifts, at)
}

// Whether a shift fits depends only on its own officer's shifts.
pub proof fn fits_alike(one: Roster, other: Roster, officer: Name, shift: Shift) {
  require every it: Shift { one.has_shift(officer, it) == other.has_shift(officer, it) }
  claim fits(one, officer, shift) == fits(other, officer, shift)
}

// A shift of a lawful roster still fits if others are taken away.
pub proof fn fits_among_fewer(more: Roster, fewer: Roster, officer: Name, shift: Shift) {
  require keeps_working_time(more), more.includes(fewer), fewer.has_shift(officer, shift)
  claim fits(fewer, officer, shift)
}

proof fn some_add_up_to_less(part: [Shift], all: [Shift], end: Int) {
  require part.all_distinct(shift => shift.duty)
  require every shift in part { minutes_in_week(shift, end) == 0 or all.has(shift) }
  claim worked_in_week(part, end) <= worked_in_week(all, end)
  decreases part.size

  if part.size > 0 {
    last = part[part.size - 1]
    rest = part[..part.size - 1]
    if all.find_where(it => it == last) is some(at) {
      some_add_up_to_less(rest, all.without(at), end)
    } else {
      some_add_up_to_less(rest, all, end)
    }
  }
}

// Only the shifts that are new, have moved or have other limits need to be checked.
pub proof fn changed_shifts_are_enough(before: Roster, after: Roster) {
  require keeps_working_time(before)
  require every officer: Name, shift: Shift {
    if after.has_shift(officer, shift) {
      before.has_shift(officer, shift) or fits(after, officer, shift)
    }
  }

  claim keeps_working_time(after)

  prove every officer: Name, last: Shift {
    if after.has_shift(officer, last) { ends_a_fair_week(after, officer, last) }
  } by {
    week_stays_fair(before, after, officer, last)
  }
}

proof fn week_stays_fair(before: Roster, after: Roster, officer: Name, last: Shift) {
  require after.has_shift(officer, last)
  require if before.has_shift(officer, last) { ends_a_fair_week(before, officer, last) }
  require every shift: Shift {
    if after.has_shift(officer, shift) {
      before.has_shift(officer, shift) or fits(after, officer, shift)
    }
  }

  claim ends_a_fair_week(after, officer, last)

  end = last.span.end
  is_unchanged = every shift: Shift {
    if after.has_shift(officer, shift) and minutes_in_week(shift, end) > 0 {
      before.has_shift(officer, shift)
    }
  }

  if is_unchanged {
    prove every worked: List<Shift> {
      if are_shifts_of(after, officer, worked) {
        worked_in_week(worked, end) <= last.limits.max_week
      }
    } by {
      inside = worked.filter(it => minutes_in_week(it, end) > 0)
      prove are_shifts_of(before, officer, inside)

      // The shifts outside the week add nothing, and the rest were within the limit before.
      some_add_up_to_less(worked, inside, end)
    }
  }
}

// ## Cutting a shift short

// `after` has only shifts that `before` does, but for one of the officer's, which has `part` in
// place of `whole`.
pub spec fn cuts_short(
  before: Roster,
  after: Roster,
  officer: Name,
  whole: Shift,
  part: Shift,
) -> Bool {
  before.has_shift(officer, whole)
    and not after.has_booking(whole.duty, officer)
    and after.has_shift(officer, part)
    and part.span.start == whole.span.start
    and part.span.end <= whole.span.end
    and part.limits == whole.limits
    and every it: Name, shift: Shift {
      if after.has_shift(it, shift) {
        before.has_shift(it, shift) or (it == officer and shift == part)
      }
    }
}

// The first part of a shift keeps the rules if the whole did, so it needs no check.
pub proof fn part_keeps_working_time(
  before: Roster,
  after: Roster,
  officer: Name,
  whole: Shift,
  part: Shift,
) {
  require keeps_working_time(before), cuts_short(before, after, officer, whole, part)
  claim keeps_working_time(after)

  prove every last: Shift {
    if after.has_shift(officer, last) { ends_a_fair_week(after, officer, last) }
  } by {
    prove every worked: List<Shift> {
      if are_shifts_of(after, officer, worked) {
        worked_in_week(worked, last.span.end) <= last.limits.max_week
      }
    } by {
      part_adds_no_hours(before, after, officer, whole, part, last, worked)
    }
  }

  changed_shifts_are_enough(before, after)
}

proof fn part_adds_no_hours(
  before: Roster,
  after: Roster,
  officer: Name,
  whole: Shift,
  part: Shift,
  last: Shift,
  worked: [Shift],
) {
  require keeps_working_time(before), cuts_short(before, after, officer, whole, part)
  require after.has_shift(officer, last), are_shifts_of(after, officer, worked)
  claim worked_in_week(worked, last.span.end) <= last.limits.max_week

  others = worked.filter(it => it != part)
  own_shifts_are_apart(before, officer, others + [whole])
  some_add_up_to_less(worked, others + [part], last.span.end)
  prove worked_in_week(worked, last.span.end) <= worked_in_week(others + [whole], last.span.end)
  if last == part {
    prove ends_a_fair_week(before, officer, whole)
    week_is_busiest_at_end(others + [whole], whole, part.span.end)
  } else {
    prove ends_a_fair_week(before, officer, last)
  }
}

spec fn are_apart(shifts: [Shift]) -> Bool {
  every j in 0..shifts.size {
    every i in 0..j {
      shifts[i].span.end <= shifts[j].span.start or shifts[j].span.end <= shifts[i].span.start
    }
  }
}

// So there are few enough of them to be a List, as `ends_a_fair_week` asks.
proof fn own_shifts_are_apart(live: Roster, officer: Name, shifts: [Shift]) {
  require keeps_working_time(live), are_shifts_of(live, officer, shifts)
  claim are_apart(shifts) and shifts.size <= last_minute

  pigeonhole_in_range(shifts, it => Int(it.span.start), 0, last_minute)
}

// As a week's end moves on through a shift, it gains each minute, and loses one at most.
proof fn week_is_busiest_at_end(shifts: [Shift], last: Shift, end: Int) {
  require are_apart(shifts), shifts.has(last), last.span.start <= end <= last.span.end
  claim worked_in_week(shifts, end) <= worked_in_week(shifts, last.span.end)
  decreases last.span.end - end

  if end < last.span.end {
    one_minute_on(shifts, end)
    week_is_busiest_at_end(shifts, last, end + 1)
  }
}

spec fn worked_at(shifts: [Shift], minute: Int) -> Int {
  if any it in shifts { it.span.start <= minute < it.span.end } { 1 } else { 0 }
}

proof fn one_minute_on(shifts: [Shift], end: Int) {
  require are_apart(shifts)
  claim worked_in_week(shifts, end + 1)
    == worked_in_week(shifts, end) + worked_at(shifts, end) - worked_at(shifts, end - week)
  decreases shifts.size

  if shifts.size > 0 { one_minute_on(shifts[..shifts.size - 1], end) }
}

// ## Absence

// Of the minutes before `from` that have begun by `now`, each officer is on duty for just the same
// ones.
pub spec fn keeps_time_worked(before: Roster, after: Roster, from: Minute, now: Moment) -> Bool {
  every officer: Name, minute: Int {
    if minute < from and minute * 60_000 <= now.ms() {
      after.is_on_duty(officer, minute) == before.is_on_duty(officer, minute)
    }
  }
}

// As with rest and hours, only the shifts that are new or have moved need to be checked.
pub proof fn changed_shifts_are_attended(before: Roster, after: Roster) {
  require books_nobody_absent(before), identical(after.absences, before.absences)
  require every officer: Name, shift: Shift {
    if after.has_shift(officer, shift) {
      before.has_shift(officer, shift) or after.is_present_for(officer, shift.span)
    }
  }

  claim books_nobody_absent(after)

  prove every duty: Name, officer: Name {
    if after.bookings.row((duty, officer)) is some(it) {
      limits = in_force(after.limits, it.span.start)
      after.has_shift(officer, Shift { duty, span: it.span, limits })
    }
  }
}

// ## Posts

pub spec fn leaves_none_shorter(before: Roster, after: Roster) -> Bool {
  every name: Name { is_no_shorter(before, after, name) }
}

// A duty that's new or edited is filled, and any other lacks no more officers than it did.
pub spec fn is_no_shorter(before: Roster, after: Roster, name: Name) -> Bool {
  opaque
  if after.duties.row(name) != before.duties.row(name) { return lacks_at_most(after, name, 0) }
  every lack: Int {
    if lacks_at_most(before, name, lack) { lacks_at_most(after, name, lack) }
  }
}

// Nobody has come off a duty that still asks for them by name.
pub spec fn keeps_named_officers(before: Roster, after: Roster) -> Bool {
  every name: Name { keeps_those_named(before, after, name) }
}

pub spec fn keeps_those_named(before: Roster, after: Roster, name: Name) -> Bool {
  duty = after.duties.row(name) else return true
  every post in duty.posts {
    if post.need is :officer(it) and before.has_booking(name, it) { after.has_booking(name, it) }
  }
}

// Some of the duty's crew, none of them counted twice, can fill all but `lack` places in its posts.
pub spec fn lacks_at_most(live: Roster, name: Name, lack: Int) -> Bool {
  opaque
  duty = live.duties.row(name) else return true
  any crew: List<Member> {
    crew.all_distinct(member => member.name)
      and (every member in crew { live.has_member(name, member) })
      and can_fill_posts(crew, duty.posts, duty.span.end, lack)
  }
}

// ## A supervisor's changes

// When an officer's skills change, only the duties that they're on need to be checked.
pub proof fn own_duties_are_enough(before: Roster, after: Roster, officer: Name) {
  require is_lawful(before), identical(after.limits, before.limits)
  require identical(after.duties, before.duties), identical(after.bookings, before.bookings)
  require identical(after.absences, before.absences)
  require after.officers.differs_only_at(before.officers, officer),
    after.officers.row(officer) is not none
  require every duty: Name {
    if after.has_booking(duty, officer) { is_no_shorter(before, after, duty) }
  }

  claim is_lawful(after) and leaves_none_shorter(before, after)

  changed_shifts_are_enough(before, after)

  // Every other duty has the same crew as before, with the same skills.
  prove every duty: Name {
    if not after.has_booking(duty, officer) { is_no_shorter(before, after, duty) }
  }
}

// When the limits change from some time on, only the shifts from then on need to be checked.
pub proof fn later_shifts_are_enough(before: Roster, after: Roster, from: Minute) {
  require is_lawful(before), identical(after.officers, before.officers)
  require identical(after.duties, before.duties), identical(after.bookings, before.bookings)
  require identical(after.absences, before.absences)
  require after.limits.differs_only_at(before.limits, from)
  require every officer: Name, shift: Shift {
    is_later = after.has_shift(officer, shift) and shift.span.start >= from
    if is_later and after.officers.row(officer) is not none { fits(after, officer, shift) }
  }

  claim is_lawful(after)

  changed_shifts_are_enough(before, after)
}

// A duty lacks no more officers if it has kept all of its crew, with the same skills.
pub proof fn larger_crews_are_no_shorter(before: Roster, after: Roster) {
  require identical(after.officers, before.officers), identical(after.duties, before.duties)
  require every duty: Name, officer: Name {
    if before.has_booking(duty, officer) { after.has_booking(duty, officer) }
  }

  claim leaves_none_shorter(before, after)
}

// ## The harm that this rules out

// Nobody is ever in two places at once, whatever the force's limits are.
pub proof fn nobody_is_double_booked(live: Roster, officer: Name, first: Name, second: Name) {
  require is_lawful(live), first != second
  require live.has_booking(first, officer), live.has_booking(second, officer)
  claim live.duties.row(first) is some(one)
    and live.duties.row(second) is some(other)
    and (one.span.end <= other.span.start or other.span.end <= one.span.start)

  if live.bookings.row((first, officer)) is some(a)
      and live.bookings.row((second, officer)) is some(b) {
    prove live.has_shift(officer, Shift {
      duty: first,
      span: a.span,
      limits: in_force(live.limits, a.span.start),
    })

    prove live.has_shift(officer, Shift {
      duty: second,
      span: b.span,
      limits: in_force(live.limits, b.span.start),
    })
  }
}

// Nobody is expected at work for a single minute of their leave.
pub proof fn nobody_works_while_absent(live: Roster, officer: Name, name: Name, minute: Int) {
  require is_lawful(live), live.has_booking(name, officer), live.is_absent(officer, minute)
  claim live.duties.row(name) is some(duty) and not (duty.span.start <= minute < duty.span.end)
}
