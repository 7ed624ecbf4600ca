// The check on every save. It compares the live roster before and after a change, and looks again
// at all that the difference can bear on. It has its own copy of each of the force's rules, so that
// one mistake can't get past both this and the check of a draft.
import ./calendar { day, last_minute, Minute, Span, week }
import ./names { Name }
import ./roster { Duty, Roster }
import ./staffing { Member, Need }
import ./working_time { Shift }

pub fn is_unchanged(before: Roster, after: Roster) -> Bool {
  after.limits.all_changes(before.limits, (_, _, _) => false)
    and after.officers.all_changes(before.officers, (_, _, _) => false)
    and after.duties.all_changes(before.duties, (_, _, _) => false)
    and after.bookings.all_changes(before.bookings, (_, _, _) => false)
    and after.absences.all_changes(before.absences, (_, _, _) => false)
}

// ## Bookings

// Returns whether each booking is for a known officer, and has its duty's times.
pub fn bookings_match(before: Roster, after: Roster) -> Bool {
  after.officers.all_changes(before.officers, (_, _, officer) => officer is not none)
    and after.bookings.all_changes(before.bookings, ((duty, officer), _, booking) => {
      booking is none or (after.officers.has(officer) and booking?.span == after.span(duty))
    })
    and after.duties.all_changes(before.duties, (name, _, duty) => {
      after.bookings.all().under(name).values().all(booking => duty?.span == booking.span)
    })
}

// ## Rest and hours

pub fn keeps_working_time(before: Roster, after: Roster) -> Bool {
  // A week that ends with one shift can have part of another that started this much earlier.
  margin = week + day

  after.bookings.all_changes(before.bookings, ((_, officer), _, booking) => {
    start = booking?.span.start else return true
    are_lawful(after.shifts(officer, start - margin, start + margin))
  })
    and after.limits.all_changes(before.limits, (from, _, _) => {
      officers = after.officers.all().keys()
      officers.all(officer => are_lawful(after.shifts(officer, from - margin, last_minute)))
    })
}

// The shifts are one officer's, earliest first.
fn are_lawful(shifts: [Shift]) -> Bool {
  var oldest = 0, worked = 0  // `worked` is the length of the shifts from `oldest` on.
  for at, shift in shifts {
    (span, limits) = (shift.span, shift.limits)
    if span.end > span.start + limits.max_shift { return false }
    if at > 0 and span.start - shifts[at - 1].span.end < limits.min_rest { return false }

    week_start = span.end - week
    worked += span.minutes()
    while shifts[oldest].span.end <= week_start {
      worked -= shifts[oldest].span.minutes()
      oldest += 1
    }

    if worked - max(week_start - shifts[oldest].span.start, 0) > limits.max_week { return false }
  }

  true
}

// ## Absence

pub fn books_nobody_absent(before: Roster, after: Roster) -> Bool {
  after.bookings.all_changes(before.bookings, ((_, officer), _, booking) => {
    span = booking?.span else return true
    not is_absent(after, officer, span)
  })
    and after.absences.all_changes(before.absences, ((officer, end), _, start) => {
      from = start else return true
      after.shifts(officer, from - day, end - 1).all(shift => shift.span.end <= from)
    })
}

fn is_absent(live: Roster, officer: Name, span: Span) -> Bool {
  not live.absences_during(officer, span.start, span.end).is_empty()
}

// ## Posts

pub fn keeps_posts_filled(before: Roster, after: Roster) -> Bool {
  var touched = Set<Name>()
  _ = after.duties.all_changes(before.duties, (duty, _, _) => {
    touched.add(duty)
    true
  })

  _ = after.bookings.all_changes(before.bookings, ((duty, _), _, _) => {
    touched.add(duty)
    true
  })

  _ = after.officers.all_changes(before.officers, (officer, _, _) => {
    touched.extend(after.duties_of(officer))
    true
  })

  touched.all(duty => is_no_shorter(before, after, duty))
}

// A duty that's new or edited has to be filled. Any other may lack only as many as its old crew
// would, without those who are now absent.
fn is_no_shorter(before: Roster, after: Roster, name: Name) -> Bool {
  duty = after.duty(name) else return true
  lack = lack_of(duty, after.crew(name))
  if lack == 0 { return true }

  present = before.crew(name).filter(member => not is_absent(after, member.name, duty.span))
  before.duty(name) == duty and lack <= lack_of(duty, present)
}

// The matching only proposes a post for each member, and this decides whether they'll do.
fn lack_of(duty: Duty, crew: [Member]) -> Int {
  seats = staffing.staff(duty.posts, crew, duty.span.end).seats

  var lacking = duty.posts.map(post => Int(post.count))
  for at, member in crew {
    post = seats[at] else continue
    if meets(member, duty.posts[post].need, duty.span.end) { lacking[post] -= 1 }
  }

  lacking.sum(count => max(count, 0))
}

fn meets(member: Member, need: Need, end: Minute) -> Bool {
  match need {
    :anyone => true
    :officer(name) => name == member.name
    :skill(name) => member.officer.skills.any(skill => {
      skill.name == name and not (skill.until is some(until) and until < end)
    })
  }
}
