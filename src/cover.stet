// Finds the officers who could be put on a duty.
import ./calendar { Minute }
import ./lawful { fits }
import ./names { Name }
import ./problems
import ./rejection { Rejection }
import ./roster { Duty, in_force, Roster }
import ./staffing { Need }
import ./working_time { Shift }

pub data Candidate {
  name: Name,
  fills: Bool,         // whether the duty would lack one officer fewer
  minutes: Int,        // what they already work in the week that ends with the duty
  skills: List<Name>,  // those that last to its end
}

// `after` has the officer's shifts in `view`, and their shift on the duty too.
spec fn adds_shift(view: Roster, after: Roster, officer: Name, shift: Shift) -> Bool {
  every it: Shift {
    after.has_shift(officer, it) == (view.has_shift(officer, it) or it == shift)
  }
}

spec fn shift_on(view: Roster, name: Name, duty: Duty) -> Shift {
  Shift { duty: name, span: duty.span, limits: in_force(view.limits, duty.span.start) }
}

// `is_listed` is true just if the officer could be put on the duty without a problem for their
// shift.
spec fn is_judged_fairly(view: Roster, officer: Name, shift: Shift, is_listed: Bool) -> Bool {
  if view.officers.row(officer) is none or view.has_booking(shift.duty, officer) {
    return not is_listed
  }

  every after: Roster {
    if adds_shift(view, after, officer, shift) {
      is_listed == (fits(after, officer, shift) and view.is_present_for(officer, shift.span))
    }
  }
}

// Those who fill a post come first, and then those with the fewest hours.
pub fn candidates(view: Roster, name: Name) -> List<Candidate> {
  claim fails == (view.duties.row(name) is none)
  claim if succeeds and view.duties.row(name) is some(it) {
    every officer: Name {
      is_judged_fairly(view, officer, shift_on(view, name, it), any listed in result {
        listed.name == officer
      })
    }
  }

  duty = view.duty(name) else fail Rejection(:missing, "there's no duty {name}")
  end = duty.span.end
  open = staffing.staff(duty.posts, view.crew(name), end).open_needs()

  found = free_officers(view, name, duty).map(officer => describe(view, officer, open, end))
  found.sorted_by(it => (not it.fills, it.minutes, it.name[..]))
}

// Tries everyone on the duty, with the same check that a draft gets.
fn free_officers(view: Roster, name: Name, duty: Duty) -> List<Name> {
  claim every officer: Name {
    is_judged_fairly(view, officer, shift_on(view, name, duty), result.has(officer))
  }

  others = view.officers.all().keys().filter(officer => not view.is_booked(name, officer))
  trial = view.with_crew(name, duty.span, others)
  spec shift = shift_on(view, name, duty)
  prove every officer: Name, after: Roster {
    if others.has(officer) and adds_shift(view, after, officer, shift) {
      fits(after, officer, shift) == fits(trial, officer, shift)
    }
  } by {
    lawful.fits_alike(after, trial, officer, shift)
  }

  others.filter(officer => problems.of_shift(trial, officer, name, duty.span.start).is_empty())
}

fn describe(view: Roster, name: Name, open: [Need], end: Minute) -> Candidate {
  member = view.member(name)
  shifts = view.shifts(name, end - working_time.reach, end)
  Candidate {
    name,
    fills: open.any(need => member.can_fill(need, end)),
    minutes: working_time.minutes_up_to(shifts, end),
    skills: member.officer.skills.filter(skill => skill.counts_at(end)).map(skill => skill.name),
  }
}
