// Finds the officers who could be put on a duty.
import ./calendar { Minute }
import ./names { Name }
import ./problems
import ./rejection { Rejection }
import ./roster { Change, Duty, Roster }
import ./staffing { Need }
import ./working_time

pub data Candidate {
  name: Name,
  fills: Bool,         // whether the duty would lack one officer fewer
  minutes: Int,        // what they already work in the week that ends with the duty
  skills: List<Name>,  // those that last to its end
}

// Those who fill a post come first, and then those with the fewest hours.
pub fn candidates(view: Roster, name: Name) -> List<Candidate> {
  duty = view.duty(name) else fail Rejection(:missing, "there's no duty {name}")
  crew = view.crew(name)
  end = duty.span.end
  open = staffing.staff(duty.posts, crew, end).open_needs(duty.posts, crew, end)

  found = free_officers(view, name, duty).map(officer => describe(view, officer, open, end))
  found.sorted_by(it => (not it.fills, it.minutes, it.name[..]))
}

// Tries everyone on the duty, with the same check that a draft gets.
fn free_officers(view: Roster, name: Name, duty: Duty) -> List<Name> {
  others = view.officers.all().keys().filter(officer => not view.is_booked(name, officer))
  trial = view.with_changes(others.map(officer => Change { duty: name, action: :assign(officer) }))
  others.filter(officer => problems.of_shift(trial, officer, name, duty.span.start).is_empty())
}

fn describe(view: Roster, name: Name, open: [Need], end: Minute) -> Candidate {
  member = view.member(name)
  shifts = view.shifts(name, end - working_time.reach, end)
  Candidate {
    name,
    fills: open.any(need => member.can_fill(need, end)),
    minutes: working_time.minutes_up_to(shifts, end),
    skills: member.officer.skills.filter(skill => skill.counts_at(end)).map(skill => skill.name),
  }
}
