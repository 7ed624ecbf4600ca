// Short ways for tests to write rosters. Times are in hours from the start of Monday 2027-03-01.
import ./calendar { day, hour, Minute, Period, Span }
import ./names { Name }
import ./roster { Change, Duty, Roster }
import ./staffing { Officer, Post, Skill }

pub fn at_hour(hours: Int) -> Minute { 20_878 * day + hours * hour }

pub fn period(from: Int, to: Int) -> Period { Period { start: at_hour(from), end: at_hour(to) } }

pub fn officer_with(skills: [Name]) -> Officer {
  Officer { skills: skills.map(name => Skill { name }) }
}

// The duty has one post for each of the skills.
pub fn set(duty: Name, from: Int, to: Int, skills: [Name] = []) -> Change {
  span = Span { start: at_hour(from), end: at_hour(to) }
  posts = skills.map(skill => Post { need: :skill(skill), count: 1 })
  Change { duty, action: :set(Duty { span, posts }) }
}

pub fn cancel(duty: Name) -> Change { Change { duty, action: :cancel } }
pub fn assign(duty: Name, officer: Name) -> Change { Change { duty, action: :assign(officer) } }
pub fn unassign(duty: Name, officer: Name) -> Change { Change { duty, action: :unassign(officer) } }

// Its officers are pc1, who is a driver and a medic, pc2, who is a driver, and pc3.
pub fn roster_of(changes: [Change]) -> Roster {
  var made = Roster()
  made.set_officer("pc1", officer_with(["driver", "medic"]))
  made.set_officer("pc2", officer_with(["driver"]))
  made.set_officer("pc3", officer_with([]))
  if not made.apply(changes).is_empty() { panic("an example assigns someone to a missing duty") }
  made
}
