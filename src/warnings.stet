// What a planner is shown of a finding. It leaves out all that's only saved for working out the
// blame, so that a change to that sends no notice.
import ./blame { Cause, Finding }
import ./names { Name }
import ./problems { Fault, Problem }
import ./roster { Duty }
import ./staffing { Post }

pub data Warning {
  duty: Name,
  flaw: Flaw,
  changes: List<Text>,  // the labels of the draft's changes that don't work
  causes: List<Cause>,
}

// The kinds of Fault that are shown, with the same values.
pub type Flaw =
  | clash(officer: Name, other: Name, gap: Int, min_rest: Int)
  | too_long(officer: Name, minutes: Int, limit: Int)
  | over_hours(officer: Name, minutes: Int, limit: Int)
  | absent(officer: Name, minutes: Int)
  | unfilled(vacancies: List<Post>)
  | no_duty(officer: Name)
  | overtaken(now: Duty?)
  | joined(officer: Name)

// Returns none if the finding isn't shown.
pub fn of(take finding: Finding) -> Warning? {
  flaw = try flaw_of(finding.problem.fault)
  Warning {
    duty: finding.problem.duty,
    flaw,
    changes: finding.problem.changes,
    causes: finding.causes,
  }
}

pub fn is_shown(problem: Problem) -> Bool { flaw_of(problem.fault) is not none }

fn flaw_of(fault: Fault) -> Flaw? {
  match fault {
    :shift(officer, :clash(other, gap, min_rest)) => :clash(officer, other, gap, min_rest)
    :shift(officer, :too_long(minutes, limit)) => :too_long(officer, minutes, limit)
    :shift(officer, :over_hours(minutes, limit)) => :over_hours(officer, minutes, limit)
    :absent(officer, minutes) => :absent(officer, minutes)
    :unfilled(vacancies) => :unfilled(vacancies)
    :no_duty(officer) => :no_duty(officer)
    :overtaken(now) => :overtaken(now)
    :joined(officer) => :joined(officer)

    // These are only saved so that the right colleagues can be named.
    :shift(_, :unlisted(_)) | :long_week(_, _) => none
  }
}
