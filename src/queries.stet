// The commands that only read.
import zone { Zone }
import ./calendar { Minute }
import ./cover
import ./drafts
import ./findings
import ./names { Name }
import ./protocol { Query }
import ./rejection { Rejection }
import ./roster { Change, Duty, Roster }
import ./staffing
import ./state { State }
import ./wording
import ./working_time { default_limits }

// Returns the reply, which is a listing and then "OK".
pub fn run(state: State, planner: Name, local: Zone, query: Query) -> Text {
  lines = match query {
    :draft => state.drafts.changes_of(planner).map(change => wording.change(local, change))
    :check => state.findings.warnings_for(planner).map((id, it) => wording.warning(local, id, it))
    :publication(number) => {
      found = state.publications.get(number)
        else fail Rejection(:missing, "there's no publication {number}")
      [wording.headline(local, number, found)] + wording.content(local, found.content)
    }
    :roster(from, to) => list_duties(state.live, local, from, to)
    :preview(from, to) => list_duties(state.preview(planner), local, from, to)
    :shifts(officer, from, to) => list_shifts(state.preview(planner), local, officer, from, to)
    :absences(from, to) => list_absences(state.live, local, from, to)
    :gaps(from, to) => list_gaps(state.live, local, from, to)
    :free(duty) => cover.candidates(state.preview(planner), duty).map(it => wording.candidate(it))
    :limits => ["DEFAULT {wording.limits(default_limits)}"]
      + state.live.limits.all().map(row => wording.rules(local, row.key(), row.value()))
    :officers =>
      state.live.officers.all().map(row => wording.officer(local, row.key(), row.value()))
  }

  (lines + ["OK\n"]).join("\n")
}

// ## Privacy

type Outcome = replied(Text) | refused(Rejection)

fn outcome(state: State, planner: Name, local: Zone, query: Query) -> Outcome {
  :replied(run(state, planner, local, query) catch rejection { return :refused(rejection) })
}

// Whatever is in the owner's draft, every query gives anyone else the same reply or refusal.
pub proof fn keeps_drafts_private(
  one: State,
  other: State,
  owner: Name,
  planner: Name,
  local: Zone,
  query: Query,
) {
  require other.differs_only_for(one, owner), planner != owner
  claim if outcome(one, planner, local, query) returns first {
    if outcome(other, planner, local, query) returns second { first == second }
  }

  drafts.reads_only_own(one.drafts, other.drafts, owner, planner)
  findings.reads_only_own(one.findings, other.findings, owner, planner)
}

// ## Listings

// Each duty is followed by its crew, with the post that each of them fills.
fn list_duties(view: Roster, local: Zone, from: Minute, to: Minute) -> List<Text> {
  var lines = List<Text>()
  for (name, duty) in view.duties_during(from, to) {
    lines.push(wording.change(local, Change { duty: name, action: :set(duty) }))
    crew = view.crew(name)
    for at, seat in staffing.staff(duty.posts, crew, duty.span.end).seats {
      role = if seat is some(post) { "as {wording.need(duty.posts[post].need)}" } else { "spare" }
      lines.push("CREW {name} {crew[at].name} {role}")
    }
  }

  lines
}

fn list_shifts(view: Roster, local: Zone, officer: Name, from: Minute, to: Minute) -> List<Text> {
  view.check_officer(officer)
  shifts = view.shifts_during(officer, from, to)
  shifts.map(shift => "SHIFT {shift.duty} {wording.span(local, shift.span)}")
}

fn list_absences(live: Roster, local: Zone, from: Minute, to: Minute) -> List<Text> {
  live.officers.all().keys().flat_map(officer => {
    live.absences_during(officer, from, to).map(period => wording.absence(local, officer, period))
  })
}

fn list_gaps(live: Roster, local: Zone, from: Minute, to: Minute) -> List<Text> {
  live.duties_during(from, to).filter_map(((name, duty)) => {
    vacancies = staffing.staff(duty.posts, live.crew(name), duty.span.end).vacant()
    if vacancies.is_empty() { return none }
    "GAP {name} {wording.duty(local, Duty { span: duty.span, posts: vacancies })}"
  })
}
