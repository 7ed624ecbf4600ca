// The commands that only read.
import zone { Zone }
import ./names { Name }
import ./protocol { Query }
import ./rejection { Rejection }
import ./state { State }
import ./wording
import ./working_time { default_limits }

// Returns the reply, which is a listing and then "OK".
pub fn run(state: State, planner: Name, local: Zone, query: Query) -> Text {
  lines = match query {
    :draft => state.drafts.changes_of(planner).map(change => wording.change(local, change))
    :check => state.findings.of(planner).map((_, finding) => wording.finding(local, finding))
    :publication(number) => {
      found = state.publications.get(number)
        else fail Rejection(:missing, "there's no publication {number}")
      [wording.headline(local, number, found)] + wording.content(local, found.content)
    }
    :limits => ["DEFAULT {wording.limits(default_limits)}"]
      + state.live.limits.all().map(row => wording.rules(local, row.key(), row.value()))
    :officers =>
      state.live.officers.all().map(row => wording.officer(local, row.key(), row.value()))
  }

  (lines + ["OK\n"]).join("\n")
}
