// The commands that only read.
import zone { Zone }
import ./protocol { Query }
import ./state { State }
import ./wording

// Returns the reply, which is a listing and then "OK".
pub fn run(state: State, local: Zone, query: Query) -> Text {
  lines = match query {
    :officers =>
      state.live.officers.all().map(row => wording.officer(local, row.key(), row.value()))
  }

  (lines + ["OK\n"]).join("\n")
}
