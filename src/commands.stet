// The commands that write. Each runs as one change to the store, which is discarded if it fails.
import ./protocol { Command }
import ./state { State }

// Returns the reply.
pub fn run(edit state: State, command: Command) -> Text {
  match command {
    :set_officer(name, officer) => {
      state.live.set_officer(name, officer)
      "OK\n"
    }
  }
}
