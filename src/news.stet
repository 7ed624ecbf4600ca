// The notices that a connection is sent without asking. They come from comparing the saved state
// with what the client has been told, so a slow client needs no outbox and holds nobody up.
import zone { Zone }
import ./findings { Finding }
import ./names { Name }
import ./state { State }
import ./wording

// What one connection has been told.
pub type News {
  planner: Name,
  pub readonly last_publication: Size,
  findings: Map<Text, Finding> = Map(),
}

// A new connection is told all of its draft's problems, but only the publications that follow.
pub fn News.new(state: State, planner: Name) -> News {
  News { planner, last_publication: state.publications.size() }
}

pub fn News.is_behind(self, state: State) -> Bool {
  state.publications.has(@last_publication + 1) or state.findings.of(@planner) != @findings
}

// Returns the lines that bring the client up to date.
pub fn News.catch_up(edit self, state: State, local: Zone) -> Text {
  var text = ""
  for row in state.publications.all().after(@last_publication) {
    text.add("* {wording.headline(local, row.key(), row.value())}\n")
  }

  findings = state.findings.of(@planner)
  for id, _ in @findings {
    if not findings.has(id) { text.add("* CLEARED {id}\n") }
  }

  for id, finding in findings {
    if @findings.get(id) != finding { text.add("* {wording.finding(local, finding)}\n") }
  }

  @last_publication = state.publications.size()
  @findings = findings
  text
}
