// The notices that a connection is sent without asking. They come from comparing the saved state
// with what the client has been told, so a slow client needs no outbox and holds nobody up.
import zone { Zone }
import server/store
import ./findings { reads_only_own }
import ./names { Name }
import ./state { Publication, State }
import ./warnings { Warning }
import ./wording

// What one connection has been told.
pub type News {
  planner: Name,
  pub readonly last_publication: Size,
  told: Map<Text, Warning> = Map(),
}

// A new connection is told all of its draft's problems, but only the publications that follow.
pub fn News.new(state: State, planner: Name) -> News {
  News { planner, last_publication: state.publications.size() }
}

pub fn News.is_behind(self, state: State) -> Bool {
  state.publications.has(@last_publication + 1) or state.findings.warnings_for(@planner) != @told
}

// Returns the lines that bring the client up to date.
pub fn News.catch_up(edit self, state: State, local: Zone) -> Text {
  current = state.findings.warnings_for(@planner)
  text = @notices(state.publications, current, local)
  @last_publication = state.publications.size()
  @told = current
  text
}

// This isn't given the State, so it can't tell of anyone else's draft.
fn News.notices(
  self,
  publications: store.Table<Int, Publication>,
  current: Map<Text, Warning>,
  local: Zone,
) -> Text {
  var text = ""
  for row in publications.all().after(@last_publication) {
    text.add("* {wording.headline(local, row.key(), row.value())}\n")
  }

  for id, _ in @told {
    if not current.has(id) { text.add("* CLEARED {id}\n") }
  }

  for id, warning in current {
    if @told.get(id) != warning { text.add("* {wording.warning(local, id, warning)}\n") }
  }

  text
}

// Whatever is in the owner's draft, anyone else's connection is woken alike and sent the same
// lines. Nothing calls this. It's here for its claim.
pub fn keeps_drafts_private(
  one: State,
  other: State,
  owner: Name,
  news: News,
  local: Zone,
) -> ProofOnly<Bool> {
  proved require other.differs_only_for(one, owner) and news.planner != owner
  claim result

  proof reads_only_own(one.findings, other.findings, owner, news.planner)
  var first = copy news, second = copy news
  is_same_text = first.catch_up(one, local) == second.catch_up(other, local)
  proof_only(
    is_same_text and identical(first, second) and news.is_behind(one) == news.is_behind(other)
  )
}
