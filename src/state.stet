// All that the server saves.
import server/saved_state
import server/store
import ./drafts { Drafts }
import ./roster { Roster }

pub type State { pub live: Roster = Roster(), pub drafts: Drafts = Drafts() }
pub State is store.Tables

pub const database = saved_state.Database<State>.new()

pub State is saved_state.Stored {
  fn rules(_before: State, _after: State, edit _tx: saved_state.Tx) {}
}
