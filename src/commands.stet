// The commands that write. Each runs as one change to the store, which is discarded if it fails.
import zone { Zone }
import ./access { User }
import ./lawful
import ./names { Name }
import ./old_data
import ./protocol { Command }
import ./state { Receipt, State }
import ./wording

// Returns the reply.
pub fn run(edit state: State, user: User, local: Zone, now: Moment, command: Command) -> Text {
  // Only a publication changes the live roster, or anyone else's draft or findings.
  claim if command is :add(_) | :drop(_, _) | :discard {
    state.differs_only_for(old state, user.name)
  }

  claim if succeeds and (old state).is_valid() and command is not :absent(_, _) {
    lawful.leaves_none_shorter(old state.live, state.live)
  }

  claim if succeeds and (old state).is_valid() and command is not :absent(_, _) {
    lawful.keeps_named_officers(old state.live, state.live)
  }

  // An absence never takes away time that was worked before it began.
  claim if succeeds and (old state).is_valid() and command is :absent(_, period) {
    lawful.keeps_time_worked(old state.live, state.live, period.start, now)
  }

  // The reply to a PRESENT lists just what its publication does, and the duties in its time that
  // still wait.
  claim if succeeds and command is :present(officer, period) {
    any it: Receipt {
      (old state.publications).row(it.number) is none
        and state.publications.row(it.number)?.content == :presence(officer, period, it.changes)
        and result == wording.receipt(local, it)
        and if (old state).is_valid() { state.are_due(it.skipped, officer, period) }
    }
  }

  // Only an absence makes a duty wait for an officer. It waits until it's gone or they're on it.
  claim if succeeds and (old state).is_valid() and command is not :absent(_, _) {
    every duty: Name, officer: Name {
      is_settled = state.live.duties.row(duty) is none or state.live.has_booking(duty, officer)
      state.stand_downs.has(duty, officer)
        == ((old state.stand_downs).has(duty, officer) and not is_settled)
    }
  }

  match command {
    :add(changes) => state.add_to_draft(user.name, changes)
    :drop(duty, officer) => state.drop_from_draft(user.name, duty, officer)
    :discard => state.discard_draft(user.name)
    :publish => {
      old_data.check_years(local, state.drafts.changes_of(user.name))
      return "OK {state.publish_draft(user.name, now)}\n"
    }
    :set_limits(from, limits) => {
      user.check_is_supervisor()
      return "OK {state.publish_limits(user.name, now, from, limits)}\n"
    }
    :set_officer(name, officer) => {
      user.check_is_supervisor()
      return "OK {state.publish_officer(user.name, now, name, officer)}\n"
    }
    :absent(officer, period) => {
      user.check_is_supervisor()
      return wording.receipt(local, state.publish_absence(user.name, now, officer, period))
    }
    :present(officer, period) => {
      user.check_is_supervisor()
      return wording.receipt(local, state.publish_presence(user.name, now, officer, period))
    }
  }

  "OK\n"
}
