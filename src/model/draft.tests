// The slow model's drafts.
import ../examples { assign, unassign }
import ../names { Name }
import ../roster { Action, Change, Duty }
import ./board { Board, officers }

// What a planner wants a duty to be, and what it was when they first changed it. If they want it
// gone, `told_crew` are those who were on it when they said so, and whom they know to tell.
pub data Wish { wanted: Duty?, basis: Duty?, told_crew: List<Name> = [] }

pub data Draft {
  duties: Map<Name, Wish> = Map(),
  crews: Map<(Name, Name), Bool> = Map(),  // whether the officer is to be on the duty
}

pub fn Draft.laid_over(self, live: Board) -> Board {
  var after = copy live
  for name, wish in @duties {
    if wish.wanted is some(duty) {
      after.duties[name] = duty
    } else {
      after.duties.retain((duty, _) => duty != name)
      after.crews.retain(((duty, _)) => duty != name)
      after.owed.retain(((duty, _)) => duty != name)
    }
  }

  for pair, is_on in @crews {
    if is_on { after.crews.add(pair) } else { after.crews.swap_remove(pair) }
  }

  after
}

pub fn Draft.works_on(self, live: Board) -> Bool {
  @duties.all((name, wish) => wish.basis == live.duties.get(name))
    and @untold(live).is_empty()
    and @laid_over(live).is_legal()
    and @laid_over(live).is_no_shorter_than(live)
}

// Returns the bookings that the draft would end without the planner having seen them.
pub fn Draft.untold(self, live: Board) -> List<(Name, Name)> {
  after = @laid_over(live)
  live.crews.keys().filter(((duty, officer)) => {
    not after.duties.has(duty) and not @duties[duty].told_crew.has(officer)
  })
}

// Returns false if the change names something that the planner can't see.
pub fn Draft.add(edit self, live: Board, change: Change) -> Bool {
  name = change.duty
  is_there = @laid_over(live).duties.has(name)
  basis = if @duties.get(name) is some(earlier) { earlier.basis } else { live.duties.get(name) }
  match change.action {
    :set(duty) => @duties[name] = Wish { wanted: duty, basis }
    :cancel => {
      if not is_there { return false }
      @duties[name] = Wish { wanted: none, basis, told_crew: live.crew(name) }
      @crews.retain(((duty, _), _) => duty != name)
    }
    :assign(officer) => {
      if not is_there or not live.officers.has(officer) { return false }
      @crews[(name, officer)] = true
    }
    :unassign(officer) => {
      if not live.crews.has((name, officer)) and not @crews.has((name, officer)) { return false }
      @crews[(name, officer)] = false
    }
  }

  @keep_differences(live)
  true
}

pub fn Draft.keep_differences(edit self, live: Board) {
  @duties.retain((name, wish) => wish.wanted != live.duties.get(name))
  @crews.retain((pair, is_on) => is_on != live.crews.has(pair))
}

// Lists the changes by duty, with a duty's own first.
pub fn Draft.changes(self) -> List<Change> {
  var listed = List<Change>()
  for name in Set.of(@duties.keys() + @crews.keys().map(pair => pair.0)).keys().sorted() {
    if @duties.get(name) is some(wish) {
      action: Action = if wish.wanted is some(duty) { :set(duty) } else { :cancel }
      listed.push(Change { duty: name, action })
    }

    for officer in officers {
      is_on = @crews.get((name, officer)) else continue
      listed.push(if is_on { assign(name, officer) } else { unassign(name, officer) })
    }
  }

  listed
}
