// Which duties an absence has taken each officer off, so that PRESENT can put them back.
import server/store
import ./calendar { Period, Span }
import ./lawful { fits, is_lawful }
import ./names { Name }
import ./problems { Problem }
import ./roster { asks, Change, in_force, Roster }
import ./working_time { Shift }

// It holds no times, since a duty goes by those that it has now.
pub data StandDown {}
pub data StandDownIndexes { officer: store.Index<Name> }

pub StandDownIndexes is store.Indexes<(Name, Name), StandDown> {
  fn add_keys(edit self, key: (Name, Name), _row: StandDown) { @officer.add(key.1) }
}

pub type StandDowns {
  // These are keyed by duty and then officer.
  rows: store.Table<(Name, Name), StandDown, store.InMemory, StandDownIndexes> = store.Table(),
}

pub StandDowns is store.Tables

pub fn StandDowns.new() -> StandDowns { StandDowns {} }

// ## What the table means, for claims

pub spec fn StandDowns.has(self, duty: Name, officer: Name) -> Bool {
  @rows.row((duty, officer)) is not none
}

// Each is for a live duty, and a known officer who isn't on it.
pub spec fn StandDowns.are_off(self, live: Roster) -> Bool {
  every duty: Name, officer: Name {
    if @has(duty, officer) { is_off(live, duty, officer) }
  }
}

spec fn is_off(live: Roster, duty: Name, officer: Name) -> Bool {
  live.duties.row(duty) is not none
    and live.officers.row(officer) is not none
    and not live.has_booking(duty, officer)
}

// An absence took the officer off the duty, and its times now overlap the period.
pub spec fn StandDowns.is_due(
  self,
  live: Roster,
  duty: Name,
  officer: Name,
  period: Period,
) -> Bool {
  @has(duty, officer)
    and live.duties.row(duty) is some(it)
    and it.span.start < period.end
    and period.start < it.span.end
}

// The skips are the officer's, and of just the duties that are due.
pub spec fn StandDowns.are_due(
  self,
  live: Roster,
  skipped: [Skip],
  officer: Name,
  period: Period,
) -> Bool {
  (every it in skipped { it.officer == officer }) and every duty: Name {
    (any it in skipped { it.duty == duty }) == @is_due(live, duty, officer, period)
  }
}

// ## Reading

pub fn StandDowns.duties_of(self, officer: Name) -> List<Name> {
  claim every duty: Name { result.has(duty) == @has(duty, officer) }
  claim result.all_distinct(duty => duty)

  @rows.all_with_key(it => it.officer, officer).keys().map(key => key.0)
}

// A duty that waits for an officer, with the times that it has now.
pub data Due { duty: Name, span: Span }

// Returns the duties that wait for the officer and now overlap the period, by start and then name.
pub fn StandDowns.during(self, live: Roster, officer: Name, period: Period) -> List<Due> {
  claim every it in result {
    @is_due(live, it.duty, officer, period) and live.duties.row(it.duty)?.span == it.span
  }

  claim every duty: Name {
    if @is_due(live, duty, officer, period) {
      any it in result { it.duty == duty }
    }
  }

  claim result.all_distinct(it => it.duty)

  all = @duties_of(officer).map(duty => {
    Due { duty, span: live.span(duty) else panic("a canceled duty is forgotten") }
  })

  overlapping = all.filter(it => it.span.start < period.end and period.start < it.span.end)
  overlapping.sorted_by(it => (it.span.start, it.duty[..]))
}

// ## Changing

// `removals` are the changes that an absence made.
pub fn StandDowns.add(edit self, officer: Name, removals: [Change]) {
  claim every duty: Name, it: Name {
    is_new = it == officer and any removal in removals { removal.duty == duty }
    @has(duty, it) == ((old self).has(duty, it) or is_new)
  }

  for removal in removals { @rows.put((removal.duty, officer), StandDown {}) }
}

// Forgets the duties that these published changes cancel, and the officers that they put back.
pub fn StandDowns.settle(edit self, changes: [Change]) {
  claim every duty: Name, officer: Name {
    is_settled = asks(changes, duty, :cancel) or asks(changes, duty, :assign(officer))
    @has(duty, officer) == ((old self).has(duty, officer) and not is_settled)
  }

  for change in changes {
    match change.action {
      :cancel => @forget(change.duty)
      :assign(officer) => @rows.remove((change.duty, officer))
      :set(_) | :unassign(_) => {}
    }
  }
}

fn StandDowns.forget(edit self, duty: Name) {
  claim every name: Name, officer: Name {
    @has(name, officer) == ((old self).has(name, officer) and name != duty)
  }

  keys = @rows.all().under(duty).keys()
  for at, key in keys {
    invariant every it: (Name, Name) {
      @rows.row(it) == if keys[..at].has(it) { none } else { (old @rows).row(it) }
    }

    @rows.remove(key)
  }
}

// ## Putting an officer back

// What keeps an officer off a duty. Of several, the first is the one that's given.
pub type Obstacle = absent | clash | length | hours

// A duty that wasn't given back, and what was in the way when it was tried.
pub data Skip { duty: Name, officer: Name, obstacle: Obstacle }

// What came of the duties that were tried, each earliest first.
pub data Comeback { returns: List<Change>, skipped: List<Skip> }

// No roster that keeps the force's rules has the officer on this duty as well as those that they're
// on now.
pub spec fn cannot_add(live: Roster, duty: Name, officer: Name) -> Bool {
  opaque
  every more: Roster {
    if more.includes(live) and more.has_booking(duty, officer) { not is_lawful(more) }
  }
}

spec fn is_open(live: Roster, duty: Name, officer: Name, span: Span) -> Bool {
  is_off(live, duty, officer) and live.duties.row(duty)?.span == span
}

// Puts the officer on each of the duties in turn. They may still be absent for one, and their other
// shifts, its times or the rules may have changed since they came off it. So each gets the same
// check as a draft, and is left out if it has a problem.
pub fn put_back(edit live: Roster, officer: Name, duties: [Due]) -> Comeback {
  spec is_sound = is_lawful(old live)
    and duties.all_distinct(it => it.duty)
    and every it in duties { is_open(old live, it.duty, officer, it.span) }

  claim every change in result.returns {
    change.action == :assign(officer) and any it in duties { it.duty == change.duty }
  }

  claim every it in result.skipped { it.officer == officer }
  claim if is_sound { is_lawful(live) and live.includes(old live) }
  claim if is_sound {
    every duty: Name, it: Name {
      live.has_booking(duty, it)
        == ((old live).has_booking(duty, it) or asks(result.returns, duty, :assign(it)))
    }
  }

  claim if is_sound {
    every it in duties {
      live.has_booking(it.duty, officer) or cannot_add(live, it.duty, officer)
    }
  }

  claim if is_sound {
    every duty: Name {
      (any it in result.skipped { it.duty == duty })
        == ((any it in duties { it.duty == duty }) and not live.has_booking(duty, officer))
    }
  }

  var made = List<Change>(), skipped = List<Skip>()
  for at, Due { duty, span } in duties {
    invariant every change in made {
      change.action == :assign(officer) and any i in 0..at { duties[i].duty == change.duty }
    }

    invariant if is_sound { is_lawful(live) and live.includes(old live) }
    invariant if is_sound {
      every name: Name, it: Name {
        live.has_booking(name, it)
          == ((old live).has_booking(name, it) or asks(made, name, :assign(it)))
      }
    }

    invariant if is_sound {
      every i in 0..at {
        live.has_booking(duties[i].duty, officer) or cannot_add(live, duties[i].duty, officer)
      }
    }

    invariant if is_sound {
      every name: Name {
        (any it in skipped { it.duty == name })
          == ((any i in 0..at { duties[i].duty == name }) and not live.has_booking(name, officer))
      }
    }

    match try_booking(edit live, duty, officer, span) {
      none => made.push(Change { duty, action: :assign(officer) })
      some(obstacle) => skipped.push(Skip { duty, officer, obstacle })
    }
  }

  Comeback { returns: made, skipped }
}

// Books the officer, or else returns why not.
fn try_booking(edit live: Roster, duty: Name, officer: Name, span: Span) -> Obstacle? {
  spec is_sound = is_lawful(old live) and is_open(old live, duty, officer, span)
  claim if is_sound { is_lawful(live) and live.includes(old live) }
  claim if is_sound {
    every name: Name, it: Name {
      live.has_booking(name, it)
        == ((old live).has_booking(name, it) or (result is none and name == duty and it == officer))
    }
  }

  claim if is_sound { result is none or cannot_add(live, duty, officer) }
  claim if is_sound {
    every other: Name {
      if cannot_add(old live, other, officer) { cannot_add(live, other, officer) }
    }
  }

  // Trying it on a copy would be slow, since a copy has all of this publication's edits so far.
  live.book(duty, officer, span)
  spec shift = Shift { duty, span, limits: in_force(live.limits, span.start) }
  prove live.has_shift(officer, shift)
  found = problems.of_shift(live, officer, duty, span.start)
  obstacle = found.map(problem => obstacle_of(problem)).min_by(it => Int(it)) else {
    prove if is_sound { is_lawful(live) } by { lawful.changed_shifts_are_enough(old live, live) }

    return none
  }

  spec trial = live
  live.unbook(duty, officer)

  // If any lawful roster had this shift too, the check would have found no problem.
  prove every more: Roster {
    if is_sound and more.includes(live) and more.has_booking(duty, officer) and is_lawful(more) {
      fits(trial, officer, shift) and trial.is_present_for(officer, span)
    }
  } by {
    lawful.fits_among_fewer(more, trial, officer, shift)
  }

  obstacle
}

fn obstacle_of(problem: Problem) -> Obstacle {
  match problem.fault {
    :absent(_, _) => :absent
    :shift(_, :clash(_, _, _) | :unlisted(_)) => :clash
    :shift(_, :too_long(_, _)) => :length
    :shift(_, :over_hours(_, _)) | :long_week(_, _) => :hours
    :unfilled(_) | :no_duty(_) | :overtaken(_) | :joined(_) =>
      panic("only a draft has that problem")
  }
}
