// All that the server saves. The live roster changes only by a publication, and whatever
// changes it or a draft also rechecks the drafts, so the findings are never out of date.
import server/saved_state
import server/store
import ./audit
import ./blame { Cause }
import ./calendar { Minute, Period }
import ./drafts { Drafts }
import ./findings { Findings }
import ./lawful { is_lawful, leaves_none_shorter }
import ./names { Name }
import ./problems { Drafted }
import ./rejection { Rejection }
import ./roster { are_in_order, Change, Roster }
import ./staffing { Officer }
import ./stand_downs { StandDowns }
import ./warnings
import ./working_time { Limits }

part absence

pub type Content =
  | changes(List<Change>)
  | officer(name: Name, officer: Officer)
  | limits(from: Minute, limits: Limits)
  | absence(officer: Name, period: Period, changes: List<Change>)
  | old_presence(officer: Name, period: Period)  // This is only in old data.
  | presence(officer: Name, period: Period, returns: List<Change>)

// These cases keep the names that they were first saved under.
pub Content is store.Row {
  absence as "absent"
  old_presence as "present"
  presence as "returned"
}

pub data Publication { planner: Name, at: Moment, content: Content }

pub type State {
  pub readonly live: Roster = Roster(),
  pub readonly drafts: Drafts = Drafts(),
  pub readonly findings: Findings = Findings(),
  pub readonly publications: store.Table<Int, Publication> = store.Table(),  // numbered from 1
  pub readonly stand_downs: StandDowns = StandDowns(),
}

pub State is store.Tables

pub const database = saved_state.Database<State>.new()

pub fn State.new() -> State { State {} }

// A new server's state is valid, and every change keeps it so.
pub spec fn State.is_valid(self) -> Bool {
  @drafts.is_valid() and is_lawful(@live) and @stand_downs.are_off(@live)
}

pub proof fn starts_valid() { claim State {}.is_valid() }

// Nothing has changed but this planner's draft and its findings.
pub spec fn State.differs_only_for(self, before: State, planner: Name) -> Bool {
  identical(@live, before.live)
    and identical(@publications, before.publications)
    and identical(@stand_downs, before.stand_downs)
    and @drafts.differs_only_for(before.drafts, planner)
    and @findings.differs_only_for(before.findings, planner)
}

// The planner's findings are what a check of their draft would find now.
spec fn State.is_up_to_date(self, planner: Name) -> Bool {
  any draft: List<Drafted> {
    (every entry: Drafted { draft.has(entry) == @drafts.has_entry(planner, entry) })
      and are_in_order(draft.map(entry => entry.change))
      and @findings.are_of(planner, problems.of_draft(@live, draft))
  }
}

// This covers a draft that has just been emptied too, whose old problems mustn't be left behind.
spec fn State.has_checked_every_draft(self, before: Drafts) -> Bool {
  every planner: Name { before.has_none_of(planner) or @is_up_to_date(planner) }
}

// No planner is told to ring someone who has left their problem as it was.
spec fn State.spares_bystanders(self, before: Findings) -> Bool {
  every planner: Name { @findings.spares_bystanders(before, planner) }
}

// The planner's draft has lost the changes that the live roster now has, and no others.
spec fn State.keeps_draft(self, before: Drafts, planner: Name) -> Bool {
  every entry: Drafted {
    @drafts.has_entry(planner, entry)
      == (before.has_entry(planner, entry) and not @live.reflects(entry.change))
  }
}

// ## Drafting

pub fn State.add_to_draft(edit self, planner: Name, changes: [Change]) {
  claim @differs_only_for(old self, planner)
  claim if (old self).is_valid() { @is_valid() }
  claim if succeeds and (old self).is_valid() { @is_up_to_date(planner) }

  @drafts.add(@live, planner, changes)
  @recheck(planner, none)
}

pub fn State.drop_from_draft(edit self, planner: Name, duty: Name, officer: Name?) {
  claim @differs_only_for(old self, planner)
  claim if (old self).is_valid() { @is_valid() }
  claim if succeeds and (old self).is_valid() { @is_up_to_date(planner) }

  @drafts.drop(planner, duty, officer)
  @recheck(planner, none)
}

pub fn State.discard_draft(edit self, planner: Name) {
  claim @differs_only_for(old self, planner) and @drafts.has_none_of(planner)
  claim if (old self).is_valid() { @is_valid() and @is_up_to_date(planner) }

  @drafts.discard(planner)
  @recheck(planner, none)
}

// Returns the live roster with the planner's draft laid over it.
pub fn State.preview(self, planner: Name) -> Roster {
  // Those that are stranded are among the findings.
  @live.with_changes(@drafts.changes_of(planner))
}

fn State.recheck(edit self, planner: Name, cause: Cause?) {
  claim @differs_only_for(old self, planner) and identical(@drafts, old @drafts)
  claim if @drafts.is_valid() { @is_up_to_date(planner) }
  claim @findings.spares_bystanders(old @findings, planner)

  tried = problems.dry_run(@live, @drafts.entries_of(planner))
  @findings.update(planner, tried.found, tried.view, cause)
}

// Rechecks a draft that nothing has changed, and blames nobody for what's new.
pub fn State.refresh_findings(edit self, planner: Name) {
  claim if (old self).is_valid() { @is_valid() }

  @recheck(planner, none)
}

// ## Publishing
// Each of these returns the publication's number. If it fails, the caller has to discard the State,
// as a change to the store does. ABSENT and PRESENT are in absence.stet.

pub fn State.publish_draft(edit self, planner: Name, now: Moment) -> Int {
  // A draft that's refused changes nothing.
  claim if fails { identical(self, old self) }

  // Otherwise the live roster has every one of its changes, and the draft is empty.
  claim if succeeds { @drafts.has_none_of(planner) }
  claim if succeeds and (old self).is_valid() {
    @is_valid() and every entry: Drafted {
      if (old @drafts).has_entry(planner, entry) { @live.reflects(entry.change) }
    }
  }

  claim if succeeds and (old self).is_valid() { leaves_none_shorter(old @live, @live) }
  claim if succeeds and (old self).is_valid() { lawful.keeps_named_officers(old @live, @live) }

  // Nothing else changes in the live roster, and the publication lists just those changes.
  claim if succeeds {
    changes = (old @drafts).changes_of(planner)
    @live.differs_only_by(old @live, changes)
      and @publications.row(result) == Publication { planner, at: now, content: :changes(changes) }
  }

  // A duty stops waiting for an officer just if it's canceled, or they're assigned to it.
  claim if succeeds and (old self).is_valid() {
    every duty: Name, officer: Name {
      is_settled = @live.duties.row(duty) is none or @live.has_booking(duty, officer)
      @stand_downs.has(duty, officer) == ((old @stand_downs).has(duty, officer) and not is_settled)
    }
  }

  // The other drafts are kept, and rechecked.
  claim if succeeds and (old self).is_valid() {
    @has_checked_every_draft(old @drafts)
      and every other: Name { other == planner or @keeps_draft(old @drafts, other) }
  }

  claim if succeeds {
    every other: Name {
      other == planner or @findings.spares_bystanders(old @findings, other)
    }
  }

  // A CANCEL stands down only officers who were on the duty when it was drafted.
  claim if succeeds {
    every entry: Drafted, officer: Name {
      if (old @drafts).has_entry(planner, entry) and entry.crew is some(seen) {
        seen.has(officer) or not (old @live).has_booking(entry.change.duty, officer)
      }
    }
  }

  // A duty is only replaced or canceled if it's still the one that the planner's change was based
  // on.
  claim if succeeds and (old self).is_valid() {
    every duty: Name {
      was = (old @live).duties.row(duty)
      @live.duties.row(duty) == was or any entry: Drafted {
        (old @drafts).has_entry(planner, entry)
          and entry.change.duty == duty
          and entry.change.action is :set(_) | :cancel
          and entry.basis == was
      }
    }
  }

  draft = @drafts.entries_of(planner)
  if draft.is_empty() { fail Rejection(:empty, "your draft has no changes") }
  found = problems.of_draft(@live, draft)
  if not found.is_empty() {
    count = found.count(problem => warnings.is_shown(problem))
    fail Rejection(:broken, "your draft has {count.with_noun("problem", "problems")}")
  }

  changes = draft.map(entry => entry.change)
  if not @live.apply(changes).is_empty() { panic("a stranded change is a problem") }
  prove identical(@live, (old @live).with_changes(changes))
  @stand_downs.settle(changes)
  @discard_draft(planner)
  @record(Publication { planner, at: now, content: :changes(changes) })
}

pub fn State.publish_officer(
  edit self,
  planner: Name,
  now: Moment,
  name: Name,
  officer: Officer,
) -> Int {
  claim if succeeds and (old self).is_valid() {
    @is_valid() and @has_checked_every_draft(old @drafts) and leaves_none_shorter(old @live, @live)
  }

  claim if succeeds and (old self).is_valid() {
    every it: Name { @keeps_draft(old @drafts, it) }
  }

  claim if succeeds { @spares_bystanders(old @findings) }

  before = copy @live
  @live.set_officer(name, officer)
  refuse_if_any(problems.of_officer(before, @live, name))

  // Only this officer's duties were checked, and the lemma says why that's enough.
  prove if is_lawful(old @live) { is_lawful(@live) and leaves_none_shorter(old @live, @live) } by {
    lawful.own_duties_are_enough(old @live, @live, name)
  }

  @record(Publication { planner, at: now, content: :officer(name, officer) })
}

pub fn State.publish_limits(
  edit self,
  planner: Name,
  now: Moment,
  from: Minute,
  limits: Limits,
) -> Int {
  claim if succeeds and (old self).is_valid() {
    @is_valid() and @has_checked_every_draft(old @drafts) and leaves_none_shorter(old @live, @live)
  }

  claim if succeeds and (old self).is_valid() {
    every it: Name { @keeps_draft(old @drafts, it) }
  }

  claim if succeeds { @spares_bystanders(old @findings) }

  @live.set_limits(from, limits)
  refuse_if_any(problems.of_limits(@live, from))
  prove if is_lawful(old @live) { is_lawful(@live) } by {
    lawful.later_shifts_are_enough(old @live, @live, from)
  }

  proof lawful.larger_crews_are_no_shorter(old @live, @live)
  @record(Publication { planner, at: now, content: :limits(from, limits) })
}

fn refuse_if_any(found: [problems.Problem]) {
  if found.is_empty() { return }
  ids = found.first_items(10).map(problem => problem.id()).join(" ")
  fail Rejection(:broken, "the live roster would have problems, such as {ids}")
}

fn State.next_number(self) -> Int { @publications.size() + 1 }

fn State.record(edit self, take publication: Publication) -> Int {
  claim identical(@live, old @live) and @publications.row(result) == old publication
  claim identical(@stand_downs, old @stand_downs) and (old @publications).row(result) is none
  claim if (old @drafts).is_valid() { @drafts.is_valid() and @has_checked_every_draft(old @drafts) }
  claim if (old @drafts).is_valid() {
    every planner: Name { @keeps_draft(old @drafts, planner) }
  }

  claim every planner: Name {
    if (old @drafts).has_none_of(planner) { @drafts.has_none_of(planner) }
  }

  claim every planner: Name {
    if (old @drafts).is_valid() and (old self).is_up_to_date(planner) { @is_up_to_date(planner) }
  }

  claim @spares_bystanders(old @findings)

  number = @next_number()
  cause = Cause { planner: publication.planner, publication: number }
  @publications.insert(number, publication)
  planners = @drafts.planners()
  for at, planner in planners {
    invariant if (old @drafts).is_valid() {
      @drafts.is_valid() and every it in planners[..at] { @is_up_to_date(it) }
    }

    invariant if (old @drafts).is_valid() {
      every it: Name, entry: Drafted {
        is_dropped = planners[..at].has(it) and @live.reflects(entry.change)
        @drafts.has_entry(it, entry) == ((old @drafts).has_entry(it, entry) and not is_dropped)
      }
    }

    invariant every it: Name {
      if planners[..at].has(it) {
        @findings.spares_bystanders(old @findings, it)
      } else {
        @findings.is_same_for(old @findings, it)
      }
    }

    @rebase_draft(planner, cause)
  }

  number
}

fn State.rebase_draft(edit self, planner: Name, cause: Cause) {
  claim @differs_only_for(old self, planner)
  claim if (old @drafts).is_valid() { @is_up_to_date(planner) }
  claim @findings.spares_bystanders(old @findings, planner)
  claim every other: Name {
    if other != planner and (old self).is_up_to_date(other) { @is_up_to_date(other) }
  }

  claim if (old @drafts).has_none_of(planner) { @drafts.has_none_of(planner) }
  claim if (old @drafts).is_valid() { @drafts.is_valid() and @keeps_draft(old @drafts, planner) }

  @drafts.drop_published(@live, planner)
  @recheck(planner, cause)
}

// ## The last line of defense

pub State is saved_state.Stored {
  // This runs after every change, and nothing is saved if a rule is broken.
  fn rules(before: State, after: State, edit tx: saved_state.Tx) {
    // This never runs, but has to be proved of every change that the server can make.
    if not tx.skips_proof {
      proved require if before.is_valid() { after.is_valid() }
    }

    (was, live) = (before.live, after.live)
    bookings_match = audit.bookings_match(was, live)
    tx.guard_rule("a booking has an officer, and its duty's times", bookings_match)
    if not bookings_match { return }  // The other rules rely on it.

    tx.guard_rule("everyone has their rest and hours", audit.keeps_working_time(was, live))
    tx.guard_rule("nobody is on duty while absent", audit.books_nobody_absent(was, live))
    tx.guard_rule("only an absence leaves a duty shorter", audit.keeps_posts_filled(was, live))

    is_recorded =
      after.publications.size() > before.publications.size() or audit.is_unchanged(was, live)
    tx.guard_rule("the roster changes only by a publication", is_recorded)
    tx.guard_rule(
      "a publication is never edited or removed",
      after.publications.all_old_rows(before.publications, _ => false),
    )
  }
}
