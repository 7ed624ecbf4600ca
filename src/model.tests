// Plays random planners against a slow model, which is written from the rules alone and keeps its
// own roster and drafts. After every step it checks the whole roster, hour by hour, and tries every
// way to fill each duty's posts.
import random
import server/saved_state
import ./access
import ./calendar { hour, Span }
import ./commands
import ./examples { assign, at_hour, cancel, unassign }
import ./findings { Cause }
import ./names { Name }
import ./protocol { Command }
import ./roster { Action, Change, Duty }
import ./staffing { Need, Officer, Post, Skill }
import ./state { State }
import ./working_time { Limits }

const planners: List<Name> = ["ann", "bob", "cat"]
const officers: List<Name> = ["pc1", "pc2", "pc3"]
const duties: List<Name> = ["a", "b", "c", "d", "e", "f"]
const needs: List<Need> = [:anyone, :skill("driver"), :skill("medic"), :officer("pc1")]
const last_hour = 264
const now = Moment.epoch()

// ## The model

data Board {
  limits: Map<Int, Limits> = Map(),
  officers: Map<Name, Officer> = Map(),
  duties: Map<Name, Duty> = Map(),
  crews: Set<(Name, Name)> = Set(),
}

// What a planner wants a duty to be, and what it was when they first changed it.
data Wish { wanted: Duty?, basis: Duty? }

data Draft {
  duties: Map<Name, Wish> = Map(),
  crews: Map<(Name, Name), Bool> = Map(),  // whether the officer is to be on the duty
}

data Model { live: Board = Board {}, drafts: Map<Name, Draft> = Map(), publications: Int = 0 }

fn Board.with_draft(self, draft: Draft) -> Board {
  var after = copy self
  for name, wish in draft.duties {
    if wish.wanted is some(duty) {
      after.duties[name] = duty
    } else {
      after.duties.retain((duty, _) => duty != name)
      after.crews.retain(((duty, _)) => duty != name)
    }
  }

  for pair, is_on in draft.crews {
    if is_on { after.crews.add(pair) } else { after.crews.swap_remove(pair) }
  }

  after
}

fn Draft.works_on(self, live: Board) -> Bool {
  @duties.all((name, wish) => wish.basis == live.duties.get(name))
    and live.with_draft(self).is_legal()
}

// Returns false if the change names something that the planner can't see.
fn Draft.add(edit self, live: Board, change: Change) -> Bool {
  name = change.duty
  is_there = live.with_draft(self).duties.has(name)
  basis = if @duties.get(name) is some(earlier) { earlier.basis } else { live.duties.get(name) }
  match change.action {
    :set(duty) => @duties[name] = Wish { wanted: duty, basis }
    :cancel => {
      if not is_there { return false }
      @duties[name] = Wish { wanted: none, basis }
      @crews.retain(((duty, _), _) => duty != name)
    }
    :assign(officer) => {
      if not is_there or not live.officers.has(officer) { return false }
      @crews[(name, officer)] = true
    }
    :unassign(officer) => {
      if not live.crews.has((name, officer)) and not @crews.has((name, officer)) { return false }
      @crews[(name, officer)] = false
    }
  }

  @keep_differences(live)
  true
}

fn Draft.keep_differences(edit self, live: Board) {
  @duties.retain((name, wish) => wish.wanted != live.duties.get(name))
  @crews.retain((pair, is_on) => is_on != live.crews.has(pair))
}

// Lists the changes by duty, with a duty's own first.
fn Draft.changes(self) -> List<Change> {
  var listed = List<Change>()
  for name in duties {
    if @duties.get(name) is some(wish) {
      action: Action = if wish.wanted is some(duty) { :set(duty) } else { :cancel }
      listed.push(Change { duty: name, action })
    }

    for officer in officers {
      is_on = @crews.get((name, officer)) else continue
      listed.push(if is_on { assign(name, officer) } else { unassign(name, officer) })
    }
  }

  listed
}

// Returns the model after the command, or none if the command has to be refused.
fn Model.after(self, planner: Name, command: Command) -> Model? {
  var next = copy self, draft = copy @drafts[planner]
  match command {
    :add(changes) => for change in changes {
      if not draft.add(@live, change) { return none }
    }
    :drop(duty, none) => _ = try draft.duties.swap_remove(duty)
    :drop(duty, some(officer)) => _ = try draft.crews.swap_remove((duty, officer))
    :discard => draft = Draft {}
    :publish => {
      if draft == Draft {} or not draft.works_on(@live) { return none }
      next.live = @live.with_draft(draft)
      draft = Draft {}
    }
    :set_officer(name, officer) => next.live.officers[name] = officer
    :set_limits(from, limits) => next.live.limits[from] = limits
  }

  next.drafts[planner] = draft
  if command is :add(_) | :drop(_, _) | :discard { return next }
  if not next.live.is_legal() { return none }

  next.publications += 1
  for name in planners { next.drafts[name].keep_differences(next.live) }
  next
}

fn Board.is_legal(self) -> Bool {
  @crews.all(((duty, _)) => @duties.has(duty))
    and officers.all(officer => @works_legally(officer))
    and @duties.all((name, duty) => {
      seats = duty.posts.flat_map(post => List.filled(post.count, post.need))
      @can_seat(seats, officers.filter(officer => @crews.has((name, officer))), duty.span.end)
    })
}

fn Board.works_legally(self, officer: Name) -> Bool {
  spans =
    @duties.filter_map((name, duty) => if @crews.has((name, officer)) { duty.span } else { none })
  on_at = List.filled_by(last_hour, at => spans.count(span => span.start <= at_hour(at) < span.end))
  on_at.all(count => count <= 1) and spans.all(span => {
    in_force = @limits.keys().filter(from => from <= span.start).max()
    limits = @limits.get(in_force else 0)
      else Limits { min_rest: 660, max_shift: 720, max_week: 3600 }
    start = (span.start - at_hour(0)) / hour
    end = (span.end - at_hour(0)) / hour
    (end - start) * hour <= limits.max_shift
      and on_at[max(start - limits.min_rest / hour, 0)..start].sum() == 0
      and on_at[max(end - 168, 0)..end].sum() * hour <= limits.max_week
  })
}

fn Board.can_seat(self, seats: [Need], free: [Name], end: Int) -> Bool {
  need = seats.first() else return true
  free.any(officer => {
    fits = match need {
      :anyone => true
      :officer(name) => name == officer
      :skill(name) =>
        @officers[officer].skills.any(it => it.name == name and (it.until else end) >= end)
    }

    fits and @can_seat(seats[1..], free.filter(other => other != officer), end)
  })
}

// ## Random steps

fn pick<T: Copy>(edit rng: random.Rng, items: [T]) -> T { items[rng.below(items.size)] }

// Times are on a coarse grid, so that they often tie.
fn random_hour(edit rng: random.Rng) -> Int {
  pick(edit rng, [0, 24, 48, 168, 192]) + 4 * rng.below(6)
}

fn random_change(edit rng: random.Rng) -> Change {
  duty = pick(edit rng, duties)
  match rng.below(12) {
    0 => cancel(duty)
    1..=3 => {
      from = random_hour(edit rng)
      span = Span { start: at_hour(from), end: at_hour(from + pick(edit rng, [4, 8, 8, 12, 16])) }
      posts = needs.filter(_ => rng.below(6) == 0).map(need => Post { need, count: 1 })
      Change { duty, action: :set(Duty { span, posts }) }
    }
    4..=5 => unassign(duty, pick(edit rng, officers))
    else => assign(duty, pick(edit rng, officers))
  }
}

fn random_officer(edit rng: random.Rng) -> Officer {
  var skills = List<Skill>()
  if rng.below(4) > 0 { skills.push(Skill { name: "driver" }) }
  if rng.below(4) > 0 {
    skills.push(Skill { name: "medic", until: at_hour(random_hour(edit rng)) })
  }

  Officer { skills }
}

fn random_limits(edit rng: random.Rng) -> Limits {
  Limits {
    min_rest: pick(edit rng, [0, 8, 12, 24]) * hour,
    max_shift: pick(edit rng, [8, 12, 16]) * hour,
    max_week: pick(edit rng, [16, 20, 24]) * hour,
  }
}

// A line of several assignments sometimes ends with an officer who doesn't exist.
fn random_line(edit rng: random.Rng) -> List<Change> {
  first = random_change(edit rng)
  if first.action is not :assign(_) or rng.below(4) > 0 { return [first] }
  [first, assign(first.duty, pick<Name>(edit rng, ["pc1", "pc2", "pc9"]))]
}

fn random_command(edit rng: random.Rng) -> Command {
  match rng.below(26) {
    0 => :set_officer(pick(edit rng, officers), random_officer(edit rng))
    1 => :set_limits(at_hour(random_hour(edit rng)), random_limits(edit rng))
    2..=3 => :discard
    4 => :drop(pick(edit rng, duties), none)
    5 => :drop(pick(edit rng, duties), pick(edit rng, officers))
    6..=10 => :publish
    else => :add(random_line(edit rng))
  }
}

// Runs the command as the store would, and returns whether it was kept. The check on every save has
// to let through all that a command accepts.
fn attempt(edit state: State, planner: Name, command: Command) -> Bool {
  var after = copy state, tx = saved_state.fake_tx("", now)
  _ = commands.run(edit after, access.supervisor(planner), now, command) catch _ { return false }
  saved_state.run_rules(state, after, edit tx)
  expect tx.broken_rule is none
  state = after
  true
}

// The server has to accept exactly what the model does.
fn take_step(edit state: State, edit model: Model, planner: Name, command: Command) {
  next = model.after(planner, command)
  expect attempt(edit state, planner, command) == (next is not none)
  if next is some(accepted) { model = accepted }
}

// ## What has to hold after each step

fn expect_same_roster(state: State, live: Board) {
  expect state.live.officers.all().to_map() == live.officers
  expect Map.of(state.live.limits.all().to_list(), row => (Int(row.0), row.1)) == live.limits
  for duty in duties {
    expect state.live.duty(duty) == live.duties.get(duty)
    expect state.live.crew_names(duty)
      == officers.filter(officer => live.crews.has((duty, officer)))
  }
}

fn expect_true_findings(state: State, model: Model, planner: Name) {
  draft = model.drafts[planner]
  found = state.findings.of(planner)
  expect found.is_empty() == draft.works_on(model.live)

  labels = draft.changes().map(change => change.label())
  for _, finding in found {
    expect not finding.problem.changes.is_empty()
    expect finding.problem.changes.all(label => labels.has(label))
  }
}

// `actor` took the step from `before` to `state`.
fn expect_fair_blame(before: State, state: State, actor: Name, planner: Name) {
  if state.publications.size() == before.publications.size() {
    if planner == actor { return }
    expect state.drafts.entries_of(planner) == before.drafts.entries_of(planner)
    expect state.findings.of(planner) == before.findings.of(planner)
  } else if before.findings.of(planner).is_empty() {
    cause = Cause { planner: actor, publication: state.publications.size() }
    expect state.findings.of(planner).all((_, finding) => finding.causes == [cause])
  }
}

// Returns the kinds of problem that a publication caused along the way.
fn play(seed: u32, steps: Int) -> Set<Text> {
  var rng = random.new(seed), state = State(), model = Model {}, kinds = Set<Text>()
  for planner in planners { model.drafts[planner] = Draft {} }
  for name in officers {
    take_step(edit state, edit model, "ann", :set_officer(name, random_officer(edit rng)))
  }

  for _ in 0..steps {
    actor = pick(edit rng, planners)
    before = copy state
    take_step(edit state, edit model, actor, random_command(edit rng))
    expect_same_roster(state, model.live)
    expect state.publications.size() == model.publications
    for planner in planners {
      expect state.drafts.changes_of(planner) == model.drafts[planner].changes()
      expect_true_findings(state, model, planner)
      expect_fair_blame(before, state, actor, planner)
      for id, finding in state.findings.of(planner) {
        if not finding.causes.is_empty() { kinds.add(id.cut('/').0) }
      }
    }
  }

  kinds
}

test "the server agrees with the model, and meets every kind of problem" {
  set_time_limit(120s)
  var kinds = Set<Text>()
  for seed in 0..40 { kinds.add_all(play(u32(seed), 500)) }
  expect kinds.keys().sorted() == ["clash", "edited", "gone", "hours", "length", "posts"]
}
