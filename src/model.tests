// Plays random planners against a slow model, which is written from the rules alone. After every
// step it checks the whole roster, hour by hour, and tries every way to fill each duty's posts.
import random
import ./calendar { hour, Span }
import ./examples { assign, at_hour, cancel, unassign }
import ./findings { Cause }
import ./names { Name }
import ./problems { Drafted }
import ./roster { Change, Duty }
import ./staffing { Need, Officer, Post, Skill }
import ./state { State }
import ./working_time { Limits }

const planners: List<Name> = ["ann", "bob", "cat"]
const officers: List<Name> = ["pc1", "pc2", "pc3"]
const duties: List<Name> = ["a", "b", "c", "d", "e", "f"]
const needs: List<Need> = [:anyone, :skill("driver"), :skill("medic"), :officer("pc1")]
const last_hour = 264
const now = Moment.epoch()

// ## The model

data Model {
  limits: Map<Int, Limits> = Map(),
  officers: Map<Name, Officer> = Map(),
  duties: Map<Name, Duty> = Map(),
  crews: Set<(Name, Name)> = Set(),
}

// Returns none if the draft doesn't work.
fn Model.with_draft(self, draft: [Drafted]) -> Model? {
  var after = copy self
  for entry in draft {
    name = entry.change.duty
    if entry.change.action is :set(_) | :cancel and @duties.get(name) != entry.basis { return none }
    match entry.change.action {
      :set(duty) => after.duties[name] = duty
      :cancel => {
        after.duties.retain((duty, _) => duty != name)
        after.crews.retain(((duty, _)) => duty != name)
      }
      :assign(officer) => _ = after.crews.add((name, officer))
      :unassign(officer) => after.crews.retain(pair => pair != (name, officer))
    }
  }

  if after.is_legal() { after } else { none }
}

fn Model.is_legal(self) -> Bool {
  @crews.all(((duty, _)) => @duties.has(duty))
    and officers.all(officer => @works_legally(officer))
    and @duties.all((name, duty) => {
      seats = duty.posts.flat_map(post => List.filled(post.count, post.need))
      @can_seat(seats, officers.filter(officer => @crews.has((name, officer))), duty.span.end)
    })
}

fn Model.works_legally(self, officer: Name) -> Bool {
  spans =
    @duties.filter_map((name, duty) => if @crews.has((name, officer)) { duty.span } else { none })
  on_at = List.filled_by(last_hour, at => spans.count(span => span.start <= at_hour(at) < span.end))
  on_at.all(count => count <= 1) and spans.all(span => {
    in_force = @limits.keys().filter(from => from <= span.start).max()
    limits = @limits.get(in_force else 0)
      else Limits { min_rest: 660, max_shift: 720, max_week: 3600 }
    start = (span.start - at_hour(0)) / hour
    end = (span.end - at_hour(0)) / hour
    (end - start) * hour <= limits.max_shift
      and on_at[max(start - limits.min_rest / hour, 0)..start].sum() == 0
      and on_at[max(end - 168, 0)..end].sum() * hour <= limits.max_week
  })
}

fn Model.can_seat(self, seats: [Need], free: [Name], end: Int) -> Bool {
  need = seats.first() else return true
  free.any(officer => {
    fits = match need {
      :anyone => true
      :officer(name) => name == officer
      :skill(name) =>
        @officers[officer].skills.any(it => it.name == name and (it.until else end) >= end)
    }

    fits and @can_seat(seats[1..], free.filter(other => other != officer), end)
  })
}

// ## Random steps

fn pick<T: Copy>(edit rng: random.Rng, items: [T]) -> T { items[rng.below(items.size)] }

// Times are on a coarse grid, so that they often tie.
fn random_hour(edit rng: random.Rng) -> Int {
  pick(edit rng, [0, 24, 48, 168, 192]) + 4 * rng.below(6)
}

fn random_change(edit rng: random.Rng) -> Change {
  duty = pick(edit rng, duties)
  match rng.below(12) {
    0 => cancel(duty)
    1..=3 => {
      from = random_hour(edit rng)
      span = Span { start: at_hour(from), end: at_hour(from + pick(edit rng, [4, 8, 8, 12, 16])) }
      posts = needs.filter(_ => rng.below(6) == 0).map(need => Post { need, count: 1 })
      Change { duty, action: :set(Duty { span, posts }) }
    }
    4..=5 => unassign(duty, pick(edit rng, officers))
    else => assign(duty, pick(edit rng, officers))
  }
}

fn random_officer(edit rng: random.Rng) -> Officer {
  var skills = List<Skill>()
  if rng.below(4) > 0 { skills.push(Skill { name: "driver" }) }
  if rng.below(4) > 0 {
    skills.push(Skill { name: "medic", until: at_hour(random_hour(edit rng)) })
  }

  Officer { skills }
}

fn random_limits(edit rng: random.Rng) -> Limits {
  Limits {
    min_rest: pick(edit rng, [0, 8, 12, 24]) * hour,
    max_shift: pick(edit rng, [8, 12, 16]) * hour,
    max_week: pick(edit rng, [16, 20, 24]) * hour,
  }
}

// Edits the State as the store would, and returns whether the edit was kept.
fn attempt<E>(edit state: State, make_edit: fn(edit State) fails E) -> Bool {
  var after = copy state
  make_edit(edit after) catch _ { return false }
  state = after
  true
}

// Has the planner do something. The server has to publish exactly what the model allows.
fn take_step(edit state: State, edit model: Model, edit rng: random.Rng, planner: Name) {
  var next = copy model
  match rng.below(24) {
    0 => {
      (name, officer) = (pick(edit rng, officers), random_officer(edit rng))
      next.officers[name] = officer
      is_published =
        attempt(edit state, it => { _ = it.publish_officer(planner, now, name, officer) })
      expect is_published == next.is_legal()
      if is_published { model = next }
    }
    1 => {
      (from, limits) = (at_hour(random_hour(edit rng)), random_limits(edit rng))
      next.limits[from] = limits
      is_published =
        attempt(edit state, it => { _ = it.publish_limits(planner, now, from, limits) })
      expect is_published == next.is_legal()
      if is_published { model = next }
    }
    2..=3 => state.discard_draft(planner)
    4..=8 => {
      draft = state.drafts.entries_of(planner)
      after = if draft.is_empty() { none } else { model.with_draft(draft) }
      expect attempt(edit state, it => { _ = it.publish_draft(planner, now) })
        == (after is not none)
      model = after else next
    }
    else => {
      change = random_change(edit rng)
      _ = attempt(edit state, it => it.add_to_draft(planner, [change]))
    }
  }
}

// ## What has to hold after each step

fn expect_same_roster(state: State, model: Model) {
  for duty in duties {
    expect state.live.duty(duty) == model.duties.get(duty)
    expect state.live.crew_names(duty)
      == officers.filter(officer => model.crews.has((duty, officer)))
  }
}

fn expect_true_findings(state: State, model: Model, planner: Name) {
  draft = state.drafts.entries_of(planner)
  found = state.findings.of(planner)
  expect found.is_empty() == (model.with_draft(draft) is not none)

  labels = draft.map(entry => entry.change.label())
  for _, finding in found {
    expect not finding.problem.changes.is_empty()
    expect finding.problem.changes.all(label => labels.has(label))
  }
}

// `actor` took the step from `before` to `state`.
fn expect_fair_blame(before: State, state: State, actor: Name, planner: Name) {
  if state.publications.size() == before.publications.size() {
    if planner == actor { return }
    expect state.drafts.entries_of(planner) == before.drafts.entries_of(planner)
    expect state.findings.of(planner) == before.findings.of(planner)
  } else if before.findings.of(planner).is_empty() {
    cause = Cause { planner: actor, publication: state.publications.size() }
    expect state.findings.of(planner).all((_, finding) => finding.causes == [cause])
  }
}

// Returns the kinds of problem that a publication caused along the way.
fn play(seed: u32, steps: Int) -> Set<Text> {
  var rng = random.new(seed), state = State(), model = Model {}, kinds = Set<Text>()
  for name in officers {
    model.officers[name] = random_officer(edit rng)
    _ = state.publish_officer("sue", now, name, model.officers[name])
  }

  for _ in 0..steps {
    actor = pick(edit rng, planners)
    before = copy state
    take_step(edit state, edit model, edit rng, actor)
    expect_same_roster(state, model)
    for planner in planners {
      expect_true_findings(state, model, planner)
      expect_fair_blame(before, state, actor, planner)
      for id, finding in state.findings.of(planner) {
        if not finding.causes.is_empty() { kinds.add(id.cut('/').0) }
      }
    }
  }

  kinds
}

test "the server agrees with the model, and meets every kind of problem" {
  set_time_limit(120s)
  var kinds = Set<Text>()
  for seed in 0..40 { kinds.add_all(play(u32(seed), 500)) }
  expect kinds.keys().sorted() == ["clash", "edited", "gone", "hours", "length", "posts"]
}
