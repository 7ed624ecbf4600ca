// Plays random planners against a slow model, which is written from the rules alone and keeps its
// own roster and drafts. After every step it checks the whole roster, hour by hour, and tries every
// way to fill each duty's posts.
import random
import zone { Zone }
import server/saved_state
import ./access
import ./calendar { hour, Span }
import ./commands
import ./examples { assign, at_hour, cancel, unassign }
import ./findings { Cause, Finding }
import ./names { Name }
import ./news { News }
import ./problems { Problem }
import ./protocol { Command }
import ./queries
import ./roster { Action, Change, Duty }
import ./staffing { Need, Officer, Post, Skill }
import ./state { State }
import ./working_time { Limits }

const planners: List<Name> = ["ann", "bob", "cat", "dan"]
const officers: List<Name> = ["pc1", "pc2", "pc3"]
const duties: List<Name> = ["a", "b", "c", "d", "e", "f"]
const needs: List<Need> = [:anyone, :skill("driver"), :skill("medic"), :officer("pc1")]
const last_hour = 264
const now = Moment.epoch()

// ## The model

data Board {
  limits: Map<Int, Limits> = Map(),
  officers: Map<Name, Officer> = Map(),
  duties: Map<Name, Duty> = Map(),
  crews: Set<(Name, Name)> = Set(),
}

// What a planner wants a duty to be, and what it was when they first changed it.
data Wish { wanted: Duty?, basis: Duty? }

data Draft {
  duties: Map<Name, Wish> = Map(),
  crews: Map<(Name, Name), Bool> = Map(),  // whether the officer is to be on the duty
}

// A problem of a draft. `excess` is how many minutes or officers it would take to put it right.
data Trouble {
  change: Text? = none,  // This is none for posts, where several changes may share the problem.
  excess: Int = 0,
  live_duty: Duty? = none,
  causes: List<Cause> = [],
}

data Model {
  live: Board = Board {},
  drafts: Map<Name, Draft> = Map(),
  troubles: Map<Name, Map<Text, Trouble>> = Map(),  // by planner and then id
  publications: Int = 0,
}

fn Board.with_draft(self, draft: Draft) -> Board {
  var after = copy self
  for name, wish in draft.duties {
    if wish.wanted is some(duty) {
      after.duties[name] = duty
    } else {
      after.duties.retain((duty, _) => duty != name)
      after.crews.retain(((duty, _)) => duty != name)
    }
  }

  for pair, is_on in draft.crews {
    if is_on { after.crews.add(pair) } else { after.crews.swap_remove(pair) }
  }

  after
}

fn Draft.works_on(self, live: Board) -> Bool {
  @duties.all((name, wish) => wish.basis == live.duties.get(name))
    and live.with_draft(self).is_legal()
}

// Returns false if the change names something that the planner can't see.
fn Draft.add(edit self, live: Board, change: Change) -> Bool {
  name = change.duty
  is_there = live.with_draft(self).duties.has(name)
  basis = if @duties.get(name) is some(earlier) { earlier.basis } else { live.duties.get(name) }
  match change.action {
    :set(duty) => @duties[name] = Wish { wanted: duty, basis }
    :cancel => {
      if not is_there { return false }
      @duties[name] = Wish { wanted: none, basis }
      @crews.retain(((duty, _), _) => duty != name)
    }
    :assign(officer) => {
      if not is_there or not live.officers.has(officer) { return false }
      @crews[(name, officer)] = true
    }
    :unassign(officer) => {
      if not live.crews.has((name, officer)) and not @crews.has((name, officer)) { return false }
      @crews[(name, officer)] = false
    }
  }

  @keep_differences(live)
  true
}

fn Draft.keep_differences(edit self, live: Board) {
  @duties.retain((name, wish) => wish.wanted != live.duties.get(name))
  @crews.retain((pair, is_on) => is_on != live.crews.has(pair))
}

// Lists the changes by duty, with a duty's own first.
fn Draft.changes(self) -> List<Change> {
  var listed = List<Change>()
  for name in duties {
    if @duties.get(name) is some(wish) {
      action: Action = if wish.wanted is some(duty) { :set(duty) } else { :cancel }
      listed.push(Change { duty: name, action })
    }

    for officer in officers {
      is_on = @crews.get((name, officer)) else continue
      listed.push(if is_on { assign(name, officer) } else { unassign(name, officer) })
    }
  }

  listed
}

// Returns the model after the command, or none if the command has to be refused.
fn Model.after(self, planner: Name, command: Command) -> Model? {
  var next = copy self, draft = copy @drafts[planner]
  match command {
    :add(changes) => for change in changes {
      if not draft.add(@live, change) { return none }
    }
    :drop(duty, none) => _ = try draft.duties.swap_remove(duty)
    :drop(duty, some(officer)) => _ = try draft.crews.swap_remove((duty, officer))
    :discard => draft = Draft {}
    :publish => {
      if draft == Draft {} or not draft.works_on(@live) { return none }
      next.live = @live.with_draft(draft)
      draft = Draft {}
    }
    :set_officer(name, officer) => next.live.officers[name] = officer
    :set_limits(from, limits) => next.live.limits[from] = limits
  }

  next.drafts[planner] = draft
  if command is :add(_) | :drop(_, _) | :discard {
    next.recheck(planner, none)
    return next
  }

  if not next.live.is_legal() { return none }

  next.publications += 1
  for name in planners {
    next.drafts[name].keep_differences(next.live)
    next.recheck(name, Cause { planner, publication: next.publications })
  }

  next
}

// ## The force's rules

fn Board.is_legal(self) -> Bool {
  @crews.all(((duty, _)) => @duties.has(duty))
    and officers.all(officer => @works_legally(officer))
    and @duties.all((name, _) => @vacancies(name) == 0)
}

fn Board.limits_at(self, minute: Int) -> Limits {
  in_force = @limits.keys().filter(from => from <= minute).max()
  @limits.get(in_force else 0) else Limits { min_rest: 660, max_shift: 720, max_week: 3600 }
}

fn Board.spans_of(self, officer: Name) -> List<Span> {
  @duties.filter_map((name, duty) => if @crews.has((name, officer)) { duty.span } else { none })
}

fn Board.works_legally(self, officer: Name) -> Bool {
  spans = @spans_of(officer)
  on_at = List.filled_by(last_hour, at => spans.count(span => span.start <= at_hour(at) < span.end))
  on_at.all(count => count <= 1) and spans.all(span => {
    limits = @limits_at(span.start)
    start = (span.start - at_hour(0)) / hour
    end = (span.end - at_hour(0)) / hour
    (end - start) * hour <= limits.max_shift
      and on_at[max(start - limits.min_rest / hour, 0)..start].sum() == 0
      and on_at[max(end - 168, 0)..end].sum() * hour <= limits.max_week
  })
}

fn Board.crew(self, duty: Name) -> List<Name> { officers.filter(it => @crews.has((duty, it))) }

fn Board.vacancies(self, duty: Name) -> Int {
  @duties[duty].posts.sum(post => post.count) - @most_seated(duty, @crew(duty))
}

fn Board.most_seated(self, name: Name, crew: [Name]) -> Int {
  duty = @duties[name]
  @seat(duty.posts.flat_map(post => List.filled(post.count, post.need)), crew, duty.span.end)
}

fn Board.seat(self, seats: [Need], free: [Name], end: Int) -> Int {
  need = seats.first() else return 0
  var best = @seat(seats[1..], free, end)
  for officer in free {
    fits = match need {
      :anyone => true
      :officer(name) => name == officer
      :skill(name) =>
        @officers[officer].skills.any(it => it.name == name and (it.until else end) >= end)
    }

    if fits {
      best = max(best, 1 + @seat(seats[1..], free.filter(it => it != officer), end))
    }
  }

  best
}

// ## Which changes are broken, and who broke them

fn overlap(span: Span, from: Int, to: Int) -> Int {
  max(min(span.end, to) - max(span.start, from), 0)
}

// Returns how far the shift is over each limit, by the id that the problem would have.
fn Board.excesses(self, duty: Name, officer: Name) -> Map<Text, Int> {
  span = @duties[duty].span
  var found = Map<Text, Int>()
  found["length/{duty}/{officer}"] = span.end - span.start - @limits_at(span.start).max_shift

  for name, other in @duties {
    if name == duty or not @crews.has((name, officer)) { continue }
    later_start = max(span.start, other.span.start)
    found["clash/{duty}/{officer}/{name}"] =
      min(span.end, other.span.end) + @limits_at(later_start).min_rest - later_start
  }

  spans = @spans_of(officer)
  weeks = spans.filter(last => overlap(span, last.end - 168 * hour, last.end) > 0).map(last => {
    spans.sum(it => overlap(it, last.end - 168 * hour, last.end)) - @limits_at(last.start).max_week
  })

  found["hours/{duty}/{officer}"] = weeks.max() else panic("a shift is in its own week")
  found
}

fn Draft.troubles(self, live: Board) -> Map<Text, Trouble> {
  view = live.with_draft(self)
  var found = Map<Text, Trouble>()
  for name, wish in @duties {
    live_duty = live.duties.get(name)
    change = if wish.wanted is none { "CANCEL {name}" } else { "DUTY {name}" }
    if wish.basis != live_duty { found["edited/{name}"] = Trouble { change, live_duty } }
  }

  for name, _ in view.duties {
    excess = view.vacancies(name)
    if excess > 0 { found["posts/{name}"] = Trouble { excess } }
  }

  for (duty, officer) in view.crews {
    is_new = not live.crews.has((duty, officer))
    change = if is_new { "ASSIGN {duty} {officer}" } else { "DUTY {duty}" }
    if not view.duties.has(duty) {
      found["gone/{duty}/{officer}"] = Trouble { change }
    } else if is_new or view.duties[duty].span != live.duties[duty].span {
      for id, excess in view.excesses(duty, officer) {
        if excess > 0 { found[id] = Trouble { change, excess } }
      }
    }
  }

  found
}

fn Model.recheck(edit self, planner: Name, cause: Cause?) {
  var found = @drafts[planner].troubles(@live)
  for id in found.keys() {
    edit trouble = found[id]
    var is_harmed = true
    if @troubles[planner].get(id) is some(was) {
      trouble.causes = was.causes
      is_harmed = trouble.excess > was.excess or trouble.live_duty != was.live_duty
    }

    if is_harmed and cause is some(latest) {
      trouble.causes.retain(it => it.planner != latest.planner)
      trouble.causes.push(latest)
    }
  }

  @troubles[planner] = found
}

// ## Random steps

fn pick<T: Copy>(edit rng: random.Rng, items: [T]) -> T { items[rng.below(items.size)] }

// Times are on a coarse grid, so that they often tie.
fn random_hour(edit rng: random.Rng) -> Int {
  pick(edit rng, [0, 24, 48, 168, 192]) + 4 * rng.below(6)
}

fn random_change(edit rng: random.Rng) -> Change {
  duty = pick(edit rng, duties)
  match rng.below(12) {
    0 => cancel(duty)
    1..=3 => {
      from = random_hour(edit rng)
      span = Span { start: at_hour(from), end: at_hour(from + pick(edit rng, [4, 8, 8, 12, 16])) }
      posts = needs.filter(_ => rng.below(6) == 0).map(need => Post { need, count: 1 })
      Change { duty, action: :set(Duty { span, posts }) }
    }
    4..=5 => unassign(duty, pick(edit rng, officers))
    else => assign(duty, pick(edit rng, officers))
  }
}

fn random_officer(edit rng: random.Rng) -> Officer {
  var skills = List<Skill>()
  if rng.below(4) > 0 { skills.push(Skill { name: "driver" }) }
  if rng.below(4) > 0 {
    skills.push(Skill { name: "medic", until: at_hour(random_hour(edit rng)) })
  }

  Officer { skills }
}

fn random_limits(edit rng: random.Rng) -> Limits {
  Limits {
    min_rest: pick(edit rng, [0, 8, 12, 24]) * hour,
    max_shift: pick(edit rng, [8, 12, 16]) * hour,
    max_week: pick(edit rng, [16, 20, 24]) * hour,
  }
}

// A line of several assignments sometimes ends with an officer who doesn't exist.
fn random_line(edit rng: random.Rng) -> List<Change> {
  first = random_change(edit rng)
  if first.action is not :assign(_) or rng.below(4) > 0 { return [first] }
  [first, assign(first.duty, pick<Name>(edit rng, ["pc1", "pc2", "pc9"]))]
}

fn random_command(edit rng: random.Rng) -> Command {
  match rng.below(32) {
    0..=1 => :set_officer(pick(edit rng, officers), random_officer(edit rng))
    2..=5 => :set_limits(at_hour(random_hour(edit rng)), random_limits(edit rng))
    6 => :discard
    7..=8 => :drop(pick(edit rng, duties), none)
    9..=10 => :drop(pick(edit rng, duties), pick(edit rng, officers))
    11..=14 => :publish
    else => :add(random_line(edit rng))
  }
}

// Cat and Dan mostly publish one line at a time, so that the others' drafts are often broken, and
// then made worse.
fn random_turn(edit rng: random.Rng, planner: Name) -> List<Command> {
  if planner is "ann" | "bob" or rng.below(4) == 0 { return [random_command(edit rng)] }
  [:discard, :add(random_line(edit rng)), :publish]
}

// Runs the command as the store would, and returns whether it was kept. The check on every save has
// to let through all that a command accepts.
fn attempt(edit state: State, planner: Name, command: Command) -> Bool {
  var after = copy state, tx = saved_state.fake_tx("", now)
  _ = commands.run(edit after, access.supervisor(planner), now, command) catch _ { return false }
  saved_state.run_rules(state, after, edit tx)
  expect tx.broken_rule is none
  state = after
  true
}

// The server has to accept exactly what the model does.
fn take_step(edit state: State, edit model: Model, planner: Name, command: Command) {
  next = model.after(planner, command)
  expect attempt(edit state, planner, command) == (next is not none)
  if next is some(accepted) { model = accepted }
}

// ## What has to hold after each step

fn expect_same_roster(state: State, live: Board) {
  expect state.live.officers.all().to_map() == live.officers
  expect Map.of(state.live.limits.all().to_list(), row => (Int(row.0), row.1)) == live.limits
  for duty in duties {
    expect state.live.duty(duty) == live.duties.get(duty)
    expect state.live.crew_names(duty)
      == officers.filter(officer => live.crews.has((duty, officer)))
  }
}

fn trouble_of(finding: Finding) -> Trouble {
  named = Trouble { change: finding.problem.changes.join(", "), causes: finding.causes }
  match finding.problem.fault {
    :shift(_, :clash(_, gap, needed)) => Trouble { ..named, excess: needed - gap }
    :shift(_, :too_long(minutes, limit)) => Trouble { ..named, excess: minutes - limit }
    :shift(_, :over_hours(minutes, limit)) => Trouble { ..named, excess: minutes - limit }
    :unfilled(posts) => Trouble { ..named, change: none, excess: posts.sum(post => post.count) }
    :no_duty(_) => named
    :overtaken(live_duty) => Trouble { ..named, live_duty }
  }
}

fn expect_true_findings(state: State, model: Model, planner: Name) {
  draft = model.drafts[planner]
  found = state.findings.of(planner)
  expect found.is_empty() == draft.works_on(model.live)
  expect Map.of_pairs(found.map((id, it) => (id, trouble_of(it)))) == model.troubles[planner]

  for _, finding in found {
    if finding.problem.fault is :unfilled(_) {
      expect_fair_vacancy(model.live.with_draft(draft), draft, finding.problem)
    }
  }
}

// A vacancy lists each of the draft's changes to its duty, except the assignments that fill a post.
// There may be several ways to fill as many, and any will do.
fn expect_fair_vacancy(view: Board, draft: Draft, problem: Problem) {
  changes = draft.changes().filter(change => change.duty == problem.duty)
  listed = changes.filter(change => problem.changes.has(change.label()))
  expect not listed.is_empty() and listed.size == problem.changes.size

  crew = view.crew(problem.duty)
  useful = crew.filter(officer => not listed.has(assign(problem.duty, officer)))
  expect view.most_seated(problem.duty, useful) == view.most_seated(problem.duty, crew)

  seated = useful.filter(officer => changes.has(assign(problem.duty, officer)))
  expect view.most_seated(problem.duty, seated) == seated.size
  expect listed.size + seated.size == changes.size
}

// A planner's screen, which goes by the notices alone.
data Screen { news: News, broken: Map<Text, Text> = Map(), last_publication: Int = 0 }

fn expect_told(edit screen: Screen, state: State, planner: Name) {
  local = Zone.new_utc()
  was_behind = screen.news.is_behind(state)  // This is what wakes a connection.
  notices = screen.news.catch_up(state, local).lines().map(line => "{line}")
  expect was_behind == not notices.is_empty()

  for line in notices {
    match line.words().list()[..] {
      ["*", "BROKEN", id, ..] => screen.broken[id] = line.trim_prefix("* ")
      ["*", "CLEARED", id] => expect screen.broken.swap_remove(id) is not none
      else => {
        screen.last_publication += 1
        expect line.starts_with("* PUBLISHED {screen.last_publication} ")
      }
    }
  }

  expect screen.last_publication == state.publications.size()
  expect (screen.broken.values().sorted() + ["OK\n"]).join("\n")
    == queries.run(state, planner, local, :check)
}

// Returns the kinds of problem that a publication caused along the way, or a second made worse.
fn play(seed: u32, steps: Int) -> Set<Text> {
  var rng = random.new(seed), state = State(), model = Model {}, kinds = Set<Text>()
  var screens = Map.of(planners, planner => (planner, Screen { news: News(state, planner) }))
  for planner in planners {
    model.drafts[planner] = Draft {}
    model.troubles[planner] = Map()
  }

  for name in officers {
    take_step(edit state, edit model, "ann", :set_officer(name, random_officer(edit rng)))
  }

  for _ in 0..steps {
    actor = pick(edit rng, planners)
    for command in random_turn(edit rng, actor) {
      take_step(edit state, edit model, actor, command)
    }

    expect_same_roster(state, model.live)
    expect state.publications.size() == model.publications
    for planner in planners {
      expect state.drafts.changes_of(planner) == model.drafts[planner].changes()
      expect_true_findings(state, model, planner)
      expect_told(edit screens[planner], state, planner)
      for id, finding in state.findings.of(planner) {
        kind = id.cut('/').0
        if not finding.causes.is_empty() { kinds.add(kind) }
        if finding.causes.size > 1 { kinds.add("{kind} again") }
      }
    }
  }

  kinds
}

test "the server agrees with the model, and meets every kind of problem" {
  set_time_limit(120s)
  var kinds = Set<Text>()
  for seed in 0..40 { kinds.add_all(play(u32(seed), 500)) }
  expect kinds.swap_remove("gone")  // This can't get worse.
  expect kinds.keys().sorted()
    == ["clash", "edited", "hours", "length", "posts"].flat_map(it => ["{it}", "{it} again"])
}
