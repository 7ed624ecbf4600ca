// Plays random planners against a slow model, which is written from the rules alone and keeps its
// own roster and drafts. After every step it checks the whole roster, and tries every way to fill
// each duty's posts.
import random
import zone { Zone }
import server/saved_state
import ./access
import ./calendar { hour, Minute, Period, Span }
import ./commands
import ./examples { assign, at_hour, cancel, unassign }
import ./findings { Cause, Finding }
import ./names { Name }
import ./news { News }
import ./problems { Problem }
import ./protocol { Command }
import ./queries
import ./rejection { Rejection }
import ./roster { Action, Change, Duty }
import ./staffing { Need, Officer, Post, Skill }
import ./state { State }
import ./working_time { Limits }

const planners: List<Name> = ["ann", "bob", "cat", "dan"]
const officers: List<Name> = ["pc1", "pc2", "pc3"]
const duties: List<Name> = ["a", "b", "c", "d", "e", "f"]
const needs: List<Need> = [:anyone, :skill("driver"), :skill("medic"), :officer("pc1")]

// ## The model

data Board {
  limits: Map<Int, Limits> = Map(),
  officers: Map<Name, Officer> = Map(),
  duties: Map<Name, Duty> = Map(),
  crews: Set<(Name, Name)> = Set(),
  reports: List<Report> = [],       // oldest first
  owed: Set<(Name, Name)> = Set(),  // the shifts that absences took, and that may yet be given back
}

// What a supervisor has said of an officer. The last word on each minute stands.
data Report { officer: Name, period: Period, is_absent: Bool }

// What a planner wants a duty to be, and what it was when they first changed it. If they want it
// gone, `told_crew` are those who were on it when they said so, and whom they know to tell.
data Wish { wanted: Duty?, basis: Duty?, told_crew: List<Name> = [] }

data Draft {
  duties: Map<Name, Wish> = Map(),
  crews: Map<(Name, Name), Bool> = Map(),  // whether the officer is to be on the duty
}

// A problem of a draft. `excess` is how many minutes or officers it would take to put it right.
data Trouble {
  change: Text? = none,  // This is none for posts, where several changes may share the problem.
  excess: Int = 0,
  live_duty: Duty? = none,
  causes: List<Cause> = [],
}

// How many officers a duty lacks for one kind of post, and who is blamed for that.
data Gap { count: Int = 0, causes: List<Cause> = [] }

// An officer, and the duty that ends seven days of theirs.
type WeekKey = (Name, Name)

// All that a planner's `hours` problems are blamed on.
data Overwork {
  weeks: Map<WeekKey, Trouble> = Map(),  // those that are over their limit
  breakers: Map<Text, Cause> = Map(),  // by id, whoever broke a shift but put no week further over
}

// What has come of a duty that an ABSENT or a PRESENT overlapped.
type Outcome = part_kept | lost_whole | put_back | left_off(kind: Text)

data Model {
  now: Moment,  // The clock stands still for a whole game.
  live: Board = Board {},
  drafts: Map<Name, Draft> = Map(),
  troubles: Map<Name, Map<Text, Trouble>> = Map(),  // by planner and then id
  overwork: Map<Name, Overwork> = Map(),
  publications: Int = 0,
  reply: List<Text> = [],  // the lines that answer the latest command
  outcomes: Set<Outcome> = Set(),
  // what each `posts` problem lacks, with its blame
  gaps: Map<(Name, Text), Map<Need, Gap>> = Map(),
}

fn Board.with_draft(self, draft: Draft) -> Board {
  var after = copy self
  for name, wish in draft.duties {
    if wish.wanted is some(duty) {
      after.duties[name] = duty
    } else {
      after.duties.retain((duty, _) => duty != name)
      after.crews.retain(((duty, _)) => duty != name)
      after.owed.retain(((duty, _)) => duty != name)
    }
  }

  for pair, is_on in draft.crews {
    if is_on { after.crews.add(pair) } else { after.crews.swap_remove(pair) }
  }

  after
}

fn Draft.works_on(self, live: Board) -> Bool {
  @duties.all((name, wish) => wish.basis == live.duties.get(name))
    and @untold(live).is_empty()
    and live.with_draft(self).is_legal()
    and live.with_draft(self).is_no_shorter_than(live)
}

// Returns the bookings that the draft would end without the planner having seen them.
fn Draft.untold(self, live: Board) -> List<(Name, Name)> {
  after = live.with_draft(self)
  live.crews.keys().filter(((duty, officer)) => {
    not after.duties.has(duty) and not @duties[duty].told_crew.has(officer)
  })
}

// Returns false if the change names something that the planner can't see.
fn Draft.add(edit self, live: Board, change: Change) -> Bool {
  name = change.duty
  is_there = live.with_draft(self).duties.has(name)
  basis = if @duties.get(name) is some(earlier) { earlier.basis } else { live.duties.get(name) }
  match change.action {
    :set(duty) => @duties[name] = Wish { wanted: duty, basis }
    :cancel => {
      if not is_there { return false }
      @duties[name] = Wish { wanted: none, basis, told_crew: live.crew(name) }
      @crews.retain(((duty, _), _) => duty != name)
    }
    :assign(officer) => {
      if not is_there or not live.officers.has(officer) { return false }
      @crews[(name, officer)] = true
    }
    :unassign(officer) => {
      if not live.crews.has((name, officer)) and not @crews.has((name, officer)) { return false }
      @crews[(name, officer)] = false
    }
  }

  @keep_differences(live)
  true
}

fn Draft.keep_differences(edit self, live: Board) {
  @duties.retain((name, wish) => wish.wanted != live.duties.get(name))
  @crews.retain((pair, is_on) => is_on != live.crews.has(pair))
}

// Lists the changes by duty, with a duty's own first.
fn Draft.changes(self) -> List<Change> {
  var listed = List<Change>()
  for name in Set.of(@duties.keys() + @crews.keys().map(pair => pair.0)).keys().sorted() {
    if @duties.get(name) is some(wish) {
      action: Action = if wish.wanted is some(duty) { :set(duty) } else { :cancel }
      listed.push(Change { duty: name, action })
    }

    for officer in officers {
      is_on = @crews.get((name, officer)) else continue
      listed.push(if is_on { assign(name, officer) } else { unassign(name, officer) })
    }
  }

  listed
}

// Returns the model after the command, or none if the command has to be refused.
fn Model.after(self, planner: Name, command: Command) -> Model? {
  var next = Model { ..self, reply: [] }, draft = copy @drafts[planner]
  match command {
    :add(changes) => for change in changes {
      if not draft.add(@live, change) { return none }
    }
    :drop(duty, none) => _ = try draft.duties.swap_remove(duty)
    :drop(duty, some(officer)) => _ = try draft.crews.swap_remove((duty, officer))
    :discard => draft = Draft {}
    :publish => {
      if draft == Draft {} or not draft.works_on(@live) { return none }
      next.live = @live.with_draft(draft)
      draft = Draft {}
    }
    :set_officer(name, officer) => next.live.officers[name] = officer
    :set_limits(from, limits) => next.live.limits[from] = limits
    :absent(officer, period) => next.go_absent(officer, period)
    :present(officer, period) => {
      if @live.minutes_absent(officer, period.start, period.end) == 0 { return none }
      next.come_back(officer, period)
    }
  }

  next.live.owed = next.live.owed.difference(next.live.crews)
  next.drafts[planner] = draft
  if command is :add(_) | :drop(_, _) | :discard {
    next.recheck(planner, none)
    next.reply.push("OK")
    return next
  }

  if command is not :absent(_, _)
      and not (next.live.is_legal() and next.live.is_no_shorter_than(@live)) {
    return none
  }

  expect next.live.is_legal()

  next.publications += 1
  next.reply.push("OK {next.publications}")
  for name in planners {
    next.drafts[name].keep_differences(next.live)
    next.recheck(name, Cause { planner, publication: next.publications })
  }

  next
}

// The officer comes off each duty that they'd miss any of, but keeps what they've worked of one.
fn Model.go_absent(edit self, officer: Name, period: Period) {
  @live.reports.push(Report { officer, period, is_absent: true })
  lost = @live.crews.filter(((duty, it)) => @live.missed(duty, it) > 0)
  @live.crews = @live.crews.difference(lost)
  @live.owed.add_all(lost)

  missed = @live.by_start().filter(duty => lost.has((duty, officer)))
  @reply = missed.map(duty => "UNASSIGN {duty} {officer}")
  for duty in missed {
    start = @live.duties[duty].span.start
    if start >= period.start { continue }
    has_started = Moment.from_seconds(start * 60) <= @now
    @outcomes.add(if has_started { :part_kept } else { :lost_whole })
    if has_started {
      @reply.append(@live.credit(officer, Span { start, end: period.start }, @publications + 1))
    }
  }
}

// The force's rules come first, and then the earlier duty.
fn Model.come_back(edit self, officer: Name, period: Period) {
  @live.reports.push(Report { officer, period, is_absent: false })
  var skipped = List<Text>()
  for duty in @live.by_start().filter(duty => @live.owed.has((duty, officer))) {
    if minutes_within([@live.duties[duty].span], period.start, period.end) == 0 { continue }
    @live.crews.add((duty, officer))
    if @live.is_legal() {
      @reply.push("ASSIGN {duty} {officer}")
      @outcomes.add(:put_back)
      continue
    }

    excesses = @live.excesses(duty, officer)
    kinds = ["absent", "clash", "length", "hours"].filter(kind => {
      excesses.any((id, excess) => excess > 0 and id.starts_with(kind))
    })

    skipped.push("SKIPPED {duty} {officer} {kinds[0]}")
    @outcomes.add(:left_off(kinds[0]))
    @live.crews.swap_remove((duty, officer))
  }

  @reply.append(skipped)
}

// Adds a duty for a part worked, and returns the lines that say so.
fn Board.credit(edit self, officer: Name, span: Span, number: Int) -> List<Text> {
  name: Name = "worked.{number}"
  if @duties.has(name) { return @credit(officer, span, number + 1) }
  @duties[name] = Duty { span, posts: [] }
  @crews.add((name, officer))
  times = [span.start, span.end].map(it => zone.format("%FT%H:%M", Moment.from_seconds(it * 60)))
  ["DUTY {name} {times.join(" ")}", "ASSIGN {name} {officer}"]
}

fn Board.names(self) -> List<Name> { @duties.keys().sorted() }

fn Board.by_start(self) -> List<Name> { @names().sorted_by(duty => @duties[duty].span.start) }

// ## The force's rules

fn Board.is_legal(self) -> Bool {
  @crews.all(((duty, _)) => @duties.has(duty))
    and officers.all(officer => @works_legally(officer))
    and @crews.all(((duty, officer)) => @missed(duty, officer) == 0)
}

fn Board.is_no_shorter_than(self, live: Board) -> Bool {
  @duties.all((name, _) => not @is_too_short(name, live))
}

fn Board.is_too_short(self, duty: Name, live: Board) -> Bool {
  for officer in live.crew(duty) {
    is_named = @duties[duty].posts.any(post => post.need == :officer(officer))
    if is_named and not @crews.has((duty, officer)) { return true }
  }

  @vacancies(duty) > if live.duties.get(duty) == @duties[duty] { live.vacancies(duty) } else { 0 }
}

fn Board.missed(self, duty: Name, officer: Name) -> Int {
  @minutes_absent(officer, @duties[duty].span.start, @duties[duty].span.end)
}

fn Board.minutes_absent(self, officer: Name, from: Int, to: Int) -> Int {
  for at, it in reverse @reports {
    if it.officer != officer or it.period.end <= from or to <= it.period.start { continue }
    (start, end) = (max(it.period.start, from), min(it.period.end, to))
    earlier = Board { reports: @reports[..at] }
    return (if it.is_absent { end - start } else { 0 })
      + (if from < start { earlier.minutes_absent(officer, from, start) } else { 0 })
      + (if end < to { earlier.minutes_absent(officer, end, to) } else { 0 })
  }

  0
}

fn Board.limits_at(self, minute: Int) -> Limits {
  in_force = @limits.keys().filter(from => from <= minute).max()
  @limits.get(in_force else 0) else Limits { min_rest: 660, max_shift: 720, max_week: 3600 }
}

fn Board.spans_of(self, officer: Name) -> List<Span> {
  @duties.filter_map((name, duty) => if @crews.has((name, officer)) { duty.span } else { none })
}

fn Board.works_legally(self, officer: Name) -> Bool {
  spans = @spans_of(officer)
  spans.all(span => {
    limits = @limits_at(span.start)
    length = span.end - span.start
    length <= limits.max_shift
      and minutes_within(spans, span.start - limits.min_rest, span.end) == length
      and minutes_within(spans, span.end - 168 * hour, span.end) <= limits.max_week
  })
}

fn minutes_within(spans: [Span], from: Int, to: Int) -> Int {
  spans.sum(span => max(min(span.end, to) - max(span.start, from), 0))
}

fn Board.crew(self, duty: Name) -> List<Name> { officers.filter(it => @crews.has((duty, it))) }

fn Board.vacancies(self, duty: Name) -> Int {
  @duties[duty].posts.sum(post => post.count) - @most_seated(duty, @crew(duty))
}

fn Board.most_seated(self, name: Name, crew: [Name]) -> Int {
  duty = @duties[name]
  @seat(seats_of(duty.posts), crew, duty.span.end)
}

// Takes the places for named officers, then skills and then anyone, and fills each unless that
// would empty one before it.
fn Board.lacking(self, name: Name) -> List<Post> {
  duty = @duties[name]
  var filled = List<Need>()
  for need in seats_of(duty.posts).sorted_by(it => (it is :anyone, it is :skill(_))) {
    if @seat(filled + [need], @crew(name), duty.span.end) > filled.size { filled.push(need) }
  }

  duty.posts.filter_map(post => {
    left = post.count - filled.count(need => need == post.need)
    if left > 0 { Post { need: post.need, count: left } } else { none }
  })
}

fn seats_of(posts: [Post]) -> List<Need> {
  posts.flat_map(post => List.filled(post.count, post.need))
}

// Whether a planner could fill the duty by finding just these officers, who have no other skills.
fn Board.is_put_right_by(self, name: Name, lacking: [Post]) -> Bool {
  crew = @crew(name)
  recruits = seats_of(lacking).filter(need => not crew.any(it => need == :officer(it)))
  @seats_everyone(seats_of(@duties[name].posts), recruits, crew, @duties[name].span.end)
}

fn Board.seats_everyone(self, seats: [Need], recruits: [Need], crew: [Name], end: Int) -> Bool {
  recruit = recruits.first() else return @seat(seats, crew, end) == seats.size
  for at, need in seats {
    if need is not :anyone and need != recruit { continue }
    if @seats_everyone(seats[..at] + seats[at + 1..], recruits[1..], crew, end) { return true }
  }

  @seats_everyone(seats, recruits[1..], crew, end)
}

fn Board.seat(self, seats: [Need], free: [Name], end: Int) -> Int {
  need = seats.first() else return 0
  var best = @seat(seats[1..], free, end)
  for officer in free {
    fits = match need {
      :anyone => true
      :officer(name) => name == officer
      :skill(name) =>
        @officers[officer].skills.any(it => it.name == name and (it.until else end) >= end)
    }

    if fits {
      best = max(best, 1 + @seat(seats[1..], free.filter(it => it != officer), end))
    }
  }

  best
}

// ## Which changes are broken, and who broke them

// Returns how far the shift is over each limit, by the id that the problem would have.
fn Board.excesses(self, duty: Name, officer: Name) -> Map<Text, Int> {
  span = @duties[duty].span
  var found = Map<Text, Int>()
  found["length/{duty}/{officer}"] = span.end - span.start - @limits_at(span.start).max_shift
  found["absent/{duty}/{officer}"] = @missed(duty, officer)

  for name, other in @duties {
    if name == duty or not @crews.has((name, officer)) { continue }
    later_start = max(span.start, other.span.start)
    found["clash/{duty}/{officer}/{name}"] =
      min(span.end, other.span.end) + @limits_at(later_start).min_rest - later_start
  }

  weeks = @weeks_of(duty, officer).map(key => @week_excess(key))
  found["hours/{duty}/{officer}"] = weeks.max() else panic("a shift is in its own week")
  found
}

fn Board.weeks_of(self, duty: Name, officer: Name) -> List<WeekKey> {
  @duties.filter_map((name, last) => {
    is_in = minutes_within([@duties[duty].span], last.span.end - 168 * hour, last.span.end) > 0
    if is_in and @crews.has((name, officer)) { (officer, name) } else { none }
  })
}

fn Board.week_excess(self, key: WeekKey) -> Int {
  last = @duties[key.1].span
  minutes_within(@spans_of(key.0), last.end - 168 * hour, last.end)
    - @limits_at(last.start).max_week
}

fn Draft.troubles(self, live: Board) -> Map<Text, Trouble> {
  view = live.with_draft(self)
  var found = Map<Text, Trouble>()
  for name, wish in @duties {
    live_duty = live.duties.get(name)
    change = if wish.wanted is none { "CANCEL {name}" } else { "DUTY {name}" }
    if wish.basis != live_duty { found["edited/{name}"] = Trouble { change, live_duty } }
  }

  for (duty, officer) in @untold(live) {
    found["edited/{duty}/{officer}"] = Trouble { change: "CANCEL {duty}" }
  }

  for name, _ in view.duties {
    if view.is_too_short(name, live) {
      found["posts/{name}"] = Trouble { excess: view.vacancies(name) }
    }
  }

  for (duty, officer) in view.crews {
    is_new = not live.crews.has((duty, officer))
    change = if is_new { "ASSIGN {duty} {officer}" } else { "DUTY {duty}" }
    if not view.duties.has(duty) {
      found["gone/{duty}/{officer}"] = Trouble { change }
    } else if is_new or view.duties[duty].span != live.duties[duty].span {
      for id, excess in view.excesses(duty, officer) {
        if excess > 0 { found[id] = Trouble { change, excess } }
      }
    }
  }

  found
}

// Keeps each planner's latest publication, oldest first.
fn once_each(causes: [Cause]) -> List<Cause> {
  latest = causes.filter(it => {
    not causes.any(other => other.planner == it.planner and other.publication > it.publication)
  })

  Set.of(latest).keys().sorted_by(it => it.publication)
}

// Looks at every week of every officer, whether or not the draft touches it.
fn Overwork.recheck(edit self, view: Board, cause: Cause?) {
  var over = Map<WeekKey, Trouble>()
  for (duty, officer) in view.crews {
    if not view.duties.has(duty) { continue }
    excess = view.week_excess((officer, duty))
    if excess <= 0 { continue }

    var trouble = copy @weeks.get((officer, duty)) else Trouble {}
    if excess > trouble.excess and cause is some(latest) { trouble.causes.push(latest) }
    over[(officer, duty)] = Trouble { ..trouble, excess }
  }

  @weeks = over
}

// `breaker` is the publication that has just brought the problem, if one has.
fn Overwork.blame(edit self, id: Text, weeks: [WeekKey], breaker: Cause?) -> List<Cause> {
  var blamed = weeks.flat_map(key => @weeks.get(key)?.causes else [])
  if breaker is some(it) and not blamed.has(it) { @breakers[id] = it }
  if @breakers.get(id) is some(it) { blamed.push(it) }
  once_each(blamed)
}

// A colleague is only ever named on account of a kind of post that the duty lacks now.
fn Model.blame_posts(
  edit self,
  planner: Name,
  id: Text,
  view: Board,
  excess: Int,
  cause: Cause?,
) -> List<Cause> {
  was = if @troubles[planner].has(id) { @gaps[(planner, id)] } else { Map<Need, Gap>() }
  lacking = view.lacking(id.trim_prefix("posts/"))
  var gaps = Map.of(lacking, post => (post.need, Gap { count: post.count }))

  // Whoever isn't named has left the planner able to do as they were told.
  remedy = was.map((need, gap) => Post { need, count: gap.count })
  is_harmed = excess > remedy.sum(post => post.count)
    or not view.is_put_right_by(id.trim_prefix("posts/"), remedy)

  for need, edit gap in gaps {
    before = was.get(need) else Gap {}
    gap.causes = before.causes
    if gap.count <= before.count { continue }
    if was.is_empty() and @is_live_gap(view, id.trim_prefix("posts/"), need, gap.count) { continue }
    if is_harmed and cause is some(it) { gap.causes.push(it) }

    // With no harm done, the gap has only moved here from another post.
    for other, moved in was {
      left = lacking.filter(post => post.need == other).sum(post => post.count)
      if not is_harmed and left < moved.count { gap.causes = once_each(gap.causes + moved.causes) }
    }
  }

  causes = once_each(gaps.values().flat_map(gap => gap.causes))
  if is_harmed and cause is some(it) { expect causes.has(it) }
  @gaps[(planner, id)] = gaps
  causes
}

// Whether the duty is as it is live, where it lacks just as many of this kind.
fn Model.is_live_gap(self, view: Board, duty: Name, need: Need, count: Int) -> Bool {
  @live.duties.get(duty) == view.duties[duty]
    and @live.lacking(duty).any(post => post.need == need and post.count >= count)
}

fn Model.recheck(edit self, planner: Name, cause: Cause?) {
  view = @live.with_draft(@drafts[planner])
  var found = @drafts[planner].troubles(@live)
  @overwork[planner].recheck(view, cause)
  @overwork[planner].breakers.retain((id, _) => found.has(id))

  for id in found.keys() {
    edit trouble = found[id]
    if id.split('/').list()[..] is ["hours", duty, officer] {
      breaker = if @troubles[planner].has(id) { none } else { cause }
      trouble.causes = @overwork[planner].blame(id, view.weeks_of(duty, officer), breaker)
      continue
    }

    if id.starts_with("posts/") {
      trouble.causes = @blame_posts(planner, id, view, trouble.excess, cause)
      continue
    }

    var is_harmed = true
    if @troubles[planner].get(id) is some(was) {
      trouble.causes = was.causes
      is_harmed = trouble.excess > was.excess or trouble.live_duty != was.live_duty
    }

    if is_harmed and cause is some(latest) {
      trouble.causes.retain(it => it.planner != latest.planner)
      trouble.causes.push(latest)
    }
  }

  @troubles[planner] = found
}

// ## Random steps

// All of one game's times are on its `days`, so that they often meet.
type Dice {
  rng: random.Rng,
  days: List<Int>,
  parts_worked: List<Name> = [],  // the live duties that absences have added
}

// The days are next to each other, about a week apart, or far apart. They start anywhere in a
// month, since the server checks a draft a month at a time.
fn Dice.new(seed: u32) -> Dice {
  var dice = Dice { rng: random.new(seed), days: [] }
  first = dice.rng.below(28)
  offsets = dice.pick([[0, 1, 2, 7, 8], [0, 1, 6, 7, 14], [0, 1, 28, 29, 400]])
  dice.days = offsets.map(offset => first + offset)
  dice
}

fn Dice.pick<T: Copy>(edit self, items: [T]) -> T { items[@rng.below(items.size)] }

fn Dice.one_in(edit self, count: Int) -> Bool { @rng.below(count) == 0 }

// Times and lengths are on a coarse grid or a minute off it, so that they often tie or just miss.
fn Dice.minutes(edit self, hours: [Int]) -> Int { @pick(hours) * hour + @pick([-1, 0, 0, 0, 1]) }

fn Dice.time(edit self) -> Minute { at_hour(24 * @pick(@days)) + @minutes([0, 4, 8, 12, 16, 20]) }

fn Dice.posts(edit self, rarity: Int) -> List<Post> {
  wanted = needs.filter(_ => @one_in(rarity))
  wanted.map(need => {
    Post { need, count: if need is not :officer(_) and @one_in(4) { 2 } else { 1 } }
  })
}

fn Dice.duty(edit self) -> Duty {
  start = @time()
  span = Span { start, end: min(start + @minutes([4, 8, 8, 8, 12, 16, 24]), start + 24 * hour) }
  Duty { span, posts: @posts(6) }
}

fn Dice.officer(edit self) -> Officer {
  var skills = List<Skill>()
  if not @one_in(4) { skills.push(Skill { name: "driver" }) }
  if not @one_in(4) { skills.push(Skill { name: "medic", until: @time() }) }
  Officer { skills }
}

fn Dice.limits(edit self) -> Limits {
  Limits {
    min_rest: min(max(@minutes([0, 8, 12, 24, 72]), 0), 72 * hour),
    max_shift: min(@minutes([8, 12, 16, 24]), 24 * hour),
    max_week: @minutes([16, 20, 24]),
  }
}

// A line that assigns two officers sometimes ends with one who doesn't exist.
fn Dice.line(edit self) -> List<Change> {
  duty = @pick(duties)
  match @rng.below(12) {
    0 => [cancel(duty)]
    1..=3 => [Change { duty, action: :set(@duty()) }]
    4..=5 => [unassign(duty, @pick(officers))]
    6 => [assign(duty, @pick(officers)), assign(duty, if @one_in(3) { "pc9" } else { "pc2" })]
    else => [assign(duty, @pick(officers))]
  }
}

fn Dice.command(edit self) -> Command {
  match @rng.below(32) {
    0..=1 => :set_officer(@pick(officers), @officer())
    2..=5 => :set_limits(@time(), @limits())
    6 => :discard
    7..=8 => :drop(@pick(duties), none)
    9..=10 => :drop(@pick(duties), @pick(officers))
    11..=14 => :publish
    else => :add(@line())
  }
}

// Cat and Dan mostly publish one line at a time, so that the others' drafts are often broken, and
// then made worse.
fn Dice.turn(edit self, planner: Name) -> List<Command> {
  if planner is "ann" | "bob" or @one_in(4) { return [@command()] }
  [:discard, :add(@line()), :publish]
}

// Anyone may report leave or sickness, or a return, between the other turns.
fn Dice.absence_turn(edit self, planner: Name) -> List<Command> {
  if not @one_in(6) { return @turn(planner) }
  start = @time()
  period = Period { start, end: start + @minutes([4, 4, 8, 8, 24, 200]) }
  [if @one_in(2) { :absent(@pick(officers), period) } else { :present(@pick(officers), period) }]
}

fn Dice.staffing_change(edit self) -> Change {
  span = Span { start: at_hour(-12), end: at_hour(-4) }  // No skill has run out by then.
  match @rng.below(5) {
    0 => Change { duty: "a", action: :set(Duty { span, posts: @posts(2) }) }
    1..=2 => assign("a", @pick(officers))
    else => unassign("a", @pick(officers))
  }
}

// Everyone works on one duty's posts and crew. Cat and Dan publish several changes at once, and so
// may help and harm a draft together.
fn Dice.staffing_turn(edit self, planner: Name) -> List<Command> {
  if planner is "ann" | "bob" {
    return [if @one_in(8) { :discard } else { :add([@staffing_change()]) }]
  }

  if @one_in(3) { return [:set_officer(@pick(officers), @officer())] }
  var steps: List<Command> = [:discard]
  for _ in 0..3 { steps.push(:add([@staffing_change()])) }
  steps.push(:publish)
  steps
}

// The same, but officers go sick for the duty, and are mostly back before long.
fn Dice.sickness_turn(edit self, planner: Name) -> List<Command> {
  if not @one_in(4) { return @staffing_turn(planner) }
  (officer, period) = (@pick(officers), examples.period(-8, 0))
  if @one_in(4) { return [:absent(officer, period)] }
  [:absent(officer, period), :present(officer, period)]
}

fn Dice.day_shift(edit self, duty: Name) -> Change {
  start = at_hour(24 * @rng.below(18))
  Change {
    duty,
    action: :set(Duty { span: Span { start, end: start + @minutes([6, 8, 8, 10]) }, posts: [] }),
  }
}

// Everyone wants pc1 in the same few weeks, where two or three shifts are all that's allowed. Ann
// and Bob mostly keep to two duties, and leave the rest to those who publish.
fn Dice.hours_turn(edit self, planner: Name) -> List<Command> {
  usual = if planner is "ann" | "bob" { duties[..2] } else { duties[2..] }
  duty = if @one_in(8) { @pick(duties) } else { @pick(usual) }
  line: List<Change> = match @rng.below(8) {
    0 => [cancel(duty)]
    1 => [unassign(duty, "pc1")]
    2 => [@day_shift(duty)]
    3 => [assign(duty, "pc1")]
    else => [@day_shift(duty), assign(duty, "pc1")]
  }

  if planner is "ann" | "bob" {
    return [if @one_in(10) { :discard } else { :add(line) }]
  }

  if @one_in(10) {
    limits = Limits { min_rest: 0, max_shift: 12 * hour, max_week: @minutes([16, 18, 20]) }
    return [:set_limits(at_hour(24 * @pick([0, 7])), limits)]
  }

  [:discard, :add(line), :publish]
}

// Everyone wants pc1, who keeps going off and coming back, while duties and rules change.
fn Dice.return_turn(edit self, planner: Name) -> List<Command> {
  (duty, start) = (@pick(duties), @time())
  period = Period { start, end: start + @minutes([4, 8, 24, 200]) }
  line: List<Change> = match @rng.below(12) {
    0..=1 => return [:absent("pc1", period)]
    2..=4 => return [:present("pc1", period)]
    5 => return [:absent("pc1", period), :present("pc1", period)]
    6..=7 => return @turn(planner)
    8..=9 => [assign(duty, "pc1")]
    else => [Change { duty, action: :set(Duty { span: @duty().span, posts: [] }) }]
  }

  if planner is "ann" { [:add(line)] } else { [:discard, :add(line), :publish] }
}

// The same, but planners also cancel, move and staff the duties for the parts that pc1 worked.
fn Dice.going_home_turn(edit self, planner: Name) -> List<Command> {
  if @parts_worked.is_empty() or not @one_in(8) { return @return_turn(planner) }
  duty = @pick(@parts_worked)
  change = match @rng.below(4) {
    0..=1 => cancel(duty)
    2 => assign(duty, @pick(officers))
    else => Change { duty, action: :set(@duty()) }
  }

  if planner is "ann" { [:add([change])] } else { [:discard, :add([change]), :publish] }
}

// Runs the command as the store would, and returns its reply if it was kept. The check on every
// save has to let through all that a command accepts.
fn attempt(edit state: State, planner: Name, now: Moment, command: Command) -> Text? {
  var after = copy state, tx = saved_state.fake_tx("", now)
  reply = commands.run(
    edit after,
    access.supervisor(planner),
    Zone.new_utc(),
    now,
    command,
  ) catch _ {
    return none
  }

  saved_state.run_rules(state, after, edit tx)
  expect tx.broken_rule is none
  state = after
  reply
}

// The server has to accept exactly what the model does, and give the same reply.
fn take_step(edit state: State, edit model: Model, planner: Name, command: Command) {
  reply = attempt(edit state, planner, model.now, command)
  next = model.after(planner, command)
  expect reply == next.map(it => "{it.reply.join("\n")}\n")
  if next is some(accepted) { model = accepted }
}

// ## What has to hold after each step

fn expect_same_roster(state: State, live: Board) {
  expect state.live.officers.all().to_map() == live.officers
  expect Map.of(state.live.limits.all().to_list(), row => (Int(row.0), row.1)) == live.limits
  expect state.live.duties.all().to_map() == live.duties
  for duty in Set.of(duties + live.names()) {
    expect state.live.crew_names(duty)
      == officers.filter(officer => live.crews.has((duty, officer)))
  }

  for officer in officers {
    expect state.stand_downs.duties_of(officer)
      == live.names().filter(duty => live.owed.has((duty, officer)))
  }

  // Each absence is whole, and between them they have every minute that's absent.
  (first, last) = (calendar.first_minute, calendar.last_minute)
  for officer in officers {
    absences = state.live.absences_during(officer, first, last)
    expect absences.sum(it => it.end - it.start) == live.minutes_absent(officer, first, last)
    for it in absences {
      expect live.minutes_absent(officer, it.start, it.end) == it.end - it.start
      expect live.minutes_absent(officer, it.start - 1, it.end + 1) == it.end - it.start
    }
  }
}

// Returns the posts that GAPS lists for each duty.
fn listed_gaps(state: State) -> Map<Name, List<Post>> {
  local = Zone.new_utc()
  listing = queries.run(state, "ann", local, :gaps(calendar.first_minute, calendar.last_minute))
  Map.of_pairs(listing.lines().filter_map(line => {
    request = protocol.parse(local, "DUTY {try line.strip_prefix("GAP ")}")
    :command(:add(changes)) = request else panic("a gap is written as a duty")
    :set(duty) = changes[0].action else panic("a gap is written as a duty")
    (changes[0].duty, duty.posts)
  }))
}

fn expect_true_gaps(gaps: Map<Name, List<Post>>, live: Board) {
  expect gaps.keys() == live.names()
    .filter(name => live.vacancies(name) > 0)
    .sorted_by(name => live.duties[name].span.start)

  for name, posts in gaps {
    expect posts.sum(post => post.count) == live.vacancies(name)
    expect live.is_put_right_by(name, posts)
    expect posts == live.lacking(name)
  }
}

fn trouble_of(finding: Finding) -> Trouble {
  named = Trouble { change: finding.problem.changes.join(", "), causes: finding.causes }
  match finding.problem.fault {
    :shift(_, :clash(_, gap, needed)) => Trouble { ..named, excess: needed - gap }
    :shift(_, :too_long(minutes, limit)) => Trouble { ..named, excess: minutes - limit }
    :shift(_, :over_hours(minutes, limit)) => Trouble { ..named, excess: minutes - limit }
    :shift(_, :unlisted(_)) => panic("these games have too few duties")
    :unfilled(posts) => Trouble { ..named, change: none, excess: posts.sum(post => post.count) }
    :long_week(_, _) => panic("a week isn't listed")
    :absent(_, minutes) => Trouble { ..named, excess: minutes }
    :no_duty(_) | :joined(_) => named
    :overtaken(live_duty) => Trouble { ..named, live_duty }
  }
}

fn expect_true_findings(state: State, model: Model, planner: Name) {
  draft = model.drafts[planner]
  found = state.findings.of(planner)
  expect found.is_empty() == draft.works_on(model.live)
  expect Map.of_pairs(found.map((id, it) => (id, trouble_of(it)))) == model.troubles[planner]

  for _, finding in found {
    :unfilled(lacking) = finding.problem.fault else continue
    view = model.live.with_draft(draft)
    expect view.is_put_right_by(finding.problem.duty, lacking)
    expect lacking == view.lacking(finding.problem.duty)
    expect_fair_vacancy(view, draft, finding.problem)
  }
}

// A vacancy lists a removal just if taking it back would fill a post. It lists the draft's other
// changes to its duty, except the assignments that fill one. There may be several ways to fill as
// many, and any will do.
fn expect_fair_vacancy(view: Board, draft: Draft, problem: Problem) {
  changes = draft.changes().filter(change => change.duty == problem.duty)
  listed = changes.filter(change => problem.changes.has(change.label()))
  expect not listed.is_empty() and listed.size == problem.changes.size

  crew = view.crew(problem.duty)
  useful = crew.filter(officer => not listed.has(assign(problem.duty, officer)))
  expect view.most_seated(problem.duty, useful) == view.most_seated(problem.duty, crew)

  seated = useful.filter(officer => changes.has(assign(problem.duty, officer)))
  expect view.most_seated(problem.duty, seated) == seated.size

  var harmless = 0
  for change in changes {
    :unassign(officer) = change.action else continue
    would_help =
      view.most_seated(problem.duty, crew + [officer]) > view.most_seated(problem.duty, crew)
    expect listed.has(change) == would_help
    if not would_help { harmless += 1 }
  }

  expect listed.size + seated.size + harmless == changes.size
}

// Tries each officer on the duty, and writes what FREE has to list.
fn Board.cover_for(self, duty: Name) -> List<Text> {
  end = @duties[duty].span.end
  var rows = List<(Bool, Int, Text)>()
  for officer in officers {
    var trial = copy self
    if not trial.crews.add((duty, officer)) { continue }
    if trial.excesses(duty, officer).any((_, excess) => excess > 0) { continue }

    is_spare = trial.vacancies(duty) == @vacancies(duty)
    minutes = minutes_within(@spans_of(officer), end - 168 * hour, end)
    skills = @officers[officer].skills.filter(it => (it.until else end) >= end)
    words = [if is_spare { "spare" } else { "fills" }, calendar.format_length(minutes)]
    rows.push(
      (
        is_spare,
        minutes,
        "FREE {officer} {words.join(" ")}{skills.map(it => " {it.name}").join("")}",
      )
    )
  }

  rows.sorted().map(row => row.2)
}

fn expect_true_cover(state: State, model: Model, planner: Name) {
  view = model.live.with_draft(model.drafts[planner])
  for duty in duties {
    if view.duties.has(duty) {
      expect queries.run(state, planner, Zone.new_utc(), :free(duty))
        == (view.cover_for(duty) + ["OK\n"]).join("\n")
    } else {
      expect queries.run(state, planner, Zone.new_utc(), :free(duty)) fails Rejection {
        code: :missing,
        ..,
      }
    }
  }
}

// A planner's screen, which goes by the notices alone.
data Screen { news: News, broken: Map<Text, Text> = Map(), last_publication: Int = 0 }

fn expect_told(edit screen: Screen, state: State, planner: Name) {
  local = Zone.new_utc()
  was_behind = screen.news.is_behind(state)  // This is what wakes a connection.
  notices = screen.news.catch_up(state, local).lines().map(line => "{line}")
  expect was_behind == not notices.is_empty()

  for line in notices {
    match line.words().list()[..] {
      ["*", "BROKEN", id, ..] => screen.broken[id] = line.trim_prefix("* ")
      ["*", "CLEARED", id] => expect screen.broken.swap_remove(id) is not none
      else => {
        screen.last_publication += 1
        expect line.starts_with("* PUBLISHED {screen.last_publication} ")
      }
    }
  }

  expect screen.last_publication == state.publications.size()
  expect (screen.broken.values().sorted() + ["OK\n"]).join("\n")
    == queries.run(state, planner, local, :check)
}

// What came up in some games, so that a test can tell that they tried what it's about.
data Coverage {
  blamed: Set<Text> = Set(),        // the kinds of problem that named a colleague
  blamed_again: Set<Text> = Set(),  // those that named a second, who had made it worse
  outcomes: Set<Outcome> = Set(),
}

fn Coverage.add_problem(edit self, id: Str, causes: [Cause]) {
  kind = if id.split('/').list()[..] is ["edited", _, _] { "joined" } else { id.cut('/').0 }
  if not causes.is_empty() { @blamed.add(kind) }
  if causes.size > 1 { @blamed_again.add(kind) }
}

// Unless `is_under_way`, no duty has started.
fn play(
  seed: u32,
  steps: Int,
  turn: fn(edit Dice, Name) -> List<Command>,
  is_under_way: Bool = false,
) -> Coverage {
  var dice = Dice(seed), state = State(), seen = Coverage {}
  var model = Model { now: Moment.from_seconds(if is_under_way { dice.time() * 60 } else { 0 }) }
  var screens = Map.of(planners, planner => (planner, Screen { news: News(state, planner) }))
  for planner in planners {
    model.drafts[planner] = Draft {}
    model.troubles[planner] = Map()
    model.overwork[planner] = Overwork {}
  }

  for name in officers {
    take_step(edit state, edit model, "ann", :set_officer(name, dice.officer()))
  }

  for _ in 0..steps {
    actor = dice.pick(planners)
    dice.parts_worked = model.live.names().filter(name => not duties.has(name))
    for command in turn(edit dice, actor) { take_step(edit state, edit model, actor, command) }

    expect_same_roster(state, model.live)
    expect_true_gaps(listed_gaps(state), model.live)
    expect_true_cover(state, model, actor)
    expect state.publications.size() == model.publications
    for planner in planners {
      expect state.drafts.changes_of(planner) == model.drafts[planner].changes()
      expect_true_findings(state, model, planner)
      expect_told(edit screens[planner], state, planner)
      for id, finding in state.findings.of(planner) { seen.add_problem(id, finding.causes) }
    }
  }

  Coverage { ..seen, outcomes: model.outcomes }
}

// Plays a game for each seed from 0 up to `count`.
fn play_many(
  count: Int,
  steps: Int,
  turn: fn(edit Dice, Name) -> List<Command>,
  is_under_way: Bool = false,
) -> Coverage {
  var all = Coverage {}
  for seed in 0..count {
    seen = play(u32(seed), steps, turn, is_under_way)
    all.blamed.add_all(seen.blamed)
    all.blamed_again.add_all(seen.blamed_again)
    all.outcomes.add_all(seen.outcomes)
  }

  all
}

test "the server agrees with the model, and meets every kind of problem" {
  set_time_limit(120s)
  seen = play_many(40, 500, Dice.turn)
  can_worsen: List<Text> = ["clash", "edited", "hours", "length", "posts"]
  expect seen.blamed == Set.of(can_worsen + ["gone", "joined"])
  expect seen.blamed_again == Set.of(can_worsen) and seen.outcomes.is_empty()
}

test "the server agrees with the model in a game that's new to each search" (seed: u32) {
  _ = play(seed, 100, Dice.turn)
}

test "the server agrees with the model in a new game with absences" (seed: u32) {
  _ = play(seed, 100, Dice.absence_turn)
}

test "the server agrees with the model when officers are absent" {
  set_time_limit(120s)
  expect play_many(20, 500, Dice.absence_turn).blamed_again.has("absent")
}

test "the server agrees with the model in a new game with returns" (seed: u32) {
  _ = play(seed, 100, Dice.return_turn)
}

test "the server agrees with the model when an officer keeps coming back" {
  set_time_limit(120s)
  outcomes = play_many(20, 500, Dice.return_turn).outcomes
  expect outcomes.has(:put_back)
  for kind in ["absent", "clash", "hours", "length"] { expect outcomes.has(:left_off(kind)) }
}

test "the server agrees with the model in a new game with duties under way" (seed: u32) {
  _ = play(seed, 100, Dice.going_home_turn, is_under_way: true)
}

test "the server agrees with the model when an officer keeps going home sick" {
  set_time_limit(120s)
  outcomes = play_many(20, 300, Dice.going_home_turn, is_under_way: true).outcomes
  expect outcomes.has(:part_kept) and outcomes.has(:lost_whole)
}

test "the server agrees with the model when sickness leaves a duty short" {
  set_time_limit(120s)
  for seed in 0..10 {
    expect play(u32(seed), 1000, Dice.sickness_turn).blamed_again.has("posts")
  }
}

test "the server agrees with the model when everyone staffs the same duty" {
  set_time_limit(120s)
  for seed in 0..10 {
    expect play(u32(seed), 1000, Dice.staffing_turn).blamed_again.has("posts")
  }
}

test "the server agrees with the model when everyone wants the same officer's hours" {
  set_time_limit(120s)
  for seed in 0..10 {
    expect play(u32(seed), 500, Dice.hours_turn).blamed_again.has("hours")
  }
}
