// A slow model of the server, which keeps its own roster and drafts. It checks the whole roster
// after every command, and works out for itself whom each problem names.
import ../blame { Cause }
import ../calendar { Period, Span }
import ../names { Name }
import ../protocol { Command }
import ../roster { Duty }
import ../staffing { Need, Post }
import ./board { Board, minutes_within, Report, WeekKey }
import ./draft { Draft }

pub const planners: List<Name> = ["ann", "bob", "cat", "dan"]

// A problem of a draft. `excess` is how many minutes or officers it would take to put it right.
pub data Trouble {
  change: Text? = none,  // This is none for posts, where several changes may share the problem.
  excess: Int = 0,
  live_duty: Duty? = none,
  causes: List<Cause> = [],
}

// How many officers a duty lacks for one kind of post, and who is blamed for that.
data Gap { count: Int = 0, causes: List<Cause> = [] }

// All that a planner's `hours` problems are blamed on.
pub data Overwork {
  weeks: Map<WeekKey, Trouble> = Map(),  // those that are over their limit
  breakers: Map<Text, Cause> = Map(),  // by id, whoever broke a shift but put no week further over
}

// What has come of a duty that an ABSENT or a PRESENT overlapped.
pub type Outcome = part_kept | lost_whole | put_back | left_off(kind: Text)

pub data Model {
  now: Moment,  // The clock stands still for a whole game.
  live: Board = Board {},
  drafts: Map<Name, Draft> = Map(),
  troubles: Map<Name, Map<Text, Trouble>> = Map(),  // by planner and then id
  overwork: Map<Name, Overwork> = Map(),
  publications: Int = 0,
  reply: List<Text> = [],  // the lines that answer the latest command
  outcomes: Set<Outcome> = Set(),
  // what each `posts` problem lacks, with its blame
  gaps: Map<(Name, Text), Map<Need, Gap>> = Map(),
}

pub fn Model.new(now: Moment) -> Model {
  var model = Model { now }
  for planner in planners {
    model.drafts[planner] = Draft {}
    model.troubles[planner] = Map()
    model.overwork[planner] = Overwork {}
  }

  model
}

// ## Commands

// Returns the model after the command, or none if the command has to be refused.
pub fn Model.after(self, planner: Name, command: Command) -> Model? {
  var next = Model { ..self, reply: [] }, draft = copy @drafts[planner]
  match command {
    :add(changes) => for change in changes {
      if not draft.add(@live, change) { return none }
    }
    :drop(duty, none) => _ = try draft.duties.swap_remove(duty)
    :drop(duty, some(officer)) => _ = try draft.crews.swap_remove((duty, officer))
    :discard => draft = Draft {}
    :publish => {
      if draft == Draft {} or not draft.works_on(@live) { return none }
      next.live = draft.laid_over(@live)
      draft = Draft {}
    }
    :set_officer(name, officer) => next.live.officers[name] = officer
    :set_limits(from, limits) => next.live.limits[from] = limits
    :absent(officer, period) => next.go_absent(officer, period)
    :present(officer, period) => {
      if @live.minutes_absent(officer, period.start, period.end) == 0 { return none }
      next.come_back(officer, period)
    }
  }

  next.live.owed = next.live.owed.difference(next.live.crews)
  next.drafts[planner] = draft
  if command is :add(_) | :drop(_, _) | :discard {
    next.recheck(planner, none)
    next.reply.push("OK")
    return next
  }

  if command is not :absent(_, _)
      and not (next.live.is_legal() and next.live.is_no_shorter_than(@live)) {
    return none
  }

  expect next.live.is_legal()

  next.publications += 1
  next.reply.push("OK {next.publications}")
  for name in planners {
    next.drafts[name].keep_differences(next.live)
    next.recheck(name, Cause { planner, publication: next.publications })
  }

  next
}

// The officer comes off each duty that they'd miss any of, but keeps what they've worked of one.
fn Model.go_absent(edit self, officer: Name, period: Period) {
  @live.reports.push(Report { officer, period, is_absent: true })
  lost = @live.crews.filter(((duty, it)) => @live.missed(duty, it) > 0)
  @live.crews = @live.crews.difference(lost)
  @live.owed.add_all(lost)

  missed = @live.by_start().filter(duty => lost.has((duty, officer)))
  @reply = missed.map(duty => "UNASSIGN {duty} {officer}")
  for duty in missed {
    start = @live.duties[duty].span.start
    if start >= period.start { continue }
    has_started = Moment.from_seconds(start * 60) <= @now
    @outcomes.add(if has_started { :part_kept } else { :lost_whole })
    if has_started {
      @reply.append(@live.credit(officer, Span { start, end: period.start }, @publications + 1))
    }
  }
}

// The force's rules come first, and then the earlier duty.
fn Model.come_back(edit self, officer: Name, period: Period) {
  @live.reports.push(Report { officer, period, is_absent: false })
  var skipped = List<Text>()
  for duty in @live.by_start().filter(duty => @live.owed.has((duty, officer))) {
    if minutes_within([@live.duties[duty].span], period.start, period.end) == 0 { continue }
    @live.crews.add((duty, officer))
    if @live.is_legal() {
      @reply.push("ASSIGN {duty} {officer}")
      @outcomes.add(:put_back)
      continue
    }

    excesses = @live.excesses(duty, officer)
    kinds = ["absent", "clash", "length", "hours"].filter(kind => {
      excesses.any((id, excess) => excess > 0 and id.starts_with(kind))
    })

    skipped.push("SKIPPED {duty} {officer} {kinds[0]}")
    @outcomes.add(:left_off(kinds[0]))
    @live.crews.swap_remove((duty, officer))
  }

  @reply.append(skipped)
}

// ## Which changes are broken, and who broke them

fn Draft.troubles(self, live: Board) -> Map<Text, Trouble> {
  view = @laid_over(live)
  var found = Map<Text, Trouble>()
  for name, wish in @duties {
    live_duty = live.duties.get(name)
    change = if wish.wanted is none { "CANCEL {name}" } else { "DUTY {name}" }
    if wish.basis != live_duty { found["edited/{name}"] = Trouble { change, live_duty } }
  }

  for (duty, officer) in @untold(live) {
    found["edited/{duty}/{officer}"] = Trouble { change: "CANCEL {duty}" }
  }

  for name, _ in view.duties {
    if view.is_too_short(name, live) {
      found["posts/{name}"] = Trouble { excess: view.vacancies(name) }
    }
  }

  for (duty, officer) in view.crews {
    is_new = not live.crews.has((duty, officer))
    change = if is_new { "ASSIGN {duty} {officer}" } else { "DUTY {duty}" }
    if not view.duties.has(duty) {
      found["gone/{duty}/{officer}"] = Trouble { change }
    } else if is_new or view.duties[duty].span != live.duties[duty].span {
      for id, excess in view.excesses(duty, officer) {
        if excess > 0 { found[id] = Trouble { change, excess } }
      }
    }
  }

  found
}

// Keeps each planner's latest publication, oldest first.
fn once_each(causes: [Cause]) -> List<Cause> {
  latest = causes.filter(it => {
    not causes.any(other => other.planner == it.planner and other.publication > it.publication)
  })

  Set.of(latest).keys().sorted_by(it => it.publication)
}

// Looks at every week of every officer, whether or not the draft touches it.
fn Overwork.recheck(edit self, view: Board, cause: Cause?) {
  var over = Map<WeekKey, Trouble>()
  for (duty, officer) in view.crews {
    if not view.duties.has(duty) { continue }
    excess = view.week_excess((officer, duty))
    if excess <= 0 { continue }

    var trouble = copy @weeks.get((officer, duty)) else Trouble {}
    if excess > trouble.excess and cause is some(latest) { trouble.causes.push(latest) }
    over[(officer, duty)] = Trouble { ..trouble, excess }
  }

  @weeks = over
}

// `breaker` is the publication that has just brought the problem, if one has.
fn Overwork.blame(edit self, id: Text, weeks: [WeekKey], breaker: Cause?) -> List<Cause> {
  var blamed = weeks.flat_map(key => @weeks.get(key)?.causes else [])
  if breaker is some(it) and not blamed.has(it) { @breakers[id] = it }
  if @breakers.get(id) is some(it) { blamed.push(it) }
  once_each(blamed)
}

// A colleague is only ever named on account of a kind of post that the duty lacks now.
fn Model.blame_posts(
  edit self,
  planner: Name,
  id: Text,
  view: Board,
  excess: Int,
  cause: Cause?,
) -> List<Cause> {
  was = if @troubles[planner].has(id) { @gaps[(planner, id)] } else { Map<Need, Gap>() }
  lacking = view.lacking(id.trim_prefix("posts/"))
  var gaps = Map.of(lacking, post => (post.need, Gap { count: post.count }))

  // Whoever isn't named has left the planner able to do as they were told.
  remedy = was.map((need, gap) => Post { need, count: gap.count })
  is_harmed = excess > remedy.sum(post => post.count)
    or not view.is_put_right_by(id.trim_prefix("posts/"), remedy)

  for need, edit gap in gaps {
    before = was.get(need) else Gap {}
    gap.causes = before.causes
    if gap.count <= before.count { continue }
    if was.is_empty() and @is_live_gap(view, id.trim_prefix("posts/"), need, gap.count) { continue }
    if is_harmed and cause is some(it) { gap.causes.push(it) }

    // With no harm done, the gap has only moved here from another post.
    for other, moved in was {
      left = lacking.filter(post => post.need == other).sum(post => post.count)
      if not is_harmed and left < moved.count { gap.causes = once_each(gap.causes + moved.causes) }
    }
  }

  causes = once_each(gaps.values().flat_map(gap => gap.causes))
  if is_harmed and cause is some(it) { expect causes.has(it) }
  @gaps[(planner, id)] = gaps
  causes
}

// Whether the duty is as it is live, where it lacks just as many of this kind.
fn Model.is_live_gap(self, view: Board, duty: Name, need: Need, count: Int) -> Bool {
  @live.duties.get(duty) == view.duties[duty]
    and @live.lacking(duty).any(post => post.need == need and post.count >= count)
}

fn Model.recheck(edit self, planner: Name, cause: Cause?) {
  view = @drafts[planner].laid_over(@live)
  var found = @drafts[planner].troubles(@live)
  @overwork[planner].recheck(view, cause)
  @overwork[planner].breakers.retain((id, _) => found.has(id))

  for id in found.keys() {
    edit trouble = found[id]
    if id.split('/').list()[..] is ["hours", duty, officer] {
      breaker = if @troubles[planner].has(id) { none } else { cause }
      trouble.causes = @overwork[planner].blame(id, view.weeks_of(duty, officer), breaker)
      continue
    }

    if id.starts_with("posts/") {
      trouble.causes = @blame_posts(planner, id, view, trouble.excess, cause)
      continue
    }

    var is_harmed = true
    if @troubles[planner].get(id) is some(was) {
      trouble.causes = was.causes
      is_harmed = trouble.excess > was.excess or trouble.live_duty != was.live_duty
    }

    if is_harmed and cause is some(latest) {
      trouble.causes.retain(it => it.planner != latest.planner)
      trouble.causes.push(latest)
    }
  }

  @troubles[planner] = found
}
