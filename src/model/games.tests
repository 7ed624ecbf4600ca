// Plays random planners against the server and the slow model, and compares the two after each
// step.
import zone { Zone }
import server/saved_state
import ../access
import ../blame { Cause }
import ../calendar
import ../commands
import ../examples { assign }
import ../names { Name }
import ../news { News }
import ../protocol { Command }
import ../queries
import ../rejection { Rejection }
import ../staffing { Post }
import ../state { State }
import ../warnings { Warning }
import ./board { Board, officers }
import ./dice { Dice, duties }
import ./draft { Draft }
import ./model { Model, Outcome, planners, Trouble }

// Runs the command as the store would, and returns its reply if it was kept. The check on every
// save has to let through all that a command accepts.
fn attempt(edit state: State, planner: Name, now: Moment, command: Command) -> Text? {
  var after = copy state, tx = saved_state.fake_tx("", now)
  reply = commands.run(
    edit after,
    access.supervisor(planner),
    Zone.new_utc(),
    now,
    command,
  ) catch _ {
    return none
  }

  saved_state.run_rules(state, after, edit tx)
  expect tx.broken_rule is none
  state = after
  reply
}

// The server has to accept exactly what the model does, and give the same reply.
fn take_step(edit state: State, edit model: Model, planner: Name, command: Command) {
  reply = attempt(edit state, planner, model.now, command)
  next = model.after(planner, command)
  expect reply == next.map(it => "{it.reply.join("\n")}\n")
  if next is some(accepted) { model = accepted }
}

// ## What has to hold after each step

fn expect_same_roster(state: State, live: Board) {
  expect state.live.officers.all().to_map() == live.officers
  expect Map.of(state.live.limits.all().to_list(), row => (Int(row.0), row.1)) == live.limits
  expect state.live.duties.all().to_map() == live.duties
  for duty in Set.of(duties + live.names()) {
    expect state.live.crew_names(duty)
      == officers.filter(officer => live.crews.has((duty, officer)))
  }

  for officer in officers {
    expect state.stand_downs.duties_of(officer)
      == live.names().filter(duty => live.owed.has((duty, officer)))
  }

  // Each absence is whole, and between them they have every minute that's absent.
  (first, last) = (calendar.first_minute, calendar.last_minute)
  for officer in officers {
    absences = state.live.absences_during(officer, first, last)
    expect absences.sum(it => it.end - it.start) == live.minutes_absent(officer, first, last)
    for it in absences {
      expect live.minutes_absent(officer, it.start, it.end) == it.end - it.start
      expect live.minutes_absent(officer, it.start - 1, it.end + 1) == it.end - it.start
    }
  }
}

// Returns the posts that GAPS lists for each duty.
fn listed_gaps(state: State) -> Map<Name, List<Post>> {
  local = Zone.new_utc()
  listing = queries.run(state, "ann", local, :gaps(calendar.first_minute, calendar.last_minute))
  Map.of_pairs(listing.lines().filter_map(line => {
    request = protocol.parse(local, "DUTY {try line.strip_prefix("GAP ")}")
    :command(:add(changes)) = request else panic("a gap is written as a duty")
    :set(duty) = changes[0].action else panic("a gap is written as a duty")
    (changes[0].duty, duty.posts)
  }))
}

fn expect_true_gaps(gaps: Map<Name, List<Post>>, live: Board) {
  expect gaps.keys() == live.names()
    .filter(name => live.vacancies(name) > 0)
    .sorted_by(name => live.duties[name].span.start)

  for name, posts in gaps {
    expect posts.sum(post => post.count) == live.vacancies(name)
    expect live.is_put_right_by(name, posts)
    expect posts == live.lacking(name)
  }
}

fn trouble_of(warning: Warning) -> Trouble {
  named = Trouble { change: warning.changes.join(", "), causes: warning.causes }
  match warning.flaw {
    :clash(_, _, gap, needed) => Trouble { ..named, excess: needed - gap }
    :too_long(_, minutes, limit) => Trouble { ..named, excess: minutes - limit }
    :over_hours(_, minutes, limit) => Trouble { ..named, excess: minutes - limit }
    :unfilled(posts) => Trouble { ..named, change: none, excess: posts.sum(post => post.count) }
    :absent(_, minutes) => Trouble { ..named, excess: minutes }
    :no_duty(_) | :joined(_) => named
    :overtaken(live_duty) => Trouble { ..named, live_duty }
  }
}

fn expect_true_findings(state: State, model: Model, planner: Name) {
  draft = model.drafts[planner]
  found = state.findings.warnings_for(planner)
  expect found.is_empty() == draft.works_on(model.live)
  expect Map.of_pairs(found.map((id, it) => (id, trouble_of(it)))) == model.troubles[planner]

  for _, warning in found {
    :unfilled(lacking) = warning.flaw else continue
    view = draft.laid_over(model.live)
    expect view.is_put_right_by(warning.duty, lacking)
    expect lacking == view.lacking(warning.duty)
    expect_fair_vacancy(view, draft, warning)
  }
}

// A vacancy lists a removal just if taking it back would fill a post. It lists the draft's other
// changes to its duty, except the assignments that fill one. There may be several ways to fill as
// many, and any will do.
fn expect_fair_vacancy(view: Board, draft: Draft, warning: Warning) {
  changes = draft.changes().filter(change => change.duty == warning.duty)
  listed = changes.filter(change => warning.changes.has(change.label()))
  expect not listed.is_empty() and listed.size == warning.changes.size

  crew = view.crew(warning.duty)
  useful = crew.filter(officer => not listed.has(assign(warning.duty, officer)))
  expect view.most_seated(warning.duty, useful) == view.most_seated(warning.duty, crew)

  seated = useful.filter(officer => changes.has(assign(warning.duty, officer)))
  expect view.most_seated(warning.duty, seated) == seated.size

  var harmless = 0
  for change in changes {
    :unassign(officer) = change.action else continue
    would_help =
      view.most_seated(warning.duty, crew + [officer]) > view.most_seated(warning.duty, crew)
    expect listed.has(change) == would_help
    if not would_help { harmless += 1 }
  }

  expect listed.size + seated.size + harmless == changes.size
}

fn expect_true_cover(state: State, model: Model, planner: Name) {
  view = model.drafts[planner].laid_over(model.live)
  for duty in duties {
    if view.duties.has(duty) {
      expect queries.run(state, planner, Zone.new_utc(), :free(duty))
        == (view.cover_for(duty) + ["OK\n"]).join("\n")
    } else {
      expect queries.run(state, planner, Zone.new_utc(), :free(duty)) fails Rejection {
        code: :missing,
        ..,
      }
    }
  }
}

// A planner's screen, which goes by the notices alone.
data Screen { news: News, broken: Map<Text, Text> = Map(), last_publication: Int = 0 }

fn expect_told(edit screen: Screen, state: State, planner: Name) {
  local = Zone.new_utc()
  was_behind = screen.news.is_behind(state)  // This is what wakes a connection.
  notices = screen.news.catch_up(state, local).lines().map(line => "{line}")
  expect was_behind == not notices.is_empty()

  for line in notices {
    match line.words().list()[..] {
      ["*", "BROKEN", id, ..] => screen.broken[id] = line.trim_prefix("* ")
      ["*", "CLEARED", id] => expect screen.broken.swap_remove(id) is not none
      else => {
        screen.last_publication += 1
        expect line.starts_with("* PUBLISHED {screen.last_publication} ")
      }
    }
  }

  expect screen.last_publication == state.publications.size()
  expect (screen.broken.values().sorted() + ["OK\n"]).join("\n")
    == queries.run(state, planner, local, :check)
}

// ## The games

// What came up in some games, so that a test can tell that they tried what it's about.
data Coverage {
  blamed: Set<Text> = Set(),        // the kinds of problem that named a colleague
  blamed_again: Set<Text> = Set(),  // those that named a second, who had made it worse
  outcomes: Set<Outcome> = Set(),
}

fn Coverage.add_problem(edit self, id: Str, causes: [Cause]) {
  kind = if id.split('/').list()[..] is ["edited", _, _] { "joined" } else { id.cut('/').0 }
  if not causes.is_empty() { @blamed.add(kind) }
  if causes.size > 1 { @blamed_again.add(kind) }
}

// Unless `is_under_way`, no duty has started.
fn play(
  seed: u32,
  steps: Int,
  turn: fn(edit Dice, Name) -> List<Command>,
  is_under_way: Bool = false,
) -> Coverage {
  var dice = Dice(seed), state = State(), seen = Coverage {}
  var model = Model(Moment.from_seconds(if is_under_way { dice.time() * 60 } else { 0 }))
  var screens = Map.of(planners, planner => (planner, Screen { news: News(state, planner) }))

  for name in officers {
    take_step(edit state, edit model, "ann", :set_officer(name, dice.officer()))
  }

  for _ in 0..steps {
    actor = dice.pick(planners)
    dice.parts_worked = model.live.names().filter(name => not duties.has(name))
    for command in turn(edit dice, actor) { take_step(edit state, edit model, actor, command) }

    expect_same_roster(state, model.live)
    expect_true_gaps(listed_gaps(state), model.live)
    expect_true_cover(state, model, actor)
    expect state.publications.size() == model.publications
    for planner in planners {
      expect state.drafts.changes_of(planner) == model.drafts[planner].changes()
      expect_true_findings(state, model, planner)
      expect_told(edit screens[planner], state, planner)
      for id, warning in state.findings.warnings_for(planner) {
        seen.add_problem(id, warning.causes)
      }
    }
  }

  Coverage { ..seen, outcomes: model.outcomes }
}

// Plays a game for each seed from 0 up to `count`.
fn play_many(
  count: Int,
  steps: Int,
  turn: fn(edit Dice, Name) -> List<Command>,
  is_under_way: Bool = false,
) -> Coverage {
  var all = Coverage {}
  for seed in 0..count {
    seen = play(u32(seed), steps, turn, is_under_way)
    all.blamed.add_all(seen.blamed)
    all.blamed_again.add_all(seen.blamed_again)
    all.outcomes.add_all(seen.outcomes)
  }

  all
}

test "the server agrees with the model, and meets every kind of problem" {
  set_time_limit(120s)
  seen = play_many(40, 500, Dice.turn)
  can_worsen: List<Text> = ["clash", "edited", "hours", "length", "posts"]
  expect seen.blamed == Set.of(can_worsen + ["gone", "joined"])
  expect seen.blamed_again == Set.of(can_worsen) and seen.outcomes.is_empty()
}

test "the server agrees with the model in a game that's new to each search" (seed: u32) {
  _ = play(seed, 100, Dice.turn)
}

test "the server agrees with the model in a new game with absences" (seed: u32) {
  _ = play(seed, 100, Dice.absence_turn)
}

test "the server agrees with the model when officers are absent" {
  set_time_limit(120s)
  expect play_many(20, 500, Dice.absence_turn).blamed_again.has("absent")
}

test "the server agrees with the model in a new game with returns" (seed: u32) {
  _ = play(seed, 100, Dice.return_turn)
}

test "the server agrees with the model when an officer keeps coming back" {
  set_time_limit(120s)
  outcomes = play_many(20, 500, Dice.return_turn).outcomes
  expect outcomes.has(:put_back)
  for kind in ["absent", "clash", "hours", "length"] { expect outcomes.has(:left_off(kind)) }
}

test "the server agrees with the model in a new game with duties under way" (seed: u32) {
  _ = play(seed, 100, Dice.going_home_turn, is_under_way: true)
}

test "the server agrees with the model when an officer keeps going home sick" {
  set_time_limit(120s)
  outcomes = play_many(20, 300, Dice.going_home_turn, is_under_way: true).outcomes
  expect outcomes.has(:part_kept) and outcomes.has(:lost_whole)
}

test "the server agrees with the model when sickness leaves a duty short" {
  set_time_limit(120s)
  for seed in 0..10 {
    expect play(u32(seed), 1000, Dice.sickness_turn).blamed_again.has("posts")
  }
}

test "the server agrees with the model when everyone staffs the same duty" {
  set_time_limit(120s)
  for seed in 0..10 {
    expect play(u32(seed), 1000, Dice.staffing_turn).blamed_again.has("posts")
  }
}

test "the server agrees with the model when everyone wants the same officer's hours" {
  set_time_limit(120s)
  for seed in 0..10 {
    expect play(u32(seed), 500, Dice.hours_turn).blamed_again.has("hours")
  }
}
