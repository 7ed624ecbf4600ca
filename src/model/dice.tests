// Random turns for the planners in a game.
import random
import ../calendar { hour, Minute, Period, Span }
import ../examples { assign, at_hour, cancel, unassign }
import ../names { Name }
import ../protocol { Command }
import ../roster { Change, Duty }
import ../staffing { Need, Officer, Post, Skill }
import ../working_time { Limits }
import ./board { officers }

pub const duties: List<Name> = ["a", "b", "c", "d", "e", "f"]
const needs: List<Need> = [:anyone, :skill("driver"), :skill("medic"), :officer("pc1")]

// All of one game's times are on its `days`, so that they often meet.
pub type Dice {
  rng: random.Rng,
  days: List<Int>,
  pub parts_worked: List<Name> = [],  // the live duties that absences have added
}

// The days are next to each other, about a week apart, or far apart. They start anywhere in a
// month, since the server checks a draft a month at a time.
pub fn Dice.new(seed: u32) -> Dice {
  var dice = Dice { rng: random.new(seed), days: [] }
  first = dice.rng.below(28)
  offsets = dice.pick([[0, 1, 2, 7, 8], [0, 1, 6, 7, 14], [0, 1, 28, 29, 400]])
  dice.days = offsets.map(offset => first + offset)
  dice
}

pub fn Dice.pick<T: Copy>(edit self, items: [T]) -> T { items[@rng.below(items.size)] }

fn Dice.one_in(edit self, count: Int) -> Bool { @rng.below(count) == 0 }

// Times and lengths are on a coarse grid or a minute off it, so that they often tie or just miss.
fn Dice.minutes(edit self, hours: [Int]) -> Int { @pick(hours) * hour + @pick([-1, 0, 0, 0, 1]) }

pub fn Dice.time(edit self) -> Minute {
  at_hour(24 * @pick(@days)) + @minutes([0, 4, 8, 12, 16, 20])
}

fn Dice.posts(edit self, rarity: Int) -> List<Post> {
  wanted = needs.filter(_ => @one_in(rarity))
  wanted.map(need => {
    Post { need, count: if need is not :officer(_) and @one_in(4) { 2 } else { 1 } }
  })
}

fn Dice.duty(edit self) -> Duty {
  start = @time()
  span = Span { start, end: min(start + @minutes([4, 8, 8, 8, 12, 16, 24]), start + 24 * hour) }
  Duty { span, posts: @posts(6) }
}

pub fn Dice.officer(edit self) -> Officer {
  var skills = List<Skill>()
  if not @one_in(4) { skills.push(Skill { name: "driver" }) }
  if not @one_in(4) { skills.push(Skill { name: "medic", until: @time() }) }
  Officer { skills }
}

fn Dice.limits(edit self) -> Limits {
  Limits {
    min_rest: min(max(@minutes([0, 8, 12, 24, 72]), 0), 72 * hour),
    max_shift: min(@minutes([8, 12, 16, 24]), 24 * hour),
    max_week: @minutes([16, 20, 24]),
  }
}

// A line that assigns two officers sometimes ends with one who doesn't exist.
fn Dice.line(edit self) -> List<Change> {
  duty = @pick(duties)
  match @rng.below(12) {
    0 => [cancel(duty)]
    1..=3 => [Change { duty, action: :set(@duty()) }]
    4..=5 => [unassign(duty, @pick(officers))]
    6 => [assign(duty, @pick(officers)), assign(duty, if @one_in(3) { "pc9" } else { "pc2" })]
    else => [assign(duty, @pick(officers))]
  }
}

fn Dice.command(edit self) -> Command {
  match @rng.below(32) {
    0..=1 => :set_officer(@pick(officers), @officer())
    2..=5 => :set_limits(@time(), @limits())
    6 => :discard
    7..=8 => :drop(@pick(duties), none)
    9..=10 => :drop(@pick(duties), @pick(officers))
    11..=14 => :publish
    else => :add(@line())
  }
}

// Cat and Dan mostly publish one line at a time, so that the others' drafts are often broken, and
// then made worse.
pub fn Dice.turn(edit self, planner: Name) -> List<Command> {
  if planner is "ann" | "bob" or @one_in(4) { return [@command()] }
  [:discard, :add(@line()), :publish]
}

// Anyone may report leave or sickness, or a return, between the other turns.
pub fn Dice.absence_turn(edit self, planner: Name) -> List<Command> {
  if not @one_in(6) { return @turn(planner) }
  start = @time()
  period = Period { start, end: start + @minutes([4, 4, 8, 8, 24, 200]) }
  [if @one_in(2) { :absent(@pick(officers), period) } else { :present(@pick(officers), period) }]
}

fn Dice.staffing_change(edit self) -> Change {
  span = Span { start: at_hour(-12), end: at_hour(-4) }  // No skill has run out by then.
  match @rng.below(5) {
    0 => Change { duty: "a", action: :set(Duty { span, posts: @posts(2) }) }
    1..=2 => assign("a", @pick(officers))
    else => unassign("a", @pick(officers))
  }
}

// Everyone works on one duty's posts and crew. Cat and Dan publish several changes at once, and so
// may help and harm a draft together.
pub fn Dice.staffing_turn(edit self, planner: Name) -> List<Command> {
  if planner is "ann" | "bob" {
    return [if @one_in(8) { :discard } else { :add([@staffing_change()]) }]
  }

  if @one_in(3) { return [:set_officer(@pick(officers), @officer())] }
  var steps: List<Command> = [:discard]
  for _ in 0..3 { steps.push(:add([@staffing_change()])) }
  steps.push(:publish)
  steps
}

// The same, but officers go sick for the duty, and are mostly back before long.
pub fn Dice.sickness_turn(edit self, planner: Name) -> List<Command> {
  if not @one_in(4) { return @staffing_turn(planner) }
  (officer, period) = (@pick(officers), examples.period(-8, 0))
  if @one_in(4) { return [:absent(officer, period)] }
  [:absent(officer, period), :present(officer, period)]
}

fn Dice.day_shift(edit self, duty: Name) -> Change {
  start = at_hour(24 * @rng.below(18))
  Change {
    duty,
    action: :set(Duty { span: Span { start, end: start + @minutes([6, 8, 8, 10]) }, posts: [] }),
  }
}

// Everyone wants pc1 in the same few weeks, where two or three shifts are all that's allowed. Ann
// and Bob mostly keep to two duties, and leave the rest to those who publish.
pub fn Dice.hours_turn(edit self, planner: Name) -> List<Command> {
  usual = if planner is "ann" | "bob" { duties[..2] } else { duties[2..] }
  duty = if @one_in(8) { @pick(duties) } else { @pick(usual) }
  line: List<Change> = match @rng.below(8) {
    0 => [cancel(duty)]
    1 => [unassign(duty, "pc1")]
    2 => [@day_shift(duty)]
    3 => [assign(duty, "pc1")]
    else => [@day_shift(duty), assign(duty, "pc1")]
  }

  if planner is "ann" | "bob" {
    return [if @one_in(10) { :discard } else { :add(line) }]
  }

  if @one_in(10) {
    limits = Limits { min_rest: 0, max_shift: 12 * hour, max_week: @minutes([16, 18, 20]) }
    return [:set_limits(at_hour(24 * @pick([0, 7])), limits)]
  }

  [:discard, :add(line), :publish]
}

// Everyone wants pc1, who keeps going off and coming back, while duties and rules change.
pub fn Dice.return_turn(edit self, planner: Name) -> List<Command> {
  (duty, start) = (@pick(duties), @time())
  period = Period { start, end: start + @minutes([4, 8, 24, 200]) }
  line: List<Change> = match @rng.below(12) {
    0..=1 => return [:absent("pc1", period)]
    2..=4 => return [:present("pc1", period)]
    5 => return [:absent("pc1", period), :present("pc1", period)]
    6..=7 => return @turn(planner)
    8..=9 => [assign(duty, "pc1")]
    else => [Change { duty, action: :set(Duty { span: @duty().span, posts: [] }) }]
  }

  if planner is "ann" { [:add(line)] } else { [:discard, :add(line), :publish] }
}

// The same, but planners also cancel, move and staff the duties for the parts that pc1 worked.
pub fn Dice.going_home_turn(edit self, planner: Name) -> List<Command> {
  if @parts_worked.is_empty() or not @one_in(8) { return @return_turn(planner) }
  duty = @pick(@parts_worked)
  change = match @rng.below(4) {
    0..=1 => cancel(duty)
    2 => assign(duty, @pick(officers))
    else => Change { duty, action: :set(@duty()) }
  }

  if planner is "ann" { [:add([change])] } else { [:discard, :add([change]), :publish] }
}
