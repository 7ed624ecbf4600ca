// Who fills which of a duty's posts. Counting the holders of each skill would count an officer with
// two skills twice, so this matches officers to posts.
import graph
import ./calendar { Minute }
import ./names { Name }

// A skill that has an `until` counts only for duties that end by then.
pub data Skill { name: Name, until: Minute? = none }
pub data Officer { skills: List<Skill> }

// A court date needs one particular officer.
pub type Need = anyone | skill(Name) | officer(Name)

pub type Headcount = Int where 1 <= it <= 5_000
pub data Post { need: Need, count: Headcount }

// An officer who is on the duty.
pub data Member { name: Name, officer: Officer }

// How a crew fills the posts of a duty that ends at `end`.
pub data Staffing {
  posts: [Post],
  crew: [Member],
  end: Minute,
  seats: List<Size?>,     // for each member, the one post that they fill, or none if they're spare
  vacancies: List<Size>,  // for each post, how many more officers it needs
} where seats.size == crew.size and vacancies.size == posts.size

spec fn is_qualified(member: Member, need: Need, end: Minute) -> Bool {
  match need {
    :anyone => true
    :officer(name) => member.name == name
    :skill(name) => any skill in member.officer.skills {
      skill.name == name and if skill.until is some(until) { end <= until }
    }
  }
}

// Each member takes at most one post, which they're qualified for.
spec fn is_seating(seats: [Size?], crew: [Member], posts: [Post], end: Minute) -> Bool {
  seats.size == crew.size and every at in 0..crew.size {
    if seats[at] is some(post) {
      post < posts.size and is_qualified(crew[at], posts[post].need, end)
    }
  }
}

// How many more officers the posts need.
spec fn lack_with(seats: [Size?], posts: [Post]) -> Int {
  claim result >= 0
  decreases posts.size

  last = posts.last() else return 0
  at = posts.size - 1
  lack_with(seats, posts[..at]) + max(last.count - seats.count(seat => seat == at), 0)
}

// The crew can be seated so that the posts need no more than `lack` other officers.
pub spec fn can_fill_posts(crew: [Member], posts: [Post], end: Minute, lack: Int) -> Bool {
  opaque
  any seats: List<Size?> {
    is_seating(seats, crew, posts, end) and lack_with(seats, posts) <= lack
  }
}

// An officer with two skills never stands in for two people.
pub proof fn two_posts_take_two(
  crew: [Member],
  posts: [Post],
  end: Minute,
  one: Size,
  other: Size,
) {
  require can_fill_posts(crew, posts, end, 0), one < other < posts.size
  claim any first in 0..crew.size {
    is_qualified(crew[first], posts[one].need, end) and any second in 0..crew.size {
      second != first and is_qualified(crew[second], posts[other].need, end)
    }
  }

  prove every seats: List<Size?> {
    if lack_with(seats, posts) <= 0 {
      seats.count(seat => seat == one) >= 1 and seats.count(seat => seat == other) >= 1
    }
  } by {
    lack_has_each_post(seats, posts, one)
    lack_has_each_post(seats, posts, other)
  }
}

proof fn lack_has_each_post(seats: [Size?], posts: [Post], at: Size) {
  require at < posts.size
  claim lack_with(seats, posts) >= posts[at].count - seats.count(seat => seat == at)
  decreases posts.size

  if at < posts.size - 1 { lack_has_each_post(seats, posts[..posts.size - 1], at) }
}

proof fn lack_is_total(seats: [Size?], posts: [Post], vacancies: [Size]) {
  require vacancies.size == posts.size
  require every at in 0..posts.size {
    vacancies[at] == max(posts[at].count - seats.count(seat => seat == at), 0)
  }

  claim lack_with(seats, posts) == vacancies.sum()
  decreases posts.size

  if posts.size > 0 {
    lack_is_total(seats, posts[..posts.size - 1], vacancies[..posts.size - 1])
  }
}

// Fills as many as can be filled of the posts of a duty that ends at `end`. Where that leaves a
// choice, named officers' posts come first, then skills in their order, and those for anyone last.
pub fn staff(posts: [Post], crew: [Member], end: Minute) -> Staffing {
  claim result.posts == posts and result.crew == crew and result.end == end
  claim result.seats.size == crew.size and result.vacancies.size == posts.size

  // Only a qualified officer fills a post.
  claim every at in 0..crew.size {
    if result.seats[at] is some(post) {
      post < posts.size and is_qualified(crew[at], posts[post].need, end)
    }
  }

  // A post is full only if it has enough officers of its own, who fill no other.
  claim every post in 0..posts.size {
    result.vacancies[post] == max(posts[post].count - result.seats.count(seat => seat == post), 0)
  }

  claim every lack: Int {
    if result.vacancies.sum() <= lack { can_fill_posts(crew, posts, end, lack) }
  }

  options = list_options(posts, crew, end)
  is_chosen = choose(posts, crew.size, options)
  var seats = List<Size?>.filled(crew.size, none)
  for at, option in options {
    if is_chosen[at] { seats[option.member] = option.post }
  }

  vacancies = List.filled_by(posts.size, post => vacancies_of(posts[post], post, seats))
  proof lack_is_total(seats, posts, vacancies)
  Staffing { posts, crew, end, seats, vacancies }
}

// Returns the posts that aren't full, each with the number of officers that it lacks.
pub fn Staffing.vacant(self) -> List<Post> {
  claim result.is_empty() == @vacancies.all(count => count == 0)

  var found = List<Post>()
  for at, count in @vacancies {
    if count > 0 { found.push(Post { need: @posts[at].need, count }) }
  }

  found
}

// Returns the names of those who fill no post.
pub fn Staffing.spares(self) -> Set<Name> {
  var names = Set<Name>()
  for at, member in @crew {
    if @seats[at] is none { names.add(member.name) }
  }

  names
}

// Returns the needs that one more officer could meet to fill a vacancy. They may take it
// themselves, or take the place of someone who can move toward it.
pub fn Staffing.open_needs(self) -> List<Need> {
  var is_open = @vacancies.map(count => count > 0)
  var pending = @vacant().map(post => post.need), open = List<Need>()
  while pending.pop() is some(need) {
    for at, member in @crew {
      post = @seats[at] else continue
      if is_open[post] or not member.can_fill(need, @end) { continue }
      is_open[post] = true
      pending.push(@posts[post].need)
    }

    open.push(need)
  }

  open
}

// Returns how many officers the duty lacks, however its crew is seated. That's how far the posts
// whose needs are open outnumber the members who could fill any of them.
//
// The vacancies add up to the same number, but only because the matching is a largest one, which
// isn't proved. This is proved never to be too high, so it's the one to use as an allowance.
pub fn Staffing.least_lack(self) -> Int {
  claim every part: List<Member>, lack: Int {
    if is_part_of(part, @crew) and can_fill_posts(part, @posts, @end, lack) { result <= lack }
  }

  open = @open_needs()
  wanted = @posts.sum(post => if open.has(post.need) { Int(post.count) } else { 0 })
  able = @crew.count(member => open.any(need => member.can_fill(need, @end)))
  prove every part: List<Member>, lack: Int {
    if is_part_of(part, @crew) and can_fill_posts(part, @posts, @end, lack) {
      max(wanted - able, 0) <= lack
    }
  } by {
    too_few_are_able(part, @posts, @end, open, lack)
    part_has_no_more_able(part, @crew, @end, open)
  }

  max(wanted - able, 0)
}

// Returns whether finding more officers for the posts in `extra` would fill the duty.
pub fn would_fill(posts: [Post], crew: [Member], end: Minute, extra: [Post]) -> Bool {
  // An officer who is asked for by name can't be found twice.
  recruits = extra.filter(it => not crew.any(member => it.need == :officer(member.name)))
  if crew.size + recruits.sum(it => it.count) < posts.sum(it => it.count) { return false }

  // There are enough heads, so whoever is left over can take the posts that are for anyone.
  left = posts.filter(post => post.need is not :anyone).filter_map(post => {
    found = recruits.filter(it => it.need == post.need).sum(it => it.count)
    Headcount.of(post.count - found).map(count => Post { need: post.need, count })
  })

  staff(left, crew, end).vacancies.all(count => count == 0)
}

fn vacancies_of(post: Post, at: Size, seats: [Size?]) -> Size {
  max(post.count - seats.count(seat => seat == at), 0)
}

// A member who could fill a post.
data Option { member: Size, post: Size }

fn list_options(posts: [Post], crew: [Member], end: Minute) -> List<Option> {
  claim every it in result {
    it.member < crew.size
      and it.post < posts.size
      and is_qualified(crew[it.member], posts[it.post].need, end)
  }

  var options = List<Option>()
  for at, member in crew {
    // An officer who is asked for by name takes that post, so it's never the one that's reported
    // as vacant while they're there.
    if posts.find_where(it => it.need == :officer(member.name)) is some(post) {
      options.push(Option { member: at, post })
      continue
    }

    for post, it in posts {
      if member.can_fill(it.need, end) { options.push(Option { member: at, post }) }
    }
  }

  options
}

pub fn Member.can_fill(self, need: Need, end: Minute) -> Bool {
  match need {
    :anyone => true
    :officer(name) => @name == name
    :skill(name) => @officer.skills.any(skill => skill.name == name and skill.counts_at(end))
  }
}

pub fn Skill.counts_at(self, end: Minute) -> Bool { end <= (@until else end) }

// Returns whether each option is part of a largest matching. One unit flows from the source to each
// member, along an option to a post, and on to the sink.
fn choose(posts: [Post], crew_size: Size, options: [Option]) -> List<Bool> {
  claim result.size == options.size

  source = crew_size + posts.size
  sink = source + 1
  var edges = List<(Int, Int)>()
  for option in options { edges.push((option.member, crew_size + option.post)) }
  for member in 0..crew_size { edges.push((source, member)) }

  var capacities = List.filled(edges.size, u32(1))
  for at, post in posts {
    edges.push((crew_size + at, sink))
    capacities.push(u32(post.count))
  }

  network = graph.Network.from_edges(sink + 1, edges) else panic("every edge joins two nodes")
  var flow = network.max_flow(source, sink, capacities)

  // If there aren't enough to go round, the cheapest posts are filled. An officer who is asked for
  // by name has only that option, so the cost of their post makes no difference.
  if flow.total < posts.sum(post => post.count) {
    var costs = List.filled(edges.size - posts.size, u32(0))
    for at, post in posts {
      costs.push(u32(if post.need is :anyone { posts.size } else { at }))
    }

    flow = network.min_cost_flow(source, sink, capacities, costs, flow.total)
  }

  List.filled_by(options.size, at => flow.edge_flows[at] > 0)
}

// ## Why no seating lacks fewer than `least_lack`
// This holds for any set of needs, so the proof doesn't rely on the matching.

pub spec fn is_part_of(part: [Member], crew: [Member]) -> Bool {
  part.all_distinct(member => member.name) and every member in part { crew.has(member) }
}

spec fn places_for(needs: [Need], posts: [Post]) -> Int {
  posts.sum(post => if needs.has(post.need) { Int(post.count) } else { 0 })
}

spec fn can_meet(member: Member, needs: [Need], end: Minute) -> Bool {
  any need in needs { is_qualified(member, need, end) }
}

// The seat is at one of the first `count` posts, and that has one of the needs.
spec fn is_for(seat: Size?, needs: [Need], posts: [Post], count: Int) -> Bool {
  seat is some(at) and at < count and at < posts.size and needs.has(posts[at].need)
}

proof fn too_few_are_able(crew: [Member], posts: [Post], end: Minute, needs: [Need], lack: Int) {
  require can_fill_posts(crew, posts, end, lack)
  claim lack >= 0 and lack >= places_for(needs, posts) - crew.count(it => can_meet(it, needs, end))

  prove every seats: List<Size?> {
    if is_seating(seats, crew, posts, end) {
      lack_with(seats, posts)
        >= places_for(needs, posts) - crew.count(it => can_meet(it, needs, end))
    }
  } by {
    // Whoever is seated at one of those posts can meet its need, so no more are seated than that.
    too_few_are_seated(seats, posts, needs, posts.size)
  }
}

proof fn too_few_are_seated(seats: [Size?], posts: [Post], needs: [Need], count: Int) {
  require 0 <= count <= posts.size
  claim lack_with(seats, posts[..count])
    >= places_for(needs, posts[..count]) - seats.count(seat => is_for(seat, needs, posts, count))
  decreases count

  if count > 0 {
    too_few_are_seated(seats, posts, needs, count - 1)
    one_more_post(seats, posts, needs, count - 1)
  }
}

proof fn one_more_post(seats: [Size?], posts: [Post], needs: [Need], at: Size) {
  require at < posts.size
  claim seats.count(seat => is_for(seat, needs, posts, at + 1))
    == seats.count(seat => is_for(seat, needs, posts, at))
      + if needs.has(posts[at].need) { seats.count(seat => seat == at) } else { 0 }
  decreases seats.size

  if seats.size > 0 { one_more_post(seats[..seats.size - 1], posts, needs, at) }
}

proof fn part_has_no_more_able(part: [Member], crew: [Member], end: Minute, needs: [Need]) {
  require is_part_of(part, crew)
  claim part.count(it => can_meet(it, needs, end)) <= crew.count(it => can_meet(it, needs, end))
  decreases part.size

  if part.last() is some(last) and crew.find_where(it => it == last) is some(at) {
    part_has_no_more_able(part[..part.size - 1], crew.without(at), end, needs)
  }
}
