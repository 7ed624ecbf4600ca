import random
import ./examples { at_hour }

const noon: Minute = at_hour(12)

fn member(name: Name, skills: [Name]) -> Member {
  Member { name, officer: Officer { skills: skills.map(skill => Skill { name: skill }) } }
}

fn one(need: Need) -> Post { Post { need, count: 1 } }

test "an officer with two skills fills only one post" {
  posts = [one(:skill("driver")), one(:skill("medic"))]
  expect staff(posts, [member("pc1", ["driver", "medic"])], noon).vacancies.sum() == 1
}

test "an officer with two skills takes the post that nobody else can" {
  posts = [one(:skill("driver")), one(:skill("medic"))]
  crew = [member("pc1", ["driver", "medic"]), member("pc2", ["driver"]), member("pc3", [])]
  staffed = staff(posts, crew, noon)
  expect staffed.seats == [1, 0, none] and staffed.vacancies == [0, 0]
}

test "only the officer who is named can go to court, and they then fill nothing else" {
  posts = [one(:anyone), one(:officer("pc1"))]
  expect staff(posts, [member("pc1", [])], noon).vacancies == [1, 0]
  expect staff(posts, [member("pc2", []), member("pc3", [])], noon).vacancies == [0, 1]
}

test "a skill has to last to the end of the duty" {
  crew = [
    Member { name: "pc1", officer: Officer { skills: [Skill { name: "medic", until: noon }] } },
  ]
  expect staff([one(:skill("medic"))], crew, noon).vacancies == [0]
  expect staff([one(:skill("medic"))], crew, noon + 1).vacancies == [1]
}

// Tries every way to give the members from `at` on a post that's still open.
fn most_filled(can_fill: [[Bool; 5]], open: [Int; 5], at: Size) -> Int {
  if at == can_fill.size { return 0 }
  var best = most_filled(can_fill, open, at + 1)
  for post in 0..5 {
    if open[post] == 0 or not can_fill[at][post] { continue }
    var left = copy open
    left[post] -= 1
    best = max(best, 1 + most_filled(can_fill, left, at + 1))
  }

  best
}

type Few = Int where 1 <= it <= 2

test "as many posts are filled as by trying every way" (holds: List<[Bool; 3]>, counts: [Few; 4]) {
  skills: List<Name> = ["driver", "medic", "dog"]
  needs: List<Need> = [:skill("driver"), :skill("medic"), :skill("dog"), :anyone, :officer("pc1")]
  open: [Int; 5] = [counts[0], counts[1], counts[2], counts[3], 1]

  var crew = List<Member>(), can_fill = List<[Bool; 5]>()
  for at, held in holds.first_items(7) {
    crew.push(
      member("pc{at}", skills.filter(skill => held[skills.find(skill) else panic("listed")]))
    )
    can_fill.push([held[0], held[1], held[2], true, at == 1])
  }

  posts = List.filled_by(5, at => Post { need: needs[at], count: open[at] })
  staffed = staff(posts, crew, noon)
  lack = open.sum() - most_filled(can_fill, open, 0)
  expect staffed.vacancies.sum() == lack
  expect staffed.least_lack() == lack
}

// Returns the vacancies that are left by each way to seat the crew.
fn every_outcome(posts: [Post], crew: [Member]) -> List<List<Int>> {
  first = crew.first() else return [posts.map(post => Int(post.count))]
  var outcomes = Set<List<Int>>()
  for others in every_outcome(posts, crew[1..]) {
    for at, post in posts {
      if others[at] == 0 or not first.can_fill(post.need, noon) { continue }
      var left = copy others
      left[at] -= 1
      outcomes.add(left)
    }

    outcomes.add(others)
  }

  outcomes.keys()
}

test "the posts left empty are the fewest and least needed, whatever order the crew is in" (
  holds: List<[Bool; 3]>,
  counts: [Few; 4],
  seed: u32,
) {
  skills: List<Name> = ["driver", "medic", "dog"]
  var posts = List.filled_by(3, at => Post { need: :skill(skills[at]), count: counts[at] })
  posts.append([Post { need: :anyone, count: counts[3] }, one(:officer("pc1"))])

  var crew = List<Member>(), rng = random.new(seed)
  for at, held in holds.first_items(7) {
    crew.push(member("pc{at}", [0, 1, 2].filter(it => held[it]).map(it => skills[it])))
  }

  rng.shuffle(edit posts)
  rng.shuffle(edit crew)
  places = [0, 1, 2, 3, 4]
  most_needed_first = places.filter(at => posts[at].need is :officer(_))
    + places.filter(at => posts[at].need is :skill(_))
    + places.filter(at => posts[at].need is :anyone)

  outcomes = every_outcome(posts, crew)
  best = outcomes.min_by(left => (left.sum(), most_needed_first.map(at => left[at])))
  expect staff(posts, crew, noon).vacancies.map(count => Int(count)) == best
}
