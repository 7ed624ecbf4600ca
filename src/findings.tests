import ./examples { assign, roster_of, set }
import ./problems { Drafted }
import ./working_time

test "a bystander isn't named, even if every problem is said to be worse" {
  changes = [set("a", 0, 13, ["dog"]), assign("a", "pc1"), set("b", 14, 22), assign("b", "pc1")]
  var live = roster_of([])
  live.set_limits(examples.at_hour(0), working_time.Limits {
    ..working_time.default_limits,
    max_week: 20 * 60,
  })

  found = problems.of_draft(live, changes.map(change => Drafted { change }))

  var saved = Findings()
  saved.update("ann", found, none, Set())
  before = saved.of("ann")
  expect ["posts/a", "length/a/pc1", "clash/a/pc1/b", "hours/a/pc1"].all(id => before.has(id))

  saved.update(
    "ann",
    found,
    Cause { planner: "bob", publication: 1 },
    Set.of(found.map(it => it.id())),
  )
  expect saved.of("ann") == before
}
