import ./examples { assign, roster_of, set }
import ./problems { Drafted }
import ./working_time

test "a bystander isn't named, even in a roster where the vacancy would be a new one" {
  changes = [set("a", 0, 13, ["dog"]), assign("a", "pc1"), set("b", 14, 22), assign("b", "pc1")]
  var live = roster_of([])
  live.set_limits(examples.at_hour(0), working_time.Limits {
    ..working_time.default_limits,
    max_week: 20 * 60,
  })

  tried = problems.dry_run(live, changes.map(change => Drafted { change }))

  var saved = Findings()
  saved.update("ann", tried.found, tried.view, none)
  before = saved.warnings_for("ann")
  expect ["posts/a", "length/a/pc1", "clash/a/pc1/b", "hours/a/pc1"].all(id => before.has(id))

  worse = tried.view.with_changes([set("a", 0, 13, ["dog", "horse"])])
  saved.update("ann", tried.found, worse, Cause { planner: "bob", publication: 1 })
  expect saved.warnings_for("ann") == before
}
