// Planners who act at the same time.
import tasks
import server/scenarios
import ../main { exchange, no_rest, notices, planners, send, with_patrols }

with scenarios

test "when three planners publish the same officer at once, only one succeeds" {
  with_patrols(() => {
    rivals = planners[..3]
    for rival in rivals {
      _ = send(rival, "DUTY {rival} 2027-03-06T12:00 2027-03-06T20:00\nASSIGN {rival} pc2")
    }

    replies = simulate(only: [], () => tasks.map(rivals, rival => send(rival, "PUBLISH")))
    refused = "ERR broken your draft has 1 problem"
    expect replies.sorted() == [refused, refused, "OK 4"]
  })
}

test "when a CANCEL and an ASSIGN to its duty are published at once, only one succeeds" {
  with_patrols(() => {
    _ = send("ann", "CANCEL late")
    _ = send("bob", "ASSIGN late pc2")
    replies = simulate(only: [], () => tasks.map(planners[..2], it => send(it, "PUBLISH")))
    expect replies.sorted() == ["ERR broken your draft has 1 problem", "OK 4"]
  })
}

test "a change that's drafted just as a colleague publishes is still checked against it" {
  with_patrols(() => {
    _ = send("bob", "ASSIGN late pc2")
    _ = notices("ann")
    (heard, _) = simulate(
      only: [],
      () => tasks.all(() => exchange("ann", "ASSIGN early pc2\n"), () => send("bob", "PUBLISH")),
    )
    expect heard.count(line => line.starts_with(no_rest)) == 1
    expect send("ann", "PUBLISH") == "ERR broken your draft has 1 problem"
  })
}

test "a request's notices come before its reply, while others are writing too" {
  with_patrols(() => {
    _ = notices("ann")
    (heard, _, _) = simulate(
      only: [],
      () => tasks.all(
        () => exchange("ann", "DRAFT\nUNASSIGN late pc1\nDRAFT\nDROP late pc1\n"),
        () => send("bob", "CANCEL early\nDISCARD"),
        () => send("cat", "UNASSIGN late pc1"),
      ),
    )
    expect heard == [
      "OK",
      "* BROKEN posts/late | UNASSIGN late pc1 | late would lack driver | your own",
      "OK",
      "UNASSIGN late pc1",
      "OK",
      "* CLEARED posts/late",
      "OK",
    ]
  })
}
