// Editing a draft, and publishing it.
import server/scenarios
import ../main { early, restart, send, with_patrols, with_server }

with scenarios

test "a draft is private, and is kept through a power failure" {
  with_server(() => {
    court = "DUTY court 2027-03-03T09:00 2027-03-03T13:00 @pc1 any:2 medic"
    _ = send("sue", "OFFICER pc1")
    _ = send("ann", "{court}\nASSIGN court pc1")
    expect send("sue", "DRAFT") == "OK"
    expect send("sue", "ASSIGN court pc1") == "ERR missing there's no duty court"
    expect send("sue", "DROP court") == "ERR missing your draft has no such change"
    expect send("sue", "DISCARD") == "OK"

    restart()
    expect send("ann", "DRAFT") == "{court}\nASSIGN court pc1\nOK"
  })
}

test "a line is added to a draft whole or not at all" {
  with_server(() => {
    _ = send("sue", "OFFICER pc1")
    expect send("ann", early) == "OK"
    expect send("ann", "ASSIGN early pc1 pc9") == "ERR missing there's no officer pc9"
    expect send("ann", "DRAFT") == "{early}\nOK"
  })
}

test "a draft is published whole or not at all" {
  with_patrols(() => {
    expect send("ann", "PUBLISH") == "ERR empty your draft has no changes"
    _ = send("ann", "ASSIGN late pc2\nASSIGN early pc1")
    expect send("ann", "PUBLISH") == "ERR broken your draft has 1 problem"
    expect send("ann", "PUBLICATION 4") == "ERR missing there's no publication 4"

    _ = send("ann", "UNASSIGN late pc1")
    expect send("ann", "PUBLISH") == "OK 4"
    expect send("ann", "DRAFT") == "OK"
    expect send("ann", "PUBLICATION 4").lines()[1..]
      == ["ASSIGN early pc1", "UNASSIGN late pc1", "ASSIGN late pc2", "OK"]
  })
}
