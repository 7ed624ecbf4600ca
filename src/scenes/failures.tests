// Crashes, failing disks and lost connections.
import server/scenarios { send_sigterm, set_disk_fault, start, wait, write_bytes }
import ../main {
  exchange, late, no_rest, restart, send, sign_in, with_patrols, with_server, without_times,
}

with scenarios

test "officers survive a power failure" {
  with_server(() => {
    expect send("sue", "OFFICER pc2\nOFFICER pc1 driver medic/2027-06-01") == "OK 1\nOK 2"
    restart()
    expect sign_in("after", "ann") == "OK ann 2"
    expect send("after", "OFFICERS") == "OFFICER pc1 driver medic/2027-06-01T00:00\nOFFICER pc2\nOK"
  })
}

test "a write that can't be saved isn't seen" {
  with_server(() => {
    set_disk_fault(:full)
    expect send("sue", "OFFICER pc1") == "ERR down nothing was saved"
    expect send("ann", "OFFICERS") == "OK"
  })
}

test "a server that starts on a full disk can still be read" {
  with_server(() => {
    _ = send("sue", "OFFICER pc1")
    send_sigterm()
    set_disk_fault(:full)
    start([])
    expect sign_in("after", "ann") == "OK ann 1"
    expect send("after", "OFFICERS") == "OFFICER pc1\nOK"
  })
}

// This runs many times, each with a different fault inside `simulate`: a crash, a power loss, a
// full disk or a failed sync, at each write and sync in turn.
test "whatever fails, a publication and its rechecks are saved whole or not at all" {
  set_time_limit(120s)
  with_patrols(() => {
    _ = send("ann", "ASSIGN early pc2")
    _ = send("bob", "UNASSIGN late pc1\nASSIGN late pc2")
    reply = simulate(() => send("bob", "PUBLISH"))

    // If no reply came, a slow disk may still be saving it, and could finish between the two reads.
    if reply.is_empty() { wait(10s) }

    _ = sign_in("ann-after", "ann")
    _ = sign_in("bob-after", "bob")
    seen = (send("bob-after", "ROSTER 2027-03-01\nDRAFT"), send("ann-after", "CHECK"))
    was_saved = seen
      == (
        "{late}\nCREW late pc2 as driver\nOK\nOK",
        "{no_rest.trim_prefix("* ")} | by bob in 4\nOK",
      )
    was_dropped =
      seen == ("{late}\nCREW late pc1 as driver\nOK\nUNASSIGN late pc1\nASSIGN late pc2\nOK", "OK")
    expect if reply == "OK 4" {
      was_saved
    } else if reply == "ERR down nothing was saved" {
      was_dropped
    } else {
      was_saved or was_dropped
    }
  })
}

test "a publication whose connection is lost may land after its planner has signed in again" {
  with_patrols(() => {
    _ = send("bob", "ASSIGN late pc2")
    set_disk_fault(:slow(2s))
    expect write_bytes("bob", "PUBLISH\n", 100ms).bytes().is_empty()
    scenarios.close("bob")

    expect sign_in("again", "bob") == "OK bob 3"
    expect send("again", "DRAFT") == "ASSIGN late pc2\nOK"

    // It's safe to ask again, since that waits for the first.
    expect without_times(exchange("again", "PUBLISH\n"))
      == ["* PUBLISHED 4 bob", "ERR empty your draft has no changes"]
  })
}
