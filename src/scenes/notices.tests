// What a planner is told of their draft's problems, and who is named for them.
import server/scenarios { set_disk_fault, write_bytes }
import ../main {
  exchange, no_rest, notices, publish, restart, send, sign_in, token_of, with_patrols, with_server,
}

with scenarios

// ## Rechecking

test "a problem names the change, what's wrong with it, and who caused it" {
  with_patrols(() => {
    _ = send("ann", "ASSIGN early pc2")
    expect send("ann", "CHECK") == "OK"

    (lines, expected) = each(
      (
        "ASSIGN late pc2",
        "clash/early/pc2/late | ASSIGN early pc2 | pc2 would rest 8h between early and late, and needs 11h",
      ),
      (
        "DUTY night 2027-03-01T22:00 2027-03-02T06:01\nASSIGN night pc2",
        "clash/early/pc2/night | ASSIGN early pc2 | pc2 would be on both early and night",
      ),
      (
        "DUTY early 2027-03-02T06:00 2027-03-02T18:30",
        "length/early/pc2 | ASSIGN early pc2 | pc2 would work 12h30 in one shift, and may work 12h",
      ),
      ("CANCEL early", "gone/early/pc2 | ASSIGN early pc2 | there's no duty early"),
    )
    _ = publish("bob", "{lines}")
    expect send("ann", "CHECK") == "BROKEN {expected} | by bob in 4\nOK"
  })
}

test "a planner is told at once when a colleague breaks their change, and when it works again" {
  with_patrols(() => {
    _ = send("ann", "ASSIGN early pc2")
    _ = notices("cat")

    _ = publish("bob", "ASSIGN late pc2")
    expect notices("ann") == ["* PUBLISHED 4 bob", "{no_rest} | by bob in 4"]
    expect notices("cat") == ["* PUBLISHED 4 bob"]

    _ = publish("bob", "UNASSIGN late pc2")
    expect notices("ann") == ["* PUBLISHED 5 bob", "* CLEARED clash/early/pc2/late"]
  })
}

test "a planner's own mistake comes before the reply, and on each of their connections" {
  with_patrols(() => {
    _ = sign_in("second", "ann")
    _ = notices("ann")
    vacancy = "* BROKEN posts/late | UNASSIGN late pc1 | late would lack driver | your own"
    expect exchange("ann", "UNASSIGN late pc1\n") == [vacancy, "OK"]
    expect notices("second") == [vacancy]
    expect exchange("second", "DROP late pc1\n") == ["* CLEARED posts/late", "OK"]
    expect notices("ann") == ["* CLEARED posts/late"]
  })
}

test "a planner who was away is told on signing in, even after a restart" {
  with_patrols(() => {
    _ = send("ann", "ASSIGN early pc2")
    _ = publish("bob", "ASSIGN late pc2")
    restart()
    expect exchange("after", "LOGIN {token_of("ann")}\n") == ["{no_rest} | by bob in 4", "OK ann 4"]
  })
}

test "a notice doesn't disturb a line that's half typed" {
  with_patrols(() => {
    _ = exchange("ann", "ASSIGN ear")
    _ = publish("bob", "CANCEL late")
    expect notices("ann") == ["* PUBLISHED 4 bob"]
    expect send("ann", "ly pc2\nDRAFT") == "OK\nASSIGN early pc2\nOK"
  })
}

test "a planner who pastes many lines is told of a problem without waiting for them all" {
  with_patrols(() => {
    _ = notices("ann")
    set_disk_fault(:slow(1s))
    lines = "UNASSIGN late pc1\n" + "ASSIGN early pc2\nUNASSIGN early pc2\n".repeat(10)
    heard = write_bytes("ann", lines, 3s).bytes().utf8_lossy()
    expect heard
      == "* BROKEN posts/late | UNASSIGN late pc1 | late would lack driver | your own\nOK\n"
  })
}

// ## Who is named

// Publications 1 to 4 make two drivers and pc3, and allow 16 hours in seven days.
fn with_short_weeks(scenario: fn()) {
  with_server(() => {
    _ = send("sue", "OFFICER pc1 driver medic\nOFFICER pc2 driver\nOFFICER pc3")
    expect send("sue", "RULES 2027-01-01 11h 12h 16h") == "OK 4"
    scenario()
  })
}

const patrol = "DUTY p 2027-04-01T08:00 2027-04-01T16:00 driver"

// Cat overfills the week before Ann's shift, and Bob the week after it by less.
test "a colleague is named for just as long as their own week is over, even after a restart" {
  with_short_weeks(() => {
    _ = send("ann", "DUTY a 2027-03-10T08:00 2027-03-10T18:00\nASSIGN a pc1")
    expect publish("cat", "DUTY c 2027-03-05T08:00 2027-03-05T18:00\nASSIGN c pc1") == "OK 5"
    _ = notices("ann")
    expect publish("bob", "DUTY b 2027-03-15T08:00 2027-03-15T16:00\nASSIGN b pc1") == "OK 6"
    expect notices("ann") == [
      "* PUBLISHED 6 bob",
      "* BROKEN hours/a/pc1 | ASSIGN a pc1 | pc1 would work 20h in seven days, and may work 16h | by cat in 5, bob in 6",
    ]

    restart()
    expect publish("cat", "CANCEL c") == "OK 7"
    only_bob = "BROKEN hours/a/pc1 | ASSIGN a pc1 | pc1 would work 18h in seven days, and may work 16h | by bob in 6\nOK"
    expect send("ann", "CHECK") == only_bob

    expect send("sue", "OFFICER pc4") == "OK 8"
    expect notices("ann") == ["* PUBLISHED 8 sue"]
    expect send("ann", "CHECK") == only_bob
  })
}

test "a colleague who puts back the driver that they took isn't named for a post added since" {
  with_short_weeks(() => {
    expect publish("bob", "{patrol}\nASSIGN p pc1 pc2") == "OK 5"
    _ = send("ann", "UNASSIGN p pc1")
    expect publish("bob", "UNASSIGN p pc2") == "OK 6"
    _ = send("ann", "{patrol} medic")
    expect send("ann", "CHECK")
      == "BROKEN posts/p | DUTY p, UNASSIGN p pc1 | p would lack driver medic | by bob in 6\nOK"

    expect publish("bob", "ASSIGN p pc2") == "OK 7"
    expect send("ann", "CHECK")
      == "BROKEN posts/p | DUTY p, UNASSIGN p pc1 | p would lack medic | your own\nOK"
  })
}

test "a CANCEL names whoever last put a new officer on its duty, even after a restart" {
  with_short_weeks(() => {
    expect publish("bob", "{patrol}\nASSIGN p pc1 pc2") == "OK 5"
    late_arrival = "BROKEN edited/p/pc3 | CANCEL p | pc3 has been assigned to p"
    _ = send("ann", "CANCEL p")
    expect publish("bob", "ASSIGN p pc3") == "OK 6"
    expect notices("ann") == ["* PUBLISHED 6 bob", "* {late_arrival} | by bob in 6"]
    expect send("ann", "PUBLISH") == "ERR broken your draft has 1 problem"

    expect publish("cat", "UNASSIGN p pc2 pc3") == "OK 7"
    expect notices("ann") == ["* PUBLISHED 7 cat", "* CLEARED edited/p/pc3"]
    restart()
    expect publish("cat", "ASSIGN p pc2 pc3") == "OK 8"
    expect send("ann", "CHECK") == "{late_arrival} | by cat in 8\nOK"

    expect publish("ann", "DROP p\nCANCEL p") == "OK 9"
    expect send("ann", "ROSTER 2027-04-01") == "OK"
  })
}
