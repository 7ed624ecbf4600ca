// Duties that an absence has left short, and finding officers for them.
import server/scenarios
import ../main { exchange, notices, publish, send, with_patrols, with_server }

with scenarios

const monday = "2027-03-22T08:00 2027-03-22T16:00"

// Publications 1 to 7 make six officers, and staff Saturday, Sunday night and Monday. Publication 8
// sends pc1 on leave as Saturday's duty ends, which leaves only pc2 for Monday's two posts.
fn with_monday_short(scenario: fn()) {
  with_server(() => {
    for officer in ["pc1 driver", "pc2 driver medic", "pc3 medic", "pc4", "pc5 driver"] {
      _ = send("sue", "OFFICER {officer}")
    }

    expect send("sue", "OFFICER pc6 driver psu/2027-03-22") == "OK 6"
    _ = send("bob", "DUTY sat 2027-03-20T08:00 2027-03-20T16:00\nASSIGN sat pc1 pc3")
    _ = send("bob", "DUTY night 2027-03-21T18:00 2027-03-22T02:00\nASSIGN night pc5")
    expect publish("bob", "DUTY mon {monday} driver medic\nASSIGN mon pc1 pc2") == "OK 7"
    expect send("sue", "ABSENT pc1 2027-03-20T16:00 2027-04-01") == "UNASSIGN mon pc1\nOK 8"
    scenario()
  })
}

// Returns the problems that a line brings Bob, who then discards it.
fn bob_tries(line: Str) -> List<Text> {
  heard = exchange("bob", "{line}\n").filter(it => it.starts_with("* BROKEN"))
  _ = send("bob", "DISCARD")
  heard
}

// ## What a short duty allows

test "leave takes its officer off only the duties in it, and no other can be moved into it" {
  with_monday_short(() => {
    expect send("ann", "ROSTER 2027-03-20").contains("CREW sat pc1")
    expect send("ann", "PUBLICATION 8").lines()[1..]
      == ["ABSENT pc1 2027-03-20T16:00 2027-04-01T00:00", "UNASSIGN mon pc1", "OK"]
    expect bob_tries("DUTY sat 2027-03-20T10:00 2027-03-20T18:00")
      == ["* BROKEN absent/sat/pc1 | DUTY sat | pc1 is absent for 2h of sat | your own"]
  })
}

test "a draft may leave a short duty as short, but not make it shorter or move it" {
  with_monday_short(() => {
    expect publish("bob", "ASSIGN mon pc4") == "OK 9"
    expect bob_tries("UNASSIGN mon pc2")
      == ["* BROKEN posts/mon | UNASSIGN mon pc2 | mon would lack driver medic | your own"]
    expect bob_tries("DUTY mon 2027-03-22T09:00 2027-03-22T17:00 driver medic")
      == ["* BROKEN posts/mon | DUTY mon | mon would lack medic | your own"]
  })
}

test "an officer on a short duty may lose a skill, so long as they still fill a post" {
  with_monday_short(() => {
    expect send("sue", "OFFICER pc2").starts_with("ERR broken ")
    expect send("sue", "OFFICER pc2 driver") == "OK 9"
    expect send("sue", "GAPS 2027-03-20 2027-03-28") == "GAP mon {monday} medic\nOK"
  })
}

test "cover closes a gap, and the officer who was absent still comes back" {
  with_monday_short(() => {
    expect publish("bob", "ASSIGN mon pc3") == "OK 9"
    expect send("sue", "GAPS 2027-03-20 2027-03-28") == "OK"

    expect send("sue", "PRESENT pc1 2027-03-01 2027-05-01") == "ASSIGN mon pc1\nOK 10"
    expect send("ann", "SHIFTS pc1 2027-03-22 2027-03-22") == "SHIFT mon {monday}\nOK"
    expect send("sue", "PRESENT pc1 2027-03-01 2027-05-01").starts_with("ERR missing ")
  })
}

// Publications 1 to 4 make a driver who is also a medic, two other drivers, and pc3, who has no
// skill. Publication 5 has the lines.
fn with_duty(lines: Str, scenario: fn()) {
  with_server(() => {
    _ = send("sue", "OFFICER pc1 driver medic\nOFFICER pc2 driver\nOFFICER pc3\nOFFICER pc4 driver")
    expect publish("bob", lines) == "OK 5"
    scenario()
  })
}

test "an absence doesn't let a draft swap a witness for the officer whom court now lacks" {
  with_duty(
    "DUTY court 2027-03-09T09:00 2027-03-09T13:00 driver @pc3\nASSIGN court pc2 pc3",
    () => {
      _ = send("ann", "UNASSIGN court pc3\nASSIGN court pc4")
      expect send("sue", "ABSENT pc2 2027-03-09T12:00 2027-03-10") == "UNASSIGN court pc2\nOK 6"
      expect send("ann", "CHECK")
        == "BROKEN posts/court | UNASSIGN court pc3 | court would lack @pc3 | your own\nOK"
      expect send("ann", "PUBLISH") == "ERR broken your draft has 1 problem"
      expect publish("ann", "DROP court pc3") == "OK 7"
    },
  )
}

// ## Which posts are empty

test "a duty that loses officers lacks any first, and then its skills from the last" {
  times = "2027-03-06T08:00 2027-03-06T16:00"
  with_duty("DUTY p {times} driver medic any\nASSIGN p pc1 pc2 pc3", () => {
    _ = notices("ann")
    expect exchange("ann", "UNASSIGN p pc3\n")
      == ["* BROKEN posts/p | UNASSIGN p pc3 | p would lack any | your own", "OK"]
    _ = send("ann", "DISCARD")

    expect send("sue", "ABSENT pc3 2027-03-06 2027-03-07") == "UNASSIGN p pc3\nOK 6"
    expect send("sue", "GAPS 2027-03-06 2027-03-06") == "GAP p {times} any\nOK"
    expect send("sue", "ROSTER 2027-03-06").lines()[1..]
      == ["CREW p pc1 as medic", "CREW p pc2 as driver", "OK"]

    expect send("sue", "ABSENT pc2 2027-03-06 2027-03-07") == "UNASSIGN p pc2\nOK 7"
    expect send("sue", "GAPS 2027-03-06 2027-03-06") == "GAP p {times} medic any\nOK"
    expect send("sue", "ROSTER 2027-03-06").lines()[1..] == ["CREW p pc1 as driver", "OK"]
  })
}

test "a skill is filled before any, even if the duty lists it later" {
  times = "2027-03-12T08:00 2027-03-12T16:00"
  with_duty("DUTY q {times} any:2 medic\nASSIGN q pc1 pc2 pc3", () => {
    expect send("sue", "ABSENT pc3 2027-03-12 2027-03-13") == "UNASSIGN q pc3\nOK 6"
    expect send("sue", "GAPS 2027-03-12 2027-03-12") == "GAP q {times} any\nOK"
    expect send("sue", "ROSTER 2027-03-12").lines()[1..]
      == ["CREW q pc1 as medic", "CREW q pc2 as any", "OK"]
  })
}

test "the short live duties are listed by start and then name, with the posts that are empty" {
  with_patrols(() => {
    night = "2027-06-01T22:00 2027-06-02T06:00"
    _ = send("sue", "OFFICER pc3\nOFFICER pc4")
    _ = send("bob", "DUTY raid {night} @pc1\nASSIGN raid pc1")
    expect publish("bob", "DUTY gate {night} driver any:2\nASSIGN gate pc2 pc3 pc4") == "OK 6"
    for officer in ["pc1", "pc3", "pc4"] {
      _ = send("sue", "ABSENT {officer} 2027-01-01 2028-01-01")
    }

    _ = send("ann", "CANCEL gate")

    expect send("ann", "ROSTER 2027-06-02").contains("CREW gate pc2 as driver")
    gaps = "GAP gate {night} any:2\nGAP raid {night} @pc1\nOK"
    expect send("ann", "GAPS 2027-06-02 2027-06-02") == gaps
    expect send("ann", "GAPS 2027-03-01 2027-06-01")
      == "GAP late 2027-03-01T14:00 2027-03-01T22:00 driver\n{gaps}"
    expect send("ann", "GAPS 2027-03-02 2027-05-31") == "OK"
    expect send("ann", "GAPS 2027-06-02 2027-06-01").starts_with("ERR syntax ")
  })
}

// ## Who is free

const free_on_monday = "FREE pc6 fills 0h driver\nFREE pc3 fills 8h medic\nFREE pc4 spare 0h"

test "FREE lists those who fill a post first, and then by their hours" {
  with_monday_short(() => { expect send("bob", "FREE mon") == "{free_on_monday}\nOK" })
}

test "FREE goes by the planner's own draft, and nobody else's" {
  with_monday_short(() => {
    _ = send("bob", "UNASSIGN night pc5\nDUTY m 2027-03-27T22:00 2027-03-28T07:00 driver")
    expect send("bob", "FREE mon") == "FREE pc5 fills 0h driver\n{free_on_monday}\nOK"
    expect send("ann", "FREE mon") == "{free_on_monday}\nOK"
    expect send("ann", "FREE m").starts_with("ERR missing ")
  })
}

test "FREE lists just those whom an ASSIGN would give no problem" {
  with_patrols(() => {
    _ = send("sue", "OFFICER pc3\nOFFICER pc4\nOFFICER pc5 medic/2028-01-01 driver\nOFFICER pc6")
    _ = send("sue", "RULES 2027-03-02 11h 12h 12h\nABSENT pc3 2027-03-02T13:59 2027-04-01")
    _ = send("sue", "ABSENT pc5 2027-02-27 2027-03-02T06:00")

    // pc1 would be short of rest, and pc4 over their hours in a later week. Half an hour of pc2's
    // shift is in the week that ends with this one.
    _ = send("ann", "DUTY fri 2027-03-05T08:00 2027-03-05T12:01\nASSIGN fri pc4")
    _ = send("ann", "DUTY tue 2027-02-23T08:00 2027-02-23T14:30\nASSIGN tue pc2")
    expect send("ann", "FREE early").lines()
      == ["FREE pc5 spare 0h medic driver", "FREE pc6 spare 0h", "FREE pc2 spare 0h30 driver", "OK"]

    number = each(1..=6)
    expect send("ann", "ASSIGN early pc{number}\nCHECK").contains("BROKEN") == (number is 1 | 3 | 4)
    expect not send("ann", "FREE early").contains("pc{number}")
  })
}

test "an officer whom my draft took off a duty is FREE for it, unless I've booked them elsewhere" {
  with_patrols(() => {
    _ = send("ann", "UNASSIGN late pc1")
    expect send("ann", "FREE late")
      == "FREE pc1 fills 0h driver medic\nFREE pc2 fills 0h driver\nOK"
    _ = send("ann", "ASSIGN early pc1")
    expect send("ann", "FREE late") == "FREE pc2 fills 0h driver\nOK"
    expect send("ann", "CANCEL late\nFREE late") == "OK\nERR missing there's no duty late"
  })
}
