// Answers that are right, but that a planner may not expect. README.md warns of the worst.
import server/scenarios
import ../main { exchange, notices, publish, restart, send, with_server }

with scenarios

// Publications 1 to 3 make two drivers, and put pc1 on a day that's over and on two in June.
fn with_three_duties(scenario: fn()) {
  with_server(() => {
    _ = send("sue", "OFFICER pc1 driver medic\nOFFICER pc2 driver")
    lines = """
      DUTY day 2026-12-14T08:00 2026-12-14T20:00
      ASSIGN day pc1
      DUTY a 2027-06-07T08:00 2027-06-07T16:00
      ASSIGN a pc1
      DUTY b 2027-06-09T08:00 2027-06-09T16:00
      ASSIGN b pc1
      """
    expect publish("bob", lines) == "OK 3"
    scenario()
  })
}

test "rules with a later date take over, even from ones that were set more recently" {
  with_three_duties(() => {
    expect send("sue", "RULES 2027-06-01 11h 12h 60h") == "OK 4"
    expect send("sue", "RULES 2027-01-06 11h 12h 10h") == "OK 5"  // pc1's 16 hours are in June.
    january = "RULES 2027-01-06T00:00 11h 12h 10h"
    expect send("sue", "RULES")
      == "DEFAULT 11h 12h 60h\n{january}\nRULES 2027-06-01T00:00 11h 12h 60h\nOK"
    expect send("sue", "PUBLICATION 5").lines()[1..] == [january, "OK"]
  })
}

test "OFFICER replaces all of an officer's skills, so with none it takes them away" {
  with_three_duties(() => {
    expect send("sue", "OFFICER pc2 any") == "ERR syntax any isn't a skill"
    expect send("sue", "OFFICER pc2 medic medic/2028-01-01") == "ERR syntax a skill is given twice"
    expect send("sue", "OFFICER pc2") == "OK 4"
    expect send("sue", "OFFICERS") == "OFFICER pc1 driver medic\nOFFICER pc2\nOK"
    expect send("sue", "PUBLICATION 2").lines()[1..] == ["OFFICER pc2 driver", "OK"]
  })
}

test "an absence leaves out its end date, though a query includes its last day" {
  with_three_duties(() => {
    expect send("sue", "ABSENT pc1 2027-06-07 2027-06-09") == "UNASSIGN a pc1\nOK 4"
    expect send("sue", "SHIFTS pc1 2027-06-07 2027-06-09")
      == "SHIFT b 2027-06-09T08:00 2027-06-09T16:00\nOK"
  })
}

test "an absence that's entered and undone takes an UNASSIGN out of a draft" {
  with_three_duties(() => {
    _ = send("ann", "UNASSIGN a pc1\nASSIGN a pc2")
    expect send("sue", "ABSENT pc1 2027-06-07 2027-06-09") == "UNASSIGN a pc1\nOK 4"
    expect send("sue", "PRESENT pc1 2027-06-07 2027-06-09") == "ASSIGN a pc1\nOK 5"
    expect send("ann", "DRAFT") == "ASSIGN a pc2\nOK"
    expect send("ann", "PUBLISH") == "OK 6"
    expect send("ann", "ROSTER 2027-06-07").lines()[1..]
      == ["CREW a pc1 spare", "CREW a pc2 spare", "OK"]
  })
}

test "a PUBLISH that's pasted after a refused line publishes the rest" {
  with_three_duties(() => {
    expect send("bob", "UNASSIGN b pc1\nASSIGN b pc22\nPUBLISH")
      == "OK\nERR missing there's no officer pc22\nOK 4"
    expect send("bob", "ROSTER 2027-06-09") == "DUTY b 2027-06-09T08:00 2027-06-09T16:00\nOK"
  })
}

test "a duty that's edited and then canceled under a draft names both colleagues" {
  with_three_duties(() => {
    _ = send("ann", "DUTY b 2027-06-09T09:00 2027-06-09T17:00")
    expect publish("bob", "DUTY b 2027-06-09T10:00 2027-06-09T18:00") == "OK 4"
    expect notices("ann") == [
      "* PUBLISHED 4 bob",
      "* BROKEN edited/b | DUTY b | b is now 2027-06-09T10:00 2027-06-09T18:00 | by bob in 4",
    ]

    expect publish("sue", "CANCEL b") == "OK 5"
    expect notices("ann") == [
      "* PUBLISHED 5 sue",
      "* BROKEN edited/b | DUTY b | b has been canceled | by bob in 4, sue in 5",
    ]

    expect exchange("ann", "DISCARD\n") == ["* CLEARED edited/b", "OK"]
  })
}

test "a planner's own clash is new once it's with a part worked, and names the supervisor" {
  with_three_duties(() => {
    _ = send("ann", "DUTY night 2026-12-14T22:00 2026-12-15T06:00")
    expect exchange("ann", "ASSIGN night pc1\n") == [
      "* BROKEN clash/night/pc1/day | ASSIGN night pc1 | pc1 would rest 2h between night and day, and needs 11h | your own",
      "OK",
    ]

    expect send("sue", "ABSENT pc1 2026-12-14T19:00 2026-12-14T20:00").ends_with("OK 4")
    expect notices("ann") == [
      "* PUBLISHED 4 sue",
      "* CLEARED clash/night/pc1/day",
      "* BROKEN clash/night/pc1/worked.4 | ASSIGN night pc1 | pc1 would rest 3h between night and worked.4, and needs 11h | by sue in 4",
    ]
  })
}

test "the data doesn't remember its zone, so in another its duties are at other times" {
  with_three_duties(() => {
    expect publish("ann", "ASSIGN a pc2") == "OK 4"
    restart(zone: "Europe/Paris")
    expect send("bob", "SHIFTS pc2 2027-06-07 2027-06-07")
      == "SHIFT a 2027-06-07T09:00 2027-06-07T17:00\nOK"
  })
}
