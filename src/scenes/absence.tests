// ABSENT and PRESENT, and the duties that they leave short.
import tasks
import server/scenarios
import ../main { early, exchange, notices, publish, restart, send, with_patrols, with_server }

with scenarios

// ## Absence

test "an absence takes its officer off each duty that it overlaps by a minute, earliest first" {
  with_patrols(() => {
    _ = publish("bob", "DUTY court 2027-03-03T09:00 2027-03-03T13:00 @pc1\nASSIGN court pc1")
    (times, removals) = each(
      ("2027-03-01T22:00 2027-03-03T09:00", ""),
      ("2027-03-01T21:59 2027-03-03T09:00", "UNASSIGN late pc1\n"),
      ("2027-03-03T10:00 2027-03-03T10:01", "UNASSIGN court pc1\n"),
      ("2000-01-01T00:00 2999-12-31T23:59", "UNASSIGN late pc1\nUNASSIGN court pc1\n"),
    )
    expect send("sue", "ABSENT pc1 {times}") == "{removals}OK 5"

    restart()
    expect send("ann", "PUBLICATION 5").cut('\n').1 == "ABSENT pc1 {times}\n{removals}OK"
    expect send("ann", "ABSENCES 2027-03-03 2027-03-03") == "ABSENT pc1 {times}\nOK"
  })
}

test "absences are listed by officer and then start, and PRESENT is published as it was asked" {
  with_patrols(() => {
    _ = send("sue", "ABSENT pc2 2027-05-01 2027-05-02\nABSENT pc1 2027-05-03 2027-05-09")
    expect send("sue", "PRESENT pc1 2027-05-04 2027-05-05\nPRESENT pc1 2027-05-08 2027-06-01")
      == "OK 6\nOK 7"
    expect send("ann", "PUBLICATION 7").lines()[1..]
      == ["PRESENT pc1 2027-05-08T00:00 2027-06-01T00:00", "OK"]
    expect send("ann", "ABSENCES 2027-05-01 2027-05-05").lines() == [
      "ABSENT pc1 2027-05-03T00:00 2027-05-04T00:00",
      "ABSENT pc1 2027-05-05T00:00 2027-05-08T00:00",
      "ABSENT pc2 2027-05-01T00:00 2027-05-02T00:00",
      "OK",
    ]
  })
}

test "an ABSENT or a PRESENT that's refused changes nothing" {
  with_patrols(() => {
    _ = send("sue", "ABSENT pc1 2027-05-01 2027-05-02")
    (planner, line, code) = each(
      ("ann", "ABSENT pc1 2027-03-01 2027-05-09", "denied"),
      ("ann", "PRESENT pc1 2027-05-01 2027-05-02", "denied"),
      ("sue", "PRESENT pc9 2027-05-01 2027-05-02", "missing"),
      ("sue", "PRESENT pc1 2027-05-02 2027-05-03", "missing"),
      ("sue", "PRESENT pc1 2027-04-30 2027-05-01", "missing"),
      ("sue", "PRESENT pc1 2027-05-02 2027-05-01", "syntax"),
      ("sue", "ABSENT pc1 2027-05-01", "syntax"),
      ("sue", "ABSENCES 2027-05-02 2027-05-01", "syntax"),
    )
    expect send(planner, line).starts_with("ERR {code} ")
    expect send("ann", "ABSENCES 2027-01-01 2027-12-31\nPUBLICATION 5")
      == "ABSENT pc1 2027-05-01T00:00 2027-05-02T00:00\nOK\nERR missing there's no publication 5"
  })
}

test "when an absence and a shift in it are published at once, the officer ends up off duty" {
  with_patrols(() => {
    _ = send("ann", "ASSIGN early pc2")
    replies = simulate(
      only: [],
      () => tasks.all(
        () => send("ann", "PUBLISH"),
        () => send("sue", "ABSENT pc2 2027-03-02 2027-03-03"),
      ),
    )
    expect replies == ("OK 4", "UNASSIGN early pc2\nOK 5")
      or replies == ("ERR broken your draft has 1 problem", "OK 4")
    expect send("bob", "ROSTER 2027-03-02") == "{early}\nOK"
  })
}

// ## A spell of leave, from start to end

const monday = "2027-03-22T08:00 2027-03-22T16:00"

fn publish_weekend() {
  for officer in ["pc1 driver", "pc2 driver medic", "pc3 medic", "pc4", "pc5 driver"] {
    _ = send("sue", "OFFICER {officer}")
  }

  expect send("sue", "OFFICER pc6 driver psu/2027-03-22") == "OK 6"
  _ = send("bob", "DUTY sat 2027-03-20T08:00 2027-03-20T16:00\nASSIGN sat pc1 pc3")
  _ = send("bob", "DUTY night 2027-03-21T18:00 2027-03-22T02:00\nASSIGN night pc5")
  expect publish("bob", "DUTY mon {monday} driver medic\nASSIGN mon pc1 pc2") == "OK 7"
}

// Ann's shift is over the change of the clocks.
fn send_pc1_on_leave() {
  _ = send("ann", "DUTY m 2027-03-27T22:00 2027-03-28T07:00 driver\nASSIGN m pc1")
  expect send("sue", "ABSENT pc1 2027-03-20T16:00 2027-04-01") == "UNASSIGN mon pc1\nOK 8"
  expect notices("ann") == [
    "* PUBLISHED 8 sue",
    "* BROKEN absent/m/pc1 | ASSIGN m pc1 | pc1 is absent for 8h of m | by sue in 8",
  ]

  expect send("ann", "ROSTER 2027-03-20").contains("CREW sat pc1")
  expect send("ann", "PUBLISH") == "ERR broken your draft has 1 problem"
  expect send("ann", "PUBLICATION 8").lines()[1..]
    == ["ABSENT pc1 2027-03-20T16:00 2027-04-01T00:00", "UNASSIGN mon pc1", "OK"]
}

fn look_for_cover() {
  three = "FREE pc6 fills 0h driver\nFREE pc3 fills 8h medic\nFREE pc4 spare 0h\nOK"
  expect send("bob", "FREE mon") == three
  _ = send("bob", "UNASSIGN night pc5")
  expect send("bob", "FREE mon") == "FREE pc5 fills 0h driver\n{three}"
  expect send("ann", "FREE mon") == three
  _ = send("bob", "DISCARD")
}

// Returns the notices that a line brings Bob, who then discards it.
fn bob_tries(line: Str) -> List<Text> {
  heard = exchange("bob", "{line}\n").filter(it => it.starts_with("* BROKEN"))
  _ = send("bob", "DISCARD")
  heard
}

fn work_on_short_duty() {
  expect publish("bob", "ASSIGN mon pc4") == "OK 9"
  expect bob_tries("UNASSIGN mon pc2")
    == ["* BROKEN posts/mon | UNASSIGN mon pc2 | mon would lack driver medic | your own"]
  expect bob_tries("DUTY mon 2027-03-22T09:00 2027-03-22T17:00 driver medic")
    == ["* BROKEN posts/mon | DUTY mon | mon would lack medic | your own"]

  expect send("sue", "OFFICER pc2").starts_with("ERR broken ")
  expect send("sue", "OFFICER pc2 driver") == "OK 10"
  expect send("sue", "GAPS 2027-03-20 2027-03-28") == "GAP mon {monday} medic\nOK"
  expect publish("bob", "ASSIGN mon pc3") == "OK 11"
  expect send("sue", "GAPS 2027-03-20 2027-03-28") == "OK"

  expect bob_tries("DUTY sat 2027-03-20T10:00 2027-03-20T18:00")
    == ["* BROKEN absent/sat/pc1 | DUTY sat | pc1 is absent for 2h of sat | your own"]
}

fn bring_pc1_back() {
  expect send("sue", "PRESENT pc1 2027-03-27 2027-03-28T03:00") == "OK 12"
  restart()
  expect send("ann", "CHECK")
    == "BROKEN absent/m/pc1 | ASSIGN m pc1 | pc1 is absent for 4h of m | by sue in 8\nOK"
  expect send("ann", "ABSENCES 2027-03-26 2027-03-28").lines() == [
    "ABSENT pc1 2027-03-20T16:00 2027-03-27T00:00",
    "ABSENT pc1 2027-03-28T03:00 2027-04-01T00:00",
    "OK",
  ]

  expect send("ann", "ABSENCES 2027-03-27 2027-03-27") == "OK"
  expect send("sue", "PRESENT pc1 2027-03-01 2027-05-01") == "ASSIGN mon pc1\nOK 13"
  expect notices("ann") == ["* PUBLISHED 13 sue", "* CLEARED absent/m/pc1"]
  expect send("ann", "SHIFTS pc1 2027-03-22 2027-03-22") == "SHIFT mon {monday}\nOK"
  expect send("sue", "PRESENT pc1 2027-03-01 2027-05-01").starts_with("ERR missing ")
}

test "leave takes an officer off duty, planners find cover, and the officer comes back" {
  with_server(() => {
    publish_weekend()
    send_pc1_on_leave()
    look_for_cover()
    work_on_short_duty()
    bring_pc1_back()

    expect send("sue", "ABSENT pc4 2027-05-01 2027-05-03\nABSENT pc4 2027-05-03 2027-05-05")
      == "OK 14\nOK 15"
    expect send("sue", "ABSENCES 2027-05-04 2027-05-04")
      == "ABSENT pc4 2027-05-01T00:00 2027-05-05T00:00\nOK"

    expect send("ann", "ABSENT pc4 2027-06-01 2027-06-02").starts_with("ERR denied ")
    expect send("sue", "ABSENT nobody 2027-06-01 2027-06-02").starts_with("ERR missing ")
    expect send("sue", "FREE m").starts_with("ERR missing ")
    expect send("sue", "ABSENT pc4 2027-06-01 2027-06-01").starts_with("ERR syntax ")
    expect send("sue", "GAPS 2027-06-02 2027-06-01").starts_with("ERR syntax ")
  })
}

// ## Coming back

const weekdays: List<Text> = ["mon", "tue", "wed", "thu", "fri"]

fn day_shift(day: Int) -> Text { "2027-03-{day}T08:00 2027-03-{day}T16:00" }

// Publications 1 to 3 make two drivers, and put pc1 on each day from Monday 22 March to Friday.
fn with_working_week(scenario: fn()) {
  with_server(() => {
    _ = send("sue", "OFFICER pc1 driver\nOFFICER pc2 driver")
    for at, duty in weekdays {
      _ = send("bob", "DUTY {duty} {day_shift(22 + at)} driver\nASSIGN {duty} pc1")
    }

    expect send("bob", "PUBLISH") == "OK 3"
    scenario()
  })
}

fn return_on_wednesday() {
  removals = weekdays.map(duty => "UNASSIGN {duty} pc1\n").join("")
  expect send("sue", "ABSENT pc1 2027-03-22 2027-03-27") == "{removals}OK 4"
  restart()
  back = "ASSIGN thu pc1\nASSIGN fri pc1"
  expect send("sue", "PRESENT pc1 2027-03-24T12:00 2027-03-27")
    == "{back}\nSKIPPED wed pc1 absent\nOK 5"
  expect send("sue", "PUBLICATION 5").cut('\n').1
    == "PRESENT pc1 2027-03-24T12:00 2027-03-27T00:00\n{back}\nOK"
  expect send("sue", "GAPS 2027-03-22 2027-03-26").lines() == [
    "GAP mon {day_shift(22)} driver",
    "GAP tue {day_shift(23)} driver",
    "GAP wed {day_shift(24)} driver",
    "OK",
  ]

  _ = notices("ann")
  expect exchange("ann", "ASSIGN wed pc1\n")
    == ["* BROKEN absent/wed/pc1 | ASSIGN wed pc1 | pc1 is absent for 4h of wed | your own", "OK"]
  expect send("sue", "PRESENT pc1 2027-03-24T08:00 2027-03-24T12:00") == "ASSIGN wed pc1\nOK 6"
  expect notices("ann") == ["* PUBLISHED 6 sue", "* CLEARED absent/wed/pc1"]
  expect send("ann", "DRAFT") == "OK"
}

fn return_to_changed_duties() {
  tuesday = "DUTY tue 2027-03-23T09:00 2027-03-23T17:00 driver"
  expect publish("bob", "{tuesday}\nASSIGN tue pc2") == "OK 7"
  _ = send("ann", "CANCEL tue")
  expect send("sue", "PRESENT pc1 2027-03-23 2027-03-24") == "ASSIGN tue pc1\nOK 8"
  expect send("sue", "ROSTER 2027-03-23")
    == "{tuesday}\nCREW tue pc1 as driver\nCREW tue pc2 spare\nOK"
  expect notices("ann") == [
    "* PUBLISHED 8 sue",
    "* BROKEN edited/tue/pc1 | CANCEL tue | pc1 has been assigned to tue | by sue in 8",
  ]

  _ = send("ann", "DISCARD")
  expect publish("bob", "CANCEL mon") == "OK 9"
  expect publish("bob", "DUTY mon {monday}") == "OK 10"
  expect send("sue", "PRESENT pc1 2027-03-22 2027-03-23") == "OK 11"
  expect send("sue", "ROSTER 2027-03-22") == "DUTY mon {monday}\nOK"
  expect send("sue", "ABSENCES 2027-03-22 2027-03-26")
    == "ABSENT pc1 2027-03-24T00:00 2027-03-24T08:00\nOK"
}

test "PRESENT gives back the duties that an absence took, as they are now, and only once" {
  with_working_week(() => {
    return_on_wednesday()
    return_to_changed_duties()

    expect publish("bob", "UNASSIGN tue pc1") == "OK 12"
    expect send("sue", "ABSENT pc1 2027-03-23 2027-03-24") == "OK 13"
    expect send("sue", "PRESENT pc1 2027-03-23 2027-03-24") == "OK 14"
    expect not send("sue", "ROSTER 2027-03-23").contains("pc1")

    expect send("sue", "ABSENT pc1 2027-03-25 2027-03-27")
      == "UNASSIGN thu pc1\nUNASSIGN fri pc1\nOK 15"
    expect send("sue", "PRESENT pc1 2027-03-01 2027-04-01")
      == "ASSIGN thu pc1\nASSIGN fri pc1\nOK 16"
    expect send("sue", "PRESENT pc1 2027-03-01 2027-04-01").starts_with("ERR missing ")
    expect send("sue", "SHIFTS pc1 2027-03-22 2027-03-26")
      == "SHIFT wed {day_shift(24)}\nSHIFT thu {day_shift(25)}\nSHIFT fri {day_shift(26)}\nOK"
  })
}

// Bob's change is made while pc1 is off from Tuesday to Friday, and it rules out one of those days.
test "PRESENT leaves an officer off just the duties that would now break the force's rules" {
  with_working_week(() => {
    _ = send("sue", "ABSENT pc1 2027-03-23T08:00 2027-03-26T16:00")
    (lines, left_out, kind) = each(
      ("DUTY court 2027-03-26T16:00 2027-03-26T18:00\nASSIGN court pc1", "fri", "clash"),
      ("DUTY court 2027-03-27T02:59 2027-03-27T05:00\nASSIGN court pc1", "fri", "clash"),
      ("DUTY court 2027-03-27T03:00 2027-03-27T05:00\nASSIGN court pc1", "", ""),
      ("DUTY tue 2027-03-22T15:00 2027-03-23T01:00", "tue", "clash"),
      ("DUTY wed 2027-03-24T08:00 2027-03-24T20:01", "wed", "length"),
      ("DUTY wed 2027-03-24T08:00 2027-03-24T20:00", "", ""),
      ("DUTY tue 2027-03-23T02:59 2027-03-23T16:00", "tue", "clash"),   // It's too long as well.
      ("DUTY wed 2027-03-24T08:00 2027-03-24T22:00", "wed", "length"),  // Thursday came later.
      ("DUTY fri 2027-03-25T07:59 2027-03-25T09:00", "thu", "clash"),
      ("DUTY fri {day_shift(25)}", "thu", "clash"),  // These two tie, so it goes by name.
    )
    expect publish("bob", lines) == "OK 5"

    back = weekdays[1..].filter(duty => duty != left_out).map(duty => "ASSIGN {duty} pc1\n")
    skipped = if left_out == "" { "" } else { "SKIPPED {left_out} pc1 {kind}\n" }
    expect send("sue", "PRESENT pc1 2027-03-01 2027-04-01") == "{back.join("")}{skipped}OK 6"
    expect send("sue", "PUBLICATION 6").ends_with("2027-04-01T00:00\n{back.join("")}OK")
    expect send("sue", "ABSENCES 2027-03-01 2027-04-01") == "OK"
  })
}

test "a duty that would put an officer over their hours waits for a later PRESENT" {
  with_working_week(() => {
    _ = send("sue", "ABSENT pc1 2027-03-23 2027-03-27\nRULES 2027-03-01 11h 12h 24h")
    expect send("sue", "PRESENT pc1 2027-03-23 2027-03-26T20:00")
      == "ASSIGN tue pc1\nASSIGN wed pc1\nSKIPPED thu pc1 hours\nSKIPPED fri pc1 hours\nOK 6"

    // Thursday would fit now too, but it isn't in this request's time.
    _ = send("sue", "RULES 2027-03-01 11h 12h 60h")
    expect send("sue", "PRESENT pc1 2027-03-25T16:00 2027-03-27") == "ASSIGN fri pc1\nOK 8"
  })
}

test "an officer who has lost a skill goes back as a spare" {
  with_working_week(() => {
    _ = send("sue", "ABSENT pc1 2027-03-22 2027-03-27\nOFFICER pc1")
    expect send("sue", "PRESENT pc1 2027-03-22 2027-03-23") == "ASSIGN mon pc1\nOK 6"
    expect send("sue", "ROSTER 2027-03-22") == "DUTY mon {monday} driver\nCREW mon pc1 spare\nOK"
  })
}

test "when a PRESENT and a shift that clashes with it are published at once, the first one wins" {
  with_working_week(() => {
    _ = send("sue", "ABSENT pc1 2027-03-26 2027-03-26T16:00")
    _ = send("ann", "DUTY court 2027-03-26T16:00 2027-03-26T18:00\nASSIGN court pc1")
    replies = simulate(
      only: [],
      () => tasks.all(
        () => send("ann", "PUBLISH"),
        () => send("sue", "PRESENT pc1 2027-03-26 2027-03-27"),
      ),
    )
    expect replies == ("OK 5", "SKIPPED fri pc1 clash\nOK 6")
      or replies == ("ERR broken your draft has 1 problem", "ASSIGN fri pc1\nOK 5")
  })
}

// ## A winter of sickness

// Only `day` has started.
fn publish_winter() {
  _ = send("sue", "OFFICER pc1 driver medic\nOFFICER pc2 driver\nOFFICER pc3\nOFFICER pc4 driver")
  lines = """
    DUTY day 2026-12-14T08:00 2026-12-14T20:00 any
    ASSIGN day pc1
    DUTY p 2027-03-06T08:00 2027-03-06T16:00 driver medic any
    ASSIGN p pc1 pc2 pc3
    DUTY court 2027-03-09T09:00 2027-03-09T13:00 driver @pc3
    ASSIGN court pc2 pc3
    DUTY q 2027-03-12T08:00 2027-03-12T16:00 any:2 medic
    ASSIGN q pc1 pc2 pc3
    DUTY r 2027-03-15T08:00 2027-03-15T16:00
    ASSIGN r pc4
    DUTY s 2027-03-17T08:00 2027-03-17T16:00
    ASSIGN s pc4
    """
  expect publish("bob", lines) == "OK 5"
}

fn go_home_sick() {
  made =
    "UNASSIGN day pc1\nDUTY worked.6 2026-12-14T08:00 2026-12-14T19:00\nASSIGN worked.6 pc1\nOK"
  request = "ABSENT pc1 2026-12-14T19:00 2026-12-14T20:00"
  expect send("sue", request) == "{made} 6"
  restart()
  expect send("ann", "PUBLICATION 6").cut('\n').1 == "{request}\n{made}"

  _ = send("ann", "DUTY night 2026-12-14T20:00 2026-12-15T08:00")
  expect send("ann", "FREE night")
    == "FREE pc2 spare 0h driver\nFREE pc3 spare 0h\nFREE pc4 spare 0h driver\nOK"
  expect exchange("ann", "ASSIGN night pc1\n") == [
    "* BROKEN clash/night/pc1/worked.6 | ASSIGN night pc1 | pc1 would rest 1h between night and worked.6, and needs 11h | your own",
    "OK",
  ]

  _ = send("ann", "DISCARD")
}

fn come_back_to_part_worked() {
  expect send("sue", "PRESENT pc1 2026-12-14 2026-12-15") == "SKIPPED day pc1 clash\nOK 7"
  expect send("sue", "PUBLICATION 7").cut('\n').1
    == "PRESENT pc1 2026-12-14T00:00 2026-12-15T00:00\nOK"

  expect publish("bob", "CANCEL worked.6\nASSIGN day pc1") == "OK 8"
  expect send("sue", "ABSENT pc1 2026-12-14T08:00 2026-12-14T12:00") == "UNASSIGN day pc1\nOK 9"
  expect send("sue", "PRESENT pc1 2026-12-14T10:00 2026-12-15") == "SKIPPED day pc1 absent\nOK 10"
}

fn swap_out_the_witness() {
  _ = send("ann", "UNASSIGN court pc3\nASSIGN court pc4")
  expect send("sue", "ABSENT pc2 2027-03-09T12:00 2027-03-10") == "UNASSIGN court pc2\nOK 11"
  expect send("ann", "CHECK")
    == "BROKEN posts/court | UNASSIGN court pc3 | court would lack @pc3 | your own\nOK"
  expect send("ann", "PUBLISH") == "ERR broken your draft has 1 problem"
  expect publish("ann", "DROP court pc3") == "OK 12"
}

fn lose_officers_with_no_skill() {
  _ = notices("ann")
  expect exchange("ann", "UNASSIGN p pc3\n")
    == ["* BROKEN posts/p | UNASSIGN p pc3 | p would lack any | your own", "OK"]
  _ = send("ann", "DISCARD")

  gap = "GAP p 2027-03-06T08:00 2027-03-06T16:00"
  expect send("sue", "ABSENT pc3 2027-03-06 2027-03-07") == "UNASSIGN p pc3\nOK 13"
  expect send("sue", "GAPS 2027-03-06 2027-03-06") == "{gap} any\nOK"
  expect send("sue", "ROSTER 2027-03-06").lines()[1..]
    == ["CREW p pc1 as medic", "CREW p pc2 as driver", "OK"]

  expect send("sue", "ABSENT pc2 2027-03-06 2027-03-07") == "UNASSIGN p pc2\nOK 14"
  expect send("sue", "GAPS 2027-03-06 2027-03-06") == "{gap} medic any\nOK"
  expect send("sue", "ROSTER 2027-03-06").lines()[1..] == ["CREW p pc1 as driver", "OK"]

  expect send("sue", "ABSENT pc3 2027-03-12 2027-03-13") == "UNASSIGN q pc3\nOK 15"
  expect send("sue", "GAPS 2027-03-12 2027-03-12")
    == "GAP q 2027-03-12T08:00 2027-03-12T16:00 any\nOK"
  expect send("sue", "ROSTER 2027-03-12").lines()[1..]
    == ["CREW q pc1 as medic", "CREW q pc2 as any", "OK"]
}

fn come_back_to_longer_duty() {
  expect send("sue", "ABSENT pc4 2027-03-15 2027-03-18") == "UNASSIGN r pc4\nUNASSIGN s pc4\nOK 16"
  expect publish("bob", "DUTY r 2027-03-15T08:00 2027-03-15T21:00") == "OK 17"
  expect send("sue", "PRESENT pc4 2027-03-15 2027-03-18")
    == "ASSIGN s pc4\nSKIPPED r pc4 length\nOK 18"
}

test "officers go sick before and during their duties, and planners are told the truth of it" {
  with_server(() => {
    publish_winter()
    go_home_sick()
    come_back_to_part_worked()
    swap_out_the_witness()
    lose_officers_with_no_skill()
    come_back_to_longer_duty()
  })
}
