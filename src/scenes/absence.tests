// ABSENT and PRESENT. cover.tests has the duties that they leave short.
import tasks
import server/scenarios
import ../main { early, exchange, notices, publish, restart, send, with_patrols, with_server }

with scenarios

// ## Recording an absence

test "an absence takes its officer off each duty that it overlaps by a minute, earliest first" {
  with_patrols(() => {
    _ = publish("bob", "DUTY court 2027-03-03T09:00 2027-03-03T13:00 @pc1\nASSIGN court pc1")
    (times, removals) = each(
      ("2027-03-01T22:00 2027-03-03T09:00", ""),
      ("2027-03-01T21:59 2027-03-03T09:00", "UNASSIGN late pc1\n"),
      ("2027-03-03T10:00 2027-03-03T10:01", "UNASSIGN court pc1\n"),
      ("2000-01-01T00:00 2999-12-31T23:59", "UNASSIGN late pc1\nUNASSIGN court pc1\n"),
    )
    expect send("sue", "ABSENT pc1 {times}") == "{removals}OK 5"

    restart()
    expect send("ann", "PUBLICATION 5").cut('\n').1 == "ABSENT pc1 {times}\n{removals}OK"
    expect send("ann", "ABSENCES 2027-03-03 2027-03-03") == "ABSENT pc1 {times}\nOK"
  })
}

test "absences are listed by officer and then start, and PRESENT is published as it was asked" {
  with_patrols(() => {
    _ = send("sue", "ABSENT pc2 2027-05-01 2027-05-02\nABSENT pc1 2027-05-03 2027-05-09")
    expect send("sue", "PRESENT pc1 2027-05-04 2027-05-05\nPRESENT pc1 2027-05-08 2027-06-01")
      == "OK 6\nOK 7"
    expect send("ann", "PUBLICATION 7").lines()[1..]
      == ["PRESENT pc1 2027-05-08T00:00 2027-06-01T00:00", "OK"]
    expect send("ann", "ABSENCES 2027-05-01 2027-05-05").lines() == [
      "ABSENT pc1 2027-05-03T00:00 2027-05-04T00:00",
      "ABSENT pc1 2027-05-05T00:00 2027-05-08T00:00",
      "ABSENT pc2 2027-05-01T00:00 2027-05-02T00:00",
      "OK",
    ]
  })
}

test "absences that touch are listed as one" {
  with_patrols(() => {
    expect send("sue", "ABSENT pc2 2027-05-01 2027-05-03\nABSENT pc2 2027-05-03 2027-05-05")
      == "OK 4\nOK 5"
    expect send("sue", "ABSENCES 2027-05-04 2027-05-04")
      == "ABSENT pc2 2027-05-01T00:00 2027-05-05T00:00\nOK"
  })
}

test "an ABSENT or a PRESENT that's refused changes nothing" {
  with_patrols(() => {
    _ = send("sue", "ABSENT pc1 2027-05-01 2027-05-02")
    (planner, line, code) = each(
      ("ann", "ABSENT pc1 2027-03-01 2027-05-09", "denied"),
      ("ann", "PRESENT pc1 2027-05-01 2027-05-02", "denied"),
      ("sue", "ABSENT pc9 2027-06-01 2027-06-02", "missing"),
      ("sue", "PRESENT pc9 2027-05-01 2027-05-02", "missing"),
      ("sue", "PRESENT pc1 2027-05-02 2027-05-03", "missing"),
      ("sue", "PRESENT pc1 2027-04-30 2027-05-01", "missing"),
      ("sue", "PRESENT pc1 2027-05-02 2027-05-01", "syntax"),
      ("sue", "ABSENT pc1 2027-06-01 2027-06-01", "syntax"),
      ("sue", "ABSENT pc1 2027-05-01", "syntax"),
      ("sue", "ABSENCES 2027-05-02 2027-05-01", "syntax"),
    )
    expect send(planner, line).starts_with("ERR {code} ")
    expect send("ann", "ABSENCES 2027-01-01 2027-12-31\nPUBLICATION 5")
      == "ABSENT pc1 2027-05-01T00:00 2027-05-02T00:00\nOK\nERR missing there's no publication 5"
  })
}

test "when an absence and a shift in it are published at once, the officer ends up off duty" {
  with_patrols(() => {
    _ = send("ann", "ASSIGN early pc2")
    replies = simulate(
      only: [],
      () => tasks.all(
        () => send("ann", "PUBLISH"),
        () => send("sue", "ABSENT pc2 2027-03-02 2027-03-03"),
      ),
    )
    expect replies == ("OK 4", "UNASSIGN early pc2\nOK 5")
      or replies == ("ERR broken your draft has 1 problem", "OK 4")
    expect send("bob", "ROSTER 2027-03-02") == "{early}\nOK"
  })
}

// ## Keeping a part worked

// Publications 1 to 5 make four officers, and put pc1 on a long day that's now over.
fn with_day_worked(scenario: fn()) {
  with_server(() => {
    _ = send("sue", "OFFICER pc1 driver medic\nOFFICER pc2 driver\nOFFICER pc3\nOFFICER pc4 driver")
    expect publish("bob", "DUTY day 2026-12-14T08:00 2026-12-14T20:00 any\nASSIGN day pc1")
      == "OK 5"
    scenario()
  })
}

const going_home = "ABSENT pc1 2026-12-14T19:00 2026-12-14T20:00"

test "an absence that begins during a duty publishes the part worked as a duty of its own" {
  with_day_worked(() => {
    made =
      "UNASSIGN day pc1\nDUTY worked.6 2026-12-14T08:00 2026-12-14T19:00\nASSIGN worked.6 pc1\nOK"
    expect send("sue", going_home) == "{made} 6"
    restart()
    expect send("ann", "PUBLICATION 6").cut('\n').1 == "{going_home}\n{made}"
  })
}

test "an officer needs their rest after a part worked" {
  with_day_worked(() => {
    _ = send("sue", going_home)
    restart()
    _ = send("ann", "DUTY night 2026-12-14T20:00 2026-12-15T08:00")
    expect send("ann", "FREE night")
      == "FREE pc2 spare 0h driver\nFREE pc3 spare 0h\nFREE pc4 spare 0h driver\nOK"
    expect exchange("ann", "ASSIGN night pc1\n") == [
      "* BROKEN clash/night/pc1/worked.6 | ASSIGN night pc1 | pc1 would rest 1h between night and worked.6, and needs 11h | your own",
      "OK",
    ]
  })
}

test "PRESENT leaves a part worked, which a planner has to cancel to give back the whole duty" {
  with_day_worked(() => {
    _ = send("sue", going_home)
    restart()
    expect send("sue", "PRESENT pc1 2026-12-14 2026-12-15") == "SKIPPED day pc1 clash\nOK 7"
    expect send("sue", "PUBLICATION 7").cut('\n').1
      == "PRESENT pc1 2026-12-14T00:00 2026-12-15T00:00\nOK"
    expect publish("bob", "CANCEL worked.6\nASSIGN day pc1") == "OK 8"
  })
}

test "an absence from the very start of a duty leaves no part worked" {
  with_day_worked(() => {
    expect send("sue", "ABSENT pc1 2026-12-14T08:00 2026-12-14T12:00") == "UNASSIGN day pc1\nOK 6"
    expect send("sue", "PRESENT pc1 2026-12-14T10:00 2026-12-15") == "SKIPPED day pc1 absent\nOK 7"
  })
}

// ## Drafts that have an absent officer

// Ann drafts pc2 for the night that the clocks go forward, and publication 4 has them away for it.
fn with_leave_under_draft(scenario: fn()) {
  with_patrols(() => {
    _ = send("ann", "DUTY m 2027-03-27T22:00 2027-03-28T07:00 driver\nASSIGN m pc2")
    expect send("sue", "ABSENT pc2 2027-03-20T16:00 2027-04-01") == "OK 4"
    scenario()
  })
}

test "an absence breaks a draft that has its officer on duty" {
  with_leave_under_draft(() => {
    expect notices("ann") == [
      "* PUBLISHED 4 sue",
      "* BROKEN absent/m/pc2 | ASSIGN m pc2 | pc2 is absent for 8h of m | by sue in 4",
    ]

    expect send("ann", "PUBLISH") == "ERR broken your draft has 1 problem"
  })
}

test "PRESENT cuts just its own time out of an absence, and a draft works once none is in its way" {
  with_leave_under_draft(() => {
    expect send("sue", "PRESENT pc2 2027-03-27 2027-03-28T03:00") == "OK 5"
    restart()
    expect send("ann", "CHECK")
      == "BROKEN absent/m/pc2 | ASSIGN m pc2 | pc2 is absent for 4h of m | by sue in 4\nOK"
    expect send("ann", "ABSENCES 2027-03-26 2027-03-28").lines() == [
      "ABSENT pc2 2027-03-20T16:00 2027-03-27T00:00",
      "ABSENT pc2 2027-03-28T03:00 2027-04-01T00:00",
      "OK",
    ]

    expect send("ann", "ABSENCES 2027-03-27 2027-03-27") == "OK"
    expect send("sue", "PRESENT pc2 2027-03-01 2027-05-01") == "OK 6"
    expect notices("ann") == ["* PUBLISHED 6 sue", "* CLEARED absent/m/pc2"]
  })
}

// ## Coming back

const weekdays: List<Text> = ["mon", "tue", "wed", "thu", "fri"]

fn day_shift(day: Int) -> Text { "2027-03-{day}T08:00 2027-03-{day}T16:00" }

// Publications 1 to 3 make two drivers, and put pc1 on each day from Monday 22 March to Friday.
fn with_working_week(scenario: fn()) {
  with_server(() => {
    _ = send("sue", "OFFICER pc1 driver\nOFFICER pc2 driver")
    for at, duty in weekdays {
      _ = send("bob", "DUTY {duty} {day_shift(22 + at)} driver\nASSIGN {duty} pc1")
    }

    expect send("bob", "PUBLISH") == "OK 3"
    scenario()
  })
}

// Publication 4 takes pc1 off the whole week.
fn with_week_off(scenario: fn()) {
  with_working_week(() => {
    removals = weekdays.map(duty => "UNASSIGN {duty} pc1\n").join("")
    expect send("sue", "ABSENT pc1 2027-03-22 2027-03-27") == "{removals}OK 4"
    restart()
    scenario()
  })
}

const back_on_wednesday = "PRESENT pc1 2027-03-24T12:00 2027-03-27"

test "PRESENT gives back the duties in its time, except one that the officer is still absent for" {
  with_week_off(() => {
    back = "ASSIGN thu pc1\nASSIGN fri pc1"
    expect send("sue", back_on_wednesday) == "{back}\nSKIPPED wed pc1 absent\nOK 5"
    expect send("sue", "PUBLICATION 5").cut('\n').1
      == "PRESENT pc1 2027-03-24T12:00 2027-03-27T00:00\n{back}\nOK"
    expect send("sue", "GAPS 2027-03-22 2027-03-26").lines() == [
      "GAP mon {day_shift(22)} driver",
      "GAP tue {day_shift(23)} driver",
      "GAP wed {day_shift(24)} driver",
      "OK",
    ]
  })
}

test "a PRESENT that gives back a duty takes the same ASSIGN out of a draft" {
  with_week_off(() => {
    _ = send("sue", back_on_wednesday)
    _ = notices("ann")
    expect exchange("ann", "ASSIGN wed pc1\n")
      == ["* BROKEN absent/wed/pc1 | ASSIGN wed pc1 | pc1 is absent for 4h of wed | your own", "OK"]
    expect send("sue", "PRESENT pc1 2027-03-24T08:00 2027-03-24T12:00") == "ASSIGN wed pc1\nOK 6"
    expect notices("ann") == ["* PUBLISHED 6 sue", "* CLEARED absent/wed/pc1"]
    expect send("ann", "DRAFT") == "OK"

    _ = send("sue", "PRESENT pc1 2027-03-22 2027-03-24")
    expect send("sue", "ABSENCES 2027-03-22 2027-03-26")
      == "ABSENT pc1 2027-03-24T00:00 2027-03-24T08:00\nOK"
  })
}

test "an officer goes back on a duty that has moved, beside their cover, and is new to its CANCEL" {
  with_week_off(() => {
    tuesday = "DUTY tue 2027-03-23T09:00 2027-03-23T17:00 driver"
    expect publish("bob", "{tuesday}\nASSIGN tue pc2") == "OK 5"
    _ = send("ann", "CANCEL tue")
    expect send("sue", "PRESENT pc1 2027-03-23 2027-03-24") == "ASSIGN tue pc1\nOK 6"
    expect send("sue", "ROSTER 2027-03-23")
      == "{tuesday}\nCREW tue pc1 as driver\nCREW tue pc2 spare\nOK"
    expect notices("ann") == [
      "* PUBLISHED 6 sue",
      "* BROKEN edited/tue/pc1 | CANCEL tue | pc1 has been assigned to tue | by sue in 6",
    ]
  })
}

test "a canceled duty is forgotten, even if its name is used again" {
  with_week_off(() => {
    expect publish("bob", "CANCEL mon") == "OK 5"
    expect publish("bob", "DUTY mon {day_shift(22)}") == "OK 6"
    expect send("sue", "PRESENT pc1 2027-03-22 2027-03-23") == "OK 7"
    expect send("sue", "ROSTER 2027-03-22") == "DUTY mon {day_shift(22)}\nOK"
  })
}

test "a duty is given back only once for each absence that took it" {
  with_week_off(() => {
    _ = send("sue", "PRESENT pc1 2027-03-23 2027-03-27")
    expect publish("bob", "UNASSIGN tue pc1\nASSIGN tue pc2") == "OK 6"
    expect send("sue", "ABSENT pc1 2027-03-23 2027-03-24") == "OK 7"
    expect send("sue", "PRESENT pc1 2027-03-23 2027-03-24") == "OK 8"
    expect not send("sue", "ROSTER 2027-03-23").contains("pc1")

    expect send("sue", "ABSENT pc1 2027-03-25 2027-03-27")
      == "UNASSIGN thu pc1\nUNASSIGN fri pc1\nOK 9"
    expect send("sue", "PRESENT pc1 2027-03-23 2027-04-01")
      == "ASSIGN thu pc1\nASSIGN fri pc1\nOK 10"
    expect send("sue", "PRESENT pc1 2027-03-23 2027-04-01").starts_with("ERR missing ")
    expect send("sue", "SHIFTS pc1 2027-03-22 2027-03-26")
      == "SHIFT wed {day_shift(24)}\nSHIFT thu {day_shift(25)}\nSHIFT fri {day_shift(26)}\nOK"
  })
}

// Bob's change is made while pc1 is off from Tuesday to Friday, and it rules out one of those days.
test "PRESENT leaves an officer off just the duties that would now break the force's rules" {
  with_working_week(() => {
    _ = send("sue", "ABSENT pc1 2027-03-23T08:00 2027-03-26T16:00")
    (lines, left_out, kind) = each(
      ("DUTY court 2027-03-26T16:00 2027-03-26T18:00\nASSIGN court pc1", "fri", "clash"),
      ("DUTY court 2027-03-27T02:59 2027-03-27T05:00\nASSIGN court pc1", "fri", "clash"),
      ("DUTY court 2027-03-27T03:00 2027-03-27T05:00\nASSIGN court pc1", "", ""),
      ("DUTY tue 2027-03-22T15:00 2027-03-23T01:00", "tue", "clash"),
      ("DUTY wed 2027-03-24T08:00 2027-03-24T20:01", "wed", "length"),
      ("DUTY wed 2027-03-24T08:00 2027-03-24T20:00", "", ""),
      ("DUTY tue 2027-03-23T02:59 2027-03-23T16:00", "tue", "clash"),   // It's too long as well.
      ("DUTY wed 2027-03-24T08:00 2027-03-24T22:00", "wed", "length"),  // Thursday came later.
      ("DUTY fri 2027-03-25T07:59 2027-03-25T09:00", "thu", "clash"),
      ("DUTY fri {day_shift(25)}", "thu", "clash"),  // These two tie, so it goes by name.
    )
    expect publish("bob", lines) == "OK 5"

    back = weekdays[1..].filter(duty => duty != left_out).map(duty => "ASSIGN {duty} pc1\n")
    skipped = if left_out == "" { "" } else { "SKIPPED {left_out} pc1 {kind}\n" }
    expect send("sue", "PRESENT pc1 2027-03-01 2027-04-01") == "{back.join("")}{skipped}OK 6"
    expect send("sue", "PUBLICATION 6").ends_with("2027-04-01T00:00\n{back.join("")}OK")
    expect send("sue", "ABSENCES 2027-03-01 2027-04-01") == "OK"
  })
}

test "a duty that's left out is listed after a later one that's given back" {
  with_working_week(() => {
    expect send("sue", "ABSENT pc1 2027-03-25 2027-03-27")
      == "UNASSIGN thu pc1\nUNASSIGN fri pc1\nOK 4"
    expect publish("bob", "DUTY thu 2027-03-25T08:00 2027-03-25T21:00") == "OK 5"
    expect send("sue", "PRESENT pc1 2027-03-25 2027-03-27")
      == "ASSIGN fri pc1\nSKIPPED thu pc1 length\nOK 6"
  })
}

test "a duty that would put an officer over their hours waits for a later PRESENT" {
  with_working_week(() => {
    _ = send("sue", "ABSENT pc1 2027-03-23 2027-03-27\nRULES 2027-03-01 11h 12h 24h")
    expect send("sue", "PRESENT pc1 2027-03-23 2027-03-26T20:00")
      == "ASSIGN tue pc1\nASSIGN wed pc1\nSKIPPED thu pc1 hours\nSKIPPED fri pc1 hours\nOK 6"

    // Thursday would fit now too, but it isn't in this request's time.
    _ = send("sue", "RULES 2027-03-01 11h 12h 60h")
    expect send("sue", "PRESENT pc1 2027-03-25T16:00 2027-03-27") == "ASSIGN fri pc1\nOK 8"
  })
}

test "an officer who has lost a skill goes back as a spare" {
  with_working_week(() => {
    _ = send("sue", "ABSENT pc1 2027-03-22 2027-03-27\nOFFICER pc1")
    expect send("sue", "PRESENT pc1 2027-03-22 2027-03-23") == "ASSIGN mon pc1\nOK 6"
    expect send("sue", "ROSTER 2027-03-22")
      == "DUTY mon {day_shift(22)} driver\nCREW mon pc1 spare\nOK"
  })
}

test "when a PRESENT and a shift that clashes with it are published at once, the first one wins" {
  with_working_week(() => {
    _ = send("sue", "ABSENT pc1 2027-03-26 2027-03-26T16:00")
    _ = send("ann", "DUTY court 2027-03-26T16:00 2027-03-26T18:00\nASSIGN court pc1")
    replies = simulate(
      only: [],
      () => tasks.all(
        () => send("ann", "PUBLISH"),
        () => send("sue", "PRESENT pc1 2027-03-26 2027-03-27"),
      ),
    )
    expect replies == ("OK 5", "SKIPPED fri pc1 clash\nOK 6")
      or replies == ("ERR broken your draft has 1 problem", "ASSIGN fri pc1\nOK 5")
  })
}
