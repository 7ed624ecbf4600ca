// These tests run the real main on a simulated network, disk and clock.
import random
import tasks
import time
import server/scenarios {
  checkpoint, power_loss, send_sigterm, set_disk_fault, start, wait, write_bytes,
}

with scenarios

// ## Running the server

// Sue is the supervisor.
const planners: List<Text> = ["ann", "bob", "cat", "sue"]

fn token_of(planner: Str) -> Text { "{planner}-0123456789abcdef" }

// The scenes' duties in March have yet to start, and those in December 2026 are over.
const today = "2027-01-07T09:00:00Z"

fn flags_for(zone: Str) -> List<Text> {
  ["--listen", "127.0.0.1:8090", "--supervisor", "sue", "--zone", zone]
}

// Each planner starts out signed in, on a connection that has their name.
fn with_server(scenario: fn(), zone: Str = "Europe/London") {
  tokens = planners.map(planner => "{planner}:{token_of(planner)}").join(",")
  scenarios.run(main, settings: ["PLANNERS={tokens}"] + flags_for(zone), () => {
    now = time.parse(today) else panic("it's a time")
    scenarios.move_clock(now - Moment.from_ms(checkpoint().at))
    for planner in planners { expect sign_in(planner, planner) == "OK {planner} 0" }
    scenario()
  })
}

// Cuts the power, starts the server again, and signs everyone back in. It keeps its zone, unless
// it's given another.
fn restart(zone: Str? = none) {
  power_loss()
  start(if zone is some(other) { flags_for(other) } else { [] })
  for planner in planners {
    scenarios.close(planner)
    _ = sign_in(planner, planner)
  }
}

// ## Talking to the server

// Sends text on the named connection, which stays open, and returns the lines that arrive.
fn exchange(connection: Str, text: Str) -> List<Text> {
  write_bytes(connection, text, 10s).bytes().utf8_lossy().lines().map(line => "{line}")
}

// Returns the replies to some commands, without the notices.
fn send(connection: Str, lines: Str) -> Text {
  exchange(connection, "{lines}\n").filter(line => not line.starts_with("* ")).join("\n")
}

// Returns what has arrived unasked, without the times of publications.
fn notices(connection: Str) -> List<Text> { without_times(exchange(connection, "")) }

fn without_times(lines: [Text]) -> List<Text> {
  lines.map(line => {
    if line.trim_prefix("* ").starts_with("PUBLISHED") { "{line.cut_last(' ').0}" } else { line }
  })
}

fn sign_in(connection: Str, planner: Str) -> Text { send(connection, "LOGIN {token_of(planner)}") }

// Adds the lines to the planner's draft, and returns the reply to its PUBLISH.
fn publish(planner: Str, lines: Str) -> Text {
  send(planner, "{lines}\nPUBLISH").lines().last() else ""
}

// ## A small roster

const late = "DUTY late 2027-03-01T14:00 2027-03-01T22:00 driver"
const early = "DUTY early 2027-03-02T06:00 2027-03-02T14:00"

// What a planner who drafts pc2 for the early patrol is told, once pc2 is on the late one.
const no_rest = "* BROKEN clash/early/pc2/late | ASSIGN early pc2 | pc2 would rest 8h between early and late, and needs 11h"

// Publications 1 to 3 make two drivers, and put pc1 on Monday's late patrol. Tuesday's early one
// starts eight hours after that ends, and has no crew yet.
fn with_patrols(scenario: fn()) {
  with_server(() => {
    _ = send("sue", "OFFICER pc1 driver medic\nOFFICER pc2 driver")
    expect publish("sue", "{late}\n{early}\nASSIGN late pc1") == "OK 3"
    scenario()
  })
}

// ## Connections

test "nothing runs without a good token" {
  with_server(() => {
    stranger = write_bytes("stranger", "OFFICERS\nOFFICERS\n", 1s)
    expect stranger.bytes() == "ERR denied begin with LOGIN token\n" and stranger.is_closed()

    guesser = write_bytes("guesser", "LOGIN sue\nOFFICERS\n", 1s)
    expect guesser.bytes() == "ERR denied that token isn't known\n" and guesser.is_closed()
  })
}

test "a connection can't change hands" {
  with_server(() => {
    expect sign_in("ann", "sue") == "ERR denied you've signed in already"
    expect send("ann", "OFFICER pc1") == "ERR denied only a supervisor may do that"
  })
}

test "a bad argument is refused, and a line that isn't a command closes the connection" {
  with_server(() => {
    expect send("sue", "OFFICER") == "ERR syntax write OFFICER name skill[/until]..."
    expect send("sue", "OFFICER PC1") == "ERR syntax a name is 1 to 64 of a-z 0-9 - _ ."

    reply = write_bytes("sue", "HELLO\nOFFICER pc1\n", 1s)
    expect reply.bytes() == "ERR unknown that isn't a command\n"
    expect reply.is_closed()
    expect send("ann", "OFFICERS") == "OK"
  })
}

test "a planner may listen all day, and doesn't hold up a shutdown" {
  with_server(() => {
    wait(10h, jumps: 10)
    since = checkpoint()
    send_sigterm()
    expect since.exit_codes() == [0] and checkpoint().at - since.at < 1000
    expect notices("ann") == ["* BYE the server is stopping"]
  })
}

// ## Officers

test "a publication has its planner's name and the server's time" {
  with_server(() => {
    expect exchange("sue", "OFFICER pc1\n") == ["* PUBLISHED 1 sue 2027-01-07T09:00+00:00", "OK 1"]
  })
}

test "only a supervisor may set an officer's skills" {
  with_server(() => {
    expect send("ann", "OFFICER pc1 medic") == "ERR denied only a supervisor may do that"
    expect send("ann", "OFFICERS") == "OK"
  })
}

test "officers survive a power failure" {
  with_server(() => {
    expect send("sue", "OFFICER pc2\nOFFICER pc1 driver medic/2027-06-01") == "OK 1\nOK 2"
    restart()
    expect sign_in("after", "ann") == "OK ann 2"
    expect send("after", "OFFICERS") == "OFFICER pc1 driver medic/2027-06-01T00:00\nOFFICER pc2\nOK"
  })
}

test "a write that can't be saved isn't seen" {
  with_server(() => {
    set_disk_fault(:full)
    expect send("sue", "OFFICER pc1") == "ERR down nothing was saved"
    expect send("ann", "OFFICERS") == "OK"
  })
}

test "a server that starts on a full disk can still be read" {
  with_server(() => {
    _ = send("sue", "OFFICER pc1")
    send_sigterm()
    set_disk_fault(:full)
    start([])
    expect sign_in("after", "ann") == "OK ann 1"
    expect send("after", "OFFICERS") == "OFFICER pc1\nOK"
  })
}

// ## Drafts

test "a draft is private, and is kept through a power failure" {
  with_server(() => {
    court = "DUTY court 2027-03-03T09:00 2027-03-03T13:00 @pc1 any:2 medic"
    _ = send("sue", "OFFICER pc1")
    _ = send("ann", "{court}\nASSIGN court pc1")
    expect send("sue", "DRAFT") == "OK"
    expect send("sue", "ASSIGN court pc1") == "ERR missing there's no duty court"
    expect send("sue", "DROP court") == "ERR missing your draft has no such change"
    expect send("sue", "DISCARD") == "OK"

    restart()
    expect send("ann", "DRAFT") == "{court}\nASSIGN court pc1\nOK"
  })
}

test "a line is added to a draft whole or not at all" {
  with_server(() => {
    _ = send("sue", "OFFICER pc1")
    expect send("ann", early) == "OK"
    expect send("ann", "ASSIGN early pc1 pc9") == "ERR missing there's no officer pc9"
    expect send("ann", "DRAFT") == "{early}\nOK"
  })
}

// ## Publishing

test "a draft is published whole or not at all" {
  with_patrols(() => {
    expect send("ann", "PUBLISH") == "ERR empty your draft has no changes"
    _ = send("ann", "ASSIGN late pc2\nASSIGN early pc1")
    expect send("ann", "PUBLISH") == "ERR broken your draft has 1 problem"
    expect send("ann", "PUBLICATION 4") == "ERR missing there's no publication 4"

    _ = send("ann", "UNASSIGN late pc1")
    expect send("ann", "PUBLISH") == "OK 4"
    expect send("ann", "DRAFT") == "OK"
    expect send("ann", "PUBLICATION 4").lines()[1..]
      == ["ASSIGN early pc1", "UNASSIGN late pc1", "ASSIGN late pc2", "OK"]
  })
}

test "an officer can't lose a skill that a published duty relies on" {
  with_patrols(() => {
    expect send("sue", "OFFICER pc1 driver/2027-03-01T21:59")
      == "ERR broken the live roster would have problems, such as posts/late"
    expect send("sue", "OFFICER pc1 driver/2027-03-01T22:00") == "OK 4"
  })
}

test "when three planners publish the same officer at once, only one succeeds" {
  with_patrols(() => {
    rivals = planners[..3]
    for rival in rivals {
      _ = send(rival, "DUTY {rival} 2027-03-06T12:00 2027-03-06T20:00\nASSIGN {rival} pc2")
    }

    replies = simulate(only: [], () => tasks.map(rivals, rival => send(rival, "PUBLISH")))
    refused = "ERR broken your draft has 1 problem"
    expect replies.sorted() == [refused, refused, "OK 4"]
  })
}

// ## Rechecking

test "a problem names the change, what's wrong with it, and who caused it" {
  with_patrols(() => {
    _ = send("ann", "ASSIGN early pc2")
    expect send("ann", "CHECK") == "OK"

    (lines, expected) = each(
      (
        "ASSIGN late pc2",
        "clash/early/pc2/late | ASSIGN early pc2 | pc2 would rest 8h between early and late, and needs 11h",
      ),
      (
        "DUTY night 2027-03-01T22:00 2027-03-02T06:01\nASSIGN night pc2",
        "clash/early/pc2/night | ASSIGN early pc2 | pc2 would be on both early and night",
      ),
      (
        "DUTY early 2027-03-02T06:00 2027-03-02T18:30",
        "length/early/pc2 | ASSIGN early pc2 | pc2 would work 12h30 in one shift, and may work 12h",
      ),
      ("CANCEL early", "gone/early/pc2 | ASSIGN early pc2 | there's no duty early"),
    )
    _ = publish("bob", "{lines}")
    expect send("ann", "CHECK") == "BROKEN {expected} | by bob in 4\nOK"
  })
}

test "a planner is told at once when a colleague breaks their change, and when it works again" {
  with_patrols(() => {
    _ = send("ann", "ASSIGN early pc2")
    _ = notices("cat")

    _ = publish("bob", "ASSIGN late pc2")
    expect notices("ann") == ["* PUBLISHED 4 bob", "{no_rest} | by bob in 4"]
    expect notices("cat") == ["* PUBLISHED 4 bob"]

    _ = publish("bob", "UNASSIGN late pc2")
    expect notices("ann") == ["* PUBLISHED 5 bob", "* CLEARED clash/early/pc2/late"]
  })
}

test "a planner's own mistake comes before the reply, and on each of their connections" {
  with_patrols(() => {
    _ = sign_in("second", "ann")
    _ = notices("ann")
    vacancy = "* BROKEN posts/late | UNASSIGN late pc1 | late would lack driver | your own"
    expect exchange("ann", "UNASSIGN late pc1\n") == [vacancy, "OK"]
    expect notices("second") == [vacancy]
    expect exchange("second", "DROP late pc1\n") == ["* CLEARED posts/late", "OK"]
    expect notices("ann") == ["* CLEARED posts/late"]
  })
}

test "a planner who was away is told on signing in, even after a restart" {
  with_patrols(() => {
    _ = send("ann", "ASSIGN early pc2")
    _ = publish("bob", "ASSIGN late pc2")
    restart()
    expect exchange("after", "LOGIN {token_of("ann")}\n") == ["{no_rest} | by bob in 4", "OK ann 4"]
  })
}

test "a notice doesn't disturb a line that's half typed" {
  with_patrols(() => {
    _ = exchange("ann", "ASSIGN ear")
    _ = publish("bob", "CANCEL late")
    expect notices("ann") == ["* PUBLISHED 4 bob"]
    expect send("ann", "ly pc2\nDRAFT") == "OK\nASSIGN early pc2\nOK"
  })
}

test "a planner who pastes many lines is told of a problem without waiting for them all" {
  with_patrols(() => {
    _ = notices("ann")
    set_disk_fault(:slow(1s))
    lines = "UNASSIGN late pc1\n" + "ASSIGN early pc2\nUNASSIGN early pc2\n".repeat(10)
    heard = write_bytes("ann", lines, 3s).bytes().utf8_lossy()
    expect heard
      == "* BROKEN posts/late | UNASSIGN late pc1 | late would lack driver | your own\nOK\n"
  })
}

// ## Who is named

// Cat overfills the week before Ann's shift, and Bob the week after it by less.
fn overfill_two_weeks() {
  _ = send("ann", "DUTY a 2027-03-10T08:00 2027-03-10T18:00\nASSIGN a pc1")
  expect publish("cat", "DUTY c 2027-03-05T08:00 2027-03-05T18:00\nASSIGN c pc1") == "OK 5"
  _ = notices("ann")
  expect publish("bob", "DUTY b 2027-03-15T08:00 2027-03-15T16:00\nASSIGN b pc1") == "OK 6"
  expect notices("ann") == [
    "* PUBLISHED 6 bob",
    "* BROKEN hours/a/pc1 | ASSIGN a pc1 | pc1 would work 20h in seven days, and may work 16h | by cat in 5, bob in 6",
  ]

  restart()
  expect publish("cat", "CANCEL c") == "OK 7"
  only_bob = "BROKEN hours/a/pc1 | ASSIGN a pc1 | pc1 would work 18h in seven days, and may work 16h | by bob in 6\nOK"
  expect send("ann", "CHECK") == only_bob

  expect send("sue", "OFFICER pc4") == "OK 8"
  expect notices("ann") == ["* PUBLISHED 8 sue"]
  expect send("ann", "CHECK") == only_bob
  _ = send("ann", "DISCARD")
}

// Bob takes away the driver that Ann relied on, and puts them back after she has added a post.
fn borrow_a_driver() {
  duty = "DUTY p 2027-04-01T08:00 2027-04-01T16:00 driver"
  expect publish("bob", "{duty}\nASSIGN p pc1 pc2") == "OK 9"
  _ = send("ann", "UNASSIGN p pc1")
  expect publish("bob", "UNASSIGN p pc2") == "OK 10"
  _ = send("ann", "{duty} medic")
  expect send("ann", "CHECK")
    == "BROKEN posts/p | DUTY p, UNASSIGN p pc1 | p would lack driver medic | by bob in 10\nOK"

  expect publish("bob", "ASSIGN p pc2") == "OK 11"
  expect send("ann", "CHECK")
    == "BROKEN posts/p | DUTY p, UNASSIGN p pc1 | p would lack medic | your own\nOK"
  _ = send("ann", "DISCARD")
}

// Colleagues put pc3 on a duty that Ann means to cancel.
fn staff_a_canceled_duty() {
  late_arrival = "BROKEN edited/p/pc3 | CANCEL p | pc3 has been assigned to p"
  _ = send("ann", "CANCEL p")
  expect publish("bob", "ASSIGN p pc3") == "OK 12"
  expect notices("ann") == ["* PUBLISHED 12 bob", "* {late_arrival} | by bob in 12"]
  expect send("ann", "PUBLISH") == "ERR broken your draft has 1 problem"

  expect publish("cat", "UNASSIGN p pc2 pc3") == "OK 13"
  expect notices("ann") == ["* PUBLISHED 13 cat", "* CLEARED edited/p/pc3"]
  restart()
  expect publish("cat", "ASSIGN p pc2 pc3") == "OK 14"
  expect send("ann", "CHECK") == "{late_arrival} | by cat in 14\nOK"

  expect publish("ann", "DROP p\nCANCEL p") == "OK 15"
  expect send("ann", "ROSTER 2027-04-01") == "OK"
}

test "a planner is told of just the colleagues who are in their way, even after a restart" {
  with_server(() => {
    _ = send("sue", "OFFICER pc1 driver medic\nOFFICER pc2 driver\nOFFICER pc3")
    expect send("sue", "RULES 2027-01-01 11h 12h 16h") == "OK 4"
    overfill_two_weeks()
    borrow_a_driver()
    staff_a_canceled_duty()
  })
}

// ## The force's rules

test "a supervisor sets the rules from a date on, and the drafts are rechecked against them" {
  with_patrols(() => {
    expect send("ann", "RULES 2027-03-02 8h 12h 60h") == "ERR denied only a supervisor may do that"
    _ = send("ann", "ASSIGN early pc1")
    expect send("sue", "RULES 2027-03-02 8h 12h 60h") == "OK 4"
    expect send("ann", "CHECK") == "OK"

    expect send("sue", "RULES 2027-03-02 8h 12h 15h30") == "OK 5"
    expect send("ann", "CHECK")
      == "BROKEN hours/early/pc1 | ASSIGN early pc1 | pc1 would work 16h in seven days, and may work 15h30 | by sue in 5\nOK"
    expect send("ann", "RULES") == "DEFAULT 11h 12h 60h\nRULES 2027-03-02T00:00 8h 12h 15h30\nOK"
  })
}

test "rules that the live roster would break are refused" {
  with_patrols(() => {
    expect send("sue", "RULES 2027-03-01T14:00 11h 7h 60h")
      == "ERR broken the live roster would have problems, such as length/late/pc1"
    expect send("sue", "RULES") == "DEFAULT 11h 12h 60h\nOK"
    expect send("sue", "RULES 2027-03-01T14:01 11h 7h 60h") == "OK 4"
  })
}

test "the night that the clocks go forward has an hour less of rest" {
  with_patrols(() => {
    _ = send("ann", "DUTY sat 2027-03-27T14:00 2027-03-27T22:00\nASSIGN sat pc2")
    _ = send("ann", "DUTY sun 2027-03-28T09:00 2027-03-28T17:00\nASSIGN sun pc2")
    expect send("ann", "CHECK").contains("pc2 would rest 10h between sun and sat, and needs 11h")
    expect send("ann", "PUBLISH") == "ERR broken your draft has 2 problems"
  })
}

// ## Absence

test "an absence takes its officer off each duty that it overlaps by a minute, earliest first" {
  with_patrols(() => {
    _ = publish("bob", "DUTY court 2027-03-03T09:00 2027-03-03T13:00 @pc1\nASSIGN court pc1")
    (times, removals) = each(
      ("2027-03-01T22:00 2027-03-03T09:00", ""),
      ("2027-03-01T21:59 2027-03-03T09:00", "UNASSIGN late pc1\n"),
      ("2027-03-03T10:00 2027-03-03T10:01", "UNASSIGN court pc1\n"),
      ("2000-01-01T00:00 2999-12-31T23:59", "UNASSIGN late pc1\nUNASSIGN court pc1\n"),
    )
    expect send("sue", "ABSENT pc1 {times}") == "{removals}OK 5"

    restart()
    expect send("ann", "PUBLICATION 5").cut('\n').1 == "ABSENT pc1 {times}\n{removals}OK"
    expect send("ann", "ABSENCES 2027-03-03 2027-03-03") == "ABSENT pc1 {times}\nOK"
  })
}

test "absences are listed by officer and then start, and PRESENT is published as it was asked" {
  with_patrols(() => {
    _ = send("sue", "ABSENT pc2 2027-05-01 2027-05-02\nABSENT pc1 2027-05-03 2027-05-09")
    expect send("sue", "PRESENT pc1 2027-05-04 2027-05-05\nPRESENT pc1 2027-05-08 2027-06-01")
      == "OK 6\nOK 7"
    expect send("ann", "PUBLICATION 7").lines()[1..]
      == ["PRESENT pc1 2027-05-08T00:00 2027-06-01T00:00", "OK"]
    expect send("ann", "ABSENCES 2027-05-01 2027-05-05").lines() == [
      "ABSENT pc1 2027-05-03T00:00 2027-05-04T00:00",
      "ABSENT pc1 2027-05-05T00:00 2027-05-08T00:00",
      "ABSENT pc2 2027-05-01T00:00 2027-05-02T00:00",
      "OK",
    ]
  })
}

test "an ABSENT or a PRESENT that's refused changes nothing" {
  with_patrols(() => {
    _ = send("sue", "ABSENT pc1 2027-05-01 2027-05-02")
    (planner, line, code) = each(
      ("ann", "ABSENT pc1 2027-03-01 2027-05-09", "denied"),
      ("ann", "PRESENT pc1 2027-05-01 2027-05-02", "denied"),
      ("sue", "PRESENT pc9 2027-05-01 2027-05-02", "missing"),
      ("sue", "PRESENT pc1 2027-05-02 2027-05-03", "missing"),
      ("sue", "PRESENT pc1 2027-04-30 2027-05-01", "missing"),
      ("sue", "PRESENT pc1 2027-05-02 2027-05-01", "syntax"),
      ("sue", "ABSENT pc1 2027-05-01", "syntax"),
      ("sue", "ABSENCES 2027-05-02 2027-05-01", "syntax"),
    )
    expect send(planner, line).starts_with("ERR {code} ")
    expect send("ann", "ABSENCES 2027-01-01 2027-12-31\nPUBLICATION 5")
      == "ABSENT pc1 2027-05-01T00:00 2027-05-02T00:00\nOK\nERR missing there's no publication 5"
  })
}

test "when an absence and a shift in it are published at once, the officer ends up off duty" {
  with_patrols(() => {
    _ = send("ann", "ASSIGN early pc2")
    replies = simulate(
      only: [],
      () => tasks.all(
        () => send("ann", "PUBLISH"),
        () => send("sue", "ABSENT pc2 2027-03-02 2027-03-03"),
      ),
    )
    expect replies == ("OK 4", "UNASSIGN early pc2\nOK 5")
      or replies == ("ERR broken your draft has 1 problem", "OK 4")
    expect send("bob", "ROSTER 2027-03-02") == "{early}\nOK"
  })
}

// ## Looking at the roster

test "a preview lays the planner's own draft over the live roster" {
  with_patrols(() => {
    _ = send("ann", "{late} medic\nASSIGN late pc2")
    live = "{late}\nCREW late pc1 as driver\nOK"
    expect send("ann", "ROSTER 2027-03-01") == live
    expect send("bob", "PREVIEW 2027-03-01") == live
    expect send("ann", "PREVIEW 2027-03-01")
      == "{late} medic\nCREW late pc1 as medic\nCREW late pc2 as driver\nOK"

    shifts = "SHIFTS pc2 2027-03-01 2027-03-07"
    expect send("ann", shifts) == "SHIFT late 2027-03-01T14:00 2027-03-01T22:00\nOK"
    expect send("bob", shifts) == "OK"
  })
}

test "a night duty is listed on both of its days, unless it ends at midnight" {
  with_patrols(() => {
    night = "DUTY night 2027-06-01T22:00 2027-06-02T00:01"
    evening = "DUTY evening 2027-06-01T16:00 2027-06-02T00:00"
    _ = publish("ann", "{night}\n{evening}\nASSIGN night pc1\nASSIGN evening pc2")
    expect send("bob", "ROSTER 2027-06-01")
      == "{evening}\nCREW evening pc2 spare\n{night}\nCREW night pc1 spare\nOK"
    expect send("bob", "ROSTER 2027-06-02") == "{night}\nCREW night pc1 spare\nOK"
    expect send("bob", "SHIFTS pc1 2027-06-02 2027-06-02").starts_with("SHIFT night")
    expect send("bob", "SHIFTS pc2 2027-06-02 2027-06-02") == "OK"
    expect send("bob", "ROSTER 9999-12-31") == "ERR syntax a year is from 2000 to 2999"
  })
}

test "the first and last allowed days are the same in every zone" {
  zone = each("Europe/London", "Europe/Paris", "America/New_York")
  with_server(zone: zone, () => {
    _ = send("sue", "OFFICER pc1")
    expect send("sue", "GAPS 2000-01-01 2999-12-31") == "OK"
    expect send("sue", "ABSENT pc1 2000-01-01 2999-12-31T23:59") == "OK 2"
    restart()
    expect send("sue", "ABSENCES 2999-12-31 2999-12-31")
      == "ABSENT pc1 2000-01-01T00:00 2999-12-31T23:59\nOK"

    for times in ["1999-12-31T20:00 2001-01-01", "2027-01-01 3000-01-01"] {
      expect send("sue", "ABSENT pc1 {times}") == "ERR syntax a year is from 2000 to 2999"
    }
  })
}

test "the short live duties are listed by start and then name, with the posts that are empty" {
  with_patrols(() => {
    night = "2027-06-01T22:00 2027-06-02T06:00"
    _ = send("sue", "OFFICER pc3\nOFFICER pc4")
    _ = send("bob", "DUTY raid {night} @pc1\nASSIGN raid pc1")
    expect publish("bob", "DUTY gate {night} driver any:2\nASSIGN gate pc2 pc3 pc4") == "OK 6"
    for officer in ["pc1", "pc3", "pc4"] {
      _ = send("sue", "ABSENT {officer} 2027-01-01 2028-01-01")
    }

    _ = send("ann", "CANCEL gate")

    expect send("ann", "ROSTER 2027-06-02").contains("CREW gate pc2 as driver")
    gaps = "GAP gate {night} any:2\nGAP raid {night} @pc1\nOK"
    expect send("ann", "GAPS 2027-06-02 2027-06-02") == gaps
    expect send("ann", "GAPS 2027-03-01 2027-06-01")
      == "GAP late 2027-03-01T14:00 2027-03-01T22:00 driver\n{gaps}"
    expect send("ann", "GAPS 2027-03-02 2027-05-31") == "OK"
  })
}

test "FREE lists just those whom an ASSIGN would give no problem" {
  with_patrols(() => {
    _ = send("sue", "OFFICER pc3\nOFFICER pc4\nOFFICER pc5 medic/2028-01-01 driver\nOFFICER pc6")
    _ = send("sue", "RULES 2027-03-02 11h 12h 12h\nABSENT pc3 2027-03-02T13:59 2027-04-01")
    _ = send("sue", "ABSENT pc5 2027-02-27 2027-03-02T06:00")

    // pc1 would be short of rest, and pc4 over their hours in a later week. Half an hour of pc2's
    // shift is in the week that ends with this one.
    _ = send("ann", "DUTY fri 2027-03-05T08:00 2027-03-05T12:01\nASSIGN fri pc4")
    _ = send("ann", "DUTY tue 2027-02-23T08:00 2027-02-23T14:30\nASSIGN tue pc2")
    expect send("ann", "FREE early").lines()
      == ["FREE pc5 spare 0h medic driver", "FREE pc6 spare 0h", "FREE pc2 spare 0h30 driver", "OK"]

    number = each(1..=6)
    expect send("ann", "ASSIGN early pc{number}\nCHECK").contains("BROKEN") == (number is 1 | 3 | 4)
    expect not send("ann", "FREE early").contains("pc{number}")
  })
}

test "an officer whom my draft took off a duty is FREE for it, unless I've booked them elsewhere" {
  with_patrols(() => {
    _ = send("ann", "UNASSIGN late pc1")
    expect send("ann", "FREE late")
      == "FREE pc1 fills 0h driver medic\nFREE pc2 fills 0h driver\nOK"
    _ = send("ann", "ASSIGN early pc1")
    expect send("ann", "FREE late") == "FREE pc2 fills 0h driver\nOK"
    expect send("ann", "CANCEL late\nFREE late") == "OK\nERR missing there's no duty late"
  })
}

// ## A spell of leave, from start to end

const monday = "2027-03-22T08:00 2027-03-22T16:00"

fn publish_weekend() {
  for officer in ["pc1 driver", "pc2 driver medic", "pc3 medic", "pc4", "pc5 driver"] {
    _ = send("sue", "OFFICER {officer}")
  }

  expect send("sue", "OFFICER pc6 driver psu/2027-03-22") == "OK 6"
  _ = send("bob", "DUTY sat 2027-03-20T08:00 2027-03-20T16:00\nASSIGN sat pc1 pc3")
  _ = send("bob", "DUTY night 2027-03-21T18:00 2027-03-22T02:00\nASSIGN night pc5")
  expect publish("bob", "DUTY mon {monday} driver medic\nASSIGN mon pc1 pc2") == "OK 7"
}

// Ann's shift is over the change of the clocks.
fn send_pc1_on_leave() {
  _ = send("ann", "DUTY m 2027-03-27T22:00 2027-03-28T07:00 driver\nASSIGN m pc1")
  expect send("sue", "ABSENT pc1 2027-03-20T16:00 2027-04-01") == "UNASSIGN mon pc1\nOK 8"
  expect notices("ann") == [
    "* PUBLISHED 8 sue",
    "* BROKEN absent/m/pc1 | ASSIGN m pc1 | pc1 is absent for 8h of m | by sue in 8",
  ]

  expect send("ann", "ROSTER 2027-03-20").contains("CREW sat pc1")
  expect send("ann", "PUBLISH") == "ERR broken your draft has 1 problem"
  expect send("ann", "PUBLICATION 8").lines()[1..]
    == ["ABSENT pc1 2027-03-20T16:00 2027-04-01T00:00", "UNASSIGN mon pc1", "OK"]
}

fn look_for_cover() {
  three = "FREE pc6 fills 0h driver\nFREE pc3 fills 8h medic\nFREE pc4 spare 0h\nOK"
  expect send("bob", "FREE mon") == three
  _ = send("bob", "UNASSIGN night pc5")
  expect send("bob", "FREE mon") == "FREE pc5 fills 0h driver\n{three}"
  expect send("ann", "FREE mon") == three
  _ = send("bob", "DISCARD")
}

// Returns the notices that a line brings Bob, who then discards it.
fn bob_tries(line: Str) -> List<Text> {
  heard = exchange("bob", "{line}\n").filter(it => it.starts_with("* BROKEN"))
  _ = send("bob", "DISCARD")
  heard
}

fn work_on_short_duty() {
  expect publish("bob", "ASSIGN mon pc4") == "OK 9"
  expect bob_tries("UNASSIGN mon pc2")
    == ["* BROKEN posts/mon | UNASSIGN mon pc2 | mon would lack driver medic | your own"]
  expect bob_tries("DUTY mon 2027-03-22T09:00 2027-03-22T17:00 driver medic")
    == ["* BROKEN posts/mon | DUTY mon | mon would lack medic | your own"]

  expect send("sue", "OFFICER pc2").starts_with("ERR broken ")
  expect send("sue", "OFFICER pc2 driver") == "OK 10"
  expect send("sue", "GAPS 2027-03-20 2027-03-28") == "GAP mon {monday} medic\nOK"
  expect publish("bob", "ASSIGN mon pc3") == "OK 11"
  expect send("sue", "GAPS 2027-03-20 2027-03-28") == "OK"

  expect bob_tries("DUTY sat 2027-03-20T10:00 2027-03-20T18:00")
    == ["* BROKEN absent/sat/pc1 | DUTY sat | pc1 is absent for 2h of sat | your own"]
}

fn bring_pc1_back() {
  expect send("sue", "PRESENT pc1 2027-03-27 2027-03-28T03:00") == "OK 12"
  restart()
  expect send("ann", "CHECK")
    == "BROKEN absent/m/pc1 | ASSIGN m pc1 | pc1 is absent for 4h of m | by sue in 8\nOK"
  expect send("ann", "ABSENCES 2027-03-26 2027-03-28").lines() == [
    "ABSENT pc1 2027-03-20T16:00 2027-03-27T00:00",
    "ABSENT pc1 2027-03-28T03:00 2027-04-01T00:00",
    "OK",
  ]

  expect send("ann", "ABSENCES 2027-03-27 2027-03-27") == "OK"
  expect send("sue", "PRESENT pc1 2027-03-01 2027-05-01") == "ASSIGN mon pc1\nOK 13"
  expect notices("ann") == ["* PUBLISHED 13 sue", "* CLEARED absent/m/pc1"]
  expect send("ann", "SHIFTS pc1 2027-03-22 2027-03-22") == "SHIFT mon {monday}\nOK"
  expect send("sue", "PRESENT pc1 2027-03-01 2027-05-01").starts_with("ERR missing ")
}

test "leave takes an officer off duty, planners find cover, and the officer comes back" {
  with_server(() => {
    publish_weekend()
    send_pc1_on_leave()
    look_for_cover()
    work_on_short_duty()
    bring_pc1_back()

    expect send("sue", "ABSENT pc4 2027-05-01 2027-05-03\nABSENT pc4 2027-05-03 2027-05-05")
      == "OK 14\nOK 15"
    expect send("sue", "ABSENCES 2027-05-04 2027-05-04")
      == "ABSENT pc4 2027-05-01T00:00 2027-05-05T00:00\nOK"

    expect send("ann", "ABSENT pc4 2027-06-01 2027-06-02").starts_with("ERR denied ")
    expect send("sue", "ABSENT nobody 2027-06-01 2027-06-02").starts_with("ERR missing ")
    expect send("sue", "FREE m").starts_with("ERR missing ")
    expect send("sue", "ABSENT pc4 2027-06-01 2027-06-01").starts_with("ERR syntax ")
    expect send("sue", "GAPS 2027-06-02 2027-06-01").starts_with("ERR syntax ")
  })
}

// ## Coming back

const weekdays: List<Text> = ["mon", "tue", "wed", "thu", "fri"]

fn day_shift(day: Int) -> Text { "2027-03-{day}T08:00 2027-03-{day}T16:00" }

// Publications 1 to 3 make two drivers, and put pc1 on each day from Monday 22 March to Friday.
fn with_working_week(scenario: fn()) {
  with_server(() => {
    _ = send("sue", "OFFICER pc1 driver\nOFFICER pc2 driver")
    for at, duty in weekdays {
      _ = send("bob", "DUTY {duty} {day_shift(22 + at)} driver\nASSIGN {duty} pc1")
    }

    expect send("bob", "PUBLISH") == "OK 3"
    scenario()
  })
}

fn return_on_wednesday() {
  removals = weekdays.map(duty => "UNASSIGN {duty} pc1\n").join("")
  expect send("sue", "ABSENT pc1 2027-03-22 2027-03-27") == "{removals}OK 4"
  restart()
  back = "ASSIGN thu pc1\nASSIGN fri pc1"
  expect send("sue", "PRESENT pc1 2027-03-24T12:00 2027-03-27")
    == "{back}\nSKIPPED wed pc1 absent\nOK 5"
  expect send("sue", "PUBLICATION 5").cut('\n').1
    == "PRESENT pc1 2027-03-24T12:00 2027-03-27T00:00\n{back}\nOK"
  expect send("sue", "GAPS 2027-03-22 2027-03-26").lines() == [
    "GAP mon {day_shift(22)} driver",
    "GAP tue {day_shift(23)} driver",
    "GAP wed {day_shift(24)} driver",
    "OK",
  ]

  _ = notices("ann")
  expect exchange("ann", "ASSIGN wed pc1\n")
    == ["* BROKEN absent/wed/pc1 | ASSIGN wed pc1 | pc1 is absent for 4h of wed | your own", "OK"]
  expect send("sue", "PRESENT pc1 2027-03-24T08:00 2027-03-24T12:00") == "ASSIGN wed pc1\nOK 6"
  expect notices("ann") == ["* PUBLISHED 6 sue", "* CLEARED absent/wed/pc1"]
  expect send("ann", "DRAFT") == "OK"
}

fn return_to_changed_duties() {
  tuesday = "DUTY tue 2027-03-23T09:00 2027-03-23T17:00 driver"
  expect publish("bob", "{tuesday}\nASSIGN tue pc2") == "OK 7"
  _ = send("ann", "CANCEL tue")
  expect send("sue", "PRESENT pc1 2027-03-23 2027-03-24") == "ASSIGN tue pc1\nOK 8"
  expect send("sue", "ROSTER 2027-03-23")
    == "{tuesday}\nCREW tue pc1 as driver\nCREW tue pc2 spare\nOK"
  expect notices("ann") == [
    "* PUBLISHED 8 sue",
    "* BROKEN edited/tue/pc1 | CANCEL tue | pc1 has been assigned to tue | by sue in 8",
  ]

  _ = send("ann", "DISCARD")
  expect publish("bob", "CANCEL mon") == "OK 9"
  expect publish("bob", "DUTY mon {monday}") == "OK 10"
  expect send("sue", "PRESENT pc1 2027-03-22 2027-03-23") == "OK 11"
  expect send("sue", "ROSTER 2027-03-22") == "DUTY mon {monday}\nOK"
  expect send("sue", "ABSENCES 2027-03-22 2027-03-26")
    == "ABSENT pc1 2027-03-24T00:00 2027-03-24T08:00\nOK"
}

test "PRESENT gives back the duties that an absence took, as they are now, and only once" {
  with_working_week(() => {
    return_on_wednesday()
    return_to_changed_duties()

    expect publish("bob", "UNASSIGN tue pc1") == "OK 12"
    expect send("sue", "ABSENT pc1 2027-03-23 2027-03-24") == "OK 13"
    expect send("sue", "PRESENT pc1 2027-03-23 2027-03-24") == "OK 14"
    expect not send("sue", "ROSTER 2027-03-23").contains("pc1")

    expect send("sue", "ABSENT pc1 2027-03-25 2027-03-27")
      == "UNASSIGN thu pc1\nUNASSIGN fri pc1\nOK 15"
    expect send("sue", "PRESENT pc1 2027-03-01 2027-04-01")
      == "ASSIGN thu pc1\nASSIGN fri pc1\nOK 16"
    expect send("sue", "PRESENT pc1 2027-03-01 2027-04-01").starts_with("ERR missing ")
    expect send("sue", "SHIFTS pc1 2027-03-22 2027-03-26")
      == "SHIFT wed {day_shift(24)}\nSHIFT thu {day_shift(25)}\nSHIFT fri {day_shift(26)}\nOK"
  })
}

// Bob's change is made while pc1 is off from Tuesday to Friday, and it rules out one of those days.
test "PRESENT leaves an officer off just the duties that would now break the force's rules" {
  with_working_week(() => {
    _ = send("sue", "ABSENT pc1 2027-03-23T08:00 2027-03-26T16:00")
    (lines, left_out, kind) = each(
      ("DUTY court 2027-03-26T16:00 2027-03-26T18:00\nASSIGN court pc1", "fri", "clash"),
      ("DUTY court 2027-03-27T02:59 2027-03-27T05:00\nASSIGN court pc1", "fri", "clash"),
      ("DUTY court 2027-03-27T03:00 2027-03-27T05:00\nASSIGN court pc1", "", ""),
      ("DUTY tue 2027-03-22T15:00 2027-03-23T01:00", "tue", "clash"),
      ("DUTY wed 2027-03-24T08:00 2027-03-24T20:01", "wed", "length"),
      ("DUTY wed 2027-03-24T08:00 2027-03-24T20:00", "", ""),
      ("DUTY tue 2027-03-23T02:59 2027-03-23T16:00", "tue", "clash"),   // It's too long as well.
      ("DUTY wed 2027-03-24T08:00 2027-03-24T22:00", "wed", "length"),  // Thursday came later.
      ("DUTY fri 2027-03-25T07:59 2027-03-25T09:00", "thu", "clash"),
      ("DUTY fri {day_shift(25)}", "thu", "clash"),  // These two tie, so it goes by name.
    )
    expect publish("bob", lines) == "OK 5"

    back = weekdays[1..].filter(duty => duty != left_out).map(duty => "ASSIGN {duty} pc1\n")
    skipped = if left_out == "" { "" } else { "SKIPPED {left_out} pc1 {kind}\n" }
    expect send("sue", "PRESENT pc1 2027-03-01 2027-04-01") == "{back.join("")}{skipped}OK 6"
    expect send("sue", "PUBLICATION 6").ends_with("2027-04-01T00:00\n{back.join("")}OK")
    expect send("sue", "ABSENCES 2027-03-01 2027-04-01") == "OK"
  })
}

test "a duty that would put an officer over their hours waits for a later PRESENT" {
  with_working_week(() => {
    _ = send("sue", "ABSENT pc1 2027-03-23 2027-03-27\nRULES 2027-03-01 11h 12h 24h")
    expect send("sue", "PRESENT pc1 2027-03-23 2027-03-26T20:00")
      == "ASSIGN tue pc1\nASSIGN wed pc1\nSKIPPED thu pc1 hours\nSKIPPED fri pc1 hours\nOK 6"

    // Thursday would fit now too, but it isn't in this request's time.
    _ = send("sue", "RULES 2027-03-01 11h 12h 60h")
    expect send("sue", "PRESENT pc1 2027-03-25T16:00 2027-03-27") == "ASSIGN fri pc1\nOK 8"
  })
}

test "an officer who has lost a skill goes back as a spare" {
  with_working_week(() => {
    _ = send("sue", "ABSENT pc1 2027-03-22 2027-03-27\nOFFICER pc1")
    expect send("sue", "PRESENT pc1 2027-03-22 2027-03-23") == "ASSIGN mon pc1\nOK 6"
    expect send("sue", "ROSTER 2027-03-22") == "DUTY mon {monday} driver\nCREW mon pc1 spare\nOK"
  })
}

test "when a PRESENT and a shift that clashes with it are published at once, the first one wins" {
  with_working_week(() => {
    _ = send("sue", "ABSENT pc1 2027-03-26 2027-03-26T16:00")
    _ = send("ann", "DUTY court 2027-03-26T16:00 2027-03-26T18:00\nASSIGN court pc1")
    replies = simulate(
      only: [],
      () => tasks.all(
        () => send("ann", "PUBLISH"),
        () => send("sue", "PRESENT pc1 2027-03-26 2027-03-27"),
      ),
    )
    expect replies == ("OK 5", "SKIPPED fri pc1 clash\nOK 6")
      or replies == ("ERR broken your draft has 1 problem", "ASSIGN fri pc1\nOK 5")
  })
}

// ## A winter of sickness

// Only `day` has started.
fn publish_winter() {
  _ = send("sue", "OFFICER pc1 driver medic\nOFFICER pc2 driver\nOFFICER pc3\nOFFICER pc4 driver")
  lines = """
    DUTY day 2026-12-14T08:00 2026-12-14T20:00 any
    ASSIGN day pc1
    DUTY p 2027-03-06T08:00 2027-03-06T16:00 driver medic any
    ASSIGN p pc1 pc2 pc3
    DUTY court 2027-03-09T09:00 2027-03-09T13:00 driver @pc3
    ASSIGN court pc2 pc3
    DUTY q 2027-03-12T08:00 2027-03-12T16:00 any:2 medic
    ASSIGN q pc1 pc2 pc3
    DUTY r 2027-03-15T08:00 2027-03-15T16:00
    ASSIGN r pc4
    DUTY s 2027-03-17T08:00 2027-03-17T16:00
    ASSIGN s pc4
    """
  expect publish("bob", lines) == "OK 5"
}

fn go_home_sick() {
  made =
    "UNASSIGN day pc1\nDUTY worked.6 2026-12-14T08:00 2026-12-14T19:00\nASSIGN worked.6 pc1\nOK"
  request = "ABSENT pc1 2026-12-14T19:00 2026-12-14T20:00"
  expect send("sue", request) == "{made} 6"
  restart()
  expect send("ann", "PUBLICATION 6").cut('\n').1 == "{request}\n{made}"

  _ = send("ann", "DUTY night 2026-12-14T20:00 2026-12-15T08:00")
  expect send("ann", "FREE night")
    == "FREE pc2 spare 0h driver\nFREE pc3 spare 0h\nFREE pc4 spare 0h driver\nOK"
  expect exchange("ann", "ASSIGN night pc1\n") == [
    "* BROKEN clash/night/pc1/worked.6 | ASSIGN night pc1 | pc1 would rest 1h between night and worked.6, and needs 11h | your own",
    "OK",
  ]

  _ = send("ann", "DISCARD")
}

fn come_back_to_part_worked() {
  expect send("sue", "PRESENT pc1 2026-12-14 2026-12-15") == "SKIPPED day pc1 clash\nOK 7"
  expect send("sue", "PUBLICATION 7").cut('\n').1
    == "PRESENT pc1 2026-12-14T00:00 2026-12-15T00:00\nOK"

  expect publish("bob", "CANCEL worked.6\nASSIGN day pc1") == "OK 8"
  expect send("sue", "ABSENT pc1 2026-12-14T08:00 2026-12-14T12:00") == "UNASSIGN day pc1\nOK 9"
  expect send("sue", "PRESENT pc1 2026-12-14T10:00 2026-12-15") == "SKIPPED day pc1 absent\nOK 10"
}

fn swap_out_the_witness() {
  _ = send("ann", "UNASSIGN court pc3\nASSIGN court pc4")
  expect send("sue", "ABSENT pc2 2027-03-09T12:00 2027-03-10") == "UNASSIGN court pc2\nOK 11"
  expect send("ann", "CHECK")
    == "BROKEN posts/court | UNASSIGN court pc3 | court would lack @pc3 | your own\nOK"
  expect send("ann", "PUBLISH") == "ERR broken your draft has 1 problem"
  expect publish("ann", "DROP court pc3") == "OK 12"
}

fn lose_officers_with_no_skill() {
  _ = notices("ann")
  expect exchange("ann", "UNASSIGN p pc3\n")
    == ["* BROKEN posts/p | UNASSIGN p pc3 | p would lack any | your own", "OK"]
  _ = send("ann", "DISCARD")

  gap = "GAP p 2027-03-06T08:00 2027-03-06T16:00"
  expect send("sue", "ABSENT pc3 2027-03-06 2027-03-07") == "UNASSIGN p pc3\nOK 13"
  expect send("sue", "GAPS 2027-03-06 2027-03-06") == "{gap} any\nOK"
  expect send("sue", "ROSTER 2027-03-06").lines()[1..]
    == ["CREW p pc1 as medic", "CREW p pc2 as driver", "OK"]

  expect send("sue", "ABSENT pc2 2027-03-06 2027-03-07") == "UNASSIGN p pc2\nOK 14"
  expect send("sue", "GAPS 2027-03-06 2027-03-06") == "{gap} medic any\nOK"
  expect send("sue", "ROSTER 2027-03-06").lines()[1..] == ["CREW p pc1 as driver", "OK"]

  expect send("sue", "ABSENT pc3 2027-03-12 2027-03-13") == "UNASSIGN q pc3\nOK 15"
  expect send("sue", "GAPS 2027-03-12 2027-03-12")
    == "GAP q 2027-03-12T08:00 2027-03-12T16:00 any\nOK"
  expect send("sue", "ROSTER 2027-03-12").lines()[1..]
    == ["CREW q pc1 as medic", "CREW q pc2 as any", "OK"]
}

fn come_back_to_longer_duty() {
  expect send("sue", "ABSENT pc4 2027-03-15 2027-03-18") == "UNASSIGN r pc4\nUNASSIGN s pc4\nOK 16"
  expect publish("bob", "DUTY r 2027-03-15T08:00 2027-03-15T21:00") == "OK 17"
  expect send("sue", "PRESENT pc4 2027-03-15 2027-03-18")
    == "ASSIGN s pc4\nSKIPPED r pc4 length\nOK 18"
}

test "officers go sick before and during their duties, and planners are told the truth of it" {
  with_server(() => {
    publish_winter()
    go_home_sick()
    come_back_to_part_worked()
    swap_out_the_witness()
    lose_officers_with_no_skill()
    come_back_to_longer_duty()
  })
}

// ## Privacy

fn pick(edit rng: random.Rng, words: [Str]) -> Text { words[rng.below(words.size)] }

// Everyone uses the same few names, so that they often ask about what's in another's draft.
fn random_draft_line(edit rng: random.Rng) -> Text {
  duty = pick(edit rng, ["late", "early", "raid", "court"])
  officer = pick(edit rng, ["pc1", "pc2", "pc3"])
  date = pick(edit rng, ["2027-03-01", "2027-03-02"])
  from = pick(edit rng, ["06:00", "14:00"])
  posts = pick(edit rng, ["", "", "driver", "medic any", "@{officer}"])
  match rng.below(16) {
    0..=4 => "DUTY {duty} {date}T{from} {date}T22:00 {posts}"
    5..=9 => "ASSIGN {duty} {officer}"
    10..=11 => "UNASSIGN {duty} {officer}"
    12 => "CANCEL {duty}"
    13 => "DROP {duty}"
    14 => "DROP {duty} {officer}"
    else => "DISCARD"
  }
}

fn random_line(edit rng: random.Rng) -> Text {
  match rng.below(14) {
    0 => "OFFICER {pick(edit rng, ["pc1", "pc2", "pc3"])} {pick(edit rng, ["", "driver medic"])}"
    1 => "RULES 2027-03-01 {pick(edit rng, ["8h", "17h"])} {pick(edit rng, ["8h", "16h"])} 60h"
    2..=4 => "PUBLISH"
    5 => "DISCARD"
    6..=7 => "{pick(edit rng, ["ABSENT", "PRESENT"])} {pick(edit rng, ["pc1", "pc2"])} 2027-03-01 2027-03-02"
    else => random_draft_line(edit rng)
  }
}

// Asks all that can be asked, in a roster that has had `count` publications or fewer.
fn every_query(count: Int) -> Text {
  var lines = "DRAFT\nCHECK\nOFFICERS\nRULES\n"
  for date in ["2027-03-01", "2027-03-02"] { lines.add("ROSTER {date}\nPREVIEW {date}\n") }
  for number in 1..=3 { lines.add("SHIFTS pc{number} 2027-03-01 2027-03-02\n") }
  lines.add("GAPS 2027-03-01 2027-03-02\nABSENCES 2027-03-01 2027-03-02\n")
  for duty in ["late", "early", "raid", "court"] { lines.add("FREE {duty}\n") }
  for number in 1..=count { lines.add("PUBLICATION {number}\n") }
  lines
}

// Plays one game, and returns every reply and notice that anyone but Ann is sent. The seed settles
// what everyone does, but Ann's lines are only sent if `does_ann_draft`.
fn heard_by_others(seed: u32, does_ann_draft: Bool) -> List<Text> {
  others = planners[1..]
  var rng = random.new(seed), heard = List<Text>()
  with_patrols(() => {
    for _ in 0..25 {
      secret = "{random_draft_line(edit rng)}\n{random_draft_line(edit rng)}"
      if does_ann_draft { _ = send("ann", secret) }

      actor = others[rng.below(others.size)]
      heard.append(exchange(actor, "{random_line(edit rng)}\n{random_line(edit rng)}\n"))
      for other in others { heard.append(exchange(other, every_query(0))) }
    }

    restart()
    for other in others {
      heard.append(exchange("{other}-after", "LOGIN {token_of(other)}\n{every_query(54)}"))
    }
  })

  without_times(heard)
}

test "no reply or notice depends on another planner's draft" {
  set_time_limit(120s)
  seed = u32(each(0..8))
  heard = heard_by_others(seed, does_ann_draft: false)
  expect heard_by_others(seed, does_ann_draft: true) == heard
  expect ["* BROKEN", "* PUBLISHED 4", "ERR missing"].all(kind => {
    heard.any(line => line.starts_with(kind))
  })
}

// ## Failures

// This runs many times, each with a different fault inside `simulate`: a crash, a power loss, a
// full disk or a failed sync, at each write and sync in turn.
test "whatever fails, a publication and its rechecks are saved whole or not at all" {
  set_time_limit(120s)
  with_patrols(() => {
    _ = send("ann", "ASSIGN early pc2")
    _ = send("bob", "UNASSIGN late pc1\nASSIGN late pc2")
    reply = simulate(() => send("bob", "PUBLISH"))

    // If no reply came, a slow disk may still be saving it, and could finish between the two reads.
    if reply.is_empty() { wait(10s) }

    _ = sign_in("ann-after", "ann")
    _ = sign_in("bob-after", "bob")
    seen = (send("bob-after", "ROSTER 2027-03-01\nDRAFT"), send("ann-after", "CHECK"))
    was_saved = seen
      == (
        "{late}\nCREW late pc2 as driver\nOK\nOK",
        "{no_rest.trim_prefix("* ")} | by bob in 4\nOK",
      )
    was_dropped =
      seen == ("{late}\nCREW late pc1 as driver\nOK\nUNASSIGN late pc1\nASSIGN late pc2\nOK", "OK")
    expect if reply == "OK 4" {
      was_saved
    } else if reply == "ERR down nothing was saved" {
      was_dropped
    } else {
      was_saved or was_dropped
    }
  })
}

test "a publication whose connection is lost may land after its planner has signed in again" {
  with_patrols(() => {
    _ = send("bob", "ASSIGN late pc2")
    set_disk_fault(:slow(2s))
    expect write_bytes("bob", "PUBLISH\n", 100ms).bytes().is_empty()
    scenarios.close("bob")

    expect sign_in("again", "bob") == "OK bob 3"
    expect send("again", "DRAFT") == "ASSIGN late pc2\nOK"

    // It's safe to ask again, since that waits for the first.
    expect without_times(exchange("again", "PUBLISH\n"))
      == ["* PUBLISHED 4 bob", "ERR empty your draft has no changes"]
  })
}

test "a request's notices come before its reply, while others are writing too" {
  with_patrols(() => {
    _ = notices("ann")
    (heard, _, _) = simulate(
      only: [],
      () => tasks.all(
        () => exchange("ann", "DRAFT\nUNASSIGN late pc1\nDRAFT\nDROP late pc1\n"),
        () => send("bob", "CANCEL early\nDISCARD"),
        () => send("cat", "UNASSIGN late pc1"),
      ),
    )
    expect heard == [
      "OK",
      "* BROKEN posts/late | UNASSIGN late pc1 | late would lack driver | your own",
      "OK",
      "UNASSIGN late pc1",
      "OK",
      "* CLEARED posts/late",
      "OK",
    ]
  })
}

test "when a CANCEL and an ASSIGN to its duty are published at once, only one succeeds" {
  with_patrols(() => {
    _ = send("ann", "CANCEL late")
    _ = send("bob", "ASSIGN late pc2")
    replies = simulate(only: [], () => tasks.map(planners[..2], it => send(it, "PUBLISH")))
    expect replies.sorted() == ["ERR broken your draft has 1 problem", "OK 4"]
  })
}

test "a change that's drafted just as a colleague publishes is still checked against it" {
  with_patrols(() => {
    _ = send("bob", "ASSIGN late pc2")
    _ = notices("ann")
    (heard, _) = simulate(
      only: [],
      () => tasks.all(() => exchange("ann", "ASSIGN early pc2\n"), () => send("bob", "PUBLISH")),
    )
    expect heard.count(line => line.starts_with(no_rest)) == 1
    expect send("ann", "PUBLISH") == "ERR broken your draft has 1 problem"
  })
}
