// What the tests in scenes/ share. Each of them runs the real main on a simulated network, disk and
// clock.
import time
import server/scenarios { checkpoint, power_loss, start, write_bytes }

// ## Running the server

// Sue is the supervisor.
pub const planners: List<Text> = ["ann", "bob", "cat", "sue"]

pub fn token_of(planner: Str) -> Text { "{planner}-0123456789abcdef" }

// The scenes' duties in March have yet to start, and those in December 2026 are over.
const today = "2027-01-07T09:00:00Z"

fn flags_for(zone: Str) -> List<Text> {
  ["--listen", "127.0.0.1:8090", "--supervisor", "sue", "--zone", zone]
}

// Each planner starts out signed in, on a connection that has their name.
pub fn with_server(scenario: fn(), zone: Str = "Europe/London") {
  tokens = planners.map(planner => "{planner}:{token_of(planner)}").join(",")
  scenarios.run(main, settings: ["PLANNERS={tokens}"] + flags_for(zone), () => {
    now = time.parse(today) else panic("it's a time")
    scenarios.move_clock(now - Moment.from_ms(checkpoint().at))
    for planner in planners { expect sign_in(planner, planner) == "OK {planner} 0" }
    scenario()
  })
}

// Cuts the power, starts the server again, and signs everyone back in. It keeps its zone, unless
// it's given another.
pub fn restart(zone: Str? = none) {
  power_loss()
  start(if zone is some(other) { flags_for(other) } else { [] })
  for planner in planners {
    scenarios.close(planner)
    _ = sign_in(planner, planner)
  }
}

// ## Talking to the server

// Sends text on the named connection, which stays open, and returns the lines that arrive.
pub fn exchange(connection: Str, text: Str) -> List<Text> {
  write_bytes(connection, text, 10s).bytes().utf8_lossy().lines().map(line => "{line}")
}

// Returns the replies to some commands, without the notices.
pub fn send(connection: Str, lines: Str) -> Text {
  exchange(connection, "{lines}\n").filter(line => not line.starts_with("* ")).join("\n")
}

// Returns what has arrived unasked, without the times of publications.
pub fn notices(connection: Str) -> List<Text> { without_times(exchange(connection, "")) }

pub fn without_times(lines: [Text]) -> List<Text> {
  lines.map(line => {
    if line.trim_prefix("* ").starts_with("PUBLISHED") { "{line.cut_last(' ').0}" } else { line }
  })
}

pub fn sign_in(connection: Str, planner: Str) -> Text {
  send(connection, "LOGIN {token_of(planner)}")
}

// Adds the lines to the planner's draft, and returns the reply to its PUBLISH.
pub fn publish(planner: Str, lines: Str) -> Text {
  send(planner, "{lines}\nPUBLISH").lines().last() else ""
}

// ## A small roster

pub const late = "DUTY late 2027-03-01T14:00 2027-03-01T22:00 driver"
pub const early = "DUTY early 2027-03-02T06:00 2027-03-02T14:00"

// What a planner who drafts pc2 for the early patrol is told, once pc2 is on the late one.
pub const no_rest = "* BROKEN clash/early/pc2/late | ASSIGN early pc2 | pc2 would rest 8h between early and late, and needs 11h"

// Publications 1 to 3 make two drivers, and put pc1 on Monday's late patrol. Tuesday's early one
// starts eight hours after that ends, and has no crew yet.
pub fn with_patrols(scenario: fn()) {
  with_server(() => {
    _ = send("sue", "OFFICER pc1 driver medic\nOFFICER pc2 driver")
    expect publish("sue", "{late}\n{early}\nASSIGN late pc1") == "OK 3"
    scenario()
  })
}
