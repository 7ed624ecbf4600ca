// These tests run the real main on a simulated network, disk and clock.
import server/scenarios { power_loss, set_disk_fault, start, write_bytes }

with scenarios

// Sue is the supervisor.
const planners: List<Text> = ["ann", "bob", "cat", "sue"]

fn token_of(planner: Str) -> Text { "{planner}-0123456789abcdef" }

// Each planner starts out signed in, on a connection that has their name.
fn with_server(scenario: fn()) {
  tokens = planners.map(planner => "{planner}:{token_of(planner)}").join(",")
  scenarios.run(
    main,
    settings: [
      "PLANNERS={tokens}",
      "--listen",
      "127.0.0.1:8090",
      "--supervisor",
      "sue",
      "--zone",
      "Europe/London",
    ],
    () => {
      for planner in planners { expect sign_in(planner, planner) == "OK {planner}" }
      scenario()
    },
  )
}

// Sends lines on the named connection, which stays open, and returns what arrives.
fn send(connection: Str, lines: Str) -> Text {
  write_bytes(connection, "{lines}\n", 10s).bytes().utf8_lossy().trim_end()
}

fn sign_in(connection: Str, planner: Str) -> Text { send(connection, "LOGIN {token_of(planner)}") }

// ## Connections

test "nothing runs without a good token" {
  with_server(() => {
    stranger = write_bytes("stranger", "OFFICERS\nOFFICERS\n", 1s)
    expect stranger.bytes() == "ERR denied begin with LOGIN token\n" and stranger.is_closed()

    guesser = write_bytes("guesser", "LOGIN sue\nOFFICERS\n", 1s)
    expect guesser.bytes() == "ERR denied that token isn't known\n" and guesser.is_closed()
  })
}

test "a bad argument is refused, and a line that isn't a command closes the connection" {
  with_server(() => {
    expect send("sue", "OFFICER") == "ERR syntax write OFFICER name skill[/until]..."
    expect send("sue", "OFFICER PC1") == "ERR syntax a name is 1 to 64 of a-z 0-9 - _ ."

    reply = write_bytes("sue", "HELLO\nOFFICER pc1\n", 1s)
    expect reply.bytes() == "ERR unknown that isn't a command\n"
    expect reply.is_closed()
    expect send("ann", "OFFICERS") == "OK"
  })
}

// ## Officers

test "only a supervisor may set an officer's skills" {
  with_server(() => {
    expect send("ann", "OFFICER pc1 medic") == "ERR denied only a supervisor may do that"
    expect send("ann", "OFFICERS") == "OK"
  })
}

test "officers survive a power failure" {
  with_server(() => {
    expect send("sue", "OFFICER pc2\nOFFICER pc1 driver medic/2027-06-01") == "OK\nOK"
    power_loss()
    start([])
    expect sign_in("after", "ann") == "OK ann"
    expect send("after", "OFFICERS") == "OFFICER pc1 driver medic/2027-06-01T00:00\nOFFICER pc2\nOK"
  })
}

test "a write that can't be saved isn't seen" {
  with_server(() => {
    set_disk_fault(:full)
    expect send("sue", "OFFICER pc1") == "ERR down nothing was saved"
    expect send("ann", "OFFICERS") == "OK"
  })
}
