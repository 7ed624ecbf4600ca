// These tests run the real main on a simulated network, disk and clock.
import server/scenarios { power_loss, set_disk_fault, start, write_bytes }

with scenarios

fn with_server(scenario: fn()) {
  scenarios.run(main, settings: ["--listen", "127.0.0.1:8090"], scenario)
}

// Sends lines on the named connection, which stays open, and returns what arrives.
fn send(connection: Str, lines: Str) -> Text {
  write_bytes(connection, "{lines}\n", 10s).bytes().utf8_lossy().trim_end()
}

test "officers survive a power failure" {
  with_server(() => {
    expect send("before", "OFFICER pc2\nOFFICER pc1 driver medic") == "OK\nOK"
    power_loss()
    start([])
    expect send("after", "OFFICERS") == "OFFICER pc1 driver medic\nOFFICER pc2\nOK"
  })
}

test "a bad argument is refused, and a line that isn't a command closes the connection" {
  with_server(() => {
    expect send("a", "OFFICER") == "ERR syntax write OFFICER name skill..."
    expect send("a", "OFFICER PC1") == "ERR syntax a name is 1 to 64 of a-z 0-9 - _ ."

    reply = write_bytes("a", "HELLO\nOFFICER pc1\n", 1s)
    expect reply.bytes() == "ERR unknown that isn't a command\n"
    expect reply.is_closed()
    expect send("b", "OFFICERS") == "OK"
  })
}

test "a write that can't be saved isn't seen" {
  with_server(() => {
    set_disk_fault(:full)
    expect send("a", "OFFICER pc1") == "ERR down nothing was saved"
    expect send("b", "OFFICERS") == "OK"
  })
}
