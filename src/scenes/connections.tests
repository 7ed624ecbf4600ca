// Signing in, lines that aren't requests, and shutting down.
import server/scenarios { checkpoint, send_sigterm, wait, write_bytes }
import ../main { notices, send, sign_in, with_server }

with scenarios

test "nothing runs without a good token" {
  with_server(() => {
    stranger = write_bytes("stranger", "OFFICERS\nOFFICERS\n", 1s)
    expect stranger.bytes() == "ERR denied begin with LOGIN token\n" and stranger.is_closed()

    guesser = write_bytes("guesser", "LOGIN sue\nOFFICERS\n", 1s)
    expect guesser.bytes() == "ERR denied that token isn't known\n" and guesser.is_closed()
  })
}

test "a connection can't change hands" {
  with_server(() => {
    expect sign_in("ann", "sue") == "ERR denied you've signed in already"
    expect send("ann", "OFFICER pc1") == "ERR denied only a supervisor may do that"
  })
}

test "a bad argument is refused, and a line that isn't a command closes the connection" {
  with_server(() => {
    expect send("sue", "OFFICER") == "ERR syntax write OFFICER name skill[/until]..."
    expect send("sue", "OFFICER PC1") == "ERR syntax a name is 1 to 64 of a-z 0-9 - _ ."

    reply = write_bytes("sue", "HELLO\nOFFICER pc1\n", 1s)
    expect reply.bytes() == "ERR unknown that isn't a command\n"
    expect reply.is_closed()
    expect send("ann", "OFFICERS") == "OK"
  })
}

test "a planner may listen all day, and doesn't hold up a shutdown" {
  with_server(() => {
    wait(10h, jumps: 10)
    since = checkpoint()
    send_sigterm()
    expect since.exit_codes() == [0] and checkpoint().at - since.at < 1000
    expect notices("ann") == ["* BYE the server is stopping"]
  })
}
