// The officers' skills and the force's rules, which only a supervisor may set.
import server/scenarios
import ../main { exchange, send, with_patrols, with_server }

with scenarios

// ## Officers

test "a publication has its planner's name and the server's time" {
  with_server(() => {
    expect exchange("sue", "OFFICER pc1\n") == ["* PUBLISHED 1 sue 2027-01-07T09:00+00:00", "OK 1"]
  })
}

test "only a supervisor may set an officer's skills" {
  with_server(() => {
    expect send("ann", "OFFICER pc1 medic") == "ERR denied only a supervisor may do that"
    expect send("ann", "OFFICERS") == "OK"
  })
}

test "an officer can't lose a skill that a published duty relies on" {
  with_patrols(() => {
    expect send("sue", "OFFICER pc1 driver/2027-03-01T21:59")
      == "ERR broken the live roster would have problems, such as posts/late"
    expect send("sue", "OFFICER pc1 driver/2027-03-01T22:00") == "OK 4"
  })
}

// ## The force's rules

test "a supervisor sets the rules from a date on, and the drafts are rechecked against them" {
  with_patrols(() => {
    expect send("ann", "RULES 2027-03-02 8h 12h 60h") == "ERR denied only a supervisor may do that"
    _ = send("ann", "ASSIGN early pc1")
    expect send("sue", "RULES 2027-03-02 8h 12h 60h") == "OK 4"
    expect send("ann", "CHECK") == "OK"

    expect send("sue", "RULES 2027-03-02 8h 12h 15h30") == "OK 5"
    expect send("ann", "CHECK")
      == "BROKEN hours/early/pc1 | ASSIGN early pc1 | pc1 would work 16h in seven days, and may work 15h30 | by sue in 5\nOK"
    expect send("ann", "RULES") == "DEFAULT 11h 12h 60h\nRULES 2027-03-02T00:00 8h 12h 15h30\nOK"
  })
}

test "rules that the live roster would break are refused" {
  with_patrols(() => {
    expect send("sue", "RULES 2027-03-01T14:00 11h 7h 60h")
      == "ERR broken the live roster would have problems, such as length/late/pc1"
    expect send("sue", "RULES") == "DEFAULT 11h 12h 60h\nOK"
    expect send("sue", "RULES 2027-03-01T14:01 11h 7h 60h") == "OK 4"
  })
}

test "the night that the clocks go forward has an hour less of rest" {
  with_patrols(() => {
    _ = send("ann", "DUTY sat 2027-03-27T14:00 2027-03-27T22:00\nASSIGN sat pc2")
    _ = send("ann", "DUTY sun 2027-03-28T09:00 2027-03-28T17:00\nASSIGN sun pc2")
    expect send("ann", "CHECK").contains("pc2 would rest 10h between sun and sat, and needs 11h")
    expect send("ann", "PUBLISH") == "ERR broken your draft has 2 problems"
  })
}
