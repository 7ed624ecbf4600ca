// Looking at the roster.
import server/scenarios
import ../main { late, publish, restart, send, with_patrols, with_server }

with scenarios

test "a preview lays the planner's own draft over the live roster" {
  with_patrols(() => {
    _ = send("ann", "{late} medic\nASSIGN late pc2")
    live = "{late}\nCREW late pc1 as driver\nOK"
    expect send("ann", "ROSTER 2027-03-01") == live
    expect send("bob", "PREVIEW 2027-03-01") == live
    expect send("ann", "PREVIEW 2027-03-01")
      == "{late} medic\nCREW late pc1 as medic\nCREW late pc2 as driver\nOK"

    shifts = "SHIFTS pc2 2027-03-01 2027-03-07"
    expect send("ann", shifts) == "SHIFT late 2027-03-01T14:00 2027-03-01T22:00\nOK"
    expect send("bob", shifts) == "OK"
  })
}

test "a night duty is listed on both of its days, unless it ends at midnight" {
  with_patrols(() => {
    night = "DUTY night 2027-06-01T22:00 2027-06-02T00:01"
    evening = "DUTY evening 2027-06-01T16:00 2027-06-02T00:00"
    _ = publish("ann", "{night}\n{evening}\nASSIGN night pc1\nASSIGN evening pc2")
    expect send("bob", "ROSTER 2027-06-01")
      == "{evening}\nCREW evening pc2 spare\n{night}\nCREW night pc1 spare\nOK"
    expect send("bob", "ROSTER 2027-06-02") == "{night}\nCREW night pc1 spare\nOK"
    expect send("bob", "SHIFTS pc1 2027-06-02 2027-06-02").starts_with("SHIFT night")
    expect send("bob", "SHIFTS pc2 2027-06-02 2027-06-02") == "OK"
    expect send("bob", "ROSTER 9999-12-31") == "ERR syntax a year is from 2000 to 2999"
  })
}

test "the first and last allowed days are the same in every zone" {
  zone = each("Europe/London", "Europe/Paris", "America/New_York")
  with_server(zone: zone, () => {
    _ = send("sue", "OFFICER pc1")
    expect send("sue", "GAPS 2000-01-01 2999-12-31") == "OK"
    expect send("sue", "ABSENT pc1 2000-01-01 2999-12-31T23:59") == "OK 2"
    restart()
    expect send("sue", "ABSENCES 2999-12-31 2999-12-31")
      == "ABSENT pc1 2000-01-01T00:00 2999-12-31T23:59\nOK"

    for times in ["1999-12-31T20:00 2001-01-01", "2027-01-01 3000-01-01"] {
      expect send("sue", "ABSENT pc1 {times}") == "ERR syntax a year is from 2000 to 2999"
    }
  })
}

test "the short live duties are listed by start and then name, with the posts that are empty" {
  with_patrols(() => {
    night = "2027-06-01T22:00 2027-06-02T06:00"
    _ = send("sue", "OFFICER pc3\nOFFICER pc4")
    _ = send("bob", "DUTY raid {night} @pc1\nASSIGN raid pc1")
    expect publish("bob", "DUTY gate {night} driver any:2\nASSIGN gate pc2 pc3 pc4") == "OK 6"
    for officer in ["pc1", "pc3", "pc4"] {
      _ = send("sue", "ABSENT {officer} 2027-01-01 2028-01-01")
    }

    _ = send("ann", "CANCEL gate")

    expect send("ann", "ROSTER 2027-06-02").contains("CREW gate pc2 as driver")
    gaps = "GAP gate {night} any:2\nGAP raid {night} @pc1\nOK"
    expect send("ann", "GAPS 2027-06-02 2027-06-02") == gaps
    expect send("ann", "GAPS 2027-03-01 2027-06-01")
      == "GAP late 2027-03-01T14:00 2027-03-01T22:00 driver\n{gaps}"
    expect send("ann", "GAPS 2027-03-02 2027-05-31") == "OK"
  })
}

test "FREE lists just those whom an ASSIGN would give no problem" {
  with_patrols(() => {
    _ = send("sue", "OFFICER pc3\nOFFICER pc4\nOFFICER pc5 medic/2028-01-01 driver\nOFFICER pc6")
    _ = send("sue", "RULES 2027-03-02 11h 12h 12h\nABSENT pc3 2027-03-02T13:59 2027-04-01")
    _ = send("sue", "ABSENT pc5 2027-02-27 2027-03-02T06:00")

    // pc1 would be short of rest, and pc4 over their hours in a later week. Half an hour of pc2's
    // shift is in the week that ends with this one.
    _ = send("ann", "DUTY fri 2027-03-05T08:00 2027-03-05T12:01\nASSIGN fri pc4")
    _ = send("ann", "DUTY tue 2027-02-23T08:00 2027-02-23T14:30\nASSIGN tue pc2")
    expect send("ann", "FREE early").lines()
      == ["FREE pc5 spare 0h medic driver", "FREE pc6 spare 0h", "FREE pc2 spare 0h30 driver", "OK"]

    number = each(1..=6)
    expect send("ann", "ASSIGN early pc{number}\nCHECK").contains("BROKEN") == (number is 1 | 3 | 4)
    expect not send("ann", "FREE early").contains("pc{number}")
  })
}

test "an officer whom my draft took off a duty is FREE for it, unless I've booked them elsewhere" {
  with_patrols(() => {
    _ = send("ann", "UNASSIGN late pc1")
    expect send("ann", "FREE late")
      == "FREE pc1 fills 0h driver medic\nFREE pc2 fills 0h driver\nOK"
    _ = send("ann", "ASSIGN early pc1")
    expect send("ann", "FREE late") == "FREE pc2 fills 0h driver\nOK"
    expect send("ann", "CANCEL late\nFREE late") == "OK\nERR missing there's no duty late"
  })
}
