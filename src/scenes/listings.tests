// Looking at the roster.
import server/scenarios
import ../main { late, publish, restart, send, with_patrols, with_server }

with scenarios

test "a preview lays the planner's own draft over the live roster" {
  with_patrols(() => {
    _ = send("ann", "{late} medic\nASSIGN late pc2")
    live = "{late}\nCREW late pc1 as driver\nOK"
    expect send("ann", "ROSTER 2027-03-01") == live
    expect send("bob", "PREVIEW 2027-03-01") == live
    expect send("ann", "PREVIEW 2027-03-01")
      == "{late} medic\nCREW late pc1 as medic\nCREW late pc2 as driver\nOK"

    shifts = "SHIFTS pc2 2027-03-01 2027-03-07"
    expect send("ann", shifts) == "SHIFT late 2027-03-01T14:00 2027-03-01T22:00\nOK"
    expect send("bob", shifts) == "OK"
  })
}

test "a night duty is listed on both of its days, unless it ends at midnight" {
  with_patrols(() => {
    night = "DUTY night 2027-06-01T22:00 2027-06-02T00:01"
    evening = "DUTY evening 2027-06-01T16:00 2027-06-02T00:00"
    _ = publish("ann", "{night}\n{evening}\nASSIGN night pc1\nASSIGN evening pc2")
    expect send("bob", "ROSTER 2027-06-01")
      == "{evening}\nCREW evening pc2 spare\n{night}\nCREW night pc1 spare\nOK"
    expect send("bob", "ROSTER 2027-06-02") == "{night}\nCREW night pc1 spare\nOK"
    expect send("bob", "SHIFTS pc1 2027-06-02 2027-06-02").starts_with("SHIFT night")
    expect send("bob", "SHIFTS pc2 2027-06-02 2027-06-02") == "OK"
    expect send("bob", "ROSTER 9999-12-31") == "ERR syntax a year is from 2000 to 2999"
  })
}

test "the first and last allowed days are the same in every zone" {
  zone = each("Europe/London", "Europe/Paris", "America/New_York")
  with_server(zone: zone, () => {
    _ = send("sue", "OFFICER pc1")
    expect send("sue", "GAPS 2000-01-01 2999-12-31") == "OK"
    expect send("sue", "ABSENT pc1 2000-01-01 2999-12-31T23:59") == "OK 2"
    restart()
    expect send("sue", "ABSENCES 2999-12-31 2999-12-31")
      == "ABSENT pc1 2000-01-01T00:00 2999-12-31T23:59\nOK"

    for times in ["1999-12-31T20:00 2001-01-01", "2027-01-01 3000-01-01"] {
      expect send("sue", "ABSENT pc1 {times}") == "ERR syntax a year is from 2000 to 2999"
    }
  })
}
