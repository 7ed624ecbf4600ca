import ./wording

fn parse_utc(line: Str) -> Request { parse(Zone.new_utc(), line) }

test "a change is written as the command that makes it" {
  line = each(
    "DUTY match 2027-03-06T22:00 2027-03-07T06:00 any:5000 medic @pc7",
    "CANCEL match",
    "ASSIGN match pc1",
    "UNASSIGN match pc1",
  )
  :command(:add(changes)) = parse_utc(line) else panic("it's a change")
  expect changes.map(change => wording.change(Zone.new_utc(), change)) == [line]
}

test "a duty with bad times or posts is refused" {
  rest = each(
    "2027-03-01T08:00",
    "2027-03-01T07:00",
    "2027-03-02T08:01",
    "2027-03-01T09:00 medic:0",
    "2027-03-01T09:00 medic:5001",
    "2027-03-01T09:00 medic:",
    "2027-03-01T09:00 medic medic:2",
    "2027-03-01T09:00 @pc1:2",
  )
  expect parse_utc("DUTY a 2027-03-01T08:00 {rest}") fails Rejection { code: :syntax, .. }
}
