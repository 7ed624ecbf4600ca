import tzdata

fn london() -> Zone {
  tzdata.load("Europe/London") else panic("the zone is built in")
}

fn between(from: Str, to: Str) -> Text {
  format_length(parse_time(london(), to) - parse_time(london(), from))
}

test "a length is the time that really passes" {
  expect between("2027-03-01T22:00", "2027-03-02T06:30") == "8h30"
  expect between("2027-03-27T22:00", "2027-03-28T09:00") == "10h"  // The clocks go forward.
  expect between("2027-10-30T22:00", "2027-10-31T09:00") == "12h"  // The clocks go back.
  expect between("2027-10-31T01:30+01:00", "2027-10-31T01:30Z") == "1h"
  expect between("2027-06-01", "2027-06-01T24:00") == "24h"
}

test "a time that doesn't name one minute is refused" {
  word = each(
    "2027-03-28T01:30",
    "2027-10-31T01:30",
    "2027-02-29T10:00",
    "2027-03-01T10:00:30",
    "1999-12-31T23:59",
    "3000-01-01T00:01",
    "2999-12-31T24:00",
    "0000-01-01T00:00+14:00",
    "9999-12-31T23:59-12:00",
    "noon",
  )
  expect parse_time(london(), word) fails Rejection { code: :syntax, .. }
}

fn is_time(local: Zone, word: Str) -> Bool {
  _ = parse_time(local, word) catch _ { return false }
  true
}

fn is_day(local: Zone, word: Str) -> Bool {
  _ = parse_day(local, word) catch _ { return false }
  true
}

test "in every zone, a day or a time is allowed just if its local date is in 2000 to 2999" {
  dates = ["1999-12-30", "1999-12-31", "2000-01-01", "2999-12-31", "3000-01-01", "3000-01-02"]
  name = each(tzdata.names())
  local = tzdata.load(name) else panic("the zone is built in")
  for date in dates {
    is_allowed = date.starts_with("2")
    expect is_day(local, date) == is_allowed and is_time(local, date) == is_allowed
    for word in ["00:00", "00:01", "12:00", "23:59"].map(it => "{date}T{it}") {
      expect is_time(local, word) == is_allowed

      // It's the same if it's written in UTC, where the date may be another.
      :unique(moment) = zone.parse_iso8601(word)?.moment_in(local) else panic("it's one time")
      expect is_time(local, zone.format("%FT%H:%MZ", moment)) == is_allowed
    }
  }
}

test "a repeated time is written with its offset" {
  word = each("2027-10-31T00:59", "2027-10-31T01:00+01:00", "2027-10-31T01:00+00:00")
  expect format_time(london(), parse_time(london(), word)) == word
}

test "a time reads back as it was written, unless its year isn't allowed" (minute: Minute) {
  word = format_time(london(), minute)
  if word.starts_with("2") {
    expect parse_time(london(), word) == minute
  } else {
    expect parse_time(london(), word) fails Rejection { code: :syntax, .. }
  }
}

test "a length reads back as it was written" (minutes: u16) {
  expect parse_length(format_length(minutes)) == Int(minutes)
}

test "a malformed length is refused" {
  expect parse_length(each("11", "h", "1h5", "1h60", "-1h", "999999999999999999h")) is none
}
