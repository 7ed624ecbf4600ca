// Times. Planners write the force's local time, but the roster holds minutes since 1970, so a
// length is the time that really passes, whatever midnight or a change of the clocks does.
import time
import zone { Zone }
import ./rejection { Rejection }

pub const hour = 60
pub const day = 24 * hour
pub const week = 7 * day

// The years 2000 to 2999 in UTC, and a day on each side, so that it has those years in every zone.
pub const first_minute = 10_956 * day
pub const last_minute = 376_201 * day
pub type Minute = Int where first_minute <= it <= last_minute

// The time of a duty. It includes `start`, but not `end`.
pub data Span { start: Minute, end: Minute } where start < end <= start + day

pub fn Span.minutes(self) -> Int { @end - @start }

// A time of any length, such as an absence. It too includes `start`, but not `end`.
pub data Period { start: Minute, end: Minute } where start < end

pub fn has_begun(minute: Minute, now: Moment) -> Bool { minute * 60_000 <= now.ms() }

// Reads "2027-03-01T22:00", or a date alone for the start of that day. A time that the clocks show
// twice needs an offset, as in "2027-10-31T01:30+01:00".
pub fn parse_time(local: Zone, word: Str) -> Minute {
  moment = if time.Date.parse(word) is some(date) {
    local.start_of_day(date)
  } else {
    parse_moment(local, word)
  }

  if moment.ms() % 60_000 != 0 { fail Rejection(:syntax, "a time is in whole minutes") }
  check_year(local.to_local(moment).date)
  minute_of(moment)
}

fn parse_moment(local: Zone, word: Str) -> Moment {
  parsed = zone.parse_iso8601(word) else fail Rejection(:syntax, "write a time as 2027-03-01T22:00")
  if parsed.moment() is some(moment) { return moment }

  match parsed.moment_in(local) {
    :unique(moment) => moment
    :skipped(_, _) => fail Rejection(:syntax, "the clocks skip that time")
    :ambiguous(_, _) =>
      fail Rejection(:syntax, "the clocks show that time twice, so add its offset")
  }
}

fn has_allowed_year(date: time.Date) -> Bool { 2000 <= date.year <= 2999 }

fn check_year(date: time.Date) {
  if not has_allowed_year(date) { fail Rejection(:syntax, "a year is from 2000 to 2999") }
}

// Returns whether `parse_time` would take this time.
pub fn is_allowed(local: Zone, minute: Minute) -> Bool {
  has_allowed_year(local.to_local(Moment.from_ms(minute * 60_000)).date)
}

fn minute_of(moment: Moment) -> Minute {
  Minute.of(moment.ms() / 60_000) else panic("no zone is a day from UTC")
}

// Returns when a day starts and ends, which needn't be 24 hours apart.
pub fn parse_day(local: Zone, word: Str) -> (Minute, Minute) {
  date = time.Date.parse(word) else fail Rejection(:syntax, "write a day as 2027-03-01")
  check_year(date)
  next = date.plus_days(1) else panic("the calendar goes on after 2999")
  (minute_of(local.start_of_day(date)), minute_of(local.start_of_day(next)))
}

// Writes a time as `parse_time` reads it, with an offset only if it needs one.
pub fn format_time(local: Zone, minute: Minute) -> Text {
  moment = Moment.from_ms(minute * 60_000)
  is_unique = local.to_moment(local.to_local(moment)) is :unique(_)
  local.format(if is_unique { "%FT%H:%M" } else { "%FT%H:%M%:z" }, moment)
}

// Reads "11h" or "10h30", and returns its minutes.
pub fn parse_length(word: Str) -> Int? {
  (hours, rest) = word.cut('h')
  minutes = try rest
  extra = if minutes.is_empty() { 0 } else { try minutes.parse_digits(10) }
  if minutes.size is not 0 | 2 or extra >= hour { return none }
  (try (try hours.parse_digits(10)).checked_mul(hour)).checked_add(extra)
}

pub fn format_length(minutes: Int) -> Text {
  if minutes % hour == 0 { return "{minutes / hour}h" }
  "{minutes / hour}h{(minutes % hour).zero_pad(2)}"
}
