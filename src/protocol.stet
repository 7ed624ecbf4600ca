// Parses a line into a request. README.md lists the commands.
import zone { Zone }
import ./calendar { day, Minute, parse_day, parse_length, parse_time, Period, Span }
import ./names { Name }
import ./rejection { Rejection }
import ./roster { Action, Change, Duty }
import ./staffing { Headcount, Officer, Post, Skill }
import ./working_time { Limits, Rest, ShiftLength, WeekLength }

const max_skills = 64
const max_kinds_of_post = 64

pub type Request = query(Query) | command(Command)

// A query only reads.
pub type Query =
  | officers
  | limits
  | draft
  | check
  | publication(number: Int)
  | roster(from: Minute, to: Minute)
  | preview(from: Minute, to: Minute)
  | shifts(officer: Name, from: Minute, to: Minute)
  | absences(from: Minute, to: Minute)
  | gaps(from: Minute, to: Minute)
  | free(duty: Name)

pub type Command =
  | add(changes: List<Change>)
  | drop(duty: Name, officer: Name?)
  | discard
  | publish
  | set_officer(name: Name, officer: Officer)
  | set_limits(from: Minute, limits: Limits)
  | absent(officer: Name, period: Period)
  | present(officer: Name, period: Period)

// Returns the token in a connection's first line.
pub fn parse_login(line: Str) -> Text {
  ["LOGIN", token] = line.words().list()[..] else fail Rejection(:denied, "begin with LOGIN token")
  token
}

pub fn parse(local: Zone, line: Str) -> Request {
  words = line.words().list()
  match words[..] {
    ["DUTY", name, start, end, ..] => {
      duty = Duty { span: parse_span(local, start, end), posts: parse_posts(words[4..]) }
      :command(:add([Change { duty: parse_name(name), action: :set(duty) }]))
    }
    ["CANCEL", name] => :command(:add([Change { duty: parse_name(name), action: :cancel }]))
    ["ASSIGN", duty, _, ..] => parse_crew(duty, words[2..], officer => :assign(officer))
    ["UNASSIGN", duty, _, ..] => parse_crew(duty, words[2..], officer => :unassign(officer))
    ["DROP", duty] => :command(:drop(parse_name(duty), none))
    ["DROP", duty, officer] => :command(:drop(parse_name(duty), parse_name(officer)))
    ["DISCARD"] => :command(:discard)
    ["PUBLISH"] => :command(:publish)
    ["PUBLICATION", digits] if digits.parse_digits(10) is some(number) =>
      :query(:publication(number))
    ["DRAFT"] => :query(:draft)
    ["CHECK"] => :query(:check)
    ["ROSTER", date] => {
      (from, to) = parse_day(local, date)
      :query(:roster(from, to))
    }
    ["PREVIEW", date] => {
      (from, to) = parse_day(local, date)
      :query(:preview(from, to))
    }
    ["SHIFTS", officer, first, last] => {
      (from, to) = parse_days(local, first, last)
      :query(:shifts(parse_name(officer), from, to))
    }
    ["ABSENCES", first, last] => {
      (from, to) = parse_days(local, first, last)
      :query(:absences(from, to))
    }
    ["GAPS", first, last] => {
      (from, to) = parse_days(local, first, last)
      :query(:gaps(from, to))
    }
    ["FREE", duty] => :query(:free(parse_name(duty)))
    ["ABSENT", officer, start, end] =>
      :command(:absent(parse_name(officer), parse_period(local, start, end)))
    ["PRESENT", officer, start, end] =>
      :command(:present(parse_name(officer), parse_period(local, start, end)))
    ["OFFICERS"] => :query(:officers)
    ["OFFICER", name, ..] =>
      :command(:set_officer(parse_name(name), parse_officer(local, words[2..])))
    ["RULES"] => :query(:limits)
    ["RULES", from, rest, shift, week] => {
      limits = parse_limits(rest, shift, week) else fail Rejection(
        :syntax,
        "rest is up to 72h, a shift 0h01 to 24h, and a week 0h01 to 168h",
      )
      :command(:set_limits(parse_time(local, from), limits))
    }
    ["LOGIN", ..] => fail Rejection(:denied, "you've signed in already")
    [command, ..] if usage(command) is some(form) => fail Rejection(:syntax, "write {form}")
    else => fail Rejection(:unknown, "that isn't a command")
  }
}

table usage(command: Str) -> Str? {
  "DUTY"        => "DUTY name start end post..."
  "CANCEL"      => "CANCEL duty"
  "ASSIGN"      => "ASSIGN duty officer..."
  "UNASSIGN"    => "UNASSIGN duty officer..."
  "DROP"        => "DROP duty [officer]"
  "DISCARD"     => "DISCARD"
  "DRAFT"       => "DRAFT"
  "CHECK"       => "CHECK"
  "PUBLISH"     => "PUBLISH"
  "PUBLICATION" => "PUBLICATION number"
  "ROSTER"      => "ROSTER day"
  "PREVIEW"     => "PREVIEW day"
  "SHIFTS"      => "SHIFTS officer first-day last-day"
  "GAPS"        => "GAPS first-day last-day"
  "FREE"        => "FREE duty"
  "ABSENCES"    => "ABSENCES first-day last-day"
  "ABSENT"      => "ABSENT officer start end"
  "PRESENT"     => "PRESENT officer start end"
  "OFFICERS"    => "OFFICERS"
  "OFFICER"     => "OFFICER name skill[/until]..."
  "RULES"       => "RULES [from rest shift week]"
  else          => none
}

fn parse_name(word: Str) -> Name {
  Name.of(word) else fail Rejection(:syntax, "a name is 1 to 64 of a-z 0-9 - _ .")
}

// Returns when the first day starts and the last one ends.
fn parse_days(local: Zone, first: Str, last: Str) -> (Minute, Minute) {
  (from, to) = (parse_day(local, first).0, parse_day(local, last).1)
  if to <= from { fail Rejection(:syntax, "the last day is before the first") }
  (from, to)
}

fn has_repeats<T: Key + Copy>(items: [T]) -> Bool { Set.of(items).size < items.size }

// ## Duties

fn parse_span(local: Zone, start_word: Str, end_word: Str) -> Span {
  start = parse_time(local, start_word)
  end = parse_time(local, end_word)
  if not (start < end <= start + day) {
    fail Rejection(:syntax, "a duty ends after it starts, and within 24 hours")
  }

  Span { start, end }
}

fn parse_posts(words: [Str]) -> List<Post> {
  if words.size > max_kinds_of_post {
    fail Rejection(:syntax, "that's over {max_kinds_of_post} kinds of post")
  }

  posts = words.map(word => parse_post(word))
  if has_repeats(posts.map(post => post.need)) { fail Rejection(:syntax, "a post is given twice") }
  posts
}

// Reads "medic", "driver:2", "any:40" or "@pc7".
fn parse_post(word: Str) -> Post {
  if word.strip_prefix("@") is some(officer) {
    return Post { need: :officer(parse_name(officer)), count: 1 }
  }

  (skill, digits) = word.cut(':')
  count = parse_headcount(digits else "1") else fail Rejection(:syntax, "a count is from 1 to 5000")
  Post { need: if skill == "any" { :anyone } else { :skill(parse_name(skill)) }, count }
}

fn parse_headcount(digits: Str) -> Headcount? { Headcount.of(try digits.parse_digits(10)) }

fn parse_crew(duty: Str, officers: [Str], action: fn(Name) -> Action) -> Request {
  name = parse_name(duty)
  :command(:add(officers.map(word => Change { duty: name, action: action(parse_name(word)) })))
}

// ## Rules and officers

fn parse_limits(rest: Str, shift: Str, week: Str) -> Limits? {
  Limits {
    min_rest: try Rest.of(try parse_length(rest)),
    max_shift: try ShiftLength.of(try parse_length(shift)),
    max_week: try WeekLength.of(try parse_length(week)),
  }
}

fn parse_period(local: Zone, start_word: Str, end_word: Str) -> Period {
  start = parse_time(local, start_word)
  end = parse_time(local, end_word)
  if end <= start { fail Rejection(:syntax, "the end has to be after the start") }
  Period { start, end }
}

fn parse_officer(local: Zone, words: [Str]) -> Officer {
  if words.size > max_skills { fail Rejection(:syntax, "that's over {max_skills} skills") }
  skills = words.map(word => parse_skill(local, word))
  if has_repeats(skills.map(skill => skill.name)) {
    fail Rejection(:syntax, "a skill is given twice")
  }

  Officer { skills }
}

fn parse_skill(local: Zone, word: Str) -> Skill {
  (name, until) = word.cut('/')
  if name == "any" { fail Rejection(:syntax, "any isn't a skill") }
  Skill { name: parse_name(name), until: until.map(time => parse_time(local, time)) }
}
