// How the server's values are written in its lines. Where a command sets a value, the value is
// written as that command.
import zone { Zone }
import ./calendar { format_length, format_time, Minute, Period, Span }
import ./cover { Candidate }
import ./names { Name }
import ./roster { Change, Duty }
import ./staffing { Need, Officer, Post }
import ./state { Content, Publication, Receipt, Skip }
import ./warnings { Warning }
import ./working_time { Limits }

pub fn officer(local: Zone, name: Name, record: Officer) -> Text {
  var line = "OFFICER {name}"
  for skill in record.skills {
    line.add(" {skill.name}")
    if skill.until is some(until) { line.add("/{format_time(local, until)}") }
  }

  line
}

pub fn absence(local: Zone, name: Name, it: Period) -> Text { "ABSENT {name} {period(local, it)}" }

fn presence(local: Zone, name: Name, it: Period) -> Text { "PRESENT {name} {period(local, it)}" }

fn period(local: Zone, it: Period) -> Text {
  "{format_time(local, it.start)} {format_time(local, it.end)}"
}

pub fn rules(local: Zone, from: Minute, it: Limits) -> Text {
  "RULES {format_time(local, from)} {limits(it)}"
}

pub fn limits(it: Limits) -> Text {
  "{format_length(it.min_rest)} {format_length(it.max_shift)} {format_length(it.max_week)}"
}

pub fn change(local: Zone, it: Change) -> Text {
  if it.action is :set(details) { "{it.label()} {duty(local, details)}" } else { it.label() }
}

pub fn duty(local: Zone, it: Duty) -> Text {
  var text = span(local, it.span)
  for each in it.posts { text.add(" {post(each)}") }
  text
}

pub fn span(local: Zone, it: Span) -> Text {
  "{format_time(local, it.start)} {format_time(local, it.end)}"
}

fn post(it: Post) -> Text {
  if it.count == 1 { need(it.need) } else { "{need(it.need)}:{it.count}" }
}

pub fn need(it: Need) -> Text {
  match it {
    :anyone => "any"
    :skill(name) => name
    :officer(name) => "@{name}"
  }
}

pub fn candidate(it: Candidate) -> Text {
  var line = "FREE {it.name} {if it.fills { "fills" } else { "spare" }} {format_length(it.minutes)}"
  for skill in it.skills { line.add(" {skill}") }
  line
}

// ## Publications

pub fn headline(local: Zone, number: Int, it: Publication) -> Text {
  "PUBLISHED {number} {it.planner} {local.format("%FT%H:%M%:z", it.at)}"
}

pub fn content(local: Zone, it: Content) -> List<Text> {
  match it {
    :changes(changes) => changes.map(each => change(local, each))
    :officer(name, record) => [officer(local, name, record)]
    :limits(from, set) => [rules(local, from, set)]
    :absence(name, time, changes) =>
      [absence(local, name, time)] + changes.map(each => change(local, each))
    :old_presence(name, time) => [presence(local, name, time)]
    :presence(name, time, returns) =>
      [presence(local, name, time)] + returns.map(each => change(local, each))
  }
}

// Returns the whole reply to an ABSENT or a PRESENT.
pub fn receipt(local: Zone, it: Receipt) -> Text {
  lines = it.changes.map(each => change(local, each)) + it.skipped.map(each => skip(each))
  (lines + ["OK {it.number}\n"]).join("\n")
}

fn skip(it: Skip) -> Text { "SKIPPED {it.duty} {it.officer} {it.obstacle.name}" }

// ## Problems

pub fn warning(local: Zone, id: Str, it: Warning) -> Text {
  causes = it.causes.map(cause => "{cause.planner} in {cause.publication}")
  blame = if causes.is_empty() { "your own" } else { "by {causes.join(", ")}" }
  "BROKEN {id} | {it.changes.join(", ")} | {flaw(local, it)} | {blame}"
}

fn flaw(local: Zone, it: Warning) -> Text {
  match it.flaw {
    :clash(name, other, gap, _) if gap < 0 => "{name} would be on both {it.duty} and {other}"
    :clash(name, other, gap, min_rest) => "{name} would rest {format_length(gap)} between {it.duty} and {other}, and needs {format_length(min_rest)}"
    :too_long(name, minutes, limit) =>
      "{name} would work {format_length(minutes)} in one shift, and may work {format_length(limit)}"
    :over_hours(name, minutes, limit) => "{name} would work {format_length(minutes)} in seven days, and may work {format_length(limit)}"
    :absent(name, minutes) => "{name} is absent for {format_length(minutes)} of {it.duty}"
    :unfilled(vacancies) => "{it.duty} would lack {vacancies.map(each => post(each)).join(" ")}"
    :no_duty(_) => "there's no duty {it.duty}"
    :overtaken(none) => "{it.duty} has been canceled"
    :overtaken(some(now)) => "{it.duty} is now {duty(local, now)}"
    :joined(name) => "{name} has been assigned to {it.duty}"
  }
}
