// How the server's values are written in its lines. Where a command sets a value, the value is
// written as that command.
import zone { Zone }
import ./calendar { format_time }
import ./names { Name }
import ./roster { Change, Duty }
import ./staffing { Need, Officer, Post }
import ./state { Content, Publication }

pub fn officer(local: Zone, name: Name, record: Officer) -> Text {
  var line = "OFFICER {name}"
  for skill in record.skills {
    line.add(" {skill.name}")
    if skill.until is some(until) { line.add("/{format_time(local, until)}") }
  }

  line
}

pub fn change(local: Zone, it: Change) -> Text {
  if it.action is :set(details) { "{it.label()} {duty(local, details)}" } else { it.label() }
}

fn duty(local: Zone, it: Duty) -> Text {
  var text = "{format_time(local, it.span.start)} {format_time(local, it.span.end)}"
  for each in it.posts { text.add(" {post(each)}") }
  text
}

fn post(it: Post) -> Text {
  if it.count == 1 { need(it.need) } else { "{need(it.need)}:{it.count}" }
}

fn need(it: Need) -> Text {
  match it {
    :anyone => "any"
    :skill(name) => name
    :officer(name) => "@{name}"
  }
}

// ## Publications

pub fn headline(local: Zone, number: Int, it: Publication) -> Text {
  "PUBLISHED {number} {it.planner} {local.format("%FT%H:%M%:z", it.at)}"
}

pub fn content(local: Zone, it: Content) -> List<Text> {
  match it {
    :changes(changes) => changes.map(each => change(local, each))
    :officer(name, record) => [officer(local, name, record)]
  }
}
