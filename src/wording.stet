// How the server's values are written in its lines. Where a command sets a value, the value is
// written as that command.
import zone { Zone }
import ./calendar { format_time }
import ./names { Name }
import ./staffing { Officer }

pub fn officer(local: Zone, name: Name, record: Officer) -> Text {
  var line = "OFFICER {name}"
  for skill in record.skills {
    line.add(" {skill.name}")
    if skill.until is some(until) { line.add("/{format_time(local, until)}") }
  }

  line
}
