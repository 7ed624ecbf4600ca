// How the server's values are written in its lines. Where a command sets a value, the value is
// written as that command.
import ./names { Name }
import ./roster { Officer }

pub fn officer(name: Name, record: Officer) -> Text {
  var line = "OFFICER {name}"
  for skill in record.skills { line.add(" {skill}") }
  line
}
