// Parses a line into a request. README.md lists the commands.
import zone { Zone }
import ./calendar { parse_time }
import ./names { Name }
import ./rejection { Rejection }
import ./staffing { Officer, Skill }

const max_skills = 64

pub type Request = query(Query) | command(Command)

// A query only reads.
pub type Query = officers

pub type Command = set_officer(name: Name, officer: Officer)

// Returns the token in a connection's first line.
pub fn parse_login(line: Str) -> Text {
  ["LOGIN", token] = line.words().list()[..] else fail Rejection(:denied, "begin with LOGIN token")
  token
}

pub fn parse(local: Zone, line: Str) -> Request {
  words = line.words().list()
  match words[..] {
    ["OFFICERS"] => :query(:officers)
    ["OFFICER", name, ..] =>
      :command(:set_officer(parse_name(name), parse_officer(local, words[2..])))
    [command, ..] if usage(command) is some(form) => fail Rejection(:syntax, "write {form}")
    else => fail Rejection(:unknown, "that isn't a command")
  }
}

table usage(command: Str) -> Str? {
  "OFFICERS" => "OFFICERS"
  "OFFICER"  => "OFFICER name skill[/until]..."
  else       => none
}

fn parse_name(word: Str) -> Name {
  Name.of(word) else fail Rejection(:syntax, "a name is 1 to 64 of a-z 0-9 - _ .")
}

fn parse_officer(local: Zone, words: [Str]) -> Officer {
  if words.size > max_skills { fail Rejection(:syntax, "that's over {max_skills} skills") }
  skills = words.map(word => parse_skill(local, word))
  if has_repeats(skills.map(skill => skill.name)) {
    fail Rejection(:syntax, "a skill is given twice")
  }

  Officer { skills }
}

fn parse_skill(local: Zone, word: Str) -> Skill {
  (name, until) = word.cut('/')
  Skill { name: parse_name(name), until: until.map(time => parse_time(local, time)) }
}

fn has_repeats<T: Key + Copy>(items: [T]) -> Bool { Set.of(items).size < items.size }
