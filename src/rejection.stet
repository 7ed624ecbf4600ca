// Why a request was refused. A refused request changes nothing.

pub type Code =
  | unknown  // There's no such command.
  | syntax   // An argument is missing, malformed or out of range.
  | denied   // The client hasn't signed in, or isn't a supervisor.
  | missing  // There's no such duty, officer, absence, change or publication.
  | full     // The draft would be too large.
  | empty    // There's nothing to publish.
  | broken   // Publishing it would break the force's rules, or undo a colleague's edit.

// The client gets "ERR", the code's name and the message.
pub data Rejection { code: Code, message: Text }

pub fn Rejection.new(code: Code, message: Str) -> Rejection { Rejection { code, message } }
