// Who may sign in, and what they may do.
import net
import server/auth_throttle
import server/config
import ./names { Name }
import ./rejection { Rejection }

// A planner who has signed in. A supervisor also keeps the force's rules, and its officers' skills
// and absences.
pub type User { pub readonly name: Name, is_supervisor: Bool }

pub fn User.check_is_supervisor(self) {
  if not @is_supervisor { fail Rejection(:denied, "only a supervisor may do that") }
}

pub type Accounts { tokens: config.Tokens, supervisors: List<Text> }

// Reads the planners' names and tokens from the environment.
pub fn Accounts.load(take supervisors: List<Text>) -> Accounts {
  tokens = config.tokens_from_env("PLANNERS")
  if tokens.names().any(name => Name.of(name) is none) {
    fail config.exit_error(2, "a name in PLANNERS isn't 1 to 64 of a-z 0-9 - _ .")
  }

  if supervisors.any(name => not tokens.has(name)) {
    fail config.exit_error(2, "a supervisor isn't in PLANNERS")
  }

  Accounts { tokens, supervisors }
}

pub fn Accounts.sign_in(self, socket: net.Conn, token: Str) -> User {
  match auth_throttle.verify_token_text(socket, token, @tokens) {
    :valid(name) => User {
      name: Name.of(name) else panic("the names were checked when they were loaded"),
      is_supervisor: @supervisors.has(name),
    }
    :invalid => fail Rejection(:denied, "that token isn't known")
    :try_later => fail Rejection(:denied, "too many wrong tokens, so try later")
  }
}
