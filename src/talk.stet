// Handles one connection. A write gets its reply only once it's on disk, and a read sees only
// what's on disk.
import error
import net
import tasks
import zone { Zone }
import server/listener
import server/rules
import ./access { Accounts, User }
import ./commands
import ./news { News }
import ./protocol
import ./queries
import ./rejection { Rejection }
import ./state { database }

const max_login_size = 1024
const max_line_size = 64 << 10

pub const options: listener.Options = listener.Options {
  idle_timeout: 30s,
  read_timeout: 30s,
  request_read_timeout: 30s,
  shutdown_timeout: 4s,
  limits: tasks.Limits { cpu: :per_slice(5m) },  // A publication rechecks every draft.
  files_per_connection: 0,
  memory_per_connection: 4 * max_line_size,
}

// If `is_last` is set, the connection is closed after the text.
data Reply { text: Text, is_last: Bool = false }

pub fn handle_connection(edit connection: listener.Connection, accounts: Accounts, local: Zone) {
  connection.mark_idle()
  line = connection.read_line(max_login_size).utf8_lossy()
  user = accounts.sign_in(connection.socket, protocol.parse_login(line)) catch rejection {
    return connection.send(refusal(rejection).text)
  }

  connection.idle_timeout = forever  // A planner may only listen. TCP keepalive drops a dead one.
  serve_planner(edit connection, user, local)
}

fn serve_planner(edit connection: listener.Connection, user: User, local: Zone) {
  var news = News(database.state(), user.name)
  var reply = Reply { text: "OK {user.name} {news.last_publication}\n" }
  loop {
    // The notices go first, so a client that has its reply knows all that the command did.
    send_now(edit connection, news.catch_up(database.state(), local) + reply.text)
    if reply.is_last { return }

    reply = answer_until_news(edit connection, user, local, news)
  }
}

// Answers requests until there may be news or the connection has to end, and returns the reply
// that's still to be sent, which may be empty. Looking for news takes a pass over all of the
// draft's problems, so one watch serves for as many requests as it can.
fn answer_until_news(
  edit connection: listener.Connection,
  user: User,
  local: Zone,
  news: News,
) -> Reply {
  watch = database.watch(state => news.is_behind(state)) catch e {
    Log.line("can't watch for news: {e}")
    fail listener.EndReason.aborted
  }

  loop {
    connection.mark_idle()  // A shutdown doesn't wait for a connection that is between requests.
    bytes = connection.read_line_or(max_line_size, watch.key, () => watch.is_due()) else []
    line = bytes.utf8_lossy()
    reply = if line.is_blank() { Reply { text: "" } } else { respond(user, local, line) }
    if reply.is_last or watch.is_due() { return reply }
    send_now(edit connection, reply.text)
  }
}

// A plain `send` would wait behind the requests that have already arrived.
fn send_now(edit connection: listener.Connection, text: Str) {
  connection.send(text)
  connection.flush()
}

fn respond(user: User, local: Zone, line: Str) -> Reply {
  text = run(user, local, protocol.parse(local, line)) catch e {
    return match e {
      Rejection(rejection) => refusal(rejection)
      error.Error(failure) => storage_failure(failure)
    }
  }

  Reply { text }
}

fn run(user: User, local: Zone, request: protocol.Request) -> Text {
  match request {
    :query(query) => queries.run(database.state(), user.name, local, query)
    :command(command) => database.change(
      rules.no_caller(),
      (state, tx) => commands.run(edit state, user, local, tx.now, command),
    )
  }
}

fn refusal(rejection: Rejection) -> Reply {
  // A client that sends something else may be speaking another protocol, so its later lines mustn't
  // run as commands.
  is_last = rejection.code is :unknown
  Reply { text: "ERR {rejection.code.name} {rejection.message}\n", is_last }
}

// This closes the connection, since the lines that follow may count on the one that failed.
fn storage_failure(failure: error.Error) -> Reply {
  Log.line("can't save a change: {failure}")
  outcome = if failure.had_no_effect() { "nothing was saved" } else { "it may have been saved" }
  Reply { text: "ERR down {outcome}\n", is_last: true }
}

// The listener calls this whenever a connection ends, unless handle_connection returned normally.
pub fn send_goodbye(socket: net.Conn, reason: listener.EndReason) {
  match reason {
    :full => _ = Net.write(socket, "* BYE the server is full\n")
    :draining => _ = Net.write(socket, "* BYE the server is stopping\n")
    :too_long => _ = Net.write(socket, "* BYE that line is too long\n")
    :idle | :stopped(_) | :closed | :aborted => {}
  }
}
