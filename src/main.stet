// PLANNERS=NAME:TOKEN,... roster --listen HOST:PORT --zone ZONE --supervisor NAME... [--data DIR]
//
// Keeps a police duty roster and each planner's draft. README.md lists the commands.
import cli
import net
import system
import tasks
import tzdata
import zone { Zone }
import server/config
import server/listener
import server/rules
import server/saved_state
import ./access { Accounts }
import ./old_data
import ./state { database }
import ./talk

data Options {
  listen: net.Address,     // where planners connect
  zone: Text,              // the force's time zone, such as Europe/London
  supervisor: List<Text>,  // a planner who may set the rules, and the officers' skills and absences
  data: cli.File?,         // the folder that holds the roster (data by default)
}

Options is cli.Cli { supervisor as "--supervisor" }

fn serve(address: net.Address, accounts: Accounts, local: Zone) {
  has_listened = listener.serve(
    address.host,
    address.port,
    talk.options,
    port => Console.line("listening on {address.line_with_port(port)}"),
    connection => talk.handle_connection(edit connection, accounts, local),
    talk.send_goodbye,
  )
  if not has_listened { tasks.quit(1) }
}

fn main() {
  system.private_file_modes()  // so that this machine's other users can't read what it saves
  options = cli.read<Options>("roster")
  local = tzdata.load(options.zone) else fail config.exit_error(2, "--zone isn't a time zone")
  accounts = Accounts.load(options.supervisor)
  folder: Path = options.data?.path() else "data"

  // A publication saves what it breaks in every draft. With a limit on that, enough large drafts
  // could stop anyone from publishing.
  storage = saved_state.Options { max_change_bytes: system.no_limit }
  with saved_state.Store = database.open_in(folder, storage) {
    database.upkeep().run(() => {
      database.change(rules.no_caller(), (state, _) => old_data.recheck_doubtful_drafts(edit state))
      serve(options.listen, accounts, local)
    })
  }
}
