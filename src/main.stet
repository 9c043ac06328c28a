// TOKENS=NAME:TOKEN,... meeting-book --listen HOST:PORT [--data DIR]
//
// Rebuilds meeting books from text message fragments. README.md describes the protocol.
import cli
import net
import system
import tasks
import server/auth_throttle
import server/config
import server/listener
import server/saved_state
import ./state { database }
import ./talk

// Nothing is read from the saved data or changed in it, except for a connection that has signed in.
claim before saved_state.Database.state(_) inside talk.handle_connection {
  auth_throttle.verify_token_text returned :valid(_)
}

claim before saved_state.Database.change(_, _, _) inside talk.handle_connection {
  auth_throttle.verify_token_text returned :valid(_)
}

claim never uses saved_state.Store except [
  saved_state.Database.state,
  saved_state.Database.change,
  saved_state.Database.open_in,
  saved_state.Database.attend,
]

data Options is cli.Cli {
  listen: net.Address,  // where gateways connect
  data: cli.File?,      // the folder that holds the books (data by default)
}

fn run_listener(address: net.Address, tokens: config.Tokens) {
  has_listened = listener.serve(
    address.host,
    address.port,
    talk.options,
    port => Console.line("listening on {address.line_with_port(port)}"),
    connection => talk.handle_connection(edit connection, tokens),
    talk.send_goodbye,
  )
  if not has_listened { tasks.quit(1) }
}

// The exit code is 2 for a bad setting, 3 if the data is in use, 4 if it's damaged, and 1 for any
// other failure.
fn main() {
  system.private_file_modes()  // so that this machine's other users can't read the books
  options = cli.read<Options>("meeting-book")
  tokens = config.tokens_from_env("TOKENS")
  data: Path = options.data?.path() else "data"

  // A base is saved with all the additions that were waiting for it, which may be a gigabyte of
  // books. The phone's quotas bound that.
  saving = saved_state.Options { max_change_bytes: system.no_limit }
  with saved_state.Store = database.open_in(data, saving) {
    database.upkeep().run(() => run_listener(options.listen, tokens))
  }
}
