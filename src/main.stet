// TOKENS=team:TOKEN,reader:TOKEN funnel --listen HOST:PORT [--data DIR]
//
// Collects anonymous events, groups them into visits, and counts how far the visits got through a
// sequence of steps. README.md describes the protocol.

import cli
import net
import system
import tasks
import server/config { Tokens }
import server/listener
import server/saved_state
import server/saved_state_disk
import ./access
import ./state { database }
import ./talk

// There's no way to the saved data that goes round the checks of a request's role.
claim never uses saved_state.Database.change except [talk.respond]
claim never uses saved_state.Database.state except [talk.respond]

data Options is cli.Cli {
  listen: net.Address,  // where clients connect
  data: cli.File?,      // the folder for the saved data (data by default)
}

fn serve(address: net.Address, tokens: Tokens) {
  has_listened = listener.serve(
    address.host,
    address.port,
    talk.options,
    port => Console.line("listening on {address.line_with_port(port)}"),
    connection => talk.handle_connection(edit connection, tokens),
    talk.send_goodbye,
  )
  if not has_listened { tasks.quit(1) }
}

// The exit code is 2 for a bad setting, 3 if the data is in use, 4 if it's damaged, and 1 for any
// other failure.
fn main() {
  system.private_file_modes()  // so that this machine's other users can't read what it saves
  options = cli.read<Options>("funnel")
  tokens = access.read_tokens()
  data: Path = options.data?.path() else "data"
  with saved_state.Store = saved_state_disk.open_in(database, data) {
    database.upkeep().run(() => serve(options.listen, tokens))
  }
}
