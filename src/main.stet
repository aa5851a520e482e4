// A server on which several engravers correct one score, and a client for trying it.
import cli
import net
import settings
import system
import tasks
import server/listener
import server/saved_state
import ./client
import ./protocol { Name }
import ./session
import ./startup { Startup }
import ./state { database }

// Lets several engravers correct one score at once.
type Command =
  | serve(ServeOptions)    // run the server
  | client(ClientOptions)  // edit the score by commands on standard input

Command is cli.Cli

data ServeOptions {
  listen: net.Address,  // where clients connect
  data: cli.File?,      // the folder that holds the score (data by default)
}

data ClientOptions {
  server: settings.Peer,  // where the server listens
  name: Name,             // who is editing
}

// The exit code is 2 for a bad option or command, 3 if the data is in use, 4 if it's damaged, and 1
// for any other failure.
fn main() {
  match cli.read<Command>("score") {
    :serve(options) => serve(options.listen, options.data?.path() else "data")
    :client(options) => if not client.run(options.server, options.name) { tasks.quit(2) }
  }
}

fn serve(address: net.Address, folder: Path) {
  system.private_file_modes()
  with saved_state.Store = database.open_in(folder) {
    with Startup = startup.replay() { database.upkeep().run(() => listen(address)) }
  }
}

fn listen(address: net.Address) {
  has_listened = listener.serve(
    address.host,
    address.port,
    session.options,
    port => Console.line("listening on {address.line_with_port(port)}"),
    connection => session.handle_connection(edit connection),
    session.send_goodbye,
  )
  if not has_listened { tasks.quit(1) }
}
