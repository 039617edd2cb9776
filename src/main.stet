// marker --listen HOST:PORT
//
// Marks translation exercises, over JSON-RPC on TCP. README.md has the settings and the protocol.
import cli
import net
import system
import tasks
import server/listener
import server/saved_state
import ./methods
import ./session { Accounts }
import ./state { database }
import ./talk

data Options is cli.Cli {
  listen: net.Address,  // where clients connect
}

fn serve(address: net.Address, accounts: Accounts) {
  has_listened = listener.serve(
    address.host,
    address.port,
    talk.options,
    port => Console.line("listening on {address.line_with_port(port)}"),
    connection => talk.handle_connection(edit connection, accounts),
    talk.send_goodbye,
    methods.keep_finishing_revisions,
  )
  if not has_listened { tasks.quit(1) }
}

fn main() {
  system.private_file_modes()  // so that this machine's other users can't read the answers
  options = cli.read<Options>("marker")
  accounts = Accounts.from_env()
  with saved_state.Store = database.open() {
    database.upkeep().run(() => serve(options.listen, accounts))
  }
}
