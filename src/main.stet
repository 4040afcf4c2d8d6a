// TOKENS=operator:TOKEN,BOARD:TOKEN,… coincidence --listen HOST:PORT [--data DIR]
//
// Merges the pulses of a detector's readout boards into events, and accounts for its live time.
// README.md describes the protocol.
import cli
import net
import system
import tasks
import server/config
import server/listener
import server/saved_state
import server/saved_state_disk
import ./access
import ./settling
import ./state { database }
import ./talk

data Options is cli.Cli {
  listen: net.Address,  // where boards, the operator and physicists connect
  data: cli.File?,      // the folder that holds the runs (data by default)
}

fn run_listener(address: net.Address, tokens: config.Tokens) {
  has_listened = listener.serve(
    address.host,
    address.port,
    talk.options,
    port => Console.line("listening on {address.line_with_port(port)}"),
    connection => talk.handle_connection(edit connection, tokens),
    talk.send_goodbye,
    background: settling.catch_up,
  )
  if not has_listened { tasks.quit(1) }
}

fn main() {
  system.private_file_modes()  // so that this machine's other users can't read what it saves
  options = cli.read<Options>("coincidence")
  tokens = access.read_tokens()
  data: Path = options.data?.path() else "data"
  with saved_state.Store = saved_state_disk.open_in(database, data) {
    database.upkeep().run(() => run_listener(options.listen, tokens))
  }
}
