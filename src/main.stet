// charts --listen HOST:PORT [--data DIR]
//
// Sends conductors their seating charts before the signal runs out. The charting office connects
// over TCP, with a token from OFFICE_TOKENS.
import cli
import net
import system
import tasks
import server/config
import server/listener
import server/saved_state
import ./office
import ./state { database }

data Options is cli.Cli {
  listen: net.Address,  // where to listen
  data: cli.File?,      // the folder for trips, charts and the signal map (data by default)
}

fn serve(address: net.Address, tokens: config.Tokens) {
  has_listened = listener.serve(
    address.host,
    address.port,
    office.options,
    port => Console.line("listening on {address.line_with_port(port)}"),
    connection => office.handle_connection(edit connection, tokens),
    office.send_goodbye,
  )
  if not has_listened { tasks.quit(1) }
}

fn main() {
  system.private_file_modes()  // The data has passengers' names.
  options = cli.read<Options>("charts")
  tokens = config.tokens_from_env("OFFICE_TOKENS")
  data: Path = options.data?.path() else "data"
  with saved_state.Store = database.open_in(data, saved_state.Options {}) {
    database.upkeep().run(() => serve(options.listen, tokens))
  }
}
