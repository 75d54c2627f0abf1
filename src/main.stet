// charts --listen HOST:PORT [--data DIR]
//
// Sends conductors their seating charts before the signal runs out. Handhelds report over UDP.
// The charting office connects to the same port over TCP, with a token from OFFICE_TOKENS.
import cli
import net
import system
import tasks
import server/config
import server/listener
import server/saved_state
import ./office
import ./radio
import ./session { Sessions }
import ./state { database }

data Options is cli.Cli {
  listen: net.Address,  // where to listen
  data: cli.File?,      // the folder for trips, charts and the signal map (data by default)
}

fn serve(address: net.Address, tokens: config.Tokens) {
  socket = net.listen_udp(address.host, address.port)
  has_listened = listener.serve(
    address.host,
    address.port,
    office.options,
    port => Console.line("listening on {address.line_with_port(port)}"),
    connection => office.handle_connection(edit connection, tokens),
    office.send_goodbye,
    background: () => radio.serve(socket),
  )
  if not has_listened { tasks.quit(1) }
}

// The claims on these two cover every datagram that's sent.
claim never uses Udp except [net.listen_udp, Udp.receive, Udp.close, radio.send]
claim never uses radio.send except [radio.answer]

fn main() {
  system.private_file_modes()  // The data has passengers' names.
  options = cli.read<Options>("charts")
  if options.listen.port == 0 {
    fail cli.invalid("charts", "--listen needs a port for TCP and UDP to share")
  }

  tokens = config.tokens_from_env("OFFICE_TOKENS")
  data: Path = options.data?.path() else "data"
  with saved_state.Store = database.open_in(data, saved_state.Options {}),
      Sessions = session.new_registry() {
    database.upkeep().run(() => serve(options.listen, tokens))
  }
}
