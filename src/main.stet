// Ferrets Under the Sofa: a game for three to five players, served a line at a time over TCP.

import cli
import net
import tasks
import server/listener
import ./lobby { Shared }
import ./session

// Serves Ferrets Under the Sofa to players with a line-by-line client, such as nc.
data Options is cli.Cli {
  listen: net.Address,  // where players connect
}

// The exit code is 2 for a bad option, and 1 for any other failure.
fn main() {
  Options { listen: address } = cli.read<Options>("ferrets")
  with Shared = lobby.new() {
    has_listened = listener.serve(
      address.host,
      address.port,
      session.options,
      port => Console.line("listening on {address.line_with_port(port)}"),
      connection => session.handle_connection(edit connection),
      session.send_goodbye,
      background: lobby.enforce_time_limits,
    )
    if not has_listened { tasks.quit(1) }
  }
}
