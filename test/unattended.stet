// Checks that the built server keeps 1,000 games with nobody connected, and drops one more at once.
import net
import ./harness

const kept_count = 1000

// Starts a game, and has the server end each player's connection for a line that's too long.
fn abandon_game(port: net.Port, party: Int) {
  var clients = List.filled_by(3, i => harness.join(port, "den{party}", "F{i}"))
  clients[0].send("start\n")
  _ = clients[0].read_through("The front door shuts.")
  for edit client in clients {
    client.send("{"x".repeat(4097)}\n")
    _ = client.read_through("That line is too long.")
  }
}

fn main() {
  server = harness.start_server()
  for party in 0..=kept_count { abandon_game(server.port, party) }

  // A last `quit` ends the connection, so a wrong answer fails at once.
  for party in 0..=kept_count {
    answer = if party < kept_count { "in the middle of a game." } else { "Here now: Di." }
    var client = harness.connect(server.port)
    client.send("join den{party} di\nquit\n")
    _ = client.read_through(answer)
  }

  server.stop()
}
