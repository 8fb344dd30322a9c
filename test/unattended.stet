// Checks that the built server keeps 1,000 games with nobody connected, and drops one more at once.
//
// This runs in an empty folder, with the program's path in PROGRAM and a free port in PORT.
import exec
import net
import settings

const kept_count = 1000

// Sends a line, and reads until `awaited` has arrived.
fn ask(socket: net.Conn, line: Str, awaited: Str) {
  socket.add("{line}\n".bytes)
  var news = ""
  while not news.contains(awaited) {
    news.add((socket.next() else panic("no \"{awaited}\" in: {news}")).utf8_lossy())
  }
}

// Starts a game, and has the server end each player's connection for a line that's too long.
fn abandon_game(port: net.Port, party: Int) {
  sockets = List.filled_by(3, _ => net.connect("127.0.0.1", port))
  for i, socket in sockets { ask(socket, "join den{party} f{i}", "F{i} joins.") }
  ask(sockets[0], "start", "The front door shuts.")
  for socket in sockets { ask(socket, "x".repeat(4097), "That line is too long.") }
}

fn main() {
  program = Env.get("PROGRAM") else panic("PROGRAM isn't set")
  port = settings.port("PORT") else panic("PORT isn't set")
  command = exec.any_program(program, ["--listen", "127.0.0.1:{port}"])
  :started(server) = exec.start(command, exec.Start { output: :pipe, error: :inherit })
    else panic("the server didn't start")
  if Exec.stream(server, :output)?.next() is none { panic("the server didn't start") }

  for party in 0..=kept_count { abandon_game(port, party) }

  // A last `quit` ends the connection, so a wrong answer fails at once.
  for party in 0..=kept_count {
    answer = if party < kept_count { "in the middle of a game." } else { "Here now: Di." }
    ask(net.connect("127.0.0.1", port), "join den{party} di\nquit", answer)
  }

  if exec.stop(server, :term, 10s) is not :exited(0) { panic("the server didn't stop cleanly") }
}
