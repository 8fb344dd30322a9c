// Checks that on the built server, computer ferrets take their turns within a second, even with
// many parties of one person and four of them playing at once.
//
// This runs in an empty folder, with the program's path in PROGRAM and a free port in PORT.
import exec
import net
import settings
import tasks

const party_count = 20
const games_per_party = 10

// Sends a line, and returns all that arrives up to the player's next turn or the end of the game.
fn ask(socket: net.Conn, line: Str) -> Text {
  sent_at = Clock.monotonic()
  socket.add("{line}\n".bytes)
  var news = ""
  while not news.ends_with("actions left.\n") and not news.ends_with("Type start to play.\n") {
    news.add((socket.next() else panic("the connection ended after: {news}")).utf8_lossy())
  }

  if Clock.monotonic() - sent_at >= 1s { panic("\"{line}\" took over a second") }
  news
}

fn play(port: net.Port, party: Int) {
  socket = net.connect("127.0.0.1", port)
  _ = ask(socket, "join den{party} ann\ninvite gentle\ninvite")
  for _ in 0..2 { _ = ask(socket, "invite") }
  for _ in 0..games_per_party {
    var news = ask(socket, "start"), turn_count = 0
    while not news.contains("The humans are home!") {
      news = ask(socket, "wait")
      turn_count += 1
    }

    if not 10 <= turn_count <= 13 or news.contains("Nobody hid a pair") {
      panic("after {turn_count} turns: {news}")
    }
  }
}

fn main() {
  program = Env.get("PROGRAM") else panic("PROGRAM isn't set")
  port = settings.port("PORT") else panic("PORT isn't set")
  command = exec.any_program(program, ["--listen", "127.0.0.1:{port}"])
  :started(server) = exec.start(command, exec.Start { output: :pipe, error: :inherit })
    else panic("the server didn't start")
  if Exec.stream(server, :output)?.next() is none { panic("the server didn't start") }

  _ = tasks.map_index(party_count, party => play(port, party))
  if exec.stop(server, :term, 10s) is not :exited(0) { panic("the server didn't stop cleanly") }
}
