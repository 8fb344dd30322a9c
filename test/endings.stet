// Checks that the built server keeps the endings of 1,000 games, and that the oldest goes first.
//
// This runs in an empty folder, with the program's path in PROGRAM and a free port in PORT.
import exec
import net
import settings

const kept_count = 1000

// Sends lines and then `quit` on a new connection, and returns all that arrives.
fn visit(port: net.Port, lines: Str) -> Text {
  socket = net.connect("127.0.0.1", port)
  socket.add("{lines}quit\n".bytes)
  var news = ""
  while socket.next() is some(bytes) { news.add(bytes.utf8_lossy()) }
  news
}

fn between(text: Str, start: Str, end: Str) -> Text {
  (text.cut_text(start).1 else panic("no \"{start}\" in: {text}")).cut_text(end).0
}

// Plays a whole game alone. Returns its rejoin line, and its ending from the first score on.
fn play(port: net.Port) -> (Text, Text) {
  news = visit(port, "join den ann\ninvite gentle\ninvite gentle\nstart\n{"wait\n".repeat(13)}")
  (between(news, "connect again and type: ", "\n"), between(news, "are home!\n", "Here now"))
}

fn main() {
  program = Env.get("PROGRAM") else panic("PROGRAM isn't set")
  port = settings.port("PORT") else panic("PORT isn't set")
  command = exec.any_program(program, ["--listen", "127.0.0.1:{port}"])
  :started(server) = exec.start(command, exec.Start { output: :pipe, error: :inherit })
    else panic("the server didn't start")
  if Exec.stream(server, :output)?.next() is none { panic("the server didn't start") }

  games = List.filled_by(kept_count + 1, _ => play(port))
  for index, (rejoin, ending) in games {
    reply = visit(port, "{rejoin}\n")
    expected = if index == 0 {
      "That key doesn't fit any seat.\n"
    } else {
      "{ending}That game is over. To play again, type: join den ann\nGoodbye.\n"
    }

    if not reply.ends_with(expected) { panic("the key of game {index} got: {reply}") }
  }

  if exec.stop(server, :term, 10s) is not :exited(0) { panic("the server didn't stop cleanly") }
}
