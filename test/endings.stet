// Checks that the built server keeps the endings of 1,000 games, and that the oldest goes first.
import net
import ./harness

const kept_count = 1000

// Sends lines and then `quit` on a new connection, and returns all that arrives.
fn visit(port: net.Port, lines: Str) -> Text {
  var client = harness.connect(port)
  client.send("{lines}quit\n")
  client.read_to_end()
}

fn between(text: Str, start: Str, end: Str) -> Text {
  (text.cut_text(start).1 else panic("no \"{start}\" in: {text}")).cut_text(end).0
}

// Plays a whole game alone. Returns its rejoin line, and its ending from the first score on.
fn play(port: net.Port) -> (Text, Text) {
  news = visit(port, "join den ann\ninvite gentle\ninvite gentle\nstart\n{"wait\n".repeat(13)}")
  (between(news, "connect again and type: ", "\n"), between(news, "are home!\n", "Here now"))
}

fn main() {
  server = harness.start_server()
  games = List.filled_by(kept_count + 1, _ => play(server.port))
  for index, (rejoin, ending) in games {
    reply = visit(server.port, "{rejoin}\n")
    expected = if index == 0 {
      "That key doesn't fit any seat.\n"
    } else {
      "{ending}That game is over. To play again, type: join den ann\nGoodbye.\n"
    }

    if not reply.ends_with(expected) { panic("the key of game {index} got: {reply}") }
  }

  server.stop()
}
