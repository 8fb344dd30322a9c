// Checks that on the built server, computer ferrets take their turns within a second, even with
// many parties of one person and four of them playing at once.
import net
import tasks
import ./harness { Client }

const party_count = 20
const games_per_party = 10

// Sends a line, and returns all that arrives up to the player's next turn or the end of the game.
fn ask(edit client: Client, typed: Str) -> Text {
  sent_at = Clock.monotonic()
  client.send("{typed}\n")
  news = client.read_until(
    line => line.ends_with("actions left.\n") or line.ends_with("Type start to play.\n")
  )
  if Clock.monotonic() - sent_at >= 1s { panic("\"{typed}\" took over a second") }
  news
}

fn play(port: net.Port, party: Int) {
  var client = harness.connect(port)
  _ = ask(edit client, "join den{party} ann\ninvite gentle\ninvite")
  for _ in 0..2 { _ = ask(edit client, "invite") }
  for _ in 0..games_per_party {
    var news = ask(edit client, "start"), turn_count = 0
    while not news.contains("The humans are home!") {
      news = ask(edit client, "wait")
      turn_count += 1
    }

    if not 10 <= turn_count <= 13 or news.contains("Nobody hid a pair") {
      panic("after {turn_count} turns: {news}")
    }
  }
}

fn main() {
  server = harness.start_server()
  _ = tasks.map_index(party_count, party => play(server.port, party))
  server.stop()
}
