// Checks the built server for what a simulation can't show: real sockets and many players. It plays
// whole games in many full parties at once, beside a client that never reads its replies.
import net
import tasks
import ./harness

const party_count = 20
const party_size = 5

// These are tried in rotation. Many are refused, which costs no action.
const moves: List<Text> = [
  "go red", "take", "go blue", "take", "go sofa", "pretend", "stash", "sniff", "raid f0", "lurk",
]

// How the refusals of those moves begin.
const refusals: List<Text> = [
  "You know of no", "There's no", "You have no", "Your mouth is full", "You're already",
]

// Plays one player's part in a game, and returns the last round in which it had a turn.
fn play(port: net.Port, party: Int, index: Int) -> Int {
  var player = harness.connect(port), move_count = 0, round = 0
  player.send("join den{party} f{index}\n")
  loop {
    line = player.next_line() else panic("the connection ended")
    if line == "The humans are home!\n" { return round }
    if index == 0 and line.contains("Here now") and line.count(",") == party_size - 1 {
      player.send("start\n")
    }

    is_prompt = line.starts_with("Round ") and line.contains("your turn")
    if is_prompt {
      round = line.words().get(1)?.trim_suffix(":").to_int() else panic("no round in: {line}")
    }

    if is_prompt or refusals.any(start => line.starts_with(start)) {
      player.send("{moves[move_count % moves.size]}\n")
      move_count += 1
    }
  }
}

fn main() {
  server = harness.start_server()
  deaf = harness.connect(server.port)
  deaf.send("help\n".repeat(10_000))

  rounds = tasks.map_index(
    party_count * party_size,
    i => play(server.port, i / party_size, i % party_size),
  )
  for party in rounds.chunks(party_size) {
    if not party.all(round => round == party[0] and 10 <= round <= 13) {
      panic("a party's last rounds were {party}")
    }
  }

  server.stop()
}
