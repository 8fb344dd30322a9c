// Checks the built server for what a simulation can't show: real sockets and many players. It plays
// whole games in many full parties at once, beside a client that never reads its replies.
//
// This runs in an empty folder, with the program's path in PROGRAM and a free port in PORT.
import exec
import net
import settings
import tasks

const party_count = 20
const party_size = 5

// These are tried in rotation. Many are refused, which costs no action.
const moves: List<Text> = [
  "go red", "take", "go blue", "take", "go sofa", "pretend", "stash", "sniff", "raid f0", "lurk",
]

// How the refusals of those moves begin.
const refusals: List<Text> = [
  "You know of no", "There's no", "You have no", "Your mouth is full", "You're already",
]

type Player { socket: net.Conn, unread: Text = "" }

fn Player.send(self, line: Str) { @socket.add("{line}\n".bytes) }

fn Player.read_line(edit self) -> Text {
  while not @unread.has('\n') {
    @unread.add((@socket.next() else panic("the connection ended")).utf8_lossy())
  }

  (line, rest) = @unread.cut('\n')
  first = copy line
  @unread = copy (rest else "")
  first
}

// Plays one player's part in a game, and returns the last round in which it had a turn.
fn play(port: net.Port, party: Int, index: Int) -> Int {
  var player = Player { socket: net.connect("127.0.0.1", port) }, move_count = 0, round = 0
  player.send("join den{party} f{index}")
  loop {
    line = player.read_line()
    if line == "The humans are home!" { return round }
    if index == 0 and line.contains("Here now") and line.count(",") == party_size - 1 {
      player.send("start")
    }

    is_prompt = line.starts_with("Round ") and line.contains("your turn")
    if is_prompt {
      round = line.words().get(1)?.trim_suffix(":").to_int() else panic("no round in: {line}")
    }

    if is_prompt or refusals.any(start => line.starts_with(start)) {
      player.send(moves[move_count % moves.size])
      move_count += 1
    }
  }
}

fn main() {
  program = Env.get("PROGRAM") else panic("PROGRAM isn't set")
  port = settings.port("PORT") else panic("PORT isn't set")
  command = exec.any_program(program, ["--listen", "127.0.0.1:{port}"])
  :started(server) = exec.start(command, exec.Start { output: :pipe, error: :inherit })
    else panic("the server didn't start")
  if Exec.stream(server, :output)?.next() is none { panic("the server didn't start") }

  deaf = net.connect("127.0.0.1", port)
  deaf.add("help\n".repeat(10_000).bytes)

  rounds =
    tasks.map_index(party_count * party_size, i => play(port, i / party_size, i % party_size))
  for party in rounds.chunks(party_size) {
    if not party.all(round => round == party[0] and 10 <= round <= 13) {
      panic("a party's last rounds were {party}")
    }
  }

  if exec.stop(server, :term, 10s) is not :exited(0) { panic("the server didn't stop cleanly") }
}
