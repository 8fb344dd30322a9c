// What the scenes share. A scene runs the real main on a simulated network and clock, so a wait
// takes no time and a race can be repeated. A player's connection has that player's name.
import server/scenarios { wait, write_bytes }
import ../helpers { between }
import ../main
import ../narration { capitalized }

pub fn with_server(scenario: fn()) {
  scenarios.run(main.main, settings: ["--listen", "127.0.0.1:8090"], scenario)
}

// Sends text on the named connection, which stays open, and returns what arrives within a second.
pub fn send(connection: Str, text: Str) -> Text {
  write_bytes(connection, text, 1s).bytes().utf8_lossy()
}

pub fn receive(connection: Str) -> Text { send(connection, "") }

// Connects a player to the party "den".
pub fn join(name: Str) -> Text { send(name, "join den {name}\n") }

// Has them join "den", and reads all that they're told of it.
pub fn gather(names: [Str]) {
  for name in names { _ = join(name) }
  for name in names { _ = receive(name) }
}

pub fn reports(name: Str) -> Text { send(name, "look\nsocks\nstashes\n") }

pub const players = ["ann", "bob", "cy"]

// A game that has just begun. Its players, and the lines that rejoin them, are in the order of
// play.
pub data Match { names: List<Text>, rejoins: List<Text>, began: MonotonicTime }

pub fn start_game() -> Match {
  for name in players { _ = join(name) }
  openings =
    Map.of(players, name => ("{name}", send(name, if name == "ann" { "start\n" } else { "" })))
  order = between(openings["ann"], "The order of play is ", ".")
  names = order.split(',').map(shown => shown.trim().lower_ascii())
  Match { names, rejoins: names.map(name => rejoin_in(openings[name])), began: Clock.monotonic() }
}

// Starts a game of Ann and some computer ferrets. Returns what she's told, up to her first turn.
pub fn start_alone(computer_count: Int) -> Text {
  _ = join("ann")
  _ = send("ann", "invite\n".repeat(computer_count))
  send("ann", "start\n")
}

// Returns the line that a player was told to type after being cut off.
pub fn rejoin_in(news: Str) -> Text { "{between(news, "connect again and type: ", "\n")}\n" }

pub fn Match.rejoin_of(self, name: Str) -> Text {
  @rejoins[@names.find_where(each => each == name) else panic("{name} isn't playing")]
}

pub fn Match.wait_until(self, time: Duration) { wait(@began + time - Clock.monotonic()) }

// Returns what arrives within a second or two of that time, and checks that nothing came earlier.
pub fn Match.news_at(self, time: Duration, connection: Str) -> Text {
  @wait_until(time - 2s)
  expect receive(connection) == ""
  @wait_until(time + 2s)
  receive(connection)
}

pub const too_few = "A game takes at least 3 ferrets. Type invite to add a computer ferret.\n"

pub fn cut_off_notice(name: Str) -> Text {
  "{capitalized(name)} has been cut off, and has two minutes to come back.\n"
}

pub fn dropout_notice(name: Str) -> Text {
  "{capitalized(name)} has dropped out, and that ferret dozes where it is.\n"
}

pub fn turn_notice(round: Int, name: Str) -> Text { "Round {round}: {capitalized(name)}'s turn.\n" }
