// These tests run the real main on a simulated network and clock, so a wait takes no time and a
// race can be repeated. A player's connection has that player's name.
import tasks
import server/scenarios { checkpoint, close, send_sigterm, wait, write_bytes }
import ./helpers { between }
import ./narration { capitalized }
import ./scenes/stage {
  cut_off_notice, dropout_notice, gather, join, players, receive, reports, send, start_game,
  too_few, turn_notice, with_server,
}

test "a party hears who comes and goes, and other parties don't" with scenarios {
  with_server(() => {
    expect receive("ann").starts_with("Welcome to Ferrets Under the Sofa.")
    expect send("ann", "\r\n  JOIN den Ann\r\n") == "Ann joins. Here now: Ann.\n"
    _ = send("zed", "join attic zed\n")
    _ = join("bob")
    expect receive("ann") == "Bob joins. Here now: Ann, Bob.\n"
    close("bob")
    expect receive("ann") == "Bob leaves. Here now: Ann.\n"
    expect receive("zed") == ""
  })
}

test "help is there before joining" with scenarios {
  with_server(() => {
    text = send("ann", "help\n")
    expect text.contains("A turn is 3 actions, and ends after 120 seconds.")
    expect text.contains("pretend SOCK")
    expect text.contains("waits 120 seconds for you")
    expect text.contains("A line can have up to 256 bytes")
    expect ["invite KIND", "shoo NAME", "say TEXT", "To play alone"].all(
      words => text.contains(words)
    )
  })
}

test "a bad join is refused, and can be tried again" with scenarios {
  with_server(() => {
    _ = join("ann")
    _ = receive("bob")
    expect send("bob", "join den\n") == "Type it like this: join PARTY NAME\n"
    expect send("bob", "join den ann\n") == "That name is taken.\n"
    expect send("bob", "join den you\n") == "That name is taken.\n"
    expect send("bob", "join den b\u{1b}b\n") == "A name is 1 to 12 letters or digits.\n"
    expect send("bob", "join den abcdefghijklm\n") == "A name is 1 to 12 letters or digits.\n"
    expect join("bob").starts_with("Bob joins.")
    expect send("bob", "join attic bob\n") == "You're already in a party.\n"
  })
}

test "of six who join at once, five get in" with scenarios {
  with_server(() => {
    replies = simulate(only: [], () => tasks.map_index(6, i => join("ferret{i}")))
    expect replies.count(reply => reply.contains("That party is full.")) == 1
    expect replies.count(reply => reply.contains("joins.")) == 5
  })
}

test "nonsense closes a stranger's connection, but not a player's" with scenarios {
  with_server(() => {
    expect write_bytes("stranger", "EHLO there\njoin den eve\n", 1s).is_closed()
    expect join("ann").contains("Here now: Ann.")
    expect send("ann", "dook\n").starts_with("That isn't a command.")
    goodbye = write_bytes("ann", "quit\n", 1s)
    expect goodbye.bytes() == "Goodbye.\n"
    expect goodbye.is_closed()
  })
}

test "a player's line over 4,096 bytes ends the connection, and so does a stranger's over 256"
    with scenarios {
  with_server(() => {
    _ = join("ann")
    _ = receive("eve")
    expect send("ann", "{"x".repeat(256)}\n").starts_with("That isn't a command.")
    expect send("eve", "{"say x".pad_end(256)}\n") == "First type: join PARTY NAME\n"
    (name, size) = each(("ann", 4097), ("eve", 257))
    reply = write_bytes(name, "{"x".repeat(size)}{each("\n", "\r\n", "x")}", 1s)
    expect reply.bytes() == "That line is too long.\n"
    expect reply.is_closed()
  })
}

test "an hour's silence or a minute's pause within a line ends the connection" with scenarios {
  with_server(() => {
    (typed, limit) = each(("", 1h), ("loo", 1m))
    _ = join("ann")
    _ = send("ann", typed)
    wait(limit - 10s)
    _ = join("bob")  // News for Ann doesn't count as a sign of life from her.
    expect not write_bytes("ann", "", 1s).is_closed()
    wait(15s)
    expect write_bytes("ann", "", 1s).is_closed()
    expect receive("bob") == "Ann leaves. Here now: Bob.\n"
  })
}

test "a player who types nothing for an hour is told why the connection ends" with scenarios {
  with_server(() => {
    _ = join("ann")
    wait(1h)
    goodbye = write_bytes("ann", "", 1s)
    expect goodbye.bytes() == "You were silent for too long.\n"
    expect goodbye.is_closed()
  })
}

test "a server with no address exits with 2, and one whose port is taken exits with 1"
    with scenarios {
  with_server(() => {
    _ = join("ann")
    (arguments, exit_code) = each(("", 2), ("--listen 127.0.0.1:8090", 1))
    second = scenarios.run_command(arguments)
    expect second.exit_code == exit_code
    expect not (second.stdout + second.stderr).contains("listening on")
    expect join("bob").ends_with("Bob joins. Here now: Ann, Bob.\n")
  })
}

test "a shutdown doesn't wait for an idle player" with scenarios {
  with_server(() => {
    _ = join("ann")
    since = checkpoint()
    send_sigterm()
    expect since.exit_codes() == [0]
    expect checkpoint().at - since.at < 1000
    expect receive("ann") == "The server is shutting down.\n"
  })
}

test "a game takes three players" with scenarios {
  with_server(() => {
    expect send("ann", "start\n").ends_with("First type: join PARTY NAME\n")
    _ = join("ann")
    _ = join("bob")
    expect send("bob", "start\n") == too_few
    expect send("bob", "look\n") == "No game has started. Here now: Ann, Bob.\n"
  })
}

test "when everyone acts at once, just one game starts" with scenarios {
  with_server(() => {
    for name in players { _ = join(name) }
    replies = simulate(only: [], () => tasks.map(players, name => send(name, "start\n")))
    expect replies.all(reply => reply.count("The front door shuts.") == 1)
    expect replies.count(reply => reply.contains("The game has already started.")) == 2
  })
}

test "only the player whose turn it is can move, and anyone can look" with scenarios {
  with_server(() => {
    order = start_game().names
    expect send(order[1], "lurk\n") == "It isn't your turn.\n"
    expect send(order[1], "look\n").contains("@ you")
    expect send(order[1], "stashes\n") == "You know of no stashes.\n"
    expect send(order[0], "lurk\n").starts_with("You slink into the shadows")
    expect receive(order[1]).ends_with("Round 1: your turn, with 3 actions left.\n")
  })
}

test "a game that everyone has left frees its party's name when the waits end" with scenarios {
  with_server(() => {
    game = start_game()
    game.wait_until(10s)
    for name in game.names { close(name) }
    expect receive("di").starts_with("Welcome")
    game.wait_until(128s)
    expect join("di") == "That party is in the middle of a game.\n"
    game.wait_until(132s)
    expect send("new", game.rejoins[2]).ends_with("That key doesn't fit any seat.\n")
    expect join("di") == "Di joins. Here now: Di.\n"
  })
}

test "a turn ends after two minutes, however much the player types" with scenarios {
  with_server(() => {
    order = start_game().names
    wait(100s)
    expect send(order[0], "look\ngo a3\n").contains("your turn")
    expect not receive(order[1]).contains("ran out of time")
    wait(20s)
    news = receive(order[1])
    expect news.count("ran out of time") == 1
    expect news.ends_with("Round 1: your turn, with 3 actions left.\n")
    expect send(order[0], "wait\n").ends_with("It isn't your turn.\n")
  })
}

test "a rejoin doesn't restart the turn's two minutes" with scenarios {
  with_server(() => {
    game = start_game()
    wait(100s)
    expect send("new", game.rejoins[each(0, 2)]).contains("@ you")
    expect not receive(game.names[1]).contains("ran out of time")
    wait(20s)
    expect receive(game.names[1]).ends_with("Round 1: your turn, with 3 actions left.\n")
  })
}

test "a player has two whole minutes, however long the last one took" with scenarios {
  with_server(() => {
    order = start_game().names
    wait(100s)
    _ = send(order[0], each("wait\n", "lurk\n", "quit\n"))
    wait(116s)
    expect not receive(order[2]).contains("ran out of time")
    wait(4s)
    expect receive(order[2]).ends_with("Round 1: your turn, with 3 actions left.\n")
  })
}

test "a game ends even if nobody moves, and then the clock stops" with scenarios {
  with_server(() => {
    _ = start_game()
    var news = ""
    for _ in 0..3 {
      wait(30m)
      for name in players { news = send(name, "\n") }  // A blank line keeps a connection open.
    }

    expect news.contains("The humans are home!")
    expect news.ends_with("Type start to play.\n")
  })
}

test "a player who stops reading is cut off, and holds up the game for just their turn"
    with scenarios {
  with_server(() => {
    order = start_game().names
    if each(false, true) {
      _ = send(order[1], "say Talk that has arrived is no excuse.\n")
    }

    _ = write_bytes(order[0], "help\n".repeat(500), 0s)
    expect send(order[1], "look\n").contains("@ you")
    wait(90s)
    expect receive(order[1]) == cut_off_notice(order[0])
    wait(30s)
    expect receive(order[1]).ends_with("Round 1: your turn, with 3 actions left.\n")
    wait(1m)
    expect receive(order[1]) == dropout_notice(order[0])
  })
}

test "each game has its own deal and order of play" with scenarios {
  with_server(() => {
    var orders = Set<List<Text>>(), spots = Set<Text>()
    for _ in 0..12 {
      order = start_game().names
      orders.add(order)
      spots.add(between(send(order[0], "look\n"), "You're at ", ","))
      for name in order { close(name) }
      wait(122s)
    }

    expect orders.size >= 3
    expect spots.size >= 6
  })
}

test "a player who is cut off keeps the turn, and the actions that were left" with scenarios {
  with_server(() => {
    game = start_game()
    is_at_sofa = send(game.names[0], "look\n").contains("(the sofa)")
    _ = send(game.names[0], if is_at_sofa { "go bed\n" } else { "go sofa\n" })
    for name in game.names[1..] { _ = receive(name) }
    close(game.names[0])
    for name in game.names[1..] { expect receive(name) == cut_off_notice(game.names[0]) }
    expect send(game.names[1], "wait\n") == "It isn't your turn.\n"
    game.wait_until(5s)
    expect send("new", game.rejoins[0]).ends_with("Round 1: your turn, with 2 actions left.\n")
  })
}

test "players who don't come back drop out after two minutes, and keep their keys" with scenarios {
  with_server(() => {
    game = start_game()
    [first, second, third] = game.names else panic("there are three")
    game.wait_until(1s)
    close(second)
    close(third)
    game.wait_until(10s)
    expect send(first, "wait\n").ends_with(turn_notice(1, second))
    news = game.news_at(121s, first)
    expect news.starts_with("{dropout_notice(second)}{dropout_notice(third)}\n")
    expect news.ends_with("Round 2: your turn, with 3 actions left.\n")
    expect send(first, "wait\n").ends_with("Round 3: your turn, with 3 actions left.\n")
    expect send("new", game.rejoins[1]).ends_with(turn_notice(3, first))
  })
}

test "being cut off again starts a new wait, but not a new turn" with scenarios {
  with_server(() => {
    game = start_game()
    [first, second, third] = game.names else panic("there are three")
    game.wait_until(90s)
    close(first)
    game.wait_until(95s)
    _ = send("new", game.rejoins[0])
    game.wait_until(100s)
    close("new")
    game.wait_until(101s)
    expect receive(third).count(cut_off_notice(first)) == 2
    expect game.news_at(120s, third)
      == "{capitalized(first)} ran out of time.\n{turn_notice(1, second)}"

    game.wait_until(130s)
    _ = send(second, "wait\n")
    expect send(third, "wait\n").ends_with(turn_notice(2, first))
    expect game.news_at(220s, third) == dropout_notice(first) + turn_notice(2, second)
  })
}

test "a player who quits isn't waited for" with scenarios {
  with_server(() => {
    [first, second, third] = start_game().names else panic("there are three")
    expect send(first, "quit\n") == "Goodbye.\n"
    expect receive(third) == dropout_notice(first) + turn_notice(1, second)
    for name in [second, third] { _ = send(name, "quit\n") }
    expect join("di").ends_with("\nDi joins. Here now: Di.\n")
  })
}

test "a player whose connection the server ends is waited for too" with scenarios {
  with_server(() => {
    order = start_game().names
    _ = send(order[0], each("{"x".repeat(4097)}\n", "loo"))
    wait(65s)
    expect receive(order[1]) == cut_off_notice(order[0])
  })
}

test "a game goes on with nobody connected" with scenarios {
  with_server(() => {
    game = start_game()
    memory = send(game.names[2], "socks\n")
    (cut_off_at, back_at, mover) = each((10s, 60s, 0), (30s, 140s, 1))
    game.wait_until(cut_off_at)
    for name in game.names { close(name) }
    game.wait_until(back_at)
    expect join("di").ends_with("That party is in the middle of a game.\n")
    expect send("new", game.rejoins[2]).ends_with(turn_notice(1, game.names[mover]))
    expect send("new", "socks\n") == memory
  })
}

test "when everyone is cut off and rejoins at once, the game is as it was" with scenarios {
  with_server(() => {
    game = start_game()
    looks = game.names.map(name => send(name, "look\n"))
    _ = simulate(only: [], () => tasks.map_index(3, seat => {
      close(game.names[seat])
      send("new{seat}", game.rejoins[seat])
    }))

    for seat in 0..3 { expect send("new{seat}", "look\n").ends_with(looks[seat]) }
  })
}

const too_long = "That line is too long.\n"

test "a long remark is refused, and its speaker stays in the party" with scenarios {
  with_server(() => {
    gather(["ann", "bob"])
    line = each("say {"x".repeat(253)}", "say {"袜".repeat(85)}", "{" quit".pad_start(4096, 'x')}")
    expect send("ann", "{line}{each("\n", "\r\n")}") == too_long
    expect receive("bob") == ""
    _ = send("ann", "say sorry\n")
    expect receive("bob") == "Ann says: sorry\n"
  })
}

test "a long line on a player's turn costs no action, and cuts nobody off" with scenarios {
  with_server(() => {
    order = start_game().names
    before = reports(order[0])
    expect send(order[0], "{each("say x", "wait", "").pad_end(257)}\n") == too_long
    expect receive(order[1]) == "" and receive(order[2]) == ""
    expect reports(order[0]) == before
  })
}

type LineSize = Int where 0 <= it <= 4096

test "no line of up to 4,096 bytes costs a player their place, whatever it holds" (
  size: LineSize,
  filling: List<u8>,
  verb: u8,
  pause_at: LineSize,
  is_playing: Bool,
) with scenarios {
  with_server(() => {
    if is_playing { _ = start_game() } else { gather(players) }
    before = reports("ann")
    verbs = ["dook", "say ", "go ", "wait ", "join den ", "rejoin den "]
    pattern = filling.filter(byte => byte != '\n' and byte != '\r') + [' ', 'x']
    body = List.filled_by(size, i => pattern[i % pattern.size])
    line = concat([concat([verbs[Int(verb) % verbs.size], body])[..size], "\r\n"])
    first_part = line.first_items(min(pause_at, size + 1))
    expect write_bytes("ann", first_part, 1s).bytes().is_empty()
    reply = write_bytes("ann", line[first_part.size..], 1s)
    expect not reply.is_closed()
    expect (reply.bytes() == too_long) == (size > 256)
    if size > 256 { expect receive("bob") == "" and reports("ann") == before }
  })
}

test "nobody can join while the party wouldn't be told" with scenarios {
  with_server(() => {
    busy = "That party is busy. Try again in a minute.\n"
    gather(["ann", "bob"])
    for _ in 0..14 {
      expect send("eve", "join den eve\nquit\n").ends_with("Goodbye.\n")
      close("eve")
    }

    for name in ["ann", "eve", "stranger"] { _ = receive(name) }
    expect join("eve") == busy
    expect send("eve", "join den ann\n") == "That name is taken.\n"
    expect send("ann", "say secret\n") == "You say: secret\n"
    expect receive("eve") == ""
    close("bob")
    expect receive("ann") == ""
    expect send("stranger", "join den bob\n") == busy
    wait(61s)
    expect join("eve") == "Eve joins. Here now: Ann, Eve.\n"
    expect receive("ann") == "Eve joins. Here now: Ann, Eve.\n"
  })
}

test "of two who join at once when one notice is left, one gets in" with scenarios {
  with_server(() => {
    _ = join("ann")
    _ = send("ann", "invite\nshoo bandit\n".repeat(14))
    replies = simulate(only: [], () => tasks.map(["bob", "cy"], name => join(name)))
    expect replies.count(reply => reply.contains("That party is busy.")) == 1
    expect receive("ann").count("joins.") == 1
  })
}
