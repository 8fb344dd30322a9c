// These tests run the real main on a simulated network and clock, so a wait takes no time and a
// race can be repeated. A player's connection has that player's name.
import tasks
import server/scenarios { checkpoint, close, send_sigterm, wait, write_bytes }
import ./scenes/stage { gather, join, players, receive, reports, send, start_game, with_server }

test "a party hears who comes and goes, and other parties don't" with scenarios {
  with_server(() => {
    expect receive("ann").starts_with("Welcome to Ferrets Under the Sofa.")
    expect send("ann", "\r\n  JOIN den Ann\r\n") == "Ann joins. Here now: Ann.\n"
    _ = send("zed", "join attic zed\n")
    _ = join("bob")
    expect receive("ann") == "Bob joins. Here now: Ann, Bob.\n"
    close("bob")
    expect receive("ann") == "Bob leaves. Here now: Ann.\n"
    expect receive("zed") == ""
  })
}

test "help is there before joining" with scenarios {
  with_server(() => {
    text = send("ann", "help\n")
    expect text.contains("A turn is 3 actions, and ends after 120 seconds.")
    expect text.contains("pretend SOCK")
    expect text.contains("waits 120 seconds for you")
    expect text.contains("A line can have up to 256 bytes")
    expect ["invite KIND", "shoo NAME", "say TEXT", "To play alone"].all(
      words => text.contains(words)
    )
  })
}

test "a bad join is refused, and can be tried again" with scenarios {
  with_server(() => {
    _ = join("ann")
    _ = receive("bob")
    expect send("bob", "join den\n") == "Type it like this: join PARTY NAME\n"
    expect send("bob", "join den ann\n") == "That name is taken.\n"
    expect send("bob", "join den you\n") == "That name is taken.\n"
    expect send("bob", "join den b\u{1b}b\n") == "A name is 1 to 12 letters or digits.\n"
    expect send("bob", "join den abcdefghijklm\n") == "A name is 1 to 12 letters or digits.\n"
    expect join("bob").starts_with("Bob joins.")
    expect send("bob", "join attic bob\n") == "You're already in a party.\n"
  })
}

test "of six who join at once, five get in" with scenarios {
  with_server(() => {
    replies = simulate(only: [], () => tasks.map_index(6, i => join("ferret{i}")))
    expect replies.count(reply => reply.contains("That party is full.")) == 1
    expect replies.count(reply => reply.contains("joins.")) == 5
  })
}

test "nonsense closes a stranger's connection, but not a player's" with scenarios {
  with_server(() => {
    expect write_bytes("stranger", "EHLO there\njoin den eve\n", 1s).is_closed()
    expect join("ann").contains("Here now: Ann.")
    expect send("ann", "dook\n").starts_with("That isn't a command.")
    goodbye = write_bytes("ann", "quit\n", 1s)
    expect goodbye.bytes() == "Goodbye.\n"
    expect goodbye.is_closed()
  })
}

test "a player's line over 4,096 bytes ends the connection, and so does a stranger's over 256"
    with scenarios {
  with_server(() => {
    _ = join("ann")
    _ = receive("eve")
    expect send("ann", "{"x".repeat(256)}\n").starts_with("That isn't a command.")
    expect send("eve", "{"say x".pad_end(256)}\n") == "First type: join PARTY NAME\n"
    (name, size) = each(("ann", 4097), ("eve", 257))
    reply = write_bytes(name, "{"x".repeat(size)}{each("\n", "\r\n", "x")}", 1s)
    expect reply.bytes() == "That line is too long.\n"
    expect reply.is_closed()
  })
}

test "an hour's silence or a minute's pause within a line ends the connection" with scenarios {
  with_server(() => {
    (typed, limit) = each(("", 1h), ("loo", 1m))
    _ = join("ann")
    _ = send("ann", typed)
    wait(limit - 10s)
    _ = join("bob")  // News for Ann doesn't count as a sign of life from her.
    expect not write_bytes("ann", "", 1s).is_closed()
    wait(15s)
    expect write_bytes("ann", "", 1s).is_closed()
    expect receive("bob") == "Ann leaves. Here now: Bob.\n"
  })
}

test "a player who types nothing for an hour is told why the connection ends" with scenarios {
  with_server(() => {
    _ = join("ann")
    wait(1h)
    goodbye = write_bytes("ann", "", 1s)
    expect goodbye.bytes() == "You were silent for too long.\n"
    expect goodbye.is_closed()
  })
}

test "a server with no address exits with 2, and one whose port is taken exits with 1"
    with scenarios {
  with_server(() => {
    _ = join("ann")
    (arguments, exit_code) = each(("", 2), ("--listen 127.0.0.1:8090", 1))
    second = scenarios.run_command(arguments)
    expect second.exit_code == exit_code
    expect not (second.stdout + second.stderr).contains("listening on")
    expect join("bob").ends_with("Bob joins. Here now: Ann, Bob.\n")
  })
}

test "a shutdown doesn't wait for an idle player" with scenarios {
  with_server(() => {
    _ = join("ann")
    since = checkpoint()
    send_sigterm()
    expect since.exit_codes() == [0]
    expect checkpoint().at - since.at < 1000
    expect receive("ann") == "The server is shutting down.\n"
  })
}

const too_long = "That line is too long.\n"

test "a long remark is refused, and its speaker stays in the party" with scenarios {
  with_server(() => {
    gather(["ann", "bob"])
    line = each("say {"x".repeat(253)}", "say {"袜".repeat(85)}", "{" quit".pad_start(4096, 'x')}")
    expect send("ann", "{line}{each("\n", "\r\n")}") == too_long
    expect receive("bob") == ""
    _ = send("ann", "say sorry\n")
    expect receive("bob") == "Ann says: sorry\n"
  })
}

test "a long line on a player's turn costs no action, and cuts nobody off" with scenarios {
  with_server(() => {
    order = start_game().names
    before = reports(order[0])
    expect send(order[0], "{each("say x", "wait", "").pad_end(257)}\n") == too_long
    expect receive(order[1]) == "" and receive(order[2]) == ""
    expect reports(order[0]) == before
  })
}

type LineSize = Int where 0 <= it <= 4096

test "no line of up to 4,096 bytes costs a player their place, whatever it holds" (
  size: LineSize,
  filling: List<u8>,
  verb: u8,
  pause_at: LineSize,
  is_playing: Bool,
) with scenarios {
  with_server(() => {
    if is_playing { _ = start_game() } else { gather(players) }
    before = reports("ann")
    verbs = ["dook", "say ", "go ", "wait ", "join den ", "rejoin den "]
    pattern = filling.filter(byte => byte != '\n' and byte != '\r') + [' ', 'x']
    body = List.filled_by(size, i => pattern[i % pattern.size])
    line = concat([concat([verbs[Int(verb) % verbs.size], body])[..size], "\r\n"])
    first_part = line.first_items(min(pause_at, size + 1))
    expect write_bytes("ann", first_part, 1s).bytes().is_empty()
    reply = write_bytes("ann", line[first_part.size..], 1s)
    expect not reply.is_closed()
    expect (reply.bytes() == too_long) == (size > 256)
    if size > 256 { expect receive("bob") == "" and reports("ann") == before }
  })
}

test "nobody can join while the party wouldn't be told" with scenarios {
  with_server(() => {
    busy = "That party is busy. Try again in a minute.\n"
    gather(["ann", "bob"])
    for _ in 0..14 {
      expect send("eve", "join den eve\nquit\n").ends_with("Goodbye.\n")
      close("eve")
    }

    for name in ["ann", "eve", "stranger"] { _ = receive(name) }
    expect join("eve") == busy
    expect send("eve", "join den ann\n") == "That name is taken.\n"
    expect send("ann", "say secret\n") == "You say: secret\n"
    expect receive("eve") == ""
    close("bob")
    expect receive("ann") == ""
    expect send("stranger", "join den bob\n") == busy
    wait(61s)
    expect join("eve") == "Eve joins. Here now: Ann, Eve.\n"
    expect receive("ann") == "Eve joins. Here now: Ann, Eve.\n"
  })
}

test "of two who join at once when one notice is left, one gets in" with scenarios {
  with_server(() => {
    _ = join("ann")
    _ = send("ann", "invite\nshoo bandit\n".repeat(14))
    replies = simulate(only: [], () => tasks.map(["bob", "cy"], name => join(name)))
    expect replies.count(reply => reply.contains("That party is busy.")) == 1
    expect receive("ann").count("joins.") == 1
  })
}
