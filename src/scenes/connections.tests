// Which lines and silences end a connection, and which are forgiven.
import server/scenarios { wait, write_bytes }
import ./stage { gather, join, players, receive, reports, send, start_game, with_server }

const too_long = "That line is too long.\n"

type LineSize = Int where 0 <= it <= 4096

test "help is there before joining" with scenarios {
  with_server(() => {
    text = send("ann", "help\n")
    expect text.contains("A turn is 3 actions, and ends after 120 seconds.")
    expect text.contains("pretend SOCK")
    expect text.contains("waits 120 seconds for you")
    expect text.contains("A line can have up to 256 bytes")
    expect ["invite KIND", "shoo NAME", "say TEXT", "To play alone"].all(
      words => text.contains(words)
    )
  })
}

test "nonsense closes a stranger's connection, but not a player's" with scenarios {
  with_server(() => {
    expect write_bytes("stranger", "EHLO there\njoin den eve\n", 1s).is_closed()
    expect join("ann").contains("Here now: Ann.")
    expect send("ann", "dook\n").starts_with("That isn't a command.")
    goodbye = write_bytes("ann", "quit\n", 1s)
    expect goodbye.bytes() == "Goodbye.\n"
    expect goodbye.is_closed()
  })
}

test "a player's line over 4,096 bytes ends the connection, and so does a stranger's over 256"
    with scenarios {
  with_server(() => {
    _ = join("ann")
    _ = receive("eve")
    expect send("ann", "{"x".repeat(256)}\n").starts_with("That isn't a command.")
    expect send("eve", "{"say x".pad_end(256)}\n") == "First type: join PARTY NAME\n"
    (name, size) = each(("ann", 4097), ("eve", 257))
    reply = write_bytes(name, "{"x".repeat(size)}{each("\n", "\r\n", "x")}", 1s)
    expect reply.bytes() == "That line is too long.\n"
    expect reply.is_closed()
  })
}

test "a long remark is refused, and its speaker stays in the party" with scenarios {
  with_server(() => {
    gather(["ann", "bob"])
    line = each("say {"x".repeat(253)}", "say {"袜".repeat(85)}", "{" quit".pad_start(4096, 'x')}")
    expect send("ann", "{line}{each("\n", "\r\n")}") == too_long
    expect receive("bob") == ""
    _ = send("ann", "say sorry\n")
    expect receive("bob") == "Ann says: sorry\n"
  })
}

test "a long line on a player's turn costs no action, and cuts nobody off" with scenarios {
  with_server(() => {
    order = start_game().names
    before = reports(order[0])
    expect send(order[0], "{each("say x", "wait", "").pad_end(257)}\n") == too_long
    expect receive(order[1]) == "" and receive(order[2]) == ""
    expect reports(order[0]) == before
  })
}

test "no line of up to 4,096 bytes costs a player their place, whatever it holds" (
  size: LineSize,
  filling: List<u8>,
  verb: u8,
  pause_at: LineSize,
  is_playing: Bool,
) with scenarios {
  with_server(() => {
    if is_playing { _ = start_game() } else { gather(players) }
    before = reports("ann")
    verbs = ["dook", "say ", "go ", "wait ", "join den ", "rejoin den "]
    pattern = filling.filter(byte => byte != '\n' and byte != '\r') + [' ', 'x']
    body = List.filled_by(size, i => pattern[i % pattern.size])
    line = concat([concat([verbs[Int(verb) % verbs.size], body])[..size], "\r\n"])
    first_part = line.first_items(min(pause_at, size + 1))
    expect write_bytes("ann", first_part, 1s).bytes().is_empty()
    reply = write_bytes("ann", line[first_part.size..], 1s)
    expect not reply.is_closed()
    expect (reply.bytes() == too_long) == (size > 256)
    if size > 256 { expect receive("bob") == "" and reports("ann") == before }
  })
}

test "an hour's silence or a minute's pause within a line ends the connection" with scenarios {
  with_server(() => {
    (typed, limit) = each(("", 1h), ("loo", 1m))
    _ = join("ann")
    _ = send("ann", typed)
    wait(limit - 10s)
    _ = join("bob")  // News for Ann doesn't count as a sign of life from her.
    expect not write_bytes("ann", "", 1s).is_closed()
    wait(15s)
    expect write_bytes("ann", "", 1s).is_closed()
    expect receive("bob") == "Ann leaves. Here now: Bob.\n"
  })
}

test "a player who types nothing for an hour is told why the connection ends" with scenarios {
  with_server(() => {
    _ = join("ann")
    wait(1h)
    goodbye = write_bytes("ann", "", 1s)
    expect goodbye.bytes() == "You were silent for too long.\n"
    expect goodbye.is_closed()
  })
}
