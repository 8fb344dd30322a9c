// What a key gets: its own seat and no other, or the ending of its game.
import tasks
import server/scenarios { close, wait, write_bytes }
import ../helpers { ending_in, key_in }
import ../narration { capitalized }
import ./stage {
  Match, cut_off_notice, join, receive, rejoin_in, send, start_alone, start_game, with_server,
}

const no_seat = "That key doesn't fit any seat.\n"

fn game_over(name: Str) -> Text { "That game is over. To play again, type: join den {name}\n" }

// Has everyone wait until the game ends, and returns its ending. `after_first_turn` runs after each
// turn of the first player.
fn Match.play_out(self, after_first_turn: fn()) -> Text {
  loop {
    _ = send(@names[0], "wait\n")
    after_first_turn()
    _ = send(@names[1], "wait\n")
    news = send(@names[2], "wait\n")
    if news.contains("The humans are home!") {
      _ = receive(@names[1])
      return ending_in(news)
    }

    _ = send(@names[0], @rejoins[0])
  }
}

test "a player who is cut off can come back to the same ferret" with scenarios {
  with_server(() => {
    game = start_game()
    (second, rejoin) = (game.names[1], game.rejoins[1])
    memory = send(second, "socks\n")
    close(second)
    expect receive(game.names[0]) == cut_off_notice(second)
    expect send("new", rejoin).contains("@ you")
    expect send("new", "socks\n") == memory
    _ = send(game.names[0], "wait\n")
    expect receive("new").ends_with("Round 1: your turn, with 3 actions left.\n")
  })
}

test "each player has a long key that fits just their own seat" with scenarios {
  with_server(() => {
    game = start_game()
    expect Set.of(game.rejoins).size == 3
    for name in game.names {
      rejoin = game.rejoin_of(name)
      expect key_in(rejoin).size == 32
      expect send("new {name}", rejoin).lower_ascii().contains("\n{name} is back.\n")
    }
  })
}

test "a player can't take a second seat" with scenarios {
  with_server(() => {
    game = start_game()
    expect send(game.names[1], game.rejoins[each(0, 1)]) == "You're already in a party.\n"
    expect receive(game.names[0]) == ""
    expect send(game.names[0], "lurk\n").starts_with("You slink")
  })
}

test "a wrong key changes nothing for a player in a game" with scenarios {
  with_server(() => {
    order = start_game().names
    for party in ["den", "attic"] {
      expect send(order[0], "rejoin {party} 00\n") == "You're already in a party.\n"
    }

    expect send(order[0], "look\n").ends_with("Round 1: your turn, with 3 actions left.\n")
    expect receive(order[1]) == "" and receive(order[2]) == ""
  })
}

test "a wrong key changes nothing for a player who is waiting for a game" with scenarios {
  with_server(() => {
    _ = join("ann")
    expect send("ann", "rejoin den 00\n") == "You're already in a party.\n"
    expect join("bob").ends_with("Here now: Ann, Bob.\n")
  })
}

test "a wrong key gets no seat, and no second guess" with scenarios {
  with_server(() => {
    game = start_game()
    (first, rejoin) = (game.names[0], game.rejoins[0])
    wrong = each(
      "rejoin den {"0".repeat(32)}\n",
      "rejoin den 0\n",
      rejoin.replace(" den ", " attic "),
      "{rejoin[..rejoin.size - 2]}\n",
      rejoin.replace("\n", "0\n"),
    )
    reply = write_bytes("eve", wrong + rejoin, 1s)
    expect reply.bytes().ends_with("That key doesn't fit any seat.\n")
    expect reply.is_closed()
    expect receive(first) == ""
  })
}

test "a takeover starts no wait" with scenarios {
  with_server(() => {
    game = start_game()
    _ = send("new", game.rejoins[2])
    wait(130s)
    news = receive(game.names[0])
    expect news.contains("is back.") and not news.contains("cut off") and not news.contains("dozes")
  })
}

test "a takeover closes the old connection, and the others hear only that the player is back"
    with scenarios {
  with_server(() => {
    rejoin = start_game().rejoin_of("ann")
    _ = send("new", rejoin)
    goodbye = write_bytes("ann", "", 1s)
    expect goodbye.bytes() == "Your ferret has been taken over by a new connection.\n"
    expect goodbye.is_closed()
    expect receive("bob") == "Ann is back.\n"
  })
}

test "when several connections claim a seat at once, just one keeps it" with scenarios {
  with_server(() => {
    game = start_game()
    (first, rejoin) = (game.names[0], game.rejoins[0])
    replies = simulate(only: [], () => tasks.map_index(3, i => write_bytes("new{i}", rejoin, 1s)))
    expect write_bytes(first, "", 1s).is_closed()
    expect replies.count(reply => not reply.is_closed()) == 1
    keeper = replies.find_where(reply => not reply.is_closed()) else panic("counted above")
    expect send("new{keeper}", "lurk\n").starts_with("You slink")
  })
}

test "a connection that has lost its seat can't knock out the one that took it" with scenarios {
  with_server(() => {
    game = start_game()
    (first, rejoin) = (game.names[0], game.rejoins[0])
    _ = receive("new")
    _ = simulate(
      only: [],
      () => tasks.all(() => send(first, rejoin.repeat(200)), () => send("new", rejoin)),
    )
    expect send("new", "lurk\n").starts_with("You slink")
  })
}

test "a player who was cut off as the game ended has two minutes to get its ending" with scenarios {
  with_server(() => {
    game = start_game()
    [first, second, third] = game.names else panic("there are three")
    ending = game.play_out(() => close(first))
    ended_at = Clock.monotonic()
    for wrong in ["rejoin den {"0".repeat(32)}\n", game.rejoins[0].replace(" den ", " attic ")] {
      reply = write_bytes("eve", wrong, 1s)
      expect reply.bytes().ends_with(no_seat) and reply.is_closed()
      close("eve")
    }

    _ = receive("new")
    wait(ended_at + 110s - Clock.monotonic())
    expect send("new", game.rejoins[0]) == ending + game_over(first)
    expect receive(second) == "" and receive(third) == ""
    expect send("new", "join den {first}\n").starts_with("{capitalized(first)} joins.")
    _ = receive("late")
    wait(ended_at + 125s - Clock.monotonic())
    reply = write_bytes("late", game.rejoins[0], 1s)
    expect reply.bytes() == no_seat and reply.is_closed()
  })
}

test "an ending outlasts its party, and doesn't keep the party's name in use" with scenarios {
  with_server(() => {
    var news = start_alone(2)
    rejoin = rejoin_in(news)
    while not news.contains("The humans are home!") { news = send("ann", "wait\n") }
    close("ann")
    for name in ["di", "new"] { _ = receive(name) }
    expect join("di") == "Di joins. Here now: Di.\n"
    expect send("new", rejoin) == ending_in(news) + game_over("ann")
    expect receive("di") == ""
  })
}

test "a key that still fits a seat gets the ending first, unless a new game has begun"
    with scenarios {
  with_server(() => {
    game = start_game()
    ending = game.play_out(() => {})
    back = "{capitalized(game.names[0])} is back.\n"
    var expected =
      "{ending}{back}Here now: {game.names.map(capitalized).join(", ")}. Type start to play.\n"
    if each(false, true) {
      _ = send(game.names[1], "start\n")
      _ = receive(game.names[0])
      expected = back + send(game.names[0], "look\n")
    }

    _ = receive("new")
    expect send("new", game.rejoins[0]) == expected
    expect receive(game.names[1]) == back
  })
}
