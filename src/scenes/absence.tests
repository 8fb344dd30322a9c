// Players who are cut off or quit, and how long a game waits for them.
import tasks
import server/scenarios { close, wait, write_bytes }
import ../narration { capitalized }
import ./stage {
  cut_off_notice, dropout_notice, join, receive, send, start_game, turn_notice, with_server,
}

test "a player who is cut off keeps the turn, and the actions that were left" with scenarios {
  with_server(() => {
    game = start_game()
    is_at_sofa = send(game.names[0], "look\n").contains("(the sofa)")
    _ = send(game.names[0], if is_at_sofa { "go bed\n" } else { "go sofa\n" })
    for name in game.names[1..] { _ = receive(name) }
    close(game.names[0])
    for name in game.names[1..] { expect receive(name) == cut_off_notice(game.names[0]) }
    expect send(game.names[1], "wait\n") == "It isn't your turn.\n"
    game.wait_until(5s)
    expect send("new", game.rejoins[0]).ends_with("Round 1: your turn, with 2 actions left.\n")
  })
}

test "players who don't come back drop out after two minutes, and keep their keys" with scenarios {
  with_server(() => {
    game = start_game()
    [first, second, third] = game.names else panic("there are three")
    game.wait_until(1s)
    close(second)
    close(third)
    game.wait_until(10s)
    expect send(first, "wait\n").ends_with(turn_notice(1, second))
    news = game.news_at(121s, first)
    expect news.starts_with("{dropout_notice(second)}{dropout_notice(third)}\n")
    expect news.ends_with("Round 2: your turn, with 3 actions left.\n")
    expect send(first, "wait\n").ends_with("Round 3: your turn, with 3 actions left.\n")
    expect send("new", game.rejoins[1]).ends_with(turn_notice(3, first))
  })
}

test "being cut off again starts a new wait, but not a new turn" with scenarios {
  with_server(() => {
    game = start_game()
    [first, second, third] = game.names else panic("there are three")
    game.wait_until(90s)
    close(first)
    game.wait_until(95s)
    _ = send("new", game.rejoins[0])
    game.wait_until(100s)
    close("new")
    game.wait_until(101s)
    expect receive(third).count(cut_off_notice(first)) == 2
    expect game.news_at(120s, third)
      == "{capitalized(first)} ran out of time.\n{turn_notice(1, second)}"

    game.wait_until(130s)
    _ = send(second, "wait\n")
    expect send(third, "wait\n").ends_with(turn_notice(2, first))
    expect game.news_at(220s, third) == dropout_notice(first) + turn_notice(2, second)
  })
}

test "a player who quits isn't waited for" with scenarios {
  with_server(() => {
    [first, second, third] = start_game().names else panic("there are three")
    expect send(first, "quit\n") == "Goodbye.\n"
    expect receive(third) == dropout_notice(first) + turn_notice(1, second)
    for name in [second, third] { _ = send(name, "quit\n") }
    expect join("di").ends_with("\nDi joins. Here now: Di.\n")
  })
}

test "a player whose connection the server ends is waited for too" with scenarios {
  with_server(() => {
    order = start_game().names
    _ = send(order[0], each("{"x".repeat(4097)}\n", "loo"))
    wait(65s)
    expect receive(order[1]) == cut_off_notice(order[0])
  })
}

test "a player who stops reading is cut off, and holds up the game for just their turn"
    with scenarios {
  with_server(() => {
    order = start_game().names
    if each(false, true) {
      _ = send(order[1], "say Talk that has arrived is no excuse.\n")
    }

    _ = write_bytes(order[0], "help\n".repeat(500), 0s)
    expect send(order[1], "look\n").contains("@ you")
    wait(90s)
    expect receive(order[1]) == cut_off_notice(order[0])
    wait(30s)
    expect receive(order[1]).ends_with("Round 1: your turn, with 3 actions left.\n")
    wait(1m)
    expect receive(order[1]) == dropout_notice(order[0])
  })
}

test "a game goes on with nobody connected" with scenarios {
  with_server(() => {
    game = start_game()
    memory = send(game.names[2], "socks\n")
    (cut_off_at, back_at, mover) = each((10s, 60s, 0), (30s, 140s, 1))
    game.wait_until(cut_off_at)
    for name in game.names { close(name) }
    game.wait_until(back_at)
    expect join("di").ends_with("That party is in the middle of a game.\n")
    expect send("new", game.rejoins[2]).ends_with(turn_notice(1, game.names[mover]))
    expect send("new", "socks\n") == memory
  })
}

test "when everyone is cut off and rejoins at once, the game is as it was" with scenarios {
  with_server(() => {
    game = start_game()
    looks = game.names.map(name => send(name, "look\n"))
    _ = simulate(only: [], () => tasks.map_index(3, seat => {
      close(game.names[seat])
      send("new{seat}", game.rejoins[seat])
    }))

    for seat in 0..3 { expect send("new{seat}", "look\n").ends_with(looks[seat]) }
  })
}

test "a game that everyone has left frees its party's name when the waits end" with scenarios {
  with_server(() => {
    game = start_game()
    game.wait_until(10s)
    for name in game.names { close(name) }
    expect receive("di").starts_with("Welcome")
    game.wait_until(128s)
    expect join("di") == "That party is in the middle of a game.\n"
    game.wait_until(132s)
    expect send("new", game.rejoins[2]).ends_with("That key doesn't fit any seat.\n")
    expect join("di") == "Di joins. Here now: Di.\n"
  })
}
