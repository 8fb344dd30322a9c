// Starting a game, whose turn it is, and the turn's clock.
import tasks
import server/scenarios { close, wait }
import ../helpers { between }
import ./stage { join, players, receive, send, start_game, too_few, with_server }

test "a game takes three players" with scenarios {
  with_server(() => {
    expect send("ann", "start\n").ends_with("First type: join PARTY NAME\n")
    _ = join("ann")
    _ = join("bob")
    expect send("bob", "start\n") == too_few
    expect send("bob", "look\n") == "No game has started. Here now: Ann, Bob.\n"
  })
}

test "when everyone acts at once, just one game starts" with scenarios {
  with_server(() => {
    for name in players { _ = join(name) }
    replies = simulate(only: [], () => tasks.map(players, name => send(name, "start\n")))
    expect replies.all(reply => reply.count("The front door shuts.") == 1)
    expect replies.count(reply => reply.contains("The game has already started.")) == 2
  })
}

test "each game has its own deal and order of play" with scenarios {
  with_server(() => {
    var orders = Set<List<Text>>(), spots = Set<Text>()
    for _ in 0..12 {
      order = start_game().names
      orders.add(order)
      spots.add(between(send(order[0], "look\n"), "You're at ", ","))
      for name in order { close(name) }
      wait(122s)
    }

    expect orders.size >= 3
    expect spots.size >= 6
  })
}

test "only the player whose turn it is can move, and anyone can look" with scenarios {
  with_server(() => {
    order = start_game().names
    expect send(order[1], "lurk\n") == "It isn't your turn.\n"
    expect send(order[1], "look\n").contains("@ you")
    expect send(order[1], "stashes\n") == "You know of no stashes.\n"
    expect send(order[0], "lurk\n").starts_with("You slink into the shadows")
    expect receive(order[1]).ends_with("Round 1: your turn, with 3 actions left.\n")
  })
}

test "a turn ends after two minutes, however much the player types" with scenarios {
  with_server(() => {
    order = start_game().names
    wait(100s)
    expect send(order[0], "look\ngo a3\n").contains("your turn")
    expect not receive(order[1]).contains("ran out of time")
    wait(20s)
    news = receive(order[1])
    expect news.count("ran out of time") == 1
    expect news.ends_with("Round 1: your turn, with 3 actions left.\n")
    expect send(order[0], "wait\n").ends_with("It isn't your turn.\n")
  })
}

test "a rejoin doesn't restart the turn's two minutes" with scenarios {
  with_server(() => {
    game = start_game()
    wait(100s)
    expect send("new", game.rejoins[each(0, 2)]).contains("@ you")
    expect not receive(game.names[1]).contains("ran out of time")
    wait(20s)
    expect receive(game.names[1]).ends_with("Round 1: your turn, with 3 actions left.\n")
  })
}

test "a player has two whole minutes, however long the last one took" with scenarios {
  with_server(() => {
    order = start_game().names
    wait(100s)
    _ = send(order[0], each("wait\n", "lurk\n", "quit\n"))
    wait(116s)
    expect not receive(order[2]).contains("ran out of time")
    wait(4s)
    expect receive(order[2]).ends_with("Round 1: your turn, with 3 actions left.\n")
  })
}

test "a game ends even if nobody moves, and then the clock stops" with scenarios {
  with_server(() => {
    _ = start_game()
    var news = ""
    for _ in 0..3 {
      wait(30m)
      for name in players { news = send(name, "\n") }  // A blank line keeps a connection open.
    }

    expect news.contains("The humans are home!")
    expect news.ends_with("Type start to play.\n")
  })
}
