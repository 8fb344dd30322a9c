// Inviting and shooing computer ferrets, and playing with them.
import tasks
import server/scenarios { close, wait }
import ../helpers { between }
import ./stage { join, players, receive, rejoin_in, send, start_alone, too_few, with_server }

// Whether the line tells of a computer ferret that sniffs, lurks or raids another's stash.
fn is_trick(line: Str) -> Bool {
  ["Bandit", "Noodle"].any(name => {
    line.starts_with("{name} sniffs ")
      or line.starts_with("{name} slinks into the shadows ")
      or (line.starts_with("{name} pulls ") and not line.contains(" out of {name}'s stash "))
  })
}

test "one person can fill a party with computer ferrets" with scenarios {
  with_server(() => {
    _ = join("ann")
    expect send("ann", "start\n") == too_few
    expect send("ann", "invite\n") == "Bandit joins. Here now: Ann, Bandit (sly).\n"
    expect send("ann", "invite gentle\n")
      == "Noodle joins. Here now: Ann, Bandit (sly), Noodle (gentle). Type start to play.\n"
    expect send("ann", "invite fierce\n")
      == "Type it like this: invite, invite sly or invite gentle\n"
    _ = receive("eve")
    expect send("eve", each("invite\n", "shoo bandit\n")) == "First type: join PARTY NAME\n"
  })
}

test "a computer ferret takes the first free name, and only it can be shooed" with scenarios {
  with_server(() => {
    _ = send("bandit", "join attic bandit\n")
    expect send("bandit", "invite\n") == "Noodle joins. Here now: Bandit, Noodle (sly).\n"
    for name in ["bandit", "pickle"] {
      expect send("bandit", "shoo {name}\n") == "No computer ferret here has that name.\n"
    }

    expect send("eve", "join attic noodle\n").ends_with("\nThat name is taken.\n")
    for name in ["Pickle", "Slinky", "Ziggy"] {
      expect send("bandit", "invite\n").starts_with("{name} joins.")
    }

    expect send("bandit", "invite\n") == "That party is full.\n"
    expect send("eve", "join attic eve\n") == "That party is full.\n"
    rest = "Here now: Bandit, Noodle (sly), Slinky (sly), Ziggy (sly)"
    expect send("bandit", "shoo pickle\n") == "Pickle leaves. {rest}. Type start to play.\n"
    expect send("bandit", "invite gentle\n")
      == "Pickle joins. {rest}, Pickle (gentle). Type start to play.\n"
  })
}

test "of three who invite at once, two fill the party" with scenarios {
  with_server(() => {
    for name in players { _ = join(name) }
    replies = simulate(only: [], () => tasks.map(players, name => send(name, "invite\n")))
    expect replies.count(reply => reply.contains("That party is full.")) == 1
    expect send("ann", "look\n").ends_with("Cy, Bandit (sly), Noodle (sly). Type start to play.\n")
  })
}

test "inviting and shooing by turns is always answered, and floods nobody" with scenarios {
  with_server(() => {
    _ = join("ann")
    _ = join("bob")
    _ = receive("ann")
    for _ in 0..100 {
      expect send("ann", "invite\n")
        == "Bandit joins. Here now: Ann, Bob, Bandit (sly). Type start to play.\n"
      expect send("ann", "shoo bandit\n") == "Bandit leaves. Here now: Ann, Bob.\n"
    }

    expect receive("bob").count("\n") == 28  // Their own joins were the other two.
    expect send("bob", "look\n") == "No game has started. Here now: Ann, Bob.\n"
  })
}

test "a person plays a whole game with four computer ferrets, who stay for the next"
    with scenarios {
  with_server(() => {
    var news = start_alone(4), turn_count = 0
    for line in ["invite\n", "shoo bandit\n"] {
      expect send("ann", line) == "That party is in the middle of a game.\n"
    }

    expect send("ann", "look\n").ends_with("Round 1: your turn, with 3 actions left.\n")
    while not news.contains("The humans are home!") {
      expect news.ends_with("your turn, with 3 actions left.\n") and not news.contains("(sly)")
      news = send("ann", "wait\n")
      turn_count += 1
    }

    expect 10 <= turn_count <= 13
    for name in ["Ann", "Bandit", "Noodle", "Pickle", "Slinky"] {
      expect news.contains("\n{name}: ")
      expect between(news, "Here now: ", ".")
        .contains(if name == "Ann" { name } else { "{name} (sly)" })
    }

    expect send("ann", "start\n").starts_with("The front door shuts.")
  })
}

test "invite gentle brings a ferret that plays no tricks, and invite sly one that does"
    with scenarios {
  with_server(() => {
    kind = each("gentle", "sly")
    _ = join("ann")
    _ = send("ann", "invite {kind}\n".repeat(2))
    var news = ""
    for _ in 0..20 { news.add(send("ann", "start\n{"wait\n".repeat(13)}")) }
    expect news.count("The humans are home!") == 20
    expect news.lines().any(is_trick) == (kind == "sly")
  })
}

test "computer ferrets wait for a person who is cut off, and play on if time runs out"
    with scenarios {
  with_server(() => {
    rejoin = rejoin_in(start_alone(2))
    wait(10s)
    close("ann")
    (away, round) = each((50s, 1), (115s, 2))
    wait(away)
    expect send("new", rejoin).ends_with("Round {round}: your turn, with 3 actions left.\n")
  })
}

test "computer ferrets don't keep a party alive" with scenarios {
  with_server(() => {
    _ = receive("di")
    _ = join("ann")
    _ = send("ann", "invite\ninvite gentle\n")
    (has_started, quits) = (each(false, true), each(false, true))
    if has_started { _ = send("ann", "start\n") }
    wait(10s)
    if quits { _ = send("ann", "quit\n") } else { close("ann") }
    if has_started and not quits {
      wait(115s)
      expect join("di") == "That party is in the middle of a game.\n"
      wait(10s)
    }

    expect join("di") == "Di joins. Here now: Di.\n"
  })
}
