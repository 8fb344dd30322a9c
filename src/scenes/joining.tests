// Joining a party, and who is told of it.
import tasks
import server/scenarios { close, wait }
import ./stage { gather, join, receive, send, with_server }

test "a party hears who comes and goes, and other parties don't" with scenarios {
  with_server(() => {
    expect receive("ann").starts_with("Welcome to Ferrets Under the Sofa.")
    expect send("ann", "\r\n  JOIN den Ann\r\n") == "Ann joins. Here now: Ann.\n"
    _ = send("zed", "join attic zed\n")
    _ = join("bob")
    expect receive("ann") == "Bob joins. Here now: Ann, Bob.\n"
    close("bob")
    expect receive("ann") == "Bob leaves. Here now: Ann.\n"
    expect receive("zed") == ""
  })
}

test "a bad join is refused, and can be tried again" with scenarios {
  with_server(() => {
    _ = join("ann")
    _ = receive("bob")
    expect send("bob", "join den\n") == "Type it like this: join PARTY NAME\n"
    expect send("bob", "join den ann\n") == "That name is taken.\n"
    expect send("bob", "join den you\n") == "That name is taken.\n"
    expect send("bob", "join den b\u{1b}b\n") == "A name is 1 to 12 letters or digits.\n"
    expect send("bob", "join den abcdefghijklm\n") == "A name is 1 to 12 letters or digits.\n"
    expect join("bob").starts_with("Bob joins.")
    expect send("bob", "join attic bob\n") == "You're already in a party.\n"
  })
}

test "of six who join at once, five get in" with scenarios {
  with_server(() => {
    replies = simulate(only: [], () => tasks.map_index(6, i => join("ferret{i}")))
    expect replies.count(reply => reply.contains("That party is full.")) == 1
    expect replies.count(reply => reply.contains("joins.")) == 5
  })
}

test "nobody can join while the party wouldn't be told" with scenarios {
  with_server(() => {
    busy = "That party is busy. Try again in a minute.\n"
    gather(["ann", "bob"])
    for _ in 0..14 {
      expect send("eve", "join den eve\nquit\n").ends_with("Goodbye.\n")
      close("eve")
    }

    for name in ["ann", "eve", "stranger"] { _ = receive(name) }
    expect join("eve") == busy
    expect send("eve", "join den ann\n") == "That name is taken.\n"
    expect send("ann", "say secret\n") == "You say: secret\n"
    expect receive("eve") == ""
    close("bob")
    expect receive("ann") == ""
    expect send("stranger", "join den bob\n") == busy
    wait(61s)
    expect join("eve") == "Eve joins. Here now: Ann, Eve.\n"
    expect receive("ann") == "Eve joins. Here now: Ann, Eve.\n"
  })
}

test "of two who join at once when one notice is left, one gets in" with scenarios {
  with_server(() => {
    _ = join("ann")
    _ = send("ann", "invite\nshoo bandit\n".repeat(14))
    replies = simulate(only: [], () => tasks.map(["bob", "cy"], name => join(name)))
    expect replies.count(reply => reply.contains("That party is busy.")) == 1
    expect receive("ann").count("joins.") == 1
  })
}
