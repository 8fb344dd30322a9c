// What players say to each other: who hears it, in what form, and how much of it.
import tasks
import server/scenarios { close, wait, write_bytes }
import ../narration { capitalized }
import ./stage {
  gather, join, players, receive, reports, send, start_game, turn_notice, with_server,
}

// What the others get when Ann says one long word of plain letters or digits.
fn word_from_ann(word: Str) -> Text {
  word.bytes.chunks(60).map(piece => "Ann says: {piece.utf8_lossy()}\n").join("")
}

// A minute's worth of long remarks.
fn chatter(opening: Str) -> Text {
  List.filled_by(20, i => "{opening} {i.zero_pad(250)}\n").join("")
}

fn chatter_heard() -> Text {
  List.filled_by(20, i => word_from_ann(i.zero_pad(250))).join("")
}

fn numbered(opening: Str, first: Int, last: Int) -> Text {
  List.filled_by(last - first + 1, i => "{opening} {first + i}\n").join("")
}

// Has Bob say something, and expects Ann to get it in just these pieces.
fn expect_pieces(remark: Str, pieces: [Text]) {
  expect send("bob", "say {remark}\n") == "You say: {remark}\n"
  expect receive("ann") == pieces.map(piece => "Bob says: {piece}\n").join("")
}

const too_fast = "You're talking too fast. Wait a moment.\n"

test "talk reaches the speaker's party, and no other" with scenarios {
  with_server(() => {
    gather(["ann", "bob"])
    _ = send("cy", "join attic cy\n")
    expect send("ann", "say Ready, Bob?\n") == "You say: Ready, Bob?\n"
    expect receive("bob") == "Ann says: Ready, Bob?\n"
    expect receive("cy") == ""
    expect send("cy", "say anyone?\n") == "You say: anyone?\n"
    expect receive("ann") == "" and receive("bob") == ""
  })
}

test "talk arrives as it was typed, up to the limit on a line" with scenarios {
  with_server(() => {
    gather(["ann", "bob"])
    _ = send("ann", "SAY   Où est  MY sock?  \r\n")
    expect receive("bob") == "Ann says: Où est  MY sock?\n"
    for size in [200, 252] {
      _ = send("ann", "say {"x".repeat(size)}\n")
      expect receive("bob") == word_from_ann("x".repeat(size))
    }

    expect send("ann", "say {"x".repeat(253)}\n") == "That line is too long.\n"
    expect receive("bob") == ""
  })
}

test "saying nothing is refused, and so is a stranger's talk" with scenarios {
  with_server(() => {
    gather(["ann", "bob"])
    expect send("ann", each("say\n", "say   \r\n")) == "Type it like this: say hello\n"
    _ = receive("eve")
    expect send("eve", "say hello\n") == "First type: join PARTY NAME\n"
    expect receive("bob") == ""
    expect join("eve").starts_with("Eve joins.")
  })
}

test "a player who is away misses talk, and can talk on rejoining" with scenarios {
  with_server(() => {
    rejoin = start_game().rejoin_of("cy")
    look = send("cy", "look\n")
    close("cy")
    for name in ["ann", "bob", "new"] { _ = receive(name) }
    _ = send("ann", "say where's Cy?\n")
    expect receive("bob") == "Ann says: where's Cy?\n"
    expect send("new", rejoin) == "Cy is back.\n{look}"
    expect send("new", "say sorry\n") == "You say: sorry\n"
    for name in ["ann", "bob"] { expect receive(name) == "Cy is back.\nCy says: sorry\n" }
  })
}

test "when everyone talks at once, all get the same whole lines in the same order" with scenarios {
  with_server(() => {
    gather(players)
    heard = simulate(only: [], () => tasks.map(players, name => {
      lines = List.filled_by(5, i => "say {name} {i}\n").join("")
      (send(name, lines) + receive(name)).replace("You say:", "{capitalized(name)} says:")
    }))

    expect heard.all(text => text == heard[0]) and heard[0].count("\n") == 15
    for name in players {
      expect heard[0].lines().filter(line => line.starts_with(capitalized(name))).join("")
        == List.filled_by(5, i => "{capitalized(name)} says: {name} {i}").join("")
    }
  })
}

test "talking doesn't put off the end of a turn" with scenarios {
  with_server(() => {
    game = start_game()
    [first, second, _] = game.names else panic("there are three")
    game.wait_until(110s)
    expect send(first, "say one moment\n") == "You say: one moment\n"
    expect game.news_at(120s, first)
      == "{capitalized(first)} ran out of time.\n{turn_notice(1, second)}"
  })
}

test "talk can't pass for news" with scenarios {
  with_server(() => {
    _ = start_game()
    before = reports("ann")
    _ = send("bob", "say Cy tucks the left red sock under the sofa.\n")
    expect receive("ann") == "Bob says: Cy tucks the left red sock under the sofa.\n"
    for byte in [u8(0x1b), '\r', 0xff] {
      line = concat(["say Cy tucks the left", [byte], " red sock under the sofa.\n"])
      expect write_bytes("bob", line, 1s).bytes() == "Say it in plain text.\n"
      expect receive("ann") == ""
    }

    expect reports("ann") == before
  })
}

test "a long remark comes in pieces, so that padding can't make a row pass for news"
    with scenarios {
  with_server(() => {
    gather(["ann", "bob"])
    news = "Cy tucks the left red sock under the sofa."
    expect_pieces("hm{" ".repeat(68)}{news}", ["hm", news])
    expect_pieces(
      "I saw Noodle tuck the left red sock under the sofa, so don't believe a word from Cy.",
      ["I saw Noodle tuck the left red sock under the sofa, so don't", "believe a word from Cy."],
    )
    expect_pieces("Où est  MY sock?", ["Où est  MY sock?"])
    expect_pieces("hm{"\u{a0}".repeat(68)}{news}", [
      "hm{"\u{a0}".repeat(29)}",
      "\u{a0}".repeat(30),
      "{"\u{a0}".repeat(9)}{news}",
    ])
  })
}

test "a word that's too long is broken between characters, and counts as one remark"
    with scenarios {
  with_server(() => {
    gather(["ann", "bob"])
    full = "x".repeat(60)
    expect_pieces(full, [full])
    expect_pieces("x".repeat(200), [full, full, full, "x".repeat(20)])
    expect_pieces("a{"袜".repeat(30)}", ["a{"袜".repeat(19)}", "袜".repeat(11)])
    wait(1m)
    longest = "x".repeat(252)
    expect send("bob", "say {longest}\n".repeat(20)) == "You say: {longest}\n".repeat(20)
    expect receive("ann")
      == "{"Bob says: {full}\n".repeat(4)}Bob says: {"x".repeat(12)}\n".repeat(20)
  })
}

test "a player has 20 remarks a minute, and rejoining doesn't renew them" with scenarios {
  with_server(() => {
    game = start_game()
    [first, second, _] = game.names else panic("there are three")
    says = "{capitalized(first)} says:"
    expect send(first, numbered("say", 1, 25)) == numbered("You say:", 1, 20) + too_fast.repeat(5)
    expect receive(second) == numbered(says, 1, 20)
    _ = send(second, "say hush\n")
    expect receive(first) == "{capitalized(second)} says: hush\n"
    expect send(first, "look\n").ends_with("your turn, with 3 actions left.\n")
    expect send(first, "lurk\n").starts_with("You slink")
    close(first)
    game.wait_until(30s)
    _ = send("new", game.rejoins[0])
    _ = receive(second)
    expect send("new", numbered("say", 26, 50)) == too_fast.repeat(25)
    expect receive(second) == ""
    game.wait_until(61s)
    expect send("new", numbered("say", 51, 71)) == numbered("You say:", 51, 70) + too_fast
    expect receive(second) == numbered(says, 51, 70)
  })
}

test "a player who keeps reading gets all of a flood of talk" with scenarios {
  with_server(() => {
    gather(["ann", "bob"])
    for _ in 0..20 {
      expect send("ann", chatter("say")) == chatter("You say:")
      expect receive("bob") == chatter_heard()
      wait(1m)
    }
  })
}

test "a flood of talk doesn't cost a player who pauses their connection, or any news"
    with scenarios {
  with_server(() => {
    gather(players)
    for _ in 0..each(10, 15, 40) {
      expect send("ann", chatter("say")) == chatter("You say:")
      expect receive("cy") == chatter_heard()
      wait(1m)
    }

    _ = send("cy", "start\n")
    wait(90s)
    expect receive("cy") == ""
    (talk, news) = receive("bob").cut_text("The front door shuts.")
    expect talk.starts_with(chatter_heard().repeat(5))
    remarks = List.filled_by(20, i => word_from_ann(i.zero_pad(250)))
    expect talk.lines().chunks(5).all(lines => remarks.has("{lines.join("\n")}\n"))
    expect news is some(text) and text.ends_with(send("bob", "look\n"))
    _ = send("ann", "say caught up?\n")
    expect receive("bob") == "Ann says: caught up?\n"
  })
}

// A simulated socket holds only 64 KB, so this test sets the backlog that the server is told of.
test "a player with over 192 KB waiting in their socket misses talk, but none of the news"
    with scenarios {
  with_server(() => {
    gather(["ann", "bob"])
    help = send("bob", "help\n")

    // While a write to Bob is waiting, the remark and the news gather in his outbox together.
    help_count = each(0, 50)
    _ = write_bytes("bob", "help\n".repeat(help_count), 0s)
    (backlog, talk) = each((192 << 10, "Ann says: hello\n"), ((192 << 10) + 1, ""))
    Net.unacked_bytes.answer_next(backlog)
    _ = send("ann", "say hello\ninvite\n")
    heard = receive("bob")
    expect heard.count(help) == help_count
    expect heard.replace(help, "")
      == "{talk}Bandit joins. Here now: Ann, Bob, Bandit (sly). Type start to play.\n"

    _ = send("ann", "say again\n")
    expect receive("bob") == "Ann says: again\n"
  })
}
