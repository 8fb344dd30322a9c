import shared_state { Tx }
import unicode
import ./lobby { empty_lobby }

// Finds a remark's pieces by trying every size for each, from the longest down.
pub fn slow_pieces(remark: Str) -> List<Text> {
  var pieces = List<Text>(), rest = remark.char_list()
  while not rest.is_empty() {
    fitting = List
      .filled_by(rest.size, i => i + 1)
      .filter(count => rest[..count].sum(c => c.utf8_size()) <= 60)
    word_ends =
      fitting.filter(count => rest[count - 1] != ' ' and (count == rest.size or rest[count] == ' '))
    count = word_ends.last() else fitting.last() else panic("a character fits")
    pieces.push(rest[..count].map(c => "{c}").join(""))
    rest.remove_range(0, count)
    while rest.first() == ' ' { rest.remove(0) }
  }

  pieces
}

type RunSize = Int where 1 <= it <= 70

test "whatever is said, it comes in the longest pieces that fit a row under the speaker's name" (
  runs: List<(u8, RunSize)>,
) {
  letters = ["x", " ", " ", "é", "\u{a0}", "袜", "\u{3000}", "🧦"]
  typed = runs.map(((kind, size)) => letters[Int(kind) % letters.size].repeat(size)).join("")
  remark = "a{typed}".first_bytes(252).trim()
  var lobby = empty_lobby(), tx = Tx.for_test()
  (speaker, listener) = (lobby.connect(), lobby.connect())
  lobby.run(edit tx, speaker, :join("den", "wolfeschlege"))
  lobby.run(edit tx, listener, :join("den", "ann"))
  _ = lobby.take_outbox(listener)
  lobby.run(edit tx, speaker, :say(Remark(remark)))
  rows = lobby.take_outbox(listener).into_text().lines()
  expect rows.all(row => unicode.display_width(row) < 80)
  expect rows.map(row => "{row}") == slow_pieces(remark).map(piece => "Wolfeschlege says: {piece}")
}
