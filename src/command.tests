import ./helpers { at }

fn is_refused(line: Str) -> Bool {
  _ = parse(line) catch e { return e is Refused(_) }
  false
}

expect parse("GO  d5") == :play(:act(:run(at("d5"))))
expect parse("go sofa") == parse("go d5")
expect parse("go red") == :play(:go_to_sock(Wish { color: :red }))
expect parse("take") == :play(:act(:pick_up(Wish {})))
expect parse("raid Bob right blue") == :play(:raid("bob", Wish { color: :blue, side: :right }))
expect ["go", "go z9", "take teal", "stash red left", "raid", "wait now"].all(is_refused)
expect parse("invite") == :invite(:sly) and parse("invite sly") == :invite(:sly)
expect parse("Invite GENTLE") == :invite(:gentle)
expect parse("shoo Bandit") == :shoo("bandit")
expect ["invite fierce", "invite sly gentle", "shoo", "shoo bandit noodle"].all(is_refused)
expect parse(" \t") is none
expect parse("dook") fails Unknown {}

test "each verb that handles a sock passes on the one that was asked for" {
  (words, wish) = each(
    ("", Wish {}),
    ("pink", Wish { color: :pink }),
    ("left pink", Wish { color: :pink, side: :left }),
  )
  expect parse("take {words}") == :play(:act(:pick_up(wish)))
  expect parse("stash {words}") == :play(:act(:stash(wish)))
  expect parse("pretend {words}") == :play(:act(:pretend(wish)))
  expect parse("fetch {words}") == :play(:fetch(wish))
  expect parse("raid bob {words}") == :play(:raid("bob", wish))
}

test "no line makes the parser panic" (verb: u8, rest: List<u8>) {
  verbs = ["", "join ", "go ", "raid ", "take ", "invite ", "shoo ", "say ", " SAY"]
  _ = parse(concat([verbs[Int(verb) % verbs.size], rest])) catch _ { none }
}

test "what's said is kept as it was typed, but for the spaces at either end" {
  text = each("x", "Où est  MY sock?", "say quit", "\u{a0}靴下\u{3000}", "👩\u{200d}🌾 \u{fffd}")
  expect parse("{each("say ", "SAY   ", " \tSay ")}{text}{each("", "  ")}") == :say(Remark(text))
}

expect parse(each("say", "say ", " SAY    ")) fails Refused {
  reason: "Type it like this: say hello",
}

expect parse("sayhello") fails Unknown {}

test "a control character or a broken one is refused, wherever it stands" {
  controls = ["\u{0}", "\u{8}", "\t", "\n", "\u{c}", "\r", "\u{1b}", "\u{7f}", "\u{85}", "\u{9b}"]
  layout = ["\u{2028}", "\u{2029}", "\u{202e}"]
  broken: List<List<u8>> = [[0xff], [0xc3], [0xc0, 0x8a], [0xed, 0xa0, 0x80]]
  (before, after) = each(("a", "b"), ("", "b"), ("a", ""), ("a ", " "), ("", ""))
  for bad in broken + controls.map(text => copy text.bytes) + layout.map(text => copy text.bytes) {
    expect parse(concat(["say ", before, bad, after])) fails Refused {
      reason: "Say it in plain text.",
    }
  }
}

expect parse("say\thello") fails Refused { reason: "Say it in plain text." }
