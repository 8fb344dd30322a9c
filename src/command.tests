import ./helpers { at }

fn is_refused(line: Str) -> Bool {
  _ = parse(line) catch e { return e is Refused(_) }
  false
}

expect parse("GO  d5") == :play(:act(:run(at("d5"))))
expect parse("go sofa") == parse("go d5")
expect parse("go red") == :play(:go_to_sock(Wish { color: :red }))
expect parse("take") == :play(:act(:pick_up(Wish {})))
expect parse("raid Bob right blue") == :play(:raid("bob", Wish { color: :blue, side: :right }))
expect ["go", "go z9", "take teal", "stash red left", "raid", "wait now"].all(is_refused)
expect parse("invite") == :invite(:sly) and parse("invite sly") == :invite(:sly)
expect parse("Invite GENTLE") == :invite(:gentle)
expect parse("shoo Bandit") == :shoo("bandit")
expect ["invite fierce", "invite sly gentle", "shoo", "shoo bandit noodle"].all(is_refused)
expect parse(" \t") is none
expect parse("dook") fails Unknown {}

test "each verb that handles a sock passes on the one that was asked for" {
  (words, wish) = each(
    ("", Wish {}),
    ("pink", Wish { color: :pink }),
    ("left pink", Wish { color: :pink, side: :left }),
  )
  expect parse("take {words}") == :play(:act(:pick_up(wish)))
  expect parse("stash {words}") == :play(:act(:stash(wish)))
  expect parse("pretend {words}") == :play(:act(:pretend(wish)))
  expect parse("fetch {words}") == :play(:fetch(wish))
  expect parse("raid bob {words}") == :play(:raid("bob", wish))
}

test "no line makes the parser panic" (verb: u8, rest: List<u8>) {
  verbs = ["", "join ", "go ", "raid ", "take ", "invite ", "shoo "]
  _ = parse(concat([verbs[Int(verb) % verbs.size], rest])) catch _ { none }
}
