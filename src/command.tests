import ./helpers { at }

fn is_refused(line: Str) -> Bool {
  _ = parse(line) catch e { return e is Refused(_) }
  false
}

expect parse("GO  d5") == :play(:act(:run(at("d5"))))
expect parse("go sofa") == parse("go d5")
expect parse("go red") == :play(:go_to_sock(Wish { color: :red }))
expect parse("take") == :play(:act(:pick_up(Wish {})))
expect parse("raid Bob right blue") == :play(:raid("bob", Wish { color: :blue, side: :right }))
expect ["go", "go z9", "take teal", "stash red left", "raid", "wait now"].all(is_refused)
expect parse(" \t") is none
expect parse("dook") fails Unknown {}

test "no line makes the parser panic" (verb: u8, rest: List<u8>) {
  verbs = ["", "join ", "go ", "raid ", "take "]
  _ = parse(concat([verbs[Int(verb) % verbs.size], rest])) catch _ { none }
}
