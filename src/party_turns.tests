import ./helpers { ann, at, bob, cy, left, right }

// Tries a move, and returns the reason if it's refused.
fn Party.refusal(edit self, seat: Seat, line: Str) -> Text? {
  _ = @enter(seat, line) catch Refused(refused) { return refused.reason }
  none
}

test "a deed is told to those who see it, and the rest hear nothing" {
  var party = sofa_party()
  heard = party.enter(ann, "take")
  expect heard[ann] == "You pick up the left red sock.\nRound 1: your turn, with 2 actions left.\n"
  expect heard[bob] == "Ann picks up the left red sock.\n"
  expect heard[cy] == ""
  expect party.enter(ann, "pretend; wait")[cy] == "Round 1: Bob's turn.\n"
}

test "a move that can't be made is refused, with a reason" {
  var party = sofa_party()
  expect party.enter(bob, "sniff") fails Refused { reason: "It isn't your turn." }
  expect party.enter(ann, "raid di") fails Refused { reason: "No ferret here has that name." }
  expect party.enter(ann, "go blue") fails Refused {
    reason: "You know of no such sock on the floor.",
  }

  expect party.join(ClientId(3), "di") fails Refused {
    reason: "That party is in the middle of a game.",
  }
}

test "a move that the place rules out is refused, in words that say why" {
  var party = sofa_party()
  (line, reason) = each(
    ("go d4", "That's furniture."),
    ("go sofa", "You're already there."),
    ("take blue", "There's no such sock at your feet."),
    ("stash", "You have no such sock in your mouth."),
    ("raid bob", "You know of no such stash here. Watch it being used, or sniff it out."),
  )
  expect party.refusal(ann, line) == reason
}

test "a full mouth, a bare floor and a second lurk are refused, in words that say why" {
  var party = sofa_party()
  _ = party.enter(ann, "take; go c5; take")
  _ = party.enter(bob, "lurk")
  _ = party.enter(cy, "wait")
  expect party.refusal(ann, "take") == "Your mouth is full."
  expect party.refusal(ann, "sniff") == "There's no hiding place here."
  _ = party.enter(ann, "wait")
  expect party.refusal(bob, "lurk") == "You're already lurking. Type wait to stay put."
}

test "a stolen pair scores for the thief, and the party can play again" {
  var party = sofa_party()
  _ = party.enter(ann, "take; stash; go red")
  _ = party.enter(bob, "go sofa; raid ann red; stash")
  _ = party.enter(cy, "wait")
  _ = party.enter(ann, "take; go sofa; stash")
  _ = party.enter(bob, "raid ann; stash; wait")
  expect party.enter(cy, "wait")[ann] == """

    The humans are home!
    Ann: 0 pairs, of 0 socks stashed.
    Bob: 1 pair, of 2 socks stashed.
      under the sofa: left red and right red
    Cy: 0 pairs, of 0 socks stashed.
    Bob wins!
    Here now: Ann, Bob, Cy. Type start to play.

    """

  var rng = random.new(1)
  party.start(edit rng)
  expect party.heard()[ann].starts_with("The front door shuts.")
}

test "a fetch or a raid pulls out the sock that was asked for" {
  var party = sofa_party(last_round: 3)
  _ = party.enter(ann, "take; go c5; take")
  for seat in [bob, cy] { _ = party.enter(seat, "wait") }
  _ = party.enter(ann, "go sofa; stash; stash")
  _ = party.enter(bob, "go sofa; wait")
  _ = party.enter(cy, "wait")
  (seat, verb) = each((ann, "fetch"), (bob, "raid ann"))
  if seat == bob { _ = party.enter(ann, "wait") }
  side = each("left", "right")
  expect party.enter(seat, "{verb} {side} red")[seat].starts_with("You pull the {side} red sock")
}

test "the turns of a player who drops out are skipped" {
  var party = sofa_party()
  party.leave(ClientId(bob))
  party.leave(ClientId(ann))
  expect party.heard()[cy].ends_with("Round 1: your turn, with 3 actions left.\n")
  expect party.enter(cy, "wait")[cy].ends_with("Round 2: your turn, with 3 actions left.\n")
  expect party.enter(cy, "wait")[cy].ends_with("so the humans win.\nHere now: Cy.\n")
}
