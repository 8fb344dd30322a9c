import tasks
import ./helpers { ann, at, bob, cy, left, right }
import ./house
import ./socks { Color, Place }
import ./world { Ferret, World }

// A game of two rounds. Ann is at the sofa with the red socks at her feet and beside her. Bob can
// see her, and Cy is behind the sofa. A player's client has the number of that player's seat.
fn sofa_party() -> Party {
  var party = Party("den")
  for seat, name in ["ann", "bob", "cy"] { party.join(ClientId(seat), Name(name)) }
  ferrets = ["d5", "h5", "c3"].map(name => Ferret { at: at(name) })
  places = Map.of_pairs([(left(:red), Place.floor(at("d5"))), (right(:red), Place.floor(at("c5")))])
  party.begin(Game(World(ferrets, places), last_round: 2))
  _ = party.take_messages()
  party
}

// Returns all that each seat has been sent since the last call.
fn Party.heard(edit self) -> List<Text> {
  var texts: List<Text> = List.filled(max_ferrets, "")
  for message in @take_messages() { texts[Int(message.to)].add("{message.text}\n") }
  texts
}

// Plays the moves, which have semicolons between them.
fn Party.enter(edit self, seat: Seat, lines: Str) -> List<Text> {
  for line in lines.split(';') {
    some(:play(move)) = command.parse(line) else panic("not a move: {line}")
    @play(ClientId(seat), move)
  }

  @heard()
}

test "a deed is told to those who see it, and the rest hear nothing" {
  var party = sofa_party()
  heard = party.enter(ann, "take")
  expect heard[ann] == "You pick up the left red sock.\nRound 1: your turn, with 2 actions left.\n"
  expect heard[bob] == "Ann picks up the left red sock.\n"
  expect heard[cy] == ""
  expect party.enter(ann, "pretend; wait")[cy] == "Round 1: Bob's turn.\n"
}

test "a move that can't be made is refused, with a reason" {
  var party = sofa_party()
  expect party.enter(bob, "sniff") fails Refused { reason: "It isn't your turn." }
  expect party.enter(ann, "raid di") fails Refused { reason: "No ferret here has that name." }
  expect party.enter(ann, "go blue") fails Refused {
    reason: "You know of no such sock on the floor.",
  }

  expect party.join(ClientId(3), "di") fails Refused {
    reason: "That party is in the middle of a game.",
  }
}

test "a stolen pair scores for the thief, and the party can play again" {
  var party = sofa_party()
  _ = party.enter(ann, "take; stash; go red")
  _ = party.enter(bob, "go sofa; raid ann red; stash")
  _ = party.enter(cy, "wait")
  _ = party.enter(ann, "take; go sofa; stash")
  _ = party.enter(bob, "raid ann; stash; wait")
  expect party.enter(cy, "wait")[ann] == """

    The humans are home!
    Ann: 0 pairs, of 0 socks stashed.
    Bob: 1 pair, of 2 socks stashed.
      under the sofa: left red and right red
    Cy: 0 pairs, of 0 socks stashed.
    Bob wins!
    Here now: Ann, Bob, Cy. Type start to play.

    """

  var rng = random.new(1)
  party.start(edit rng)
  expect party.heard()[ann].starts_with("The front door shuts.")
}

test "the turns of a player who drops out are skipped" {
  var party = sofa_party()
  party.leave(ClientId(bob))
  party.leave(ClientId(ann))
  expect party.heard()[cy].ends_with("Round 1: your turn, with 3 actions left.\n")
  expect party.enter(cy, "wait")[cy].ends_with("Round 2: your turn, with 3 actions left.\n")
  expect party.enter(cy, "wait")[cy].ends_with("so the humans win.\nHere now: Cy.\n")
}

test "a player who moves just as time runs out doesn't cost the next one a turn" {
  var party = sofa_party()
  _ = tasks.sleep(2m)
  found_overdue_at = Clock.monotonic()
  expect party.is_turn_overdue(found_overdue_at)
  _ = party.enter(ann, "wait")
  party.skip_overdue_turn(found_overdue_at)
  expect party.take_messages().is_empty()
  expect party.running_game().turn == Turn { round: 1, seat: bob }
}

const cast: List<Text> = ["ann", "bob", "cy", "di", "ed"]

// A long game, with the usual random deal.
fn random_party(count: FerretCount, edit rng: random.Rng) -> Party {
  var party = Party("den")
  for seat in 0..count { party.join(ClientId(seat), Name(cast[seat])) }
  party.begin(Game(World.scatter(count, edit rng), last_round: 1000))
  _ = party.take_messages()
  party
}

// Few hiding places are used, so that the ferrets keep running into each other's stashes.
fn random_move(edit rng: random.Rng) -> Text {
  match rng.below(14) {
    0..=2 => "go {["sofa", "dresser"][rng.below(2)]}"
    3 => "go {house.floor[rng.below(house.floor.size)].name()}"
    4 => "go {Color.all[rng.below(6)].name}"
    5 | 6 => "take"
    7 => "stash"
    8 => "pretend"
    9 => "fetch"
    10 | 11 => "raid {cast[rng.below(3)]}"
    12 => "sniff"
    else => "lurk"
  }
}

// Plays a move for whoever's turn it is. Returns what each player is told, including a refusal and
// every report that they could then ask for.
fn Party.all_that_shows(edit self, line: Str) -> List<Text> {
  mover = @running_game().turn.seat
  var texts = @enter(mover, line) catch refused {
    List.filled_by(max_ferrets, seat => if seat == mover { "{refused}" } else { "" })
  }

  for seat in 0..@players.size {
    for report in Report.all { texts[seat].add(@report(ClientId(seat), report)) }
  }

  texts
}

// Plays on in two games that differ only in whether the current player's stash was real. The
// stasher doesn't touch a sock again, and nobody searches that hiding place.
fn expect_no_difference(party: Party, edit rng: random.Rng) {
  stasher = party.running_game().turn.seat
  spot = party.running_game().view(stasher).ferret.at
  var real = copy party, pretended = copy party
  var lines: (Text, Text) = ("stash", "pretend")
  for _ in 0..15 {
    shown = (real.all_that_shows(lines.0), pretended.all_that_shows(lines.1))
    expect List
      .filled_by(max_ferrets, seat => seat)
      .all(seat => seat == stasher or shown.0[seat] == shown.1[seat])

    mover = real.running_game().turn.seat
    line = random_move(edit rng)
    is_search = line == "sniff" or line.starts_with("raid")
    tells = if mover == stasher {
      not line.starts_with("go")
    } else {
      is_search and real.running_game().view(mover).ferret.at == spot
    }

    lines = if tells { ("wait", "wait") } else { (line, line) }
  }
}

test "nothing that the others can read tells a pretended stash from a real one" {
  var rng = random.new(each(0..3)), stash_count = 0
  var party = random_party(each(3, 5), edit rng)
  for _ in 0..1500 {
    line = random_move(edit rng)
    before = copy party
    _ = party.enter(party.running_game().turn.seat, line) catch _ { continue }
    if line == "stash" {
      stash_count += 1
      expect_no_difference(before, edit rng)
    }
  }

  expect stash_count >= 3
}
