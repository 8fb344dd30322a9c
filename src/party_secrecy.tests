import ./helpers { ann, bob, cy, left }
import ./world { World }

// A long game, with the usual random deal.
fn random_party(count: FerretCount, edit rng: random.Rng) -> Party {
  var party = waiting_party(count)
  party.begin(Game(World.scatter(count, edit rng), last_round: 1000))
  _ = party.take_messages()
  party
}

// Plays a move for whoever's turn it is. Returns what each player is told, including a refusal and
// every report that they could then ask for.
fn Party.all_that_shows(edit self, line: Str) -> List<Text> {
  mover = @running_game().turn.seat
  var texts = @enter(mover, line) catch refused {
    List.filled_by(max_ferrets, seat => if seat == mover { "{refused}" } else { "" })
  }

  for seat in 0..@players.size {
    for report in Report.all { texts[seat].add(@report(ClientId(seat), report)) }
  }

  texts
}

// Plays on in two games that differ only in whether the current player's stash was real. The
// stasher doesn't touch a sock again, and nobody searches that hiding place.
fn expect_no_difference(party: Party, edit rng: random.Rng) {
  stasher = party.running_game().turn.seat
  spot = party.running_game().view(stasher).ferret.at
  var real = copy party, pretended = copy party
  var lines: (Text, Text) = ("stash", "pretend")
  for _ in 0..15 {
    shown = (real.all_that_shows(lines.0), pretended.all_that_shows(lines.1))
    expect List
      .filled_by(max_ferrets, seat => seat)
      .all(seat => seat == stasher or shown.0[seat] == shown.1[seat])

    mover = real.running_game().turn.seat
    line = random_move(edit rng)
    is_search = line == "sniff" or line.starts_with("raid")
    tells = if mover == stasher {
      not line.starts_with("go")
    } else {
      is_search and real.running_game().view(mover).ferret.at == spot
    }

    lines = if tells { ("wait", "wait") } else { (line, line) }
  }
}

test "nothing that the others can read tells a pretended stash from a real one" {
  var rng = random.new(each(0..3)), stash_count = 0
  var party = random_party(each(3, 5), edit rng)
  for _ in 0..1500 {
    line = random_move(edit rng)
    before = copy party
    _ = party.enter(party.running_game().turn.seat, line) catch _ { continue }
    if line == "stash" {
      stash_count += 1
      expect_no_difference(before, edit rng)
    }
  }

  expect stash_count >= 3
}

test "a sniff that finds a stash empty reads to an onlooker like one that finds it full" {
  var real = sofa_party(), pretended = sofa_party()
  _ = real.enter(ann, "take; stash; wait")
  _ = pretended.enter(ann, "take; pretend; wait")
  for line in ["wait", "go sofa", "sniff"] {
    expect real.all_that_shows(line)[bob] == pretended.all_that_shows(line)[bob]
  }

  expect pretended.report(ClientId(bob), :stashes).ends_with(": left red. Sniffed by Cy.")
}

test "nothing tells which round is the last, until the humans come home" {
  (earlier, later) = each((10, 11), (11, 12), (12, 13))
  var rng = random.new(earlier)
  var short = waiting_party(3)
  var long = copy short
  start = World.scatter(3, edit rng)
  short.begin(Game(start, earlier))
  long.begin(Game(start, later))
  while short.running_game().turn != Turn { round: earlier, seat: cy } {
    line = random_move(edit rng)
    expect short.all_that_shows(line) == long.all_that_shows(line)
  }

  expect short.enter(cy, "wait")[ann].contains("The humans are home!")
  expect not long.enter(cy, "wait")[ann].contains("The humans are home!")
}

test "a ferret behind the sofa can't tell how many actions another has taken" {
  var party = sofa_party()
  before = Report.all.map(report => party.report(ClientId(cy), report))
  for line in ["take", "stash"] {
    expect party.enter(ann, line)[cy] == ""
    expect Report.all.map(report => party.report(ClientId(cy), report)) == before
  }
}
