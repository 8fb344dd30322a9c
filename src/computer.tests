import random
import ./game { Game }
import ./helpers { ann, anns_sofa, any_sock, at, bob, game_with, left, right, sofa_squares }
import ./score
import ./socks { Seat, Wish }
import ./world { Deed, World }

// A game, and the computer ferrets in it. Any other seat has a person who only waits.
type Table { game: Game, computers: Map<Seat, Computer> }

fn random_table(kinds: [Kind?], seed: Int) -> Table {
  var rng = random.new(seed), seats = copy kinds, computers = Map<Seat, Computer>()
  rng.shuffle(edit seats)
  for seat, kind in seats {
    if kind is some(known) { computers[seat] = Computer(known, rng.below(1 << 32)) }
  }

  Table { game: Game.deal(seats.size, edit rng), computers }
}

// Plays the current turn, and returns its deeds. It fails if an action is refused.
fn Table.play_turn(edit self) -> List<Deed> {
  seat = @game.turn.seat
  var deeds = List<Deed>()
  while @game.turn.seat == seat {
    outlook = Outlook { view: @game.view(seat), turn: @game.turn }
    if @computers.has(seat) and @computers[seat].choose(outlook) is some(action) {
      deeds.push(@game.act(seat, action)[seat]?.deed else panic("a ferret observes its own deed"))
    } else {
      @game.pass(seat)
    }
  }

  deeds
}

fn Table.play_out(edit self) -> World {
  while not @game.is_over() { _ = @play_turn() }
  @game.final_world() else panic("it's over")
}

// Plays a person's whole turn.
fn Table.play(edit self, actions: [Action]) {
  seat = @game.turn.seat
  for action in actions { _ = @game.act(seat, action) }
  if @game.turn.seat == seat { @game.pass(seat) }
}

const bandit = bob

// Ann, Bandit and Cy begin on the named squares. Only Bandit is a computer ferret.
fn table_with(kind: Kind, squares: [Str], socks: [(Sock, Str)], luck: Int = 0) -> Table {
  Table {
    game: game_with(squares, socks, last_round: 10),
    computers: Map.of_pairs([(bandit, Computer(kind, luck))]),
  }
}

test "a computer ferret finds a pair wherever it lies, and brings it to one stash" {
  corners = each(("a2", "m9"), ("h3", "a9"), ("m2", "e1"))
  socks = [(left(:red), corners.0), (right(:red), corners.1)]
  var table = table_with(each(Kind.all), sofa_squares, socks)
  expect score.score(table.play_out(), bandit).pairs == 1
}

test "a computer ferret gives up on a sock that it finds gone from the floor" {
  var table = table_with(:gentle, ["a4", "i5", "c3"], [(left(:red), "a5"), (right(:red), "m5")])
  table.play([])
  table.play([:run(at("i3"))])
  table.play([])
  table.play([:run(at("a5")), :pick_up(Wish {})])
  expect table.game.view(bandit).mind.socks_at(:floor(at("a5"))) == [left(:red)]
  while table.game.turn.round < 10 or table.game.turn.seat == ann { _ = table.play_turn() }
  expect table.play_turn().is_empty()
  expect score.score(table.play_out(), bandit).socks == 1
}

// Has a person chase socks, stash, pretend and raid at random, to upset the computer ferrets'
// plans.
fn Table.meddle(edit self, edit rng: random.Rng) {
  seat = @game.turn.seat
  while @game.turn.seat == seat {
    view = @game.view(seat)
    action: Action = match rng.below(7) {
      0 => :run(view.mind.nearest_on_floor(any_sock, view.ferret.at) else at("d5"))
      1 => :run(Hideout.all[rng.below(Hideout.all.size)].cell())
      2 => :pick_up(any_sock)
      3 => :stash(any_sock)
      4 => :pretend(any_sock)
      5 => :raid(rng.below(3), any_sock)
      else => :sniff
    }

    _ = @game.act(seat, action) catch _ { [] }
  }
}

test "whatever a person does, no computer ferret is refused or caught with a sock" (seed: u32) {
  var rng = random.new(seed)
  kinds = List.filled_by(each(2..=4), _ => some(Kind.all[rng.below(2)]))
  var table = random_table(kinds + [none], Int(seed))
  while not table.game.is_over() {
    if table.computers.has(table.game.turn.seat) {
      _ = table.play_turn()
    } else {
      table.meddle(edit rng)
    }
  }

  final = table.play_out()
  expect table.computers.all((seat, _) => final.socks_at(:carried(seat)).is_empty())
}

test "no computer ferret is refused, or caught with a sock in its mouth" {
  count = each(3..=5)
  for seed in 0..20 {
    var table = random_table(List.filled_by(count, seat => some(Kind.all[(seat + seed) % 2])), seed)
    expect table.play_out().places.all((_, place) => place is not :carried(_))
  }
}

test "over 300 games with a person who only waits, two average at least 3.5 pairs" {
  kinds = each([Kind.gentle, :gentle], [Kind.gentle, :sly], [Kind.sly, :sly])
  var pair_count = 0
  for seed in 0..300 {
    var table = random_table([kinds[0], kinds[1], none], seed)
    final = table.play_out()
    pair_count += table.computers.keys().sum(seat => score.score(final, seat).pairs)
  }

  expect pair_count >= 1050
}

// Bandit is about to begin his turn in round 3 at the sofa, carrying the right red. Ann has stashed
// the left red there, while he was either in sight of it or behind the sofa. A blue pair is near.
fn sofa_table(kind: Kind, has_seen: Bool, luck: Int = 0) -> Table {
  start = if has_seen { "h5" } else { "c3" }
  socks = [(left(:red), "d5"), (right(:red), start), (left(:blue), "e5"), (right(:blue), "e5")]
  var table = table_with(kind, ["d5", start, "m9"], socks, luck)
  table.play([:pick_up(any_sock), :stash(any_sock)])
  table.play([:pick_up(any_sock), :run(at("d5"))])
  for _ in 0..5 { table.play([]) }
  table
}

test "a sly ferret raids at once for the mate of its sock, if it saw that stashed" {
  var table = sofa_table(:sly, has_seen: true, luck: each(0..10))
  expect table.game.turn.round == 3
  expect table.play_turn()[0] == :raided(anns_sofa, left(:red))
}

test "a gentle ferret doesn't raid, and nor does a sly one that was behind furniture" {
  var table = each(sofa_table(:gentle, has_seen: true), sofa_table(:sly, has_seen: false))
  expect table.play_turn().all(deed => deed.stash_used() != anns_sofa)
}

test "a sly ferret that was behind furniture raids once it has sniffed" {
  var table = sofa_table(:sly, has_seen: false)
  _ = table.game.act(bandit, :sniff)
  expect table.play_turn()[0] == :raided(anns_sofa, left(:red))
}

test "a sly ferret raids a pretended stash once, and never again" {
  socks = [(left(:red), "d5"), (right(:red), "i5")]
  var table = table_with(:sly, ["d5", "h5", "m9"], socks, luck: each(0..10))
  table.play([:pick_up(any_sock), :pretend(any_sock)])
  var deeds = List<Deed>()
  while not table.game.is_over() { deeds.append(table.play_turn()) }
  expect deeds.filter(deed => deed.stash_used() == anns_sofa) == [Deed.raided(anns_sofa, none)]
}

// What Bandit first does with a pair that lies at the sofa, while Ann is on that square.
fn first_tucks(kind: Kind, anns_square: Str, luck: Int) -> List<Text> {
  socks = [(left(:red), "d5"), (right(:red), "d5")]
  var table = table_with(kind, [anns_square, "d5", "m9"], socks, luck), deeds = List<Deed>()
  while not table.game.is_over() { deeds.append(table.play_turn()) }
  expect score.score(table.play_out(), bandit).pairs == 1
  deeds[2..4].map(deed => match deed {
    :stashed(_, _) => "stash"
    :pretended(_, _) => "pretend"
    else => "other"
  })
}

test "a sly ferret pretends by chance, and only when it sees someone watching" {
  (kind, anns_square, ways) = each(
    (Kind.sly, "h5", "pretend pretend, stash stash"),
    (Kind.sly, "c3", "stash stash"),
    (Kind.gentle, "h5", "stash stash"),
  )
  seen = Set.of(List.filled_by(20, luck => first_tucks(kind, anns_square, luck).join(" ")))
  expect seen.keys().sorted().join(", ") == ways
}

test "over 300 games, a sly ferret wins at least three for every two that a gentle one wins" {
  var wins = Map.of(Kind.all, kind => (kind, 0))
  for seed in 0..300 {
    var table = random_table([:sly, :gentle, none], seed)
    final = table.play_out()
    scores = List.filled_by(3, seat => score.score(final, seat))
    for seat, computer in table.computers {
      if score.is_winner(scores[seat], scores) { wins.increment(computer.kind) }
    }
  }

  expect 2 * wins[:sly] >= 3 * wins[:gentle] and wins[:sly] > 0
}

test "a sly ferret moves a pair that it knows was watched or sniffed, and otherwise leaves it" {
  socks = [(left(:red), "d5"), (right(:red), "d5")]
  (kind, snoop) = (each(Kind.all), each("watches", "sniffs", "sees nothing"))
  var table = table_with(kind, [if snoop == "watches" { "h5" } else { "c3" }, "d5", "m9"], socks)
  table.play([])
  table.play([:pick_up(any_sock), :pick_up(any_sock), :stash(any_sock)])
  for _ in 0..2 { table.play([]) }
  table.play([:stash(any_sock)])
  table.play([])
  table.play(if snoop == "sniffs" { [:run(at("d5")), :sniff] } else { [] })
  final = table.play_out()
  has_moved = final.socks_at(:stashed(Stash { owner: bandit, hideout: :sofa })).is_empty()
  expect has_moved == (kind is :sly and snoop != "sees nothing")
  expect score.score(final, bandit).pairs == 1
}

// Plays out a game, and returns each trick that was played in it, with the kind that played it.
fn Table.tricks(edit self) -> Set<(Kind, Text)> {
  var tricks = Set<(Kind, Text)>()
  while not @game.is_over() {
    seat = @game.turn.seat
    mind = @game.view(seat).mind
    for deed in @play_turn() {
      trick: Text = match deed {
        :raided(stash, _) if stash.owner != seat => "raid"
        :raided(stash, some(sock))
          if mind.socks_at(:stashed(stash)).count(other => other.color == sock.color) == 2 => "move"
        :pretended(_, _) => "pretend"
        :sniffed(_) => "sniff"
        :lurked(spot) => {
          expect Hideout.all.any(hideout => house.is_in_sight(spot, hideout.cell()))
          "lurk"
        }
        else => continue
      }

      tricks.add((@computers[seat].kind, trick))
    }
  }

  tricks
}

test "a sly ferret plays each trick in ordinary games, and a gentle one plays none" {
  var game_counts = Map<(Kind, Text), Int>()
  for seed in 0..300 {
    var table = random_table([:sly, :gentle, none], seed)
    for trick in table.tricks() { game_counts.increment(trick) }
  }

  expect game_counts.size == 5
  expect game_counts.all(((kind, _), count) => kind is :sly and count >= 30)
}
