import random
import ./game { Game }
import ./helpers { ann, at, bob, left, right }
import ./score
import ./socks { Place, Seat, Sock, Wish }
import ./world { Deed, Ferret, World }

// A game, and the computer ferrets in it. Any other seat has a person who only waits.
type Table { game: Game, computers: Map<Seat, Computer> }

fn random_table(kinds: [Kind?], seed: Int) -> Table {
  var rng = random.new(seed), seats = copy kinds, computers = Map<Seat, Computer>()
  rng.shuffle(edit seats)
  for seat, kind in seats {
    if kind is some(known) { computers[seat] = Computer(known) }
  }

  Table { game: Game.deal(seats.size, edit rng), computers }
}

// Plays the current turn, and returns its deeds. It fails if an action is refused.
fn Table.play_turn(edit self) -> List<Deed> {
  seat = @game.turn.seat
  var deeds = List<Deed>()
  while @game.turn.seat == seat {
    outlook = Outlook { view: @game.view(seat), turn: @game.turn }
    if @computers.has(seat) and @computers[seat].choose(outlook) is some(action) {
      deeds.push(@game.act(seat, action)[seat]?.deed else panic("a ferret observes its own deed"))
    } else {
      @game.pass(seat)
    }
  }

  deeds
}

fn Table.play_out(edit self) -> World {
  while not @game.is_over() { _ = @play_turn() }
  @game.final_world() else panic("it's over")
}

// Plays a person's whole turn.
fn Table.play(edit self, actions: [Action]) {
  seat = @game.turn.seat
  for action in actions { _ = @game.act(seat, action) }
  if @game.turn.seat == seat { @game.pass(seat) }
}

const bandit = bob

// Ann, Bandit and Cy begin on the named squares. Only Bandit is a computer ferret.
fn table_with(kind: Kind, squares: [Str], socks: [(Sock, Str)]) -> Table {
  ferrets = squares.map(name => Ferret { at: at(name) })
  places = Map.of(socks, ((sock, name)) => (sock, Place.floor(at(name))))
  Table {
    game: Game(World(ferrets, places), last_round: 10),
    computers: Map.of_pairs([(bandit, Computer(kind))]),
  }
}

test "a computer ferret finds a pair wherever it lies, and brings it to one stash" {
  corners = each(("a2", "m9"), ("h3", "a9"), ("m2", "e1"))
  socks = [(left(:red), corners.0), (right(:red), corners.1)]
  var table = table_with(each(Kind.all), ["d5", "h5", "c3"], socks)
  expect score.score(table.play_out(), bandit).pairs == 1
}

test "a computer ferret gives up on a sock that it finds gone from the floor" {
  var table = table_with(:gentle, ["a4", "i5", "c3"], [(left(:red), "a5"), (right(:red), "m5")])
  table.play([])
  table.play([:run(at("i3"))])
  table.play([])
  table.play([:run(at("a5")), :pick_up(Wish {})])
  expect table.game.view(bandit).mind.socks_at(:floor(at("a5"))) == [left(:red)]
  while table.game.turn.round < 10 or table.game.turn.seat == ann { _ = table.play_turn() }
  expect table.play_turn().is_empty()
  expect score.score(table.play_out(), bandit).socks == 1
}

test "no computer ferret is refused, or caught with a sock in its mouth" {
  count = each(3..=5)
  for seed in 0..20 {
    var table = random_table(List.filled_by(count, seat => some(Kind.all[(seat + seed) % 2])), seed)
    expect table.play_out().places.all((_, place) => place is not :carried(_))
  }
}

test "over 300 games with a person who only waits, two average at least 3.5 pairs" {
  kinds = each([Kind.gentle, :gentle], [Kind.gentle, :sly], [Kind.sly, :sly])
  var pair_count = 0
  for seed in 0..300 {
    var table = random_table([kinds[0], kinds[1], none], seed)
    final = table.play_out()
    pair_count += table.computers.keys().sum(seat => score.score(final, seat).pairs)
  }

  expect pair_count >= 1050
}
