import ./helpers { ann, any_sock, at, bob, cy, in_anns_sofa, left, sofa_game }
import ./house
import ./socks { Place }

// Plays a whole turn.
fn Game.play(edit self, seat: Seat, actions: [Action]) {
  for action in actions { _ = @act(seat, action) }
  if @turn.seat == seat { @pass(seat) }
}

test "a turn is three actions, or ends at a lurk, and the last round ends the game" {
  var game = sofa_game()
  expect game.act(bob, :lurk) fails :not_your_turn
  expect game.pass(bob) fails :not_your_turn
  expect game.act(ann, :stash(any_sock)) fails :not_carried
  for _ in 0..3 { _ = game.act(ann, :sniff) }
  expect game.turn == Turn { round: 1, seat: bob }
  _ = game.act(bob, :lurk)
  expect game.turn == Turn { round: 1, seat: cy }

  for _ in 0..7 {
    expect game.final_world() is none
    game.pass(game.turn.seat)
  }

  expect game.final_world() is not none
  expect game.act(ann, :sniff) fails :not_your_turn
}

test "a ferret begins by knowing the socks in its view, and learns more where it stops" {
  var game = sofa_game()
  expect game.minds.map(mind => mind.sightings.size) == [1, 1, 0]
  game.play(ann, [])
  game.play(bob, [])
  game.play(cy, [:run(at("c5"))])
  expect game.minds[cy].socks_at(:floor(at("d5"))) == [left(:red)]
}

test "a witness may raid, but anyone else has to sniff first" {
  var game = sofa_game()
  game.play(ann, [:pick_up(any_sock), :stash(any_sock)])
  game.play(bob, [:run(at("d5"))])
  _ = game.act(cy, :run(at("d5")))
  expect game.act(cy, :raid(ann, any_sock)) fails :unknown_stash
  game.play(cy, [:sniff, :raid(ann, any_sock)])
  expect game.world.places.get(left(:red)) == :carried(cy)
  game.play(ann, [])
  game.play(bob, [:raid(ann, any_sock)])
}

test "a raid on an unknown stash gets the same refusal, whether or not it holds a sock" {
  var game = sofa_game()
  game.play(ann, [:pick_up(any_sock), each(Action.stash(any_sock), :pretend(any_sock), :sniff)])
  for seat in [bob, cy, ann, bob] { game.play(seat, []) }
  _ = game.act(cy, :run(at("d5")))
  expect game.act(cy, :raid(ann, any_sock)) fails :unknown_stash
}

test "a memory goes stale when a sock is moved out of sight" {
  var game = sofa_game()
  game.play(ann, [:pick_up(any_sock), :stash(any_sock), :run(at("d3"))])
  game.play(bob, [:run(at("d5")), :raid(ann, any_sock)])
  expect game.world.places.get(left(:red)) == :carried(bob)
  expect game.minds[ann].socks_at(in_anns_sofa) == [left(:red)]
}

test "a pretended stash fools an onlooker until it looks" {
  var game = sofa_game()
  game.play(ann, [:pick_up(any_sock), :pretend(any_sock)])
  expect game.minds[bob].socks_at(in_anns_sofa) == [left(:red)]
  game.play(bob, [:run(at("d5")), :raid(ann, any_sock)])
  expect game.minds[bob].socks_at(in_anns_sofa).is_empty()
  expect game.world.places.get(left(:red)) == :carried(ann)
}

test "the humans may come home after any round from 10 to 13" {
  var rng = random.new(1)
  expect Set.of(List.filled_by(60, _ => Game.deal(3, edit rng).last_round))
    == Set.of([10, 11, 12, 13])
}

// Mostly heads for a sock or one of two hiding places, so that a random game has plenty of raids.
fn random_action(game: Game, edit rng: random.Rng) -> Action {
  places = game.world.places.values()
  match rng.below(11) {
    0 | 1 => :run(at(["d5", "c7"][rng.below(2)]))
    2 => if places[rng.below(places.size)] is :floor(cell) { :run(cell) } else { :lurk }
    3 | 4 => :pick_up(any_sock)
    5 => :stash(any_sock)
    6 => :pretend(any_sock)
    7 | 8 => :raid(rng.below(game.minds.size), any_sock)
    9 => :sniff
    else => :lurk
  }
}

// The map and the reports show these from memory, so memory must never be stale about them.
fn expect_knows_the_obvious(game: Game, seat: Seat) {
  here = game.world.ferrets[seat].at
  visible = house.floor.filter(cell => house.is_in_sight(here, cell)).map(cell => Place.floor(cell))
  for place in visible + [Place.carried(seat)] {
    expect Set.of(game.minds[seat].socks_at(place)) == Set.of(game.world.socks_at(place))
  }
}

test "in a random game, a ferret always knows what's in its mouth and on the floor in its view" {
  var rng = random.new(each(0..3)), theft_count = 0
  var game = Game(World.scatter(each(3, 5), edit rng), last_round: 1000)
  for _ in 0..1500 {
    actor = game.turn.seat
    observations = game.act(actor, random_action(game, edit rng)) catch _ { continue }
    if observations[actor]?.deed is some(:raided(stash, some(_))) and stash.owner != actor {
      theft_count += 1
    }

    for seat in 0..game.minds.size { expect_knows_the_obvious(game, seat) }
  }

  expect theft_count >= 3
}
