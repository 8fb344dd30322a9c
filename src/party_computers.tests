import ./helpers { ann, at, bob, cy, game_with, left, right, sofa_squares }
import ./house { Cell }
import ./world { Ferret, World }

// Ann goes first, and then a computer ferret of each of those kinds.
fn solo_party(kinds: [Kind], dealt: Game, luck: Int) -> Party {
  var party = Party("den"), rng = random.new(luck)
  party.join(ClientId(ann), "ann")
  for kind in kinds { party.invite(ClientId(ann), kind) }
  party.wake_computers(edit rng)
  party.begin(dealt)
  party
}

// A computer ferret's action, or none for a wait, and where it was taken.
data Step { seat: Seat, spot: Cell, action: Action? }

// Has Ann type these moves, which may be refused, and then wait. Returns what the others then do.
fn Party.play_round(edit self, lines: [Text]) -> List<Step> {
  for line in lines + ["wait"] {
    if @running_game().turn.seat == ann {
      _ = @enter(ann, line) catch _ { [] }
    }
  }

  var steps = List<Step>()
  while @is_computers_turn() {
    var twin = copy self
    view = @running_game().view(@running_game().turn.seat)
    steps.push(Step { seat: view.seat, spot: view.ferret.at, action: twin.ask_computer() })
    @play_computer_move()
  }

  steps
}

// What the computer ferrets do in a game in which Ann tucks a sock under the sofa, in Bandit's
// sight.
fn steps_after_tuck(verb: Str, luck: Int) -> List<Step> {
  var rng = random.new(luck)
  var places = copy World.scatter(3, edit rng).places
  places[left(:red)] = :floor(at("d5"))
  ferrets = sofa_squares.map(name => Ferret { at: at(name) })
  kinds = [Kind.sly, Kind.all[luck % 2]]
  var party = solo_party(kinds, Game(World(ferrets, places), last_round: 13), luck)
  var steps = party.play_round(["take left red", "{verb} left red"])
  while party.game is not none { steps.append(party.play_round([])) }
  steps
}

// Plays a game in which Ann only waits, and returns all that she's told.
fn Party.play_idly(edit self, seed: Int) -> Text {
  var rng = random.new(seed)
  _ = @take_messages()
  @start(edit rng)
  loop {
    @play_computer_turns()
    if @game is none { return @heard()[ann] }
    @play(ClientId(ann), :wait)
  }
}

test "computer ferrets can't tell a pretended stash from a real one until they search it" {
  var fooled_count = 0
  for luck in 0..40 {
    (real, pretended) = (steps_after_tuck("stash", luck), steps_after_tuck("pretend", luck))
    search = real.find_where(
      step => step.spot == at("d5") and step.action is some(:sniff | :raid(helpers.ann, _))
    )
    expect if search is some(last) {
      real[..=last] == pretended[..=last]
    } else {
      real == pretended
    }

    raid_count =
      pretended.count(step => step.seat == 1 and step.action is some(:raid(helpers.ann, _)))
    expect raid_count <= 1
    fooled_count += raid_count
  }

  expect fooled_count >= 10
}

test "computer ferrets play the same through round 10, whenever the humans are due" {
  luck = each(0..10)
  var rng = random.new(luck)
  kinds = List.filled_by(2 + luck % 3, _ => Kind.all[rng.below(2)])
  start = World.scatter(kinds.size + 1, edit rng)
  var short = solo_party(kinds, Game(start, 10), luck)
  var long = solo_party(kinds, Game(start, 13), luck)
  for _ in 0..10 {
    lines = List.filled_by(6, _ => random_move(edit rng))
    expect short.play_round(lines) == long.play_round(lines)
  }

  expect short.game is none and long.game is not none
}

test "computer ferrets remember nothing of the last game, and have a random place in the order" {
  var fresh = waiting_party(3), places = Set<Seat>()
  for seat in [cy, bob] { fresh.leave(ClientId(seat)) }
  for kind in Kind.all { fresh.invite(ClientId(ann), kind) }
  var veterans = copy fresh
  for seed in 0..10 {
    var novices = Party { ..fresh, players: veterans.players }
    expect veterans.play_idly(seed) == novices.play_idly(seed)
    places.add(
      veterans.players.find_where(player => player.name == "bandit") else panic("he stays")
    )
  }

  expect places.size == 3
}

test "a party's computer ferrets have new luck in each game" {
  dealt = game_with(["h5", "d5", "m9"], [(left(:red), "d5"), (right(:red), "d5")], last_round: 1)
  var party = solo_party([:sly, :gentle], dealt, luck: 0), rng = random.new(1), pretense_count = 0
  for _ in 0..100 {
    actions = party.play_round([]).filter(step => step.seat == 1).map(step => step.action)
    expect actions is [some(:pick_up(_)), some(:pick_up(_)), some(:pretend(_) | :stash(_))]
    if actions[2] is some(:pretend(_)) { pretense_count += 1 }
    party.wake_computers(edit rng)
    party.begin(dealt)
  }

  expect 0 < pretense_count < 100
}
