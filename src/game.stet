// One game: whose turn it is, what an action changes, and who gets to know.
import random
import ./mind { Mind }
import ./senses { Observation }
import ./socks { Seat }
import ./world { Action, Ferret, FerretCount, Refusal, World }

pub const actions_per_turn = 3

// The humans come home at the end of a round in this range. The players aren't told which.
pub const min_rounds = 10
pub const max_rounds = 13

pub data Turn { round: Int, seat: Seat, actions_left: Int = actions_per_turn }

pub type Game {
  pub readonly turn: Turn = Turn { round: 1, seat: 0 },
  world: World,
  minds: List<Mind>,
  last_round: Int,
}

// All that one player may be shown while the game goes on.
pub data View { seat: Seat, ferret: Ferret, others_in_view: List<(Seat, Ferret)>, mind: Mind }

pub fn Game.new(take start: World, last_round: Int) -> Game {
  minds = start.ferrets.map(ferret => {
    var mind = Mind()
    mind.note_search(senses.search(start, :floor_seen_from(ferret.at)), 1)
    mind
  })

  Game { world: start, minds, last_round }
}

pub fn Game.deal(ferret_count: FerretCount, edit rng: random.Rng) -> Game {
  Game(World.scatter(ferret_count, edit rng), rng.between(min_rounds, max_rounds))
}

pub fn Game.is_over(self) -> Bool { @turn.round > @last_round }

// Where everything really is, which is secret until the humans come home.
pub fn Game.final_world(self) -> World? {
  if @is_over() { @world } else { none }
}

pub fn Game.view(self, seat: Seat) -> View {
  View {
    seat,
    ferret: @world.ferrets[seat],
    others_in_view: senses.ferrets_in_view(@world, seat)
      .map(other => (other, @world.ferrets[other])),
    mind: @minds[seat],
  }
}

// Takes one action, and returns what each ferret observed of it.
pub fn Game.act(edit self, actor: Seat, action: Action) -> List<Observation?> fails Refusal {
  @check_turn(actor)
  deed = @world.plan(actor, action)
  if deed is :raided(stash, _) and not @minds[actor].knows(stash) { fail Refusal.unknown_stash }

  @world.apply(actor, deed)
  observations = List.filled_by(@minds.size, seat => senses.observe(@world, seat, actor, deed))
  for seat, observed in observations {
    if observed is some(observation) { @minds[seat].notice(observation, @turn.round) }
  }

  // Anything else that a lurker did would give it away, so lurking ends its turn.
  if action is :lurk or @turn.actions_left == 1 {
    @turn = @turn.next(@minds.size)
  } else {
    @turn.actions_left -= 1
  }

  observations
}

// Gives up the rest of a turn.
pub fn Game.pass(edit self, seat: Seat) fails Refusal {
  @check_turn(seat)
  @turn = @turn.next(@minds.size)
}

fn Game.check_turn(self, seat: Seat) {
  if @is_over() or seat != @turn.seat { fail Refusal.not_your_turn }
}

fn Turn.next(self, seat_count: Int) -> Turn {
  if @seat + 1 < seat_count {
    Turn { round: @round, seat: @seat + 1 }
  } else {
    Turn { round: @round + 1, seat: 0 }
  }
}
