// One game: whose turn it is, what an action changes, and who gets to know.
part game_secrecy

import random
import ./mind { Mind, Sighting }
import ./refusals
import ./senses { Observation }
import ./house { Cell }
import ./socks { Place, Seat, Sock, Stash, Wish }
import ./world { Action, Deed, Ferret, FerretCount, Refusal, World }

pub const actions_per_turn = 3

// The humans come home at the end of a round in this range. The players aren't told which.
pub const min_rounds = 10
pub const max_rounds = 13

pub data Turn { round: Int, seat: Seat, actions_left: Int = actions_per_turn }

pub spec fn Turn.is_after(self, other: Turn) -> Bool {
  @round > other.round or (@round == other.round and @seat > other.seat)
}

pub type Game {
  pub readonly turn: Turn = Turn { round: 1, seat: 0 },
  world: World,
  minds: List<Mind>,
  last_round: Int,
}
  claim @minds.size == @world.ferrets.size
  claim 1 <= @turn.actions_left <= 3
  // Memory never goes stale about a ferret's own mouth, or the floor in its view.
  claim every seat, memory in @minds { knows_the_obvious(memory, seat, @world) }
  // Whatever a ferret can see now, it last saw in this round.
  claim every seat, memory in @minds { is_up_to_date(memory, seat, @world, @turn.round) }
  // Nothing that a player does can put off the humans' return.
  claim every method { @last_round == old @last_round }
  // Nobody forgets a sock, a stash, or who they saw using, watching or sniffing one.
  claim every method {
    @minds.size == (old @minds).size
      and every seat, earlier in old @minds { mind.forgets_nothing(earlier, @minds[seat]) }
  }
  // No sock is ever lost or added. Each has one entry, so it's in exactly one place.
  claim every method {
    every sock: Sock { @world.places.has(sock) == (old @world).places.has(sock) }
  }

// Whether a ferret standing `at` could touch a sock in that place.
spec fn is_within_reach(place: Place, seat: Seat, at: Cell) -> Bool {
  match place {
    :floor(cell) => cell == at
    :carried(carrier) => carrier == seat
    :stashed(stash) => at.hideout() == stash.hideout
  }
}

spec fn knows_the_obvious(memory: Mind, seat: Seat, actual: World) -> Bool {
  here = actual.ferrets.get(seat)?.at else return false
  every sock: Sock, place: Place {
    if place == :carried(seat) or (place is :floor(cell) and house.is_in_sight(here, cell)) {
      memory.believes(sock, place) == (actual.places.get(sock) == place)
    }
  }
}

spec fn is_up_to_date(memory: Mind, seat: Seat, actual: World, round: Int) -> Bool {
  here = actual.ferrets.get(seat)?.at else return false
  every sock: Sock {
    if actual.places.get(sock) is some(place)
        and (place == :carried(seat) or (place is :floor(cell) and house.is_in_sight(here, cell))) {
      memory.sightings.get(sock) == Sighting { place, round }
    }
  }
}

// Whether `now` is the start of the turn that comes after `was`.
spec fn is_next_turn(was: Turn, now: Turn, seat_count: Int) -> Bool {
  now.actions_left == 3
    and if was.seat >= seat_count - 1 {
      now.round == was.round + 1 and now.seat == 0
    } else {
      now.round == was.round and now.seat == was.seat + 1
    }
}

// All that one player may be shown while the game goes on.
pub data View { seat: Seat, ferret: Ferret, others_in_view: List<(Seat, Ferret)>, mind: Mind }

pub fn Game.new(take start: World, last_round: Int) -> Game {
  require start.places.all((_, place) => place is not :carried(_))

  // A ferret begins by knowing of the socks on the floor in its view, and of nothing else.
  claim every seat, first in result.minds {
    every sock: Sock {
      first.sightings.get(sock) == first_sighting(result.world, seat, sock)
    }
  }

  claim every first in result.minds {
    every stash: Stash { not first.knows(stash) }
  }

  minds = start.ferrets.map(ferret => first_mind(start, ferret.at))
  Game { world: start, minds, last_round }
}

fn first_mind(start: World, here: Cell) -> Mind {
  var mind = Mind()
  mind.note_search(senses.search(start, :floor_seen_from(here)), 1)
  mind
}

spec fn first_sighting(start: World, seat: Seat, sock: Sock) -> Sighting? {
  some(:floor(cell)) = start.places.get(sock) else return none
  if not house.is_in_sight(try start.ferrets.get(seat)?.at, cell) { return none }
  Sighting { place: :floor(cell), round: 1 }
}

pub fn Game.deal(ferret_count: FerretCount, edit rng: random.Rng) -> Game {
  Game(World.scatter(ferret_count, edit rng), rng.between(min_rounds, max_rounds))
}

pub fn Game.is_over(self) -> Bool { @turn.round > @last_round }

// Whether a seat's turn in that round is under way or still to come.
pub spec fn Game.has_turn_left(self, round: Int, seat: Seat) -> Bool {
  0 <= seat < @minds.size
    and round <= @last_round
    and (round > @turn.round or (round == @turn.round and seat >= @turn.seat))
}

// Where everything really is, which is secret until the humans come home.
pub fn Game.final_world(self) -> World? {
  claim identical(result, if @turn.round > @last_round { some(@world) } else { none })

  if @is_over() { @world } else { none }
}

pub fn Game.view(self, seat: Seat) -> View {
  // A view has a ferret's own memory, and just those others that it can see.
  claim result.seat == seat and result.ferret == @world.ferrets[seat]
  claim identical(result.mind, @minds[seat])
  claim every other: Seat, ferret: Ferret {
    result.others_in_view.has((other, ferret))
      == (other != seat
        and @world.ferrets.get(other) == ferret
        and not senses.is_hidden(ferret, result.ferret.at))
  }

  View {
    seat,
    ferret: @world.ferrets[seat],
    others_in_view: senses.ferrets_in_view(@world, seat)
      .map(other => (other, @world.ferrets[other])),
    mind: @minds[seat],
  }
}

// Takes one action, and returns what each ferret observed of it.
pub fn Game.act(edit self, actor: Seat, action: Action) -> List<Observation?> fails Refusal {
  claim if fails { identical(self, old self) }

  // Whether an action is refused, and why, follows from whose turn it is and what the ferret knows.
  spec due = (old self).refusal_due(actor, action)
  claim if fails refusal { due == refusal } else { due is none }

  // A ferret acts only on its own turn, and can't move another.
  claim if succeeds { actor == old @turn.seat and old @turn.round <= @last_round }
  claim every seat, ferret in @world.ferrets {
    seat == actor or ferret == (old @world).ferrets[seat]
  }

  // Each action is one of a turn's three, and lurking uses up the rest.
  claim if succeeds {
    if action is :lurk or old @turn.actions_left == 1 {
      is_next_turn(old @turn, @turn, @minds.size)
    } else {
      @turn == Turn { ..old @turn, actions_left: old @turn.actions_left - 1 }
    }
  }

  // A sock moves only between places that the actor can reach, and only into or out of its mouth.
  claim every sock: Sock {
    if (old @world).places.get(sock) is some(was)
        and @world.places.get(sock) is some(now)
        and was != now {
      is_within_reach(was, actor, (old @world).ferrets[actor].at)
        and is_within_reach(now, actor, (old @world).ferrets[actor].at)
        and (was == :carried(actor) or now == :carried(actor))
    }
  }

  // No sock leaves a stash that the actor didn't know of, and it can't even try to raid one.
  claim every sock: Sock {
    if succeeds
        and (old @world).places.get(sock) is some(:stashed(stash))
        and not (old @minds)[actor].knows(stash) {
      @world.places.get(sock) == (old @world).places.get(sock)
    }
  }

  claim if succeeds and action is :raid(owner, _) {
    @world.ferrets[actor].at.hideout() is some(hideout)
      and (old @minds)[actor].knows(Stash { owner, hideout })
  }

  // The deed takes effect.
  claim if succeeds {
    result[actor] is some(own) and world.is_done(actor, own.deed, old @world, @world)
  }

  // Each ferret observes what it could of the one deed, and its memory changes only by that.
  claim if succeeds {
    result.size == @minds.size
      and result[actor] is some(own)
      and own.deed == (old @world).plan(actor, action)
      and every seat, observed in result {
        identical(observed, senses.observe(@world, seat, actor, own.deed))
      }
  }

  // Mind.after and Mind.in_new_round say what a memory becomes. Even its order depends on no more.
  claim if succeeds {
    every seat, observed in result {
      noticed = (old @minds)[seat].after(observed, old @turn.round)
      if @turn.round == old @turn.round {
        identical(@minds[seat], noticed)
      } else {
        identical(@minds[seat], noticed.in_new_round(@turn.round, seat, @world.ferrets[seat].at))
      }
    }
  }

  // A ferret is noted as a sniffer just when another sees it sniff where that one knows of a stash,
  // which isn't the sniffer's own. What the stash holds makes no difference.
  claim if succeeds {
    every seat, earlier in old @minds {
      every stash: Stash, sniffer: Seat {
        mind.is_sniffer(sniffer, stash, @minds[seat])
          == (mind.is_sniffer(sniffer, stash, earlier)
            or (action is :sniff
              and sniffer == actor
              and sniffer != seat
              and sniffer != stash.owner
              and earlier.knows(stash)
              and @world.ferrets[actor].at.hideout() == stash.hideout
              and house.is_in_sight(@world.ferrets[seat].at, @world.ferrets[actor].at)))
      }
    }
  }

  // An action that a ferret didn't observe leaves no trace for it, unless that ends the turn.
  claim if succeeds and @turn.seat == actor and @turn.round == old @turn.round {
    every seat, observed in result {
      if observed is none { differ_only_in_secret(old self, self, seat) }
    }
  }

  deed = @plan(actor, action)
  @world.apply(actor, deed)
  observations = List.filled_by(@minds.size, seat => senses.observe(@world, seat, actor, deed))
  @minds = List.filled_by(@minds.size, seat => @minds[seat].after(observations[seat], @turn.round))

  // Anything else that a lurker did would give it away, so lurking ends its turn.
  if action is :lurk or @turn.actions_left == 1 { @end_turn() } else { @turn.actions_left -= 1 }

  observations
}

// Works out what an action would come to, or refuses it.
fn Game.plan(self, actor: Seat, action: Action) -> Deed fails Refusal {
  spec due = @refusal_due(actor, action)
  claim if fails refusal { due == refusal } else { due is none }

  @check_turn(actor)
  deed = @world.plan(actor, action)
  if deed is :raided(stash, _) and not @minds[actor].knows(stash) { fail Refusal.unknown_stash }
  deed
}

// Why the action is refused, or none if it has to be allowed.
pub spec fn Game.refusal_due(self, actor: Seat, action: Action) -> Refusal? {
  if actor != @turn.seat or @turn.round > @last_round { return :not_your_turn }
  refusals.refusal(actor, try @world.ferrets.get(actor), try @minds.get(actor), action)
}

// Whether only time has passed. No ferret or sock differs, the humans are due at the same time, and
// a memory differs only in the round of what's still in plain view.
pub spec fn differ_only_in_turn(a: Game, b: Game) -> Bool {
  identical(a.world, b.world)
    and a.last_round == b.last_round
    and a.minds.size == b.minds.size
    and every seat, earlier in a.minds {
      mind.differ_only_in_round(earlier, b.minds[seat], seat, a.world.ferrets[seat].at)
    }
}

// Whether a ferret stands or lurks in the same place in both games, with the same socks in its
// mouth.
pub spec fn is_ferret_the_same(a: Game, b: Game, seat: Seat) -> Bool {
  a.world.ferrets.get(seat) == b.world.ferrets.get(seat) and every sock: Sock {
    (a.world.places.get(sock) == :carried(seat)) == (b.world.places.get(sock) == :carried(seat))
  }
}

// Gives up the rest of a turn.
pub fn Game.pass(edit self, seat: Seat) fails Refusal {
  claim succeeds == (seat == old @turn.seat and old @turn.round <= @last_round)
  claim if succeeds { differ_only_in_turn(old self, self) } else { identical(self, old self) }
  claim if succeeds { is_next_turn(old @turn, @turn, @minds.size) }

  @check_turn(seat)
  @end_turn()
}

fn Game.end_turn(edit self) {
  claim is_next_turn(old @turn, @turn, @minds.size)
  claim differ_only_in_turn(old self, self)
  claim every seat, earlier in old @minds {
    if @turn.round == old @turn.round {
      identical(@minds[seat], earlier)
    } else {
      identical(@minds[seat], earlier.in_new_round(@turn.round, seat, @world.ferrets[seat].at))
    }
  }

  @turn = @turn.next(@minds.size)
  if @turn.seat > 0 { return }
  @minds = List.filled_by(
    @minds.size,
    seat => @minds[seat].in_new_round(@turn.round, seat, @world.ferrets[seat].at),
  )
}

fn Game.check_turn(self, seat: Seat) {
  if @is_over() or seat != @turn.seat { fail Refusal.not_your_turn }
}

fn Turn.next(self, seat_count: Int) -> Turn {
  if @seat + 1 < seat_count {
    Turn { round: @round, seat: @seat + 1 }
  } else {
    Turn { round: @round + 1, seat: 0 }
  }
}
