// What each ferret has to show when the humans come home.
import ./socks { Color, Place, Seat, Sock }
import ./world { World }

// `socks` counts all that a ferret has stashed, matched or not, and only breaks a tie.
pub data Score { pairs: Int, socks: Int }

spec fn is_pair_hidden_by(world: World, color: Color, seat: Seat) -> Bool {
  world.places.get(Sock { color, side: :left }) is some(:stashed(left))
    and world.places.get(Sock { color, side: :right }) is some(:stashed(right))
    and left.owner == seat
    and right.owner == seat
    and left.hideout == right.hideout
}

spec fn is_stash_of(seat: Seat, place: Place) -> Bool {
  match place {
    :stashed(stash) => stash.owner == seat
    :floor(_) | :carried(_) => false
  }
}

pub fn score(world: World, seat: Seat) -> Score {
  claim result.pairs == Color.all.count(color => is_pair_hidden_by(world, color, seat))
  claim result.socks == world.places.values().count(place => is_stash_of(seat, place))

  Score {
    pairs: Color.all.count(color => pair_owner(world, color) == seat),
    socks: world.places.values().count(place => place is :stashed(stash) and stash.owner == seat),
  }
}

// Who scores for a color, if anyone does.
fn pair_owner(world: World, color: Color) -> Seat? {
  place = try world.places.get(Sock { color, side: :left })
  :stashed(stash) = place else return none
  if world.places.get(Sock { color, side: :right }) == place { stash.owner } else { none }
}

// Those with the best score share the win, but nobody wins without a pair.
pub fn is_winner(own: Score, all: [Score]) -> Bool {
  claim result
    == (own.pairs >= 1 and every other in all {
      own.pairs > other.pairs or (own.pairs == other.pairs and own.socks >= other.socks)
    })

  own.pairs > 0 and all.all(other => (other.pairs, other.socks) <= (own.pairs, own.socks))
}
