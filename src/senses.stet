// What a ferret can tell about the world. All that a player learns of it passes through here.
import ./house { Cell, Hideout }
import ./socks { Place, Seat, Sock, Stash }
import ./world { Deed, Ferret, World }

// A lurking ferret can be seen from no more than this many squares away.
pub const lurker_range = 2

// One deed, as it appeared to one ferret.
pub data Observation {
  actor: Seat,
  deed: Deed,
  is_actor_in_view: Bool = true,  // False if it ended up out of sight.
  watchers: List<Seat> = [],      // Who else could be seen watching, if a stash was used.
  search: Search? = none,         // What it turned up. Only the actor learns this.
}

// Every sock that's in an area.
pub data Search { area: Area, found: Map<Sock, Place> }

pub type Area = floor_seen_from(Cell) | hideout(Hideout) | stash(Stash)

pub fn Area.covers(self, place: Place) -> Bool {
  match self {
    :floor_seen_from(spot) => place is :floor(cell) and house.is_in_sight(spot, cell)
    :hideout(hideout) => place is :stashed(stash) and stash.hideout == hideout
    :stash(stash) => place == :stashed(stash)
  }
}

pub fn search(world: World, area: Area) -> Search {
  claim result.area == area
  claim every sock: Sock {
    result.found.get(sock)
      == if world.places.get(sock) is some(place) and area.covers(place) {
        world.places.get(sock)
      } else {
        none
      }
  }

  var found = copy world.places
  found.retain((_, place) => area.covers(place))
  Search { area, found }
}

fn can_see(viewer: Ferret, other: Ferret) -> Bool {
  house.is_in_sight(viewer.at, other.at)
    and (not other.is_lurking or house.squares_between(viewer.at, other.at) <= lurker_range)
}

// Whether furniture or the shadows keep `other` from being seen at `spot`.
pub spec fn is_hidden(other: Ferret, spot: Cell) -> Bool {
  not house.is_in_sight(spot, other.at)
    or (other.is_lurking and ((other.at.x - spot.x).abs() > 2 or (other.at.y - spot.y).abs() > 2))
}

pub spec fn is_in_view(world: World, viewer: Seat, seat: Seat) -> Bool {
  seat != viewer
    and world.ferrets.get(viewer) is some(own)
    and world.ferrets.get(seat) is some(other)
    and not is_hidden(other, own.at)
}

// The other ferrets that one can see.
pub fn ferrets_in_view(world: World, viewer: Seat) -> List<Seat> {
  claim every seat in result {
    0 <= seat < world.ferrets.size and not is_hidden(world.ferrets[seat], world.ferrets[viewer].at)
  }

  claim every seat, other in world.ferrets {
    result.has(seat) == (seat != viewer and not is_hidden(other, world.ferrets[viewer].at))
  }

  // They're in the order of play, which gives nothing away.
  claim result == range_list(0, world.ferrets.size).filter(seat => is_in_view(world, viewer, seat))

  List
    .filled_by(world.ferrets.size, seat => seat)
    .filter(seat => seat != viewer and can_see(world.ferrets[viewer], world.ferrets[seat]))
}

// Whether a deed that ends at `spot` shows its doer the socks in a place. This doesn't use
// `Area.covers`, so that a mistake there can't change the rule too.
spec fn lays_bare(deed: Deed, spot: Cell, place: Place) -> Bool {
  match place {
    :floor(cell) => deed is :ran(_) and house.is_in_sight(spot, cell)
    :stashed(stash) =>
      deed == :sniffed(stash.hideout) or (deed is :raided(raided, _) and raided == stash)
    :carried(_) => false
  }
}

// What `viewer` makes of a deed that has just been done, or none if it saw nothing.
pub fn observe(world: World, viewer: Seat, actor: Seat, deed: Deed) -> Observation? {
  spec spot = world.ferrets[viewer].at

  // An onlooker sees a deed just when nothing is in the way, and only that much of a run.
  claim if viewer != actor and deed is not :ran(_) {
    (result is not none) == house.is_in_sight(spot, world.ferrets[actor].at)
  }

  claim if viewer != actor and deed is :ran(path) and result is some(observation) {
    observation.deed is :ran(seen)
      and seen.size > 0
      and every cell in seen { path.has(cell) and house.is_in_sight(spot, cell) }
  }

  // Nobody is told of a watcher that they can't see.
  claim if result is some(observation) {
    every seat in observation.watchers { not is_hidden(world.ferrets[seat], spot) }
  }

  // Only the actor learns what a search turned up, and only about the area that it searched.
  claim if result?.search is some(made) {
    viewer == actor and identical(made, search(world, made.area)) and match made.area {
      :floor_seen_from(cell) => cell == spot
      :hideout(hideout) => deed == :sniffed(hideout)
      :stash(stash) => deed is :raided(raided, _) and raided == stash
    }
  }

  // What is in plain sight is seen, and seen as it was, except for a pretense.
  claim if result is some(observation) {
    observation.actor == actor
      and observation.is_actor_in_view
        == (viewer == actor or not is_hidden(world.ferrets[actor], spot))
      and match deed {
        _ if viewer == actor => observation.deed == deed
        :ran(path) => observation.deed is :ran(seen)
          and seen == path.filter(cell => house.is_in_sight(spot, cell))
        :pretended(sock, stash) => observation.deed == :stashed(sock, stash)
        else => observation.deed == deed
      }
  }

  claim if result is none and deed is :ran(path) {
    every cell in path { not house.is_in_sight(spot, cell) }
  }

  // The watchers of a stash are the other ferrets in view that can see it being used.
  claim if result is some(observation) {
    every seat: Seat {
      observation.watchers.has(seat)
        == (deed.stash_used() is not none
          and seat != viewer
          and seat != actor
          and world.ferrets.get(seat) is some(other)
          and not is_hidden(other, spot)
          and not is_hidden(world.ferrets[actor], other.at))
    }
  }

  // A run, a sniff or a raid always searches, and finds just the socks that it should.
  claim if viewer == actor {
    result is some(own) and match own.search {
      some(made) => every sock: Sock {
        made.found.has(sock)
          == (world.places.get(sock) is some(place) and lays_bare(deed, spot, place))
      }
      none => deed is not :ran(_) and deed is not :sniffed(_) and deed is not :raided(_, _)
    }
  }

  watchers = if deed.stash_used() is none { [] } else { watchers_in_view(world, viewer, actor) }
  if viewer == actor {
    area = area_searched(deed, world.ferrets[actor].at)
    return Observation { actor, deed, watchers, search: area.map(each => search(world, each)) }
  }

  Observation {
    actor,
    deed: try appearance(deed, world.ferrets[viewer].at, world.ferrets[actor].at),
    is_actor_in_view: can_see(world.ferrets[viewer], world.ferrets[actor]),
    watchers,
  }
}

// How a deed looks from another spot. Any deed shows the ferret that does it, even one that was
// lurking or is starting to.
fn appearance(deed: Deed, spot: Cell, actor_at: Cell) -> Deed? {
  match deed {
    :ran(path) => {
      seen = path.filter(cell => house.is_in_sight(spot, cell))
      if seen.is_empty() { none } else { :ran(seen) }
    }
    _ if not house.is_in_sight(spot, actor_at) => none
    :pretended(sock, stash) => :stashed(sock, stash)
    :picked_up(_) | :stashed(_, _) | :raided(_, _) | :sniffed(_) | :lurked(_) => deed
  }
}

fn watchers_in_view(world: World, viewer: Seat, actor: Seat) -> List<Seat> {
  ferrets_in_view(world, viewer)
    .filter(seat => seat != actor and can_see(world.ferrets[seat], world.ferrets[actor]))
}

// A running ferret has its nose down, and only looks around where it stops.
fn area_searched(deed: Deed, actor_at: Cell) -> Area? {
  match deed {
    :ran(_) => :floor_seen_from(actor_at)
    :sniffed(hideout) => :hideout(hideout)
    :raided(stash, _) => :stash(stash)
    :picked_up(_) | :stashed(_, _) | :pretended(_, _) | :lurked(_) => none
  }
}
