// What one ferret remembers. This module never sees the world, only what the ferret observed.
import ./house { Cell, Hideout }
import ./senses { Area, Observation, Search }
import ./socks { Place, Seat, Sock, Stash, Wish }
import ./world { Deed }

// Where a sock was last seen, and in which round. `is_gone` means that the ferret has looked there
// since, and not found it.
pub data Sighting { place: Place, round: Int, is_gone: Bool = false }

// The ferrets that were seen using or watching a stash, and those that were seen sniffing there.
// Each set is in the order that they were first seen.
pub data Visitors { witnesses: Set<Seat> = Set(), sniffers: Set<Seat> = Set() }

pub type Mind {
  pub readonly sightings: Map<Sock, Sighting> = Map(),
  pub readonly stashes: Map<Stash, Visitors> = Map(),  // Each stash that this ferret knows of.
}

pub fn Mind.new() -> Mind { Mind {} }

pub fn Mind.knows(self, stash: Stash) -> Bool { @stashes.has(stash) }

pub spec fn Mind.believes(self, sock: Sock, place: Place) -> Bool {
  @sightings.get(sock) is some(sighting) and sighting.place == place and not sighting.is_gone
}

// The socks that this ferret believes to be in a place.
pub fn Mind.socks_at(self, place: Place) -> List<Sock> {
  claim every sock: Sock { result.has(sock) == @believes(sock, place) }

  @sightings.keys().filter(sock => {
    @sightings.get(sock) is some(sighting) and sighting.place == place and not sighting.is_gone
  })
}

// The closest square where this ferret believes such a sock to be lying.
pub fn Mind.nearest_on_floor(self, wish: Wish, here: Cell) -> Cell? {
  cells = @sightings.filter_map((sock, sighting) => {
    :floor(cell) = sighting.place else return none
    if wish.matches(sock) and not sighting.is_gone { cell } else { none }
  })

  cells.min_by(cell => house.route(here, cell)?.size else panic("all of the floor is connected"))
}

// Whether the observation accounts for all that differs between two minds.
pub spec fn explains(observation: Observation, before: Mind, after: Mind) -> Bool {
  (every sock: Sock {
    after.sightings.get(sock) == before.sightings.get(sock)
      or is_handled(sock, observation.deed)
      or (observation.search is some(search) and is_searched_for(sock, search, before))
  })
    and (every stash: Stash {
      after.knows(stash) == before.knows(stash)
        or observation.deed.stash_used() == stash
        or (observation.search is some(search) and is_turned_up(stash, search))
    })
}

pub spec fn is_handled(sock: Sock, deed: Deed) -> Bool {
  match deed {
    :picked_up(shown) | :stashed(shown, _) | :pretended(shown, _) | :raided(_, some(shown)) =>
      shown == sock
    else => false
  }
}

// Whether a search found the sock, or looked where the ferret remembered it.
pub spec fn is_searched_for(sock: Sock, search: Search, before: Mind) -> Bool {
  search.found.has(sock)
    or (before.sightings.get(sock) is some(sighting) and search.area.covers(sighting.place))
}

pub spec fn is_turned_up(stash: Stash, search: Search) -> Bool {
  any _, place in search.found { place == :stashed(stash) }
}

// Whether `after` is just what a ferret should remember, once it has made the observation.
pub spec fn records(observation: Observation, round: Int, before: Mind, after: Mind) -> Bool {
  (every sock: Sock {
    after.sightings.get(sock)
      == sighting_after(observation, round, sock, before.sightings.get(sock))
  })
    and (every stash: Stash {
      after.knows(stash)
        == (before.knows(stash)
          or observation.deed.stash_used() == stash
          or (observation.search is some(search) and is_turned_up(stash, search)))
    })
    and (every stash: Stash, seat: Seat {
      is_witness(seat, stash, after)
        == (is_witness(seat, stash, before)
          or (observation.deed.stash_used() == stash
            and (seat == observation.actor or observation.watchers.has(seat))))
    })
    and (every stash: Stash, seat: Seat {
      is_sniffer(seat, stash, after)
        == (is_sniffer(seat, stash, before)
          or (observation.deed == :sniffed(stash.hideout)
            and observation.search is none
            and before.knows(stash)
            and seat == observation.actor
            and seat != stash.owner))
    })
}

pub spec fn forgets_nothing(before: Mind, after: Mind) -> Bool {
  (every sock: Sock {
    if before.sightings.has(sock) { after.sightings.has(sock) }
  })
    and (every stash: Stash {
      if before.knows(stash) { after.knows(stash) }
    })
    and every stash: Stash, seat: Seat {
      (if is_witness(seat, stash, before) { is_witness(seat, stash, after) })
        and (if is_sniffer(seat, stash, before) { is_sniffer(seat, stash, after) })
    }
}

// Whether the mind's ferret has seen `seat` using or watching the stash.
spec fn is_witness(seat: Seat, stash: Stash, mind: Mind) -> Bool {
  mind.stashes.get(stash) is some(visitors) and visitors.witnesses.has(seat)
}

// Whether the mind's ferret has noted `seat` as sniffing at the stash.
pub spec fn is_sniffer(seat: Seat, stash: Stash, mind: Mind) -> Bool {
  mind.stashes.get(stash) is some(visitors) and visitors.sniffers.has(seat)
}

spec fn sighting_after(
  observation: Observation,
  round: Int,
  sock: Sock,
  was: Sighting?,
) -> Sighting? {
  seen: Sighting? = if not is_handled(sock, observation.deed) {
    was
  } else if observation.deed is :stashed(_, stash) {
    Sighting { place: :stashed(stash), round }
  } else {
    Sighting { place: :carried(observation.actor), round }
  }

  if observation.search is some(search) {
    sighting_after_search(search, round, sock, seen)
  } else {
    seen
  }
}

spec fn sighting_after_search(search: Search, round: Int, sock: Sock, was: Sighting?) -> Sighting? {
  if search.found.get(sock) is some(place) { return Sighting { place, round } }
  sighting = try was
  Sighting { ..sighting, is_gone: sighting.is_gone or search.area.covers(sighting.place) }
}

// This mind as it is after a deed, which the ferret may not have observed.
pub fn Mind.after(self, observed: Observation?, round: Int) -> Mind {
  claim forgets_nothing(self, result)
  claim match observed {
    some(observation) => records(observation, round, self, result)
    none => identical(result, self)
  }

  // A remembered map changes only through something that the ferret witnessed or searched. This
  // follows from `records`, but it's SPEC.md's own rule, and has to hold however that changes.
  claim if observed is some(observation) { explains(observation, self, result) }

  var next = copy self
  if observed is some(observation) { next.notice(observation, round) }
  next
}

// This mind as a new round begins, when its ferret still sees what's in its own mouth and on the
// floor in its view.
pub fn Mind.in_new_round(self, round: Int, seat: Seat, here: Cell) -> Mind {
  claim identical(result.stashes, @stashes)
  claim every sock: Sock {
    result.sightings.get(sock)
      == if @sightings.get(sock) is some(sighting) and is_still_seen(sighting, seat, here) {
        some(Sighting { ..sighting, round })
      } else {
        @sightings.get(sock)
      }
  }

  var next = copy self
  for _, edit sighting in next.sightings {
    is_in_view =
      sighting.place == :carried(seat) or Area.floor_seen_from(here).covers(sighting.place)
    if is_in_view and not sighting.is_gone { sighting.round = round }
  }

  next
}

spec fn is_still_seen(sighting: Sighting, seat: Seat, here: Cell) -> Bool {
  not sighting.is_gone and match sighting.place {
    :floor(cell) => house.is_in_sight(here, cell)
    :carried(carrier) => carrier == seat
    :stashed(_) => false
  }
}

// Whether two minds are the same, but for the round of each sock that the ferret can still see.
pub spec fn differ_only_in_round(before: Mind, after: Mind, seat: Seat, here: Cell) -> Bool {
  identical(before.stashes, after.stashes) and every sock: Sock {
    if before.sightings.get(sock) is some(was) and is_still_seen(was, seat, here) {
      after.sightings.get(sock) is some(now) and now.place == was.place and not now.is_gone
    } else {
      after.sightings.get(sock) == before.sightings.get(sock)
    }
  }
}

fn Mind.notice(edit self, observation: Observation, round: Int) {
  claim records(observation, round, old self, self)

  if sock_shown(observation) is some((sock, place)) { @sightings[sock] = Sighting { place, round } }
  if observation.deed.stash_used() is some(stash) {
    edit witnesses = @stashes.get_or_insert(stash, Visitors {}).witnesses
    witnesses.add(observation.actor)
    witnesses.extend(observation.watchers)
  }

  if observation.search is some(search) {
    @note_search(search, round)
  } else if observation.deed is :sniffed(hideout) {
    @note_sniffer(observation.actor, hideout)  // A ferret's own sniff comes with a search.
  }
}

// An onlooker can't tell what a sniff found, so even an empty or pretended stash is marked.
fn Mind.note_sniffer(edit self, sniffer: Seat, hideout: Hideout) {
  claim identical(@sightings, old @sightings)
  claim every stash: Stash { @knows(stash) == (old self).knows(stash) }
  claim every stash: Stash, seat: Seat {
    is_witness(seat, stash, self) == is_witness(seat, stash, old self)
  }

  claim every stash: Stash, seat: Seat {
    is_sniffer(seat, stash, self)
      == (is_sniffer(seat, stash, old self)
        or (seat == sniffer
          and stash.hideout == hideout
          and stash.owner != sniffer
          and @knows(stash)))
  }

  sniffed = @stashes.keys().filter(stash => stash.hideout == hideout and stash.owner != sniffer)
  for at, stash in sniffed {
    invariant every other: Stash, seat: Seat {
      is_sniffer(seat, other, self)
        == (is_sniffer(seat, other, old self) or (seat == sniffer and sniffed[..at].has(other)))
    }

    @stashes[stash].sniffers.add(sniffer)
  }
}

// The sock that a deed put on show, and where it seemed to end up.
fn sock_shown(observation: Observation) -> (Sock, Place)? {
  match observation.deed {
    :stashed(sock, stash) => (sock, Place.stashed(stash))
    :picked_up(sock) | :raided(_, some(sock)) | :pretended(sock, _) => {
      (sock, Place.carried(observation.actor))
    }
    :ran(_) | :raided(_, none) | :sniffed(_) | :lurked(_) => none
  }
}

pub fn Mind.note_search(edit self, search: Search, round: Int) {
  claim every sock: Sock {
    @sightings.get(sock) == sighting_after_search(search, round, sock, (old @sightings).get(sock))
  }

  claim every stash: Stash {
    @knows(stash) == ((old self).knows(stash) or is_turned_up(stash, search))
  }

  claim every stash: Stash, seat: Seat {
    is_witness(seat, stash, self) == is_witness(seat, stash, old self)
      and is_sniffer(seat, stash, self) == is_sniffer(seat, stash, old self)
  }

  for _, edit sighting in @sightings {
    if search.area.covers(sighting.place) { sighting.is_gone = true }
  }

  for sock, place in search.found {
    @sightings[sock] = Sighting { place, round }
    if place is :stashed(stash) and not @knows(stash) { @stashes[stash] = Visitors {} }
  }
}
