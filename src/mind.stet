// What one ferret remembers. This module never sees the world, only what the ferret observed.
import ./house { Cell }
import ./senses { Observation, Search }
import ./socks { Place, Seat, Sock, Stash, Wish }

// Where a sock was last seen, and in which round. `is_gone` means that the ferret has looked there
// since, and not found it.
pub data Sighting { place: Place, round: Int, is_gone: Bool = false }

pub type Mind {
  pub readonly sightings: Map<Sock, Sighting> = Map(),
  // Each stash that this ferret knows of, and the ferrets that it has seen using or watching it.
  pub readonly stashes: Map<Stash, Set<Seat>> = Map(),
}

pub fn Mind.new() -> Mind { Mind {} }

pub fn Mind.knows(self, stash: Stash) -> Bool { @stashes.has(stash) }

// The socks that this ferret believes to be in a place.
pub fn Mind.socks_at(self, place: Place) -> List<Sock> {
  @sightings.keys().filter(sock => {
    @sightings.get(sock) is some(sighting) and sighting.place == place and not sighting.is_gone
  })
}

// The closest square where this ferret believes such a sock to be lying.
pub fn Mind.nearest_on_floor(self, wish: Wish, here: Cell) -> Cell? {
  cells = @sightings.filter_map((sock, sighting) => {
    :floor(cell) = sighting.place else return none
    if wish.matches(sock) and not sighting.is_gone { cell } else { none }
  })

  cells.min_by(cell => house.route(here, cell)?.size else panic("all of the floor is connected"))
}

pub fn Mind.notice(edit self, observation: Observation, round: Int) {
  if sock_shown(observation) is some((sock, place)) { @sightings[sock] = Sighting { place, round } }
  if observation.deed.stash_used() is some(stash) {
    edit witnesses = @stashes.get_or_insert(stash, Set())
    witnesses.add(observation.actor)
    witnesses.extend(observation.watchers)
  }

  if observation.search is some(search) { @note_search(search, round) }
}

// The sock that a deed put on show, and where it seemed to end up.
fn sock_shown(observation: Observation) -> (Sock, Place)? {
  match observation.deed {
    :stashed(sock, stash) => (sock, Place.stashed(stash))
    :picked_up(sock) | :raided(_, some(sock)) | :pretended(sock, _) => {
      (sock, Place.carried(observation.actor))
    }
    :ran(_) | :raided(_, none) | :sniffed(_) | :lurked(_) => none
  }
}

pub fn Mind.note_search(edit self, search: Search, round: Int) {
  for _, edit sighting in @sightings {
    if search.area.covers(sighting.place) { sighting.is_gone = true }
  }

  for sock, place in search.found {
    @sightings[sock] = Sighting { place, round }
    if place is :stashed(stash) and not @knows(stash) { @stashes[stash] = Set() }
  }
}
