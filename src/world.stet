// Where every ferret and sock really is, and what a ferret can do about it.
import random
import ./house { Cell, Hideout }
import ./socks { Color, Place, Seat, Side, Sock, Stash, Wish }

pub const min_ferrets = 3
pub const max_ferrets = 5
const pairs_per_ferret = 2
pub const max_carried = 2
pub const steps_per_run = 5

pub type FerretCount = Int where min_ferrets <= it <= max_ferrets

pub fn colors_in_play(ferret_count: Int) -> List<Color> {
  copy Color.all[..ferret_count * pairs_per_ferret]
}

pub data Ferret { at: Cell, is_lurking: Bool = false }

// What a ferret tries to do.
pub type Action =
  | run(goal: Cell)
  | pick_up(Wish)
  | stash(Wish)
  | pretend(Wish)
  | raid(owner: Seat, wish: Wish)  // A ferret fetches from its own stash by raiding it.
  | sniff
  | lurk

// What comes of an action.
pub type Deed =
  | ran(path: List<Cell>)  // The path begins where the ferret stood.
  | picked_up(Sock)
  | stashed(sock: Sock, stash: Stash)
  | pretended(sock: Sock, stash: Stash)
  | raided(stash: Stash, loot: Sock?)
  | sniffed(Hideout)
  | lurked(Cell)

pub fn Deed.stash_used(self) -> Stash? {
  match self {
    :stashed(_, stash) | :pretended(_, stash) | :raided(stash, _) => stash
    :ran(_) | :picked_up(_) | :sniffed(_) | :lurked(_) => none
  }
}

// Why an action can't be tried. A refusal costs nothing, so each depends only on what the ferret
// already knows.
pub type Refusal =
  | not_your_turn
  | unknown_stash
  | no_way_there
  | already_there
  | not_on_floor
  | not_carried
  | mouth_full
  | no_hideout
  | already_lurking

// A sock's one entry in `places` is the only record of where it is.
pub type World { pub readonly ferrets: List<Ferret>, pub readonly places: Map<Sock, Place> }

pub fn World.new(ferrets: [Ferret], places: Map<Sock, Place>) -> World {
  World { ferrets: copy ferrets, places }
}

// Puts each ferret and sock on a square of its own, away from the hiding places.
pub fn World.scatter(ferret_count: FerretCount, edit rng: random.Rng) -> World {
  var spots = house.floor.filter(cell => cell.hideout() is none), places = Map<Sock, Place>()
  rng.shuffle(edit spots)
  for color in colors_in_play(ferret_count) {
    for side in Side.all {
      places[Sock { color, side }] = :floor(spots[ferret_count + places.size])
    }
  }

  World(spots[..ferret_count].map(at => Ferret { at }), places)
}

pub fn World.socks_at(self, place: Place) -> List<Sock> {
  @places.keys().filter(sock => @places.get(sock) == place)
}

fn World.find(self, place: Place, wish: Wish) -> Sock? {
  claim match result {
    some(sock) => offers(self, place, wish, sock)
    none => every sock: Sock { not offers(self, place, wish, sock) }
  }

  @socks_at(place).first_where(sock => wish.matches(sock))
}

// Whether the deed is what the ferret asked for, done where it stands and to a sock that's there.
spec fn is_answer_to(action: Action, seat: Seat, deed: Deed, world: World) -> Bool {
  here = world.ferrets.get(seat)?.at else return false
  match (action, deed) {
    (:run(goal), :ran(path)) => path.first() == here
      and 1 <= path.size - 1 <= 5
      and house.route(here, goal) is some(steps)
      and path[1..] == steps[..min(steps.size, 5)]
    (:pick_up(wish), :picked_up(sock)) => offers(world, :floor(here), wish, sock)
    (:stash(wish), :stashed(sock, stash)) | (:pretend(wish), :pretended(sock, stash)) => offers(
      world,
      :carried(seat),
      wish,
      sock,
    )
      and stash.owner == seat
      and here.hideout() == stash.hideout
    (:raid(owner, wish), :raided(stash, loot)) => stash.owner == owner
      and here.hideout() == stash.hideout
      and match loot {
        some(sock) => offers(world, :stashed(stash), wish, sock)
        none => every sock: Sock { not offers(world, :stashed(stash), wish, sock) }
      }
    (:sniff, :sniffed(hideout)) => here.hideout() == hideout
    (:lurk, :lurked(cell)) => cell == here
    else => false
  }
}

spec fn offers(world: World, place: Place, wish: Wish, sock: Sock) -> Bool {
  world.places.get(sock) == place and wish.matches(sock)
}

// Works out what an action would come to, without doing it.
pub fn World.plan(self, seat: Seat, action: Action) -> Deed fails Refusal {
  claim if succeeds { is_answer_to(action, seat, result, self) }

  ferret = @ferrets[seat]
  match action {
    :run(goal) => {
      steps = house.route(ferret.at, goal) else fail Refusal.no_way_there
      if steps.is_empty() { fail Refusal.already_there }
      :ran([ferret.at] + steps.first_items(steps_per_run))
    }
    :pick_up(wish) => {
      @check_room_in_mouth(seat)
      :picked_up(@find(:floor(ferret.at), wish) else fail Refusal.not_on_floor)
    }
    :stash(wish) => :stashed(@carried_sock(seat, wish), ferret.stash_here(seat))
    :pretend(wish) => :pretended(@carried_sock(seat, wish), ferret.stash_here(seat))
    :raid(owner, wish) => {
      stash = ferret.stash_here(owner)
      @check_room_in_mouth(seat)
      :raided(stash, @find(:stashed(stash), wish))
    }
    :sniff => :sniffed(ferret.hideout())
    :lurk => if ferret.is_lurking { fail Refusal.already_lurking } else { :lurked(ferret.at) }
  }
}

fn World.check_room_in_mouth(self, seat: Seat) {
  claim fails == any a: Sock, b: Sock {
    a != b and @places.get(a) == :carried(seat) and @places.get(b) == :carried(seat)
  }

  if @places.values().count(place => place == :carried(seat)) >= max_carried {
    fail Refusal.mouth_full
  }
}

fn World.carried_sock(self, seat: Seat, wish: Wish) -> Sock {
  @find(:carried(seat), wish) else fail Refusal.not_carried
}

fn Ferret.hideout(self) -> Hideout { @at.hideout() else fail Refusal.no_hideout }

fn Ferret.stash_here(self, owner: Seat) -> Stash { Stash { owner, hideout: @hideout() } }

// Whether the deed has had its effect on the ferret that did it, and on no sock but its own.
pub spec fn is_done(seat: Seat, deed: Deed, before: World, after: World) -> Bool {
  before.ferrets.get(seat) is some(was)
    and after.ferrets.get(seat) is some(now)
    and now.is_lurking == (deed is :lurked(_))
    and (if deed is :ran(path) { path.last() == now.at } else { now.at == was.at })
    and every sock: Sock {
      match deed {
        :picked_up(moved) | :raided(_, some(moved)) if moved == sock =>
          after.places.get(sock) == :carried(seat)
        :stashed(moved, stash) if moved == sock => after.places.get(sock) == :stashed(stash)
        else => after.places.get(sock) == before.places.get(sock)
      }
    }
}

// Carries out a deed that `plan` returned.
pub fn World.apply(edit self, seat: Seat, deed: Deed) {
  claim is_done(seat, deed, old self, self)

  @ferrets[seat].is_lurking = deed is :lurked(_)
  match deed {
    :ran(path) => @ferrets[seat].at = path.last() else panic("a path isn't empty")
    :picked_up(sock) | :raided(_, some(sock)) => @places[sock] = :carried(seat)
    :stashed(sock, stash) => @places[sock] = :stashed(stash)
    :pretended(_, _) | :raided(_, none) | :sniffed(_) | :lurked(_) => {}
  }
}
