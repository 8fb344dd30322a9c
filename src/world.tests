import ./helpers { ann, anns_sofa, at, bob, left, right }

// Ann and Bob are both at the sofa.
fn at_sofa(places: [(Sock, Place)]) -> World {
  World([Ferret { at: at("d5") }, Ferret { at: at("d5") }], Map.of_pairs(places))
}

fn World.perform(edit self, seat: Seat, action: Action) -> Deed {
  deed = @plan(seat, action)
  @apply(seat, deed)
  deed
}

test "a game begins with whole pairs, and everything on a square of its own" (
  count: FerretCount,
  seed: Int,
) {
  var rng = random.new(seed)
  world = World.scatter(count, edit rng)
  expect world.ferrets.size == count
  expect world.places.size == 4 * count
  for sock, _ in world.places {
    expect world.places.has(left(sock.color)) and world.places.has(right(sock.color))
  }

  spots = world.places.values() + world.ferrets.map(ferret => Place.floor(ferret.at))
  expect Set.of(spots).size == 5 * count
  expect spots.all(spot => spot is :floor(cell) and not cell.is_furniture())
}

test "a run stops after five steps" {
  var world = at_sofa([])
  _ = world.perform(ann, :run(at("m5")))
  expect world.ferrets[ann].at == at("i5")
  expect world.perform(ann, :run(at("i5"))) fails :already_there
  expect world.perform(ann, :run(at("d4"))) fails :no_way_there
  expect world.perform(ann, :sniff) fails :no_hideout
}

test "a ferret picks up what's at its feet, and carries two socks at most" {
  here = Place.floor(at("d5"))
  var world = at_sofa([
    (left(:red), here),
    (right(:red), here),
    (left(:blue), here),
    (right(:blue), :floor(at("e5"))),
  ])
  expect world.perform(ann, :pick_up(Wish { color: :blue, side: :right })) fails :not_on_floor
  expect world.perform(ann, :pick_up(Wish { side: :right })) == :picked_up(right(:red))
  expect world.perform(ann, :pick_up(Wish { color: :blue })) == :picked_up(left(:blue))
  expect world.perform(ann, :pick_up(Wish {})) fails :mouth_full
  expect world.perform(ann, :raid(bob, Wish {})) fails :mouth_full
  expect world.socks_at(:carried(ann)) == [right(:red), left(:blue)]
}

test "a real stash can be raided, and a pretended one is empty" {
  var world = at_sofa([(left(:red), :carried(ann))])
  expect world.perform(bob, each(Action.stash(Wish {}), :pretend(Wish {}))) fails :not_carried
  _ = world.perform(ann, :pretend(Wish {}))
  expect world.perform(bob, :raid(ann, Wish {})) == :raided(anns_sofa, none)
  _ = world.perform(ann, :stash(Wish {}))
  expect world.socks_at(:stashed(anns_sofa)) == [left(:red)]
  expect world.perform(bob, :raid(ann, Wish { color: :blue })) == :raided(anns_sofa, none)
  expect world.perform(bob, :raid(ann, Wish {})) == :raided(anns_sofa, left(:red))
  expect world.socks_at(:carried(bob)) == [left(:red)]
}

test "a ferret lurks until it does something else" {
  var world = at_sofa([])
  _ = world.perform(ann, :lurk)
  expect world.ferrets[ann].is_lurking
  expect world.perform(ann, :lurk) fails :already_lurking
  _ = world.perform(ann, :sniff)
  expect not world.ferrets[ann].is_lurking
}
