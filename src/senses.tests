import ./helpers { ann, anns_sofa, at, bob, cy, left, right }

const stashing = Deed.stashed(left(:red), anns_sofa)

fn standing(name: Str) -> Ferret { Ferret { at: at(name) } }

fn lurking(name: Str) -> Ferret { Ferret { at: at(name), is_lurking: true } }

fn with_ferrets(ferrets: [Ferret]) -> World { World(ferrets, Map()) }

test "furniture hides a stash from a ferret on its other side" {
  world = with_ferrets([standing("d5"), standing("j5"), standing("d3")])
  expect observe(world, ann, ann, stashing)?.watchers == [bob]
  expect observe(world, bob, ann, stashing) == Observation { actor: ann, deed: stashing }
  expect observe(world, cy, ann, stashing) is none
}

test "a lurker watches unseen, except by a ferret that's near it" {
  world = with_ferrets([standing("d5"), lurking("j5"), standing("l5")])
  expect observe(world, ann, ann, stashing)?.watchers == [cy]
  expect observe(world, bob, ann, stashing)?.watchers == [cy]
  expect observe(world, cy, ann, stashing)?.watchers == [bob]
}

test "a lurker shows from two squares away, but not from three" {
  expect ferrets_in_view(with_ferrets([standing("d5"), lurking("f5"), lurking("g5")]), ann) == [bob]
}

test "a ferret that's in view isn't a watcher unless it can see the stash" {
  world = with_ferrets([standing("d5"), standing("g5"), standing("g3")])
  expect ferrets_in_view(world, bob) == [ann, cy]
  expect observe(world, bob, ann, stashing) == Observation { actor: ann, deed: stashing }
}

test "only the pretender can tell a pretended stash from a real one" {
  world = with_ferrets([standing("d5"), standing("j5"), standing("d5")])
  pretending = Deed.pretended(left(:red), anns_sofa)
  onlooker = each(bob, cy)
  expect observe(world, onlooker, ann, pretending) == observe(world, onlooker, ann, stashing)
  expect observe(world, ann, ann, pretending)?.deed == pretending
}

test "an onlooker sees only the part of a run that's in view" {
  world = with_ferrets([standing("d3"), standing("d5")])
  run = Deed.ran(["f5", "f4", "f3", "e3", "d3"].map(name => at(name)))
  expect observe(world, bob, ann, run)
    == Observation { actor: ann, deed: :ran([at("f5")]), is_actor_in_view: false }
}

test "a sniff turns up every stash in one hiding place, for the sniffer alone" {
  places = Map.of_pairs([
    (left(:red), Place.stashed(anns_sofa)),
    (right(:red), Place.stashed(Stash { owner: cy, hideout: :sofa })),
    (left(:blue), Place.stashed(Stash { owner: ann, hideout: :bed })),
    (right(:blue), Place.carried(ann)),
  ])
  world = World([standing("d5"), standing("d5")], places)
  expect observe(world, bob, bob, :sniffed(:sofa))?.search?.found.keys()
    == [left(:red), right(:red)]
  expect observe(world, ann, bob, :sniffed(:sofa))?.search is none
}
