import ./helpers { ann, anns_sofa, at, bob, cy, left, right }
import ./world { Deed }

fn told_to(listener: Seat, observation: Observation) -> Text {
  Narrator { listener, names: ["Ann", "Bob", "Cy", "Di"] }.narrate(observation)
}

fn by_ann(deed: Deed) -> Observation { Observation { actor: ann, deed } }

test "a stash is told with those who were seen watching" {
  stashing = by_ann(:stashed(left(:red), anns_sofa))
  expect told_to(ann, stashing)
    == "You tuck the left red sock under the sofa. You see nobody watching."
  expect told_to(bob, stashing) == "Ann tucks the left red sock under the sofa."
  expect told_to(bob, Observation { ..stashing, watchers: [cy, 3] })
    == "Ann tucks the left red sock under the sofa. You see Cy and Di watching."
}

test "a run is told as far as it was seen" {
  run = by_ann(:ran([at("d5"), at("e5"), at("f5")]))
  glimpse = by_ann(:ran([at("f5")]))
  expect told_to(bob, run) == "Ann scampers from d5 to f5."
  expect told_to(bob, Observation { ..run, is_actor_in_view: false })
    == "Ann scampers from d5 to f5, and out of sight."
  expect told_to(bob, glimpse) == "Ann scampers into view at f5."
  expect told_to(bob, Observation { ..glimpse, is_actor_in_view: false })
    == "Ann scampers out of sight from f5."
}

test "a raid is told with what came out, and to the raider with what's left" {
  deed = Deed.raided(anns_sofa, none)
  expect told_to(ann, Observation { actor: bob, deed })
    == "Bob pulls nothing out of your stash under the sofa."

  found = Map.of_pairs([(left(:red), Place.stashed(anns_sofa))])
  search = Search { area: :stash(anns_sofa), found }
  expect told_to(bob, Observation { actor: bob, deed, search })
    == "You pull nothing out of Ann's stash under the sofa. You see nobody watching. "
      + "It still holds left red."
}

test "a sniff is told stash by stash" {
  found = Map.of_pairs([
    (left(:red), Place.stashed(anns_sofa)),
    (right(:red), Place.stashed(Stash { owner: cy, hideout: :sofa })),
    (left(:blue), Place.stashed(anns_sofa)),
  ])
  search = Search { area: :hideout(:sofa), found }
  expect told_to(ann, Observation { ..by_ann(:sniffed(:sofa)), search })
    == "You sniff around under the sofa. "
      + "You find left red and left blue in your stash under the sofa. "
      + "You find right red in Cy's stash under the sofa."
}

expect listed(["a", "b", "c"]) == "a, b and c"
