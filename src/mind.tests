import ./helpers { ann, anns_sofa, at, bob, cy, in_anns_sofa, left, right }

// The mind of a ferret that saw Ann stash a sock in round 2, and saw Cy watching.
fn after_watching_ann() -> Mind {
  var mind = Mind()
  mind.notice(Observation { actor: ann, deed: :stashed(left(:red), anns_sofa), watchers: [cy] }, 2)
  mind
}

test "watching a stash teaches where it is, what's in it and who else knows" {
  mind = after_watching_ann()
  expect mind.sightings.get(left(:red)) == Sighting { place: in_anns_sofa, round: 2 }
  expect mind.stashes.get(anns_sofa)?.witnesses == Set.of([ann, cy])
  expect not mind.knows(Stash { owner: ann, hideout: :bed })
  expect not mind.knows(Stash { owner: cy, hideout: :sofa })
}

test "watching a raid teaches the stash, and who has the sock now" {
  var mind = Mind()
  mind.notice(Observation { actor: bob, deed: :raided(anns_sofa, left(:red)) }, 3)
  expect mind.stashes.get(anns_sofa)?.witnesses == Set.of([bob])
  expect mind.socks_at(:carried(bob)) == [left(:red)]
}

test "those who were seen at a stash are still remembered after it's used again" {
  var mind = after_watching_ann()
  deed = each(Deed.stashed(right(:red), anns_sofa), :raided(anns_sofa, none))
  mind.notice(Observation { actor: ann, deed, watchers: [bob] }, 3)
  expect mind.stashes.get(anns_sofa)?.witnesses == Set.of([ann, bob, cy])
}

test "a pretender knows that it still has the sock" {
  var mind = Mind()
  mind.notice(Observation { actor: ann, deed: :pretended(left(:red), anns_sofa) }, 1)
  expect mind.socks_at(:carried(ann)) == [left(:red)]
}

test "a search keeps the last sighting of a sock that's gone, and marks it" {
  var mind = after_watching_ann()
  mind.note_search(Search { area: :hideout(:bed), found: Map() }, 3)
  mind.note_search(Search { area: :floor_seen_from(at("d5")), found: Map() }, 3)
  expect mind == after_watching_ann()

  found = Map.of_pairs([(right(:blue), in_anns_sofa)])
  mind.note_search(Search { area: :stash(anns_sofa), found }, 4)
  expect mind.sightings.get(left(:red)) == Sighting { place: in_anns_sofa, round: 2, is_gone: true }
  expect mind.socks_at(in_anns_sofa) == [right(:blue)]
  expect mind.stashes.get(anns_sofa)?.witnesses == Set.of([ann, cy])
}

test "a sniff teaches only the stashes that have socks in them" {
  var mind = Mind()
  found = Map.of_pairs([(left(:red), in_anns_sofa)])
  mind.note_search(Search { area: :hideout(:sofa), found }, 1)
  expect mind.stashes.keys() == [anns_sofa]
}

test "seeing a sniff marks the known stashes there, but for the sniffer's, and changes no more" {
  var mind = after_watching_ann()
  for stash in [Stash { owner: bob, hideout: :sofa }, Stash { owner: ann, hideout: :bed }] {
    mind.notice(Observation { actor: stash.owner, deed: :raided(stash, none) }, 2)
  }

  var expected = copy mind
  expected.stashes.get_or_insert(anns_sofa, Visitors {}).sniffers.add(bob)
  mind.notice(Observation { actor: bob, deed: :sniffed(:sofa) }, 3)
  expect mind == expected
}

test "a ferret heads for the sock that's the shortest walk away, and not one that's gone" {
  var mind = Mind()
  found = Map.of_pairs([
    (left(:red), Place.floor(at("d3"))),  // This is closer, but the sofa is in the way.
    (right(:red), Place.floor(at("h5"))),
    (left(:blue), Place.floor(at("e5"))),
  ])
  mind.note_search(Search { area: :floor_seen_from(at("f3")), found }, 1)
  expect mind.nearest_on_floor(Wish { color: :red }, at("d5")) == at("h5")

  mind.note_search(Search { area: :floor_seen_from(at("d5")), found: Map() }, 2)
  expect mind.nearest_on_floor(Wish { color: :red }, at("d5")) == at("d3")
  expect mind.nearest_on_floor(Wish { color: :blue }, at("d5")) is none
}
