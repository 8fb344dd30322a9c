import ./helpers { bob, cy, in_anns_sofa, left, right }
import ./socks { Place }

test "a tie is shared, and a pair in the mouth is shown but doesn't score" {
  in_cys_bed = Place.stashed(Stash { owner: cy, hideout: :bed })
  places = Map.of_pairs([
    (left(:red), in_anns_sofa),
    (right(:red), in_anns_sofa),
    (left(:blue), Place.carried(bob)),
    (right(:blue), Place.carried(bob)),
    (left(:green), in_cys_bed),
    (right(:green), in_cys_bed),
  ])
  expect announce(World([], places), ["Ann", "Bob", "Cy"]) == """
    The humans are home!
    Ann: 1 pair, of 2 socks stashed.
      under the sofa: left red and right red
    Bob: 0 pairs, of 0 socks stashed.
      caught carrying: left blue and right blue
    Cy: 1 pair, of 2 socks stashed.
      under the bed: left green and right green
    Ann and Cy share the win!
    """
}
