import ./helpers { ann, at, bob, left, right }
import ./house { Hideout }
import ./socks { Stash }

fn stash(owner: Seat, hideout: Hideout) -> Place { :stashed(Stash { owner, hideout }) }

test "only a matching pair in one stash scores" {
  places = Map.of_pairs([
    (left(:red), stash(ann, :sofa)),
    (right(:red), stash(ann, :sofa)),
    (left(:blue), stash(ann, :sofa)),  // These are in two stashes of Ann's.
    (right(:blue), stash(ann, :bed)),
    (left(:green), stash(ann, :sofa)),  // These share a hiding place, but not a stash.
    (right(:green), stash(bob, :sofa)),
    (left(:pink), Place.carried(bob)),
    (right(:pink), Place.carried(bob)),
    (left(:gray), Place.floor(at("d5"))),
    (right(:gray), Place.floor(at("d5"))),
  ])
  expect score(World([], places), ann) == Score { pairs: 1, socks: 5 }
  expect score(World([], places), bob) == Score { pairs: 0, socks: 1 }
}

fn winners(results: [(Int, Int)]) -> List<Bool> {
  scores = results.map(((pairs, socks)) => Score { pairs, socks })
  scores.map(own => is_winner(own, scores))
}

expect winners([(1, 9), (2, 4), (0, 0)]) == [false, true, false]
expect winners([(2, 4), (2, 5), (2, 5)]) == [false, true, true]
expect winners([(0, 3), (0, 1), (0, 0)]) == [false, false, false]
