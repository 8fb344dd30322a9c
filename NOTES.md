# Notes

## Open questions
The spec is a brief, so these were decided without the owner.

- **Whose is a stash?** A stash is one ferret's corner of one hiding place, and its pairs score for
  that ferret. Several ferrets can use the same hiding place without finding each other's socks.
- **How can a ferret watch without being seen?** Furniture blocks the view both ways, so a ferret
  may also lurk. It then sees as far as ever, but can only be seen from close by.
- **Can an onlooker see what a ferret carries?** No, or a pretended stash would give itself away. A
  sock shows only as it's picked up, stashed or pulled out.
- **Do the players know when the humans come home?** Only roughly. If they knew the round, the best
  plan would be to hold a pair until the last turn.

## Rules that must always hold
1. Every sock is in exactly one place. None is lost or copied, and none moves unless a ferret who
   is there moves it.
2. My remembered map changes only through something that my ferret witnessed or searched.
3. To everyone else, my pretended stash reads exactly like a real one.
4. Nobody raids a stash that they haven't seen used or sniffed out.
5. I'm told nothing of what happens behind furniture, and nobody is told that I'm watching unless
   they can see me.
6. When the humans come home, I score for each matching pair in one stash of mine, and for nothing
   else.
7. Only I move my ferret, only on my turn, and no other player can hold up the game for good.
