# Notes

## Open questions
The spec is a brief, so these were decided without the owner.

- **Whose is a stash?** A stash is one ferret's corner of one hiding place, and its pairs score for
  that ferret. Several ferrets can use the same hiding place without finding each other's socks.
- **How can a ferret watch without being seen?** Furniture blocks the view both ways, so a ferret
  may also lurk. It then sees as far as ever, but can only be seen from close by.
- **Can an onlooker see what a ferret carries?** No, or a pretended stash would give itself away. A
  sock shows only as it's picked up, stashed or pulled out.
- **Do the players know when the humans come home?** Only roughly. If they knew the round, the best
  plan would be to hold a pair until the last turn.
- **Should a game wait for players who are cut off?** It doesn't. If they all lose a shared network
  at once, the game is gone and their keys are useless. If one is left, that player can play out
  every round at once. The alternative is to pause for a minute or two.
- **Should `stashes` list a ferret that I saw sniffing there?** It doesn't, though a sniffer finds
  every stash with a sock in it. It lists only those seen using or watching the stash.
- **Should a party be private?** It isn't. Anyone who guesses its name can join and start the game,
  and one person can take several seats and see through them all. The alternative is a password.
- **Should a wrong key disconnect a player who already has a seat?** It does, as it does a stranger,
  and the right key brings them back. The alternative is "You're already in a party."
- **Does it matter that a reply is slower while another player acts?** It's let be. The delay is
  about 0.1 ms, so a program on a fast network might count actions that were taken out of sight.

## Rules that must always hold
1. Every sock is in exactly one place. None is lost or copied, and none moves unless a ferret who
   is there moves it.
2. My remembered map changes only through something that my ferret witnessed or searched.
3. To everyone else, my pretended stash reads exactly like a real one.
4. Nobody raids a stash that they haven't seen used or sniffed out.
5. I'm told nothing of what happens behind furniture, and nobody is told that I'm watching unless
   they can see me.
6. When the humans come home, I score for each matching pair in one stash of mine, and for nothing
   else.
7. Only I move my ferret, only on my turn, and no other player can hold up the game for good, or get
   me disconnected by flooding me with news.
8. No refusal or report depends on anything that's hidden from me.
9. I never forget a stash, or who I saw using or watching it.

## Other rules
- There are two pairs of socks for each ferret. Ferrets and socks begin on random squares of their
  own, and the order of play is random.
- A tie in pairs goes to the ferret with more socks stashed, and is otherwise shared. Nobody wins
  without a pair.
- Steps aren't diagonal. Ferrets can share a square, and block neither the way nor the view.
- A running ferret looks around only where it stops, but can be seen anywhere along its path.
- Any action shows a ferret to all who have a line of sight, even the action of starting to lurk.
- A refused command costs nothing. A raid on a known stash costs an action even if it finds nothing,
  and shows the raider all that's left there. Onlookers see only what comes out.
- A sniff doesn't find an empty stash, but a stash that a ferret knows of stays known.
- A sock in a ferret's own mouth, or on the floor in its view, counts as seen in every round.
- When a ferret looks where it remembers a sock and doesn't find it, the sighting is kept and marked.
- Everyone is told whose turn it is, but not how many actions another ferret has taken.
- From round 10 on, everyone is warned that a car is pulling up, whichever round is the last.
- A turn ends after two minutes, even if its player rejoins.
- A player who disconnects or quits keeps their ferret, whose turns are skipped at once. It still
  sees, and its stashes still score. The key given at the start takes it back, even from a live
  connection. A wrong key closes the connection.
- A party is told of at most 30 joins, rejoins and departures a minute. Any more still happen, but
  only the player who arrives is told.
- Nobody can join a game that has begun. Afterward, those still connected can start another.
- Games are kept only in memory, and one is dropped as soon as its last player disconnects.
- Commands and names ignore case. A name is 1 to 12 ASCII letters or digits, and can't be "you" or
  "nobody".
- A connection is closed after an hour's silence, a minute's pause within a line, a line over 256
  bytes, a minute in which it accepts none of its news, or 64 KB of unsent news. Before joining, so
  is one that sends an unknown command.
