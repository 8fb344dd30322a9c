# Notes

## Rules that must always hold
1. Every sock is in exactly one place. None is lost or copied, and none moves unless a ferret who
   is there moves it.
2. My remembered map changes only through something that my ferret witnessed or searched. I never
   forget a stash, or who I saw using, watching or sniffing it.
3. To everyone else, my pretended stash reads exactly like a real one, even in "Sniffed by".
4. Nobody raids a stash that they haven't seen used or sniffed out.
5. No news, refusal or report depends on anything that's hidden from me. So I'm told nothing of what
   happens behind furniture, and nobody is told that I'm watching unless they can see me.
6. When the humans come home, I score for each matching pair in one stash of mine, and for nothing
   else.
7. Only I move my ferret, and only on my turn. While I'm connected or being waited for, that turn is
   never ended for me before its two minutes are up. It never lasts longer, however often anyone
   drops and rejoins, so nobody can hold up the game for good. No computer ferret holds it up at
   all, or keeps a party alive.
8. Nobody can get me disconnected by flooding me with news or talk.
9. A computer ferret is bound by every rule about socks, sight, raids and turns. It acts only on
   chance and on what a person in its seat would have been told. So it shares nothing with another,
   doesn't know the last round, and can't tell my pretended stash from a real one without searching.
10. Talking changes nothing in the game: no turn, action, clock, ferret, sock or memory.
11. What I say reaches only my own party, together and in order, and in a game it's never over 20
    remarks a minute. Every row of it at 80 columns begins with my own name, so it can't pass for
    the game's news or for another player's words.
12. A key gives only the ending of a game that its player was in, and only once that game is over.
13. No person joins my party without my being told.

## Other rules

### The house
- There are two pairs of socks for each ferret. Ferrets and socks begin on random squares of their
  own, and the order of play is random.
- A stash is one ferret's corner of one hiding place. Several ferrets can use the same hiding place
  without finding each other's socks.
- Steps aren't diagonal. Ferrets can share a square, and block neither the way nor the view.
- A refused command costs nothing. A raid on a known stash costs an action even if it finds nothing.
- A tie in pairs goes to the ferret with more socks stashed, and is otherwise shared. Nobody wins
  without a pair.

### Seeing and remembering
- A running ferret looks around only where it stops, but can be seen anywhere along its path.
- Any action shows a ferret to all who have a line of sight, even the action of starting to lurk.
- A raid shows the raider all that's left in the stash. Onlookers see only what comes out.
- A sniff doesn't find an empty stash.
- A sniff that I see another ferret make is noted against each stash that I then know of in that
  hiding place, even an empty one, but not the sniffer's own. It teaches me nothing else.
- A line of `stashes` ends with "Sniffed by", after any "Known to". Each list has a name once, in
  the order in which they were first noted, and a ferret can be in both.
- A sock in a ferret's own mouth, or on the floor in its view, counts as seen in every round.
- When a ferret looks where it remembers a sock and doesn't find it, the sighting is kept and
  marked.
- Everyone is told whose turn it is, but not how many actions another ferret has taken.
- From round 10 on, everyone is warned that a car is pulling up, whichever round is the last.

### Parties
- Nobody can join, invite or shoo during a game. Afterward, those still connected can start another,
  and whoever is away loses their seat.
- A party is told of at most 30 joins, rejoins, departures, cut-offs and dropouts a minute, counting
  those of computer ferrets. While those are used up, a `join` that would otherwise succeed is told
  that the party is busy, and the connection stays open. The rest still happen, but only the player
  who rejoins, invites or shoos is told.
- Games are kept only in memory. One with no person connected goes on, and keeps its party's name,
  until it ends or nobody is being waited for. At most 1,000 such games are kept, and one more is
  dropped at once.
- A party with no person connected or being waited for is dropped at once. So a game that everyone
  has left has no ending.

### Being away
- During a game, a player is cut off when their connection ends in any way but `quit` or a takeover
  by their key. Each cut-off starts a new wait.
- A player who quits, or isn't back when the wait ends, has dropped out, and loses even a turn
  that's under way. The others are told of each cut-off and dropout.
- The others are told that a player ran out of time only if the turn runs out before the wait does.
  If both run out together, just that turn is lost.
- An absent player's ferret still sees, and its stashes still score.

### Keys and endings
- A key takes its seat back even from a live connection, which is told so and closed.
- A stranger's wrong key closes the connection. Anyone in a party who tries a key, right or wrong,
  is told "You're already in a party.", and nothing changes.
- For two minutes after a game ends, the key of anyone who played in it, even one who quit, gets its
  ending, or the latest if there are several. If the key still fits a seat, the usual rejoin
  follows, but a seat in a new game gets only the rejoin. Otherwise the player is told how to join
  again, and the connection stays open, in no party.
- At most 1,000 endings are kept, and the oldest goes first. One doesn't keep its party's name in
  use.

### Computer ferrets
- Anyone in a party can invite or shoo one. It takes the first of Bandit, Noodle, Pickle, Slinky and
  Ziggy that nobody in the party is called. Only "Here now" shows its kind.
- It finishes its turn within a second. It has no key, and is never cut off.
- In each game it has a random place in the order of play and new luck, and remembers nothing of the
  last.
- It plays for itself, and treats people and computer ferrets alike. It doesn't keep going back for
  a sock that it has found to be gone.
- It goes for a pair that it knows how to get, then explores, and takes odd socks last. It takes a
  sock only if it can stash it by the end of round 10, or after that within the same turn.
- A sly ferret pretends only when it sees someone watching, has time to stash elsewhere, and doesn't
  remember the sock's mate in its stash there. It then pretends 4 times in 10, with all that it
  carries, and finishes doing so even if its watcher has gone.
- A sly ferret that knows of no pair to get moves its socks from a stash that it saw watched, raided
  or sniffed, if it has time to move them all. It sniffs and lurks when it has nothing to get or
  explore, or is waiting for a fresh turn to take a sock.
- Over 300 games with one person who only waits, two computer ferrets of any kinds average at least
  3.5 pairs between them, and a sly one wins at least three games for every two that a gentle one
  wins.

### Talk
- A remark past a player's allowance is refused, and nobody else hears it. Refused remarks don't
  count. Neither `rejoin` nor a new game renews the allowance, but someone who leaves between games
  and joins again is a new player.
- What's said is the rest of the line as typed, less the spaces at either end. It has to be UTF-8
  with no control character, even a tab at either end. Unicode's line and paragraph separators, and
  its marks that change the direction of text, count as control characters. So do the private-use
  characters U+10FE80 to U+10FEFF.
- A piece of a long remark is as long as it can be within 60 bytes, and ends at the end of a word,
  or between code points if no word ends there. Only spaces part words, and those at a break are
  dropped. The pieces count as one remark, and "You say:" is one line.
- A player misses whole remarks while more than 192 KB is waiting in their socket, or 100 remarks
  are waiting to go into it, and nobody is told. They still get all of the game's news, and talk
  keeps its place among it.

### Lines and connections
- Commands and names ignore case. A name is 1 to 12 ASCII letters or digits, and can't be "you" or
  "nobody".
- For anyone in a party, a line of 257 to 4,096 bytes gets "That line is too long.", and does
  nothing else. A line's size leaves out its ending.
- A connection is closed after an hour's silence, a minute's pause within a line, a line over 4,096
  bytes, a minute in which it accepts none of its news, or 64 KB of unsent news. Before joining, so
  is one that sends an unknown command or a line over 256 bytes. Talk doesn't count toward the 64
  KB, and while talk may be what's filling the socket, the minute to accept news is an hour.
- The server exits with code 2 for a bad or missing option, and with code 1 if it can't listen.
