# Ferrets Under the Sofa

A game of hiding and stealing socks for three to five players, where what matters is who saw you
stash them and who saw them watching. It's a TCP server for a plain line-by-line client, which
has to end its lines in LF or CR LF, and send no byte order mark or telnet options.

    stet build
    tmp/main --listen 127.0.0.1:9000

Each player connects, as with `nc 127.0.0.1 9000`, and types `join den ann`, with the same party
name and a name of their own. Anyone in the party can then type `start`. `help` lists the commands.
A line can have up to 256 bytes, so `say` takes 252 plain letters, or 84 Chinese ones.
Parties aren't private: anyone who knows a party's name can join it between games, though never
unannounced, and a pest who keeps coming and going can keep your friends out. So choose a party name
that's hard to guess.

## Playing alone

Computer ferrets can fill the empty seats. For a first game, connect and type:

    join den ann
    invite gentle
    invite gentle
    start

A gentle ferret just explores and gathers pairs. Plain `invite`, or `invite sly`, brings one that
also raids, pretends, sniffs, lurks and moves its socks. Either kind knows only what you would in
its seat, so you can fool it. They stay for the next game, and between games `shoo bandit` sends
Bandit away.

## Playing

        a b c d e f g h i j k l m    F fridge
    1 | F #       # P #     W # # |  W wardrobe
    2 |   #       #   #           |  P piano
    3 |                   # #     |  B bed
    4 | .   # # #   . . . # # B   |  S sofa
    5 | * . . @ . . . 2 . . . . . |  D dresser
    6 |   # . . . # # #       # # |  T television
    7 |   # D # . . T #           |  A armchair
    8 |     . # . . .     # # A   |  L laundry
    9 |   .   # L . . #   C       |  C curtain
    @ you  1-5 ferret  * sock  # furniture  . in view

A turn is three actions. The humans come home at the end of a round from 10 to 13, and each matching
pair in one stash of yours then scores. Socks in your mouth don't count.

| Type | To |
|-|-|
| `go d5`, `go sofa`, `go red` | run up to five steps toward a square, a hiding place or a sock |
| `take` | pick up a sock at your feet. You can carry two, and nobody can see what you carry |
| `stash` | put a sock in your own stash in this hiding place |
| `pretend` | look exactly as if you did that, but keep the sock |
| `raid bob`, `fetch` | pull a sock out of Bob's stash here, or your own. You have to know of it |
| `sniff` | find every stash in this hiding place, and what's in it |
| `lurk` | end your turn unseen from over two squares away, until you next act |
| `wait` | end your turn |
| `look`, `socks`, `stashes` | see the map, your last sighting of each sock, or the stashes that you know of and who you've seen using, watching or sniffing them. These are free |
| `say Ready, Bob?` | talk to the other people in your party. This is free too |

To choose a sock, add `red` or `left red`, as in `raid bob left red`. When you see a stash used,
you're told who else you can see watching. A lurker may have been watching too.

You can `say` a line of plain text between games or on anyone's turn, and the others get `Ann says:
Ready, Bob?`. It's you who talks and not your ferret, so furniture and lurking make no difference.
Computer ferrets take no notice. You have 20 remarks in any minute. Talk isn't kept, so you miss it
while you're away, or if you're very far behind in reading.

A remark over 60 bytes arrives in pieces, each on its own line after `Ann says:`, so that at 80
columns no row of it can pass for the game's news. Narrower terminals may still wrap it.

If you're cut off, connect again and type the `rejoin` line that you were given at the start. The
game waits two minutes for you, though a turn still ends after its own two minutes. After that, or
if you `quit`, your turns are skipped until you rejoin. If the game ends without you, the same line
gets you the scores for two minutes more.

## What's proved

These hold for every position and every action. They say nothing of a command that panics, which is
undone and ends just that connection.

**Socks and scores**
- No sock is lost or added, and each is in exactly one place. It moves only into or out of the
  acting ferret's mouth, from or to where that ferret stands.
- An action does what was asked: a stash leaves the sock in the ferret's own stash, a pretense keeps
  it, and a raid takes a matching sock if there is one. A run follows the route to its goal, and
  stops there or after five steps.
- A ferret can't raid a stash that it doesn't know of, or take a sock when it's carrying two.
- A ferret's count of pairs is the number of colors with both socks in one stash of its own. The
  most pairs win, and then the most socks stashed, but nobody wins without a pair.

**Seeing and remembering**
- An onlooker observes just those deeds, and those parts of a run, that are in its line of sight.
  The watchers that it's told of are just the others that it can see, and that can see the stash used.
- Only the searcher gets the list of what a search found, which is every sock in that area.
- A ferret begins by knowing only the socks in its view. Its memory of a sock changes only if it saw
  that sock handled, or can still see it, or searched and found it, or searched where it remembered
  it. The memory then has the place and round in which the sock was seen, or is marked as gone.
- A ferret learns of a stash just when it sees it used or finds socks in it. Those that it sees
  using or watching a stash are added to its list for that stash, and nobody is ever dropped.
- A ferret notes a sniffer against a stash just when it sees another ferret sniff in that hiding
  place, already knows of the stash, and the stash isn't the sniffer's. What the stash holds makes no
  difference, and no sniffer is ever dropped.
- A ferret is never wrong about its own mouth, or the floor in its view. As each round begins, it
  sees the socks there again, so their last sighting is always in the current round.

**Secrets**
- The text of `look`, `socks` and `stashes`, and whether and in what words a move is refused, are
  the same whatever is hidden from that player: where the socks really are, the ferrets out of view,
  the others' memories, the last round, and how many actions another ferret has left. So an action
  that a ferret didn't observe changes none of them, unless it ends the turn.
- A real stash and a pretended one leave an onlooker with the same observation, memory, view and
  turn, and so with the same reports and refusals.
- An action is allowed unless one of the reasons in src/refusals.stet applies. A refused move
  changes nothing.

**Turns**
- Only the player whose turn it is can move, and a ferret never moves another. Joining, leaving,
  being cut off, rejoining and running out of time move no ferret or sock while the game goes on,
  and change no memory but for the round of what's still in view. Any computer ferrets whose turns
  come next then make their own moves.
- Turns go around in order. Each is three actions, unless it's cut short by a lurk, a `wait`, the
  clock or its player dropping out. The last round never changes.
- A turn's clock is never stopped or restarted, even when a player is cut off or rejoins. When the
  server checks the clocks, it ends a turn that has lasted two minutes.
- Being cut off or rejoining costs no turn or action. Each cut-off starts a new wait for that player.
  A check of the clocks ends the wait just when it has lasted two minutes, and ends that player's turn
  too if it's under way. A check at which no clock has run out changes nothing.
- A player who is connected or being waited for loses no turn when another moves or quits. When the
  clocks are checked, that player can lose only a turn whose own clock shows two minutes.

**Endings**
- A party makes an ending only as its game stops, and lists nobody in it but its own players. That it
  lists them all, and that the game had reached its last round, are only tested.
- Of the endings that are kept, the one found for a key is the latest that lists that key, has the
  party's name and is under two minutes old. If there's no such ending, none is found. Keeping them,
  up to 1,000, and what `rejoin` then sends, are only tested.

**Computer ferrets**
- A computer ferret doesn't peek when it chooses a move. Its choice and its plans are the same
  whatever is hidden from it, as listed under Secrets, and whatever the other computer ferrets are
  planning. So its next choice is the same whether the stash that it just saw was real or pretended.
- A gentle one never chooses to sniff, pretend, lurk or raid another's stash. That `invite gentle`
  really brings a gentle one is neither proved nor tested.
- Neither kind raids or fetches for a sock unless it remembers the sock there, and hasn't found it
  gone.
- Each of its moves uses up an action or its turn. It never moves the ferret of a person who is
  connected or being waited for, changes what that ferret carries, or costs that person a turn.
- After any change to a party, the party is kept only if a person is connected or being waited for,
  and it's never left on a computer ferret's turn. That its thinking comes to an end is only tested.

A computer ferret's actions go through the same code as a person's, so all that's proved of socks,
seeing and remembering holds for it too.

**Talk**
- Talking changes nothing in any party or its game but the count of the speaker's remarks: no turn,
  action, clock, ferret, sock or memory, and nothing that a computer ferret is thinking.
- Talk goes to nobody outside the speaker's party. A remark that's allowed is addressed to each other
  person who is connected in it, and each of its lines is the speaker's name, "says:" and a piece.
  A remark of up to 60 bytes is one piece, and a longer one's pieces hold all of it in order, apart
  from spaces. Where it's broken, that the words are the ones typed, and that the lines are delivered
  as written, are only tested.
- Each line of talk for the others is under 80 bytes, with no line feed, carriage return or escape.
- Talk doesn't count toward the 64 KB of unsent news at which a player is disconnected. That a
  flood of it disconnects nobody is only tested.
- Whenever a person joins a party, a notice is written for everyone who is connected in it. Its
  words and its delivery are only tested. A `rejoin` isn't a join, and can go untold.

## What's only tested

- That lines of sight, routes and hiding places match the floor plan, and which socks `red` or
  `left red` matches. The proofs take these as given. Sight and routes are tested for every pair of
  squares.
- The deal, and that it differs from game to game. That nobody begins with a sock in their mouth is
  checked as each game is set up.
- That no secret is copied out of the game, as by telling it to a computer ferret at the start. The
  proofs about reports, refusals and a computer ferret's choices wouldn't notice such a copy.
- The news that players are sent without asking, and who is sent it. Whole random games, with
  cut-offs, dropouts, rejoins, timeouts and computer ferrets, are compared line by line with a
  referee that tells each player only what they may know. Others check that the last round doesn't
  show early, and that a real stash and a pretended one read the same for as long as nobody searches
  there and the stasher only runs or waits. One checks that they still do to an onlooker who sees a
  third ferret sniff.
- That the words and the map say what the ferret saw and remembers, including the names after "Known
  to" and "Sniffed by" and their order, where `go red` leads, and the announcement of the scores.
- That the action which is carried out is the one that a person typed or a computer ferret chose.
- That the clocks are checked every second, that each starts when its turn or wait does, and that a
  game ends at its last round.
- Which ends of a connection count as being cut off, that a player who quits is skipped at once, and
  that games with nobody connected are kept, up to 1,000.
- How well computer ferrets play. Over 300 games with a person who only waits, any two average at
  least 3.5 pairs, and a sly one wins at least three games for a gentle one's two. A sly one plays
  each of its tricks, and neither kind is refused, is caught with a sock, or keeps going back for
  one that has gone from the floor.
- That a computer ferret takes its turn within a second, has no key, and remembers nothing of the
  last game. Whole games check that it plays the same whichever round is the last, and whether or
  not a stash that nobody has searched was pretended.
- That talk arrives as it was typed and in order, and that the other control characters and broken
  UTF-8 are refused. A player who keeps up with a flood of talk gets all of it. One who falls far
  behind misses some, but stays connected, gets the game's news, and hears talk again on catching up.
  `slow/backlog.stet` checks that on real sockets, and has to be run by hand.
- That a player is allowed just 20 remarks in any minute, however they rejoin, and that a `join` is
  refused while the party's notices are used up.
- Parsing, parties, inviting and shooing, which connection has which seat, keeping keys secret, the
  limits on a connection, players who act at once, and that nobody can flood another player with
  news.

The time that a reply takes isn't kept secret. It can show that another player has just acted.
