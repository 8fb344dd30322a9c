# Ferrets Under the Sofa

A game of hiding and stealing socks for three to five players, where what matters is who saw you
stash them and who saw them watching. It's a TCP server, and any line-by-line client will do.

    stet build
    tmp/main --listen 127.0.0.1:9000

Each player connects, as with `nc 127.0.0.1 9000`, and types `join den ann`, with the same party
name and a name of their own. Anyone in the party can then type `start`. `help` lists the commands.

## Playing

        a b c d e f g h i j k l m    F fridge
    1 | F #       # P #     W # # |  W wardrobe
    2 |   #       #   #           |  P piano
    3 |                   # #     |  B bed
    4 | .   # # #   . . . # # B   |  S sofa
    5 | * . . @ . . . 2 . . . . . |  D dresser
    6 |   # . . . # # #       # # |  T television
    7 |   # D # . . T #           |  A armchair
    8 |     . # . . .     # # A   |  L laundry
    9 |   .   # L . . #   C       |  C curtain
    @ you  1-5 ferret  * sock  # furniture  . in view

A turn is three actions. The humans come home at the end of a round from 10 to 13, and each matching
pair in one stash of yours then scores. Socks in your mouth don't count.

| Type | To |
|-|-|
| `go d5`, `go sofa`, `go red` | run up to five steps toward a square, a hiding place or a sock |
| `take` | pick up a sock at your feet. You can carry two, and nobody can see what you carry |
| `stash` | put a sock in your own stash in this hiding place |
| `pretend` | look exactly as if you did that, but keep the sock |
| `raid bob`, `fetch` | pull a sock out of Bob's stash here, or your own. You have to know of it |
| `sniff` | find every stash in this hiding place, and what's in it |
| `lurk` | end your turn unseen from over two squares away, until you next act |
| `wait` | end your turn |
| `look`, `socks`, `stashes` | see the map, your last sighting of each sock, or the stashes that you know of and who else knows. These are free |

To choose a sock, add `red` or `left red`, as in `raid bob left red`. When you see a stash used,
you're told who else you can see watching. A lurker may have been watching too.

## What's proved

These hold for every position and every action:

- No sock is lost or added, and each is in exactly one place. It moves only into or out of the
  acting ferret's mouth, from or to where that ferret stands.
- A ferret acts only on its own turn, and never moves another. A refused action changes nothing.
- A ferret's memory of a sock changes only if it saw that sock handled, or searched and found it, or
  searched where it remembered it. It learns of a stash only by seeing it used or finding socks in it.
- An onlooker observes no deed, and no part of a run, that's out of its line of sight. Only the
  searcher gets the list of what a search found. No ferret is told of a watcher that it can't see.
- A real stash and a pretended one leave an onlooker with the same observation, memory, view and turn.
- A ferret can't raid a stash that it doesn't know of.
- A ferret's count of pairs is the number of colors with both socks in one stash of its own.

## What's only tested

- That lines of sight and routes match the floor plan. The proofs take the line of sight as given.
- That fair moves are allowed, and that a witness remembers the right thing.
- The deal, the limits on running and carrying, the order of turns, and who wins.
- The words that players read, and who is sent them. Random games check that every line sent to the
  others is the same after a real stash and a pretended one, for as long as nobody searches there
  and the stasher only runs or waits.
- Parsing, parties, dropping out, rejoining, the turn timer and players who act at once.
