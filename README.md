# Ferrets Under the Sofa

This is a server for a game of hiding and stealing socks, where what matters is who saw you stash
them and who saw them watching. Three to five ferrets take turns, and computer ferrets can fill the
empty seats. People play over TCP with a plain line-by-line client, such as `nc`.

## A first game

Build the server, and start it:

    stet build
    tmp/main --listen 127.0.0.1:9000

In another terminal, run `nc 127.0.0.1 9000`, and type the lines that are marked `>`, without the
mark:

    Welcome to Ferrets Under the Sofa. Type help, or join PARTY NAME to play.
    > join den7q2 ann
    Ann joins. Here now: Ann.
    > invite gentle
    Bandit joins. Here now: Ann, Bandit (gentle).
    > invite gentle
    Noodle joins. Here now: Ann, Bandit (gentle), Noodle (gentle). Type start to play.
    > start

What follows depends on the deal. You get the order of play, a `rejoin` line to keep and a map, and
then this prompt:

    Round 1: your turn, with 3 actions left.

A gentle ferret just explores and gathers pairs. Plain `invite`, or `invite sly`, brings one that
also raids, pretends, sniffs, lurks and moves its socks. They stay for the next game, and between
games `shoo bandit` sends Bandit away.

To play with friends, have each of them `join` with the same party name and a name of their own.
Anyone in the party can then type `start`. Choose a party name that's hard to guess. Anyone who
knows it can join between games, and a pest who keeps coming and going can keep your friends out.

A client has to end its lines in LF or CR LF, and send no byte order mark or telnet options. A
command can have up to 256 bytes, and `help` lists them all.

## Playing

As your turn begins, you're shown the house as your ferret sees it.

        a b c d e f g h i j k l m    F fridge
    1 | F #       # P #     W # # |  W wardrobe
    2 |   #       #   #           |  P piano
    3 |                   # #     |  B bed
    4 | .   # # #   . . . # # B   |  S sofa
    5 | * . . @ . . . 2 . . . . . |  D dresser
    6 |   # . . . # # #       # # |  T television
    7 |   # D # . . T #           |  A armchair
    8 |     . # . . .     # # A   |  L laundry
    9 |   .   # L . . #   C       |  C curtain
    @ you  1-5 ferret  * sock  # furniture  . in view

A turn is three actions. The humans come home at the end of a round from 10 to 13, and each matching
pair in one stash of yours then scores. Socks in your mouth don't count.

| Type | To |
|-|-|
| `go d5`, `go sofa`, `go red` | run up to five steps toward a square, a hiding place or a sock |
| `take` | pick up a sock at your feet. You can carry two, and nobody can see what you carry |
| `stash` | put a sock in your own stash in this hiding place |
| `pretend` | look exactly as if you did that, but keep the sock |
| `raid bob`, `fetch` | pull a sock out of Bob's stash here, or your own. You have to know of it |
| `sniff` | find every stash in this hiding place, and what's in it |
| `lurk` | end your turn unseen from over two squares away, until you next act |
| `wait` | end your turn |
| `look`, `socks`, `stashes` | see the map, your last sighting of each sock, or the stashes that you know of and who you've seen using, watching or sniffing them. These are free |
| `say Ready, Bob?` | talk to the other people in your party. This is free too |

To choose a sock, add `red` or `left red`, as in `raid bob left red`. When you see a stash used,
you're told who else you can see watching. A lurker may have been watching too.

You can `say` a line of plain text between games or on anyone's turn, and the others get `Ann says:
Ready, Bob?`. It's you who talks and not your ferret, so furniture and lurking make no difference.
Computer ferrets take no notice. You have 20 remarks in any minute. Talk isn't kept, so you miss it
while you're away, or if you're very far behind in reading.

A remark over 60 bytes arrives in pieces, each on its own line after `Ann says:`, so that at 80
columns no row of it can pass for the game's news. Narrower terminals may still wrap it.

If you're cut off, connect again and type the `rejoin` line that you were given at the start. The
game waits two minutes for you, though a turn still ends after its own two minutes. After that, or
if you `quit`, your turns are skipped until you rejoin. If the game ends without you, the same line
gets you the scores for two minutes more.

NOTES.md has the finer rules.

## Running the checks

    stet prove --thorough
    stet test --thorough --scripts

The first proves the claims in src/. The second runs the tests, and the scripts in test/, which use
the built server on real sockets. One more script fills a real socket with talk. It takes six
minutes, so it's run by hand after `stet build`:

    PROGRAM=tmp/main PORT=9000 stet run slow/backlog.stet

## What's proved

These hold for every position and every action. They say nothing of a command that panics, which is
undone and ends just that connection. `stet prove --list-claims` gives their exact terms.

- **Socks.** Each sock is in exactly one place, and moves only into or out of the mouth of the
  ferret that acts, where it stands. A ferret can't raid a stash that it doesn't know of. It scores
  a pair for each color that has both socks in one stash of its own.
- **Memory.** A ferret observes just the deeds in its line of sight. What it remembers of a sock or
  a stash changes only through something that it witnessed or searched, and it forgets no stash.
- **Secrets.** A real stash and a pretended one leave an onlooker with the same observation, memory
  and view. The answers to `look`, `socks` and `stashes`, and any refusal of a move, are the same
  whatever the game hides from that player.
- **Turns.** Only the player whose turn it is can move, and never another's ferret. Nothing restarts
  a turn's clock. A check of the clocks ends any turn or wait that has lasted two minutes, and takes
  no other turn from a player who is connected or being waited for.
- **Computer ferrets.** One makes the same choice whatever the game hides from it. A gentle one
  never chooses to sniff, pretend, lurk or raid another's stash. No game is left waiting for one.
- **Talk.** A remark changes no game, and goes to nobody outside the speaker's party. Each line
  that's written for the others begins with the speaker's name, and is under 80 bytes.
- **Joins and endings.** When a person joins, a notice is written for everyone who is connected in
  the party. The ending that's found for a key is the latest kept one that lists that key, has the
  party's name and is under two minutes old.

## What's only tested

- The proofs take lines of sight, routes and hiding places as given. Tests check those, the deal,
  and that the action carried out is the one that was typed or chosen.
- The wording of the news, reports and scores, and who is sent the news, are tested. Whole random
  games are compared line by line with a referee that tells each player only what they may know.
  Only tests would notice a secret that was copied out of the game, as into a computer ferret's
  head.
- Tests show that the clocks start on time and are checked every second, and that a game ends at its
  last round.
- Tests cover seats and keys, who counts as cut off, which games and endings are kept, what `rejoin`
  sends, and players who act at once.
- Tests measure how well and how fast computer ferrets play. They also show that `invite` brings the
  kind that was asked for, with new luck in each game.
- The delivery of talk and notices is tested, and so are the limits on them and on a connection. A
  player who is far behind misses talk, but stays connected and gets all of the news.

The time that a reply takes isn't kept secret. It can show that another player has just acted.
