// The rules and commands, as a player reads them.
import ./command { max_command_size }
import ./endings { ending_limit }
import ./game { actions_per_turn, max_rounds, min_rounds }
import ./party { talk_limit, turn_limit, wait_limit }
import ./senses { lurker_range }
import ./world { max_carried, max_ferrets, min_ferrets, steps_per_run }

pub fn text() -> Text {
  """
    Hide matching pairs of socks before the humans come home, at the end of a round
    from {min_rounds} to {max_rounds}. Each pair in one stash of yours scores. Furniture blocks the view,
    so mind who's watching: a ferret can raid any stash that it has seen used or has
    sniffed out. A turn is {actions_per_turn} actions, and ends after {turn_limit.seconds()} seconds.

    Actions (SOCK is red, left red, or nothing for any sock):
      go PLACE        run up to {steps_per_run} steps toward d5, sofa or a sock that you've seen
      take SOCK       pick up a sock at your feet; you can carry {max_carried}, out of sight
      stash SOCK      put a sock in your own stash in this hiding place
      pretend SOCK    look exactly as if you did that, but keep the sock
      fetch SOCK      pull a sock out of your own stash here
      raid NAME SOCK  pull a sock out of that ferret's stash here
      sniff           find every stash in this hiding place, and what's in it
      lurk            end your turn, unseen from over {lurker_range} squares away until you next act
      wait            end your turn

    At any time:
      look            the map, and what you can see
      socks           where you last saw each sock
      stashes         the stashes that you know of, who else knows, and who sniffed
      say TEXT        talk to the other people in your party, {talk_limit.n} times a minute
      help, quit

    A line can have up to {max_command_size} bytes, counting the command. A plain letter is one
    byte, and others are two to four.

    To get a game:
      join PARTY NAME   gather {min_ferrets} to {max_ferrets} players under any party name
      invite KIND       add a computer ferret: gentle is for learners, and sly, which
                        plain invite brings, also raids, pretends, sniffs and lurks
      shoo NAME         send a computer ferret away
      start             begin the game
      rejoin PARTY KEY  take back your ferret after you were cut off; the game
                        waits {wait_limit.seconds()} seconds for you, and then skips your turns;
                        for {ending_limit.seconds()} seconds after it ends, this tells you who won

    To play alone, type: join den YOURNAME, then invite gentle twice, then start.
    """
}
