// The two clocks: how long a turn may last, and how long a game waits for a player who is cut off.
part of party

pub const turn_limit = 2m
pub const wait_limit = 2m

// Whether the turn, or the wait for any player, has run out.
pub fn Party.is_overdue(self, now: MonotonicTime) -> Bool {
  (@turn_began is some(began) and now - began >= turn_limit)
    or @players.any(player => player.is_overdue(now))
}

fn Player.is_overdue(self, now: MonotonicTime) -> Bool {
  @presence is :cut_off(since) and now - since >= wait_limit
}

pub fn Party.enforce_time_limits(edit self, now: MonotonicTime) {
  claim if old @turn_began is some(began) and now - began >= 2m {
    has_moved_on(old self, self)
  } else if not (old @players).any(
    player => player.presence is :cut_off(since) and now - since >= 2m
  ) {
    identical(self, old self)
  }

  // A player who is connected or being waited for can lose only a turn that has lasted two minutes.
  claim every seat, player in old @players {
    if player.is_expected(now) { keeps_later_turns(old self, self, seat) }
  }

  claim if old @game is some(was) and old @turn_began is some(began) and now - began < 2m {
    if (old @players).get(was.turn.seat) is some(player) and player.is_expected(now) {
      identical(@game, old @game) and @turn_began == began
    }
  }

  // A wait ends just when it has lasted two minutes, and so does that player's turn.
  claim if @game is not none {
    every seat, player in old @players {
      @players[seat].presence
        == if player.is_expected(now) { player.presence } else { Presence.dropped_out }
    }
  }

  claim if old @game is some(was)
      and (old @players).get(was.turn.seat) is some(player)
      and player.presence is :cut_off(since)
      and now - since >= 2m {
    has_moved_on(old self, self)
  }

  if not @is_overdue(now) { return }
  mover = @running_game().turn.seat
  is_out_of_time = @is_out_of_time(now)
  if is_out_of_time { @tell_everyone("{@names()[mover]} ran out of time.") }

  // Waits end before the turn moves on, so that it never goes to a player who is about to drop out.
  @end_overdue_waits(now)
  if is_out_of_time or @players[mover].presence is :dropped_out { @skip_turn() }
}

fn Party.end_overdue_waits(edit self, now: MonotonicTime) {
  claim identical(@game, old @game) and @turn_began == old @turn_began
  claim @players.size == (old @players).size
  claim every seat, player in old @players {
    @players[seat].presence
      == if player.is_expected(now) { player.presence } else { Presence.dropped_out }
  }

  for seat in 0..@players.size {
    if @players[seat].is_overdue(now) { @drop_out(seat) }
  }
}

// Whether the turn's clock has run out, and did so before any wait for its player.
fn Party.is_out_of_time(self, now: MonotonicTime) -> Bool {
  began = @turn_began else return false
  overrun = now - began - turn_limit
  if overrun < 0s { return false }
  :cut_off(since) = @players[@running_game().turn.seat].presence else return true
  overrun > now - since - wait_limit
}

// Whether the player is connected, is a computer ferret, or was cut off less than two minutes ago.
spec fn Player.is_expected(self, now: MonotonicTime) -> Bool {
  @presence is :connected(_) | :computer(_) or (@presence is :cut_off(since) and now - since < 2m)
}
