// The turns of a party's computer ferrets. What they choose to do is in computer.stet.
part of party

fn Party.wake_computers(edit self, edit rng: random.Rng) {
  for seat, player in @players {
    if player.presence is :computer(kind) {
      @computers[seat] = Computer(kind, rng.below(Int.max_value()))
    }
  }
}

// Plays on until it's a person's turn, or the game ends. This has to follow any change that can end
// a turn. A deserted party is about to be dropped, so its game isn't played out.
pub fn Party.play_computer_turns(edit self) {
  // The game is never left waiting for a computer ferret, and none moves out of turn.
  claim @is_deserted() or not @waits_for_computer()
  claim if not (old self).waits_for_computer() { identical(self, old self) }

  // They never play for a person who is connected or being waited for, or cost one a turn.
  claim every seat, player in old @players {
    if player.presence is :connected(_) | :cut_off(_) { is_undisturbed(old self, self, seat) }
  }

  while @is_computers_turn() and not @is_deserted() { @play_computer_move() }
}

fn Party.play_computer_move(edit self) {
  proved require @waits_for_computer()

  // Whatever it chooses, it uses up an action or its turn.
  claim has_moved_on(old self, self)
    or (old @game is some(was)
      and @game is some(now)
      and now.turn.actions_left < was.turn.actions_left)

  claim if @game is not none { @players == old @players }
  claim every seat, player in old @players {
    if player.presence is :connected(_) | :cut_off(_) { is_undisturbed(old self, self, seat) }
  }

  seat = @running_game().turn.seat
  action = @ask_computer() else return @skip_turn()

  // Only a bug gets a computer ferret refused, and that mustn't hold up the game.
  @act(seat, action) catch refusal {
    Log.line("a computer ferret's move was refused: {refusal}")
    return @skip_turn()
  }

  if @running_game().turn.seat != seat { @begin_turn() }
}

// This is all that a computer ferret is ever given.
fn Party.ask_computer(edit self) -> Action? {
  claim identical(@game, old @game) and @turn_began == old @turn_began and @players == old @players

  turn = @running_game().turn
  outlook = Outlook { view: @running_game().view(turn.seat), turn }
  @computers[turn.seat].choose(outlook)
}

fn Party.is_computers_turn(self) -> Bool {
  @game is some(running) and @players[running.turn.seat].is_computer()
}

spec fn Party.waits_for_computer(self) -> Bool {
  @game is some(running) and @players.get(running.turn.seat)?.presence is some(:computer(_))
}

// Whether a person is connected or being waited for, and it isn't a computer ferret's turn.
pub spec fn Party.waits_for_person(self) -> Bool {
  @players.any(player => player.presence is :connected(_) | :cut_off(_))
    and not @waits_for_computer()
}
