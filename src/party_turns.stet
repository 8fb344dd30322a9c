// The course of a game: its start, the moves that people type, each change of turn, and its end.
part of party

pub fn Party.start(edit self, edit rng: random.Rng) {
  if @game is not none { fail Refused { reason: "The game has already started." } }
  count = FerretCount.of(@players.size) else fail Refused {
    reason: "A game takes at least {min_ferrets} ferrets. Type invite to add a computer ferret.",
  }

  rng.shuffle(edit @players)
  @wake_computers(edit rng)
  @begin(Game.deal(count, edit rng))
}

fn Party.begin(edit self, take dealt: Game) {
  claim @game is none or @turn_began is not none

  @game = dealt
  @tell_everyone("The front door shuts. The order of play is {@names().join(", ")}.")
  for seat in 0..@players.size {
    key = @players[seat].key else continue
    @tell(seat, "If you're cut off, connect again and type: rejoin {@name} {key}")
    if seat > 0 { @tell(seat, @look(seat)) }  // Seat 0 looks as its turn begins.
  }

  @begin_turn()
}

pub fn Party.play(edit self, client: ClientId, move: Move) fails Refused {
  claim if succeeds { (old self).has_turn(client) } else { identical(self, old self) }

  // A move never costs a later turn to anyone who is connected or being waited for.
  claim if @game is not none { @players == old @players }
  claim every seat, player in old @players {
    if player.presence != :dropped_out { keeps_later_turns(old self, self, seat) }
  }

  // A move is refused only for what its player could have worked out, and the words say no more.
  claim if old @game is some(was) {
    mover = (old self).seat_of(client)
    if (old self).action_for(was.view(mover), move) fails unclear {
      fails unclear
    } else if (old self).action_for(was.view(mover), move) returns some(action) {
      if fails refused {
        was.refusal_due(mover, action) is some(due) and refused.reason == narration.explain(due)
      } else {
        was.refusal_due(mover, action) is none
      }
    } else if fails refused {
      (mover != was.turn.seat or was.is_over())
        and refused.reason == narration.explain(:not_your_turn)
    } else {
      mover == was.turn.seat
    }
  }

  seat = @seat_of(client)
  @check_started()
  action = @action_for(@running_game().view(seat), move)
  (if action is some(chosen) {
    @act(seat, chosen)
  } else {
    @running_game().pass(seat)
  }) catch refusal {
    fail Refused { reason: narration.explain(refusal) }
  }

  if @running_game().turn.seat == seat { @tell(seat, @prompt(seat)) } else { @begin_turn() }
}

// Returns none for a move that ends the turn without an action.
fn Party.action_for(self, view: View, move: Move) -> Action? {
  match move {
    :act(action) => action
    :go_to_sock(wish) => Action.run(
      view.mind.nearest_on_floor(wish, view.ferret.at)
        else fail Refused { reason: "You know of no such sock on the floor." }
    )
    :raid(name, wish) => {
      owner = @players.find_where(player => player.name == name)
        else fail Refused { reason: "No ferret here has that name." }
      Action.raid(owner, wish)
    }
    :fetch(wish) => Action.raid(view.seat, wish)
    :wait => none
  }
}

fn Party.act(edit self, actor: Seat, action: Action) {
  claim if fails { identical(self, old self) }
  claim if old @game is some(was) {
    due = was.refusal_due(actor, action)
    if fails refusal { due == refusal } else { due is none }
  }

  claim if succeeds {
    old @game is some(was)
      and @game is some(now)
      and was.turn.seat == actor
      and (now.turn.seat == actor or now.turn.is_after(was.turn))
  }

  claim @turn_began == old @turn_began
  claim if old @game is some(was) and @game is some(now) {
    every seat: Seat { seat == actor or game.is_ferret_the_same(was, now, seat) }
  }

  observations = @running_game().act(actor, action)
  for seat, observed in observations {
    if observed is some(observation) { @tell(seat, @narrator(seat).narrate(observation)) }
  }

  if action is :run(_) {
    @tell(actor, display.surroundings(@running_game().view(actor), @narrator(actor)))
  }
}

fn Party.skip_turn(edit self) {
  claim has_moved_on(old self, self)
  claim if @game is not none { @players == old @players }
  claim every seat, player in old @players {
    if player.presence != :dropped_out and (old @game)?.turn.seat != seat {
      is_undisturbed(old self, self, seat)
    }
  }

  @pass_current_turn()
  @begin_turn()
}

fn Party.pass_current_turn(edit self) {
  edit current = @running_game()
  current.pass(current.turn.seat) catch _ { panic("the game isn't over") }
}

// Follows every change of turn.
fn Party.begin_turn(edit self) {
  claim if @game is some(now) {
    @turn_began is not none
      and old @game is some(was)
      and (now.turn == was.turn or now.turn.is_after(was.turn))
  }

  // Only the turns of those who have dropped out are skipped, and all of those are.
  claim if @game is some(now) {
    @players == old @players and @players[now.turn.seat].presence != :dropped_out
  }

  claim every seat, player in old @players {
    every round: Int {
      if player.presence != :dropped_out
          and old @game is some(was)
          and was.has_turn_left(round, seat) {
        @game is some(now) and now.has_turn_left(round, seat)
      }
    }
  }

  while not @running_game().is_over()
      and @players[@running_game().turn.seat].presence is :dropped_out {
    @pass_current_turn()
  }

  if @running_game().final_world() is some(final) {
    return @finish(results.announce(final, @names()))
  }

  seat = @running_game().turn.seat
  @turn_began = Clock.monotonic()
  @tell(seat, "\n{@look(seat)}")
  for listener in 0..@players.size { @tell(listener, @prompt(listener)) }
}

fn Party.finish(edit self, announcement: Str) {
  // A deserted game only gets here by skipping every turn that was left, so it has no ending.
  if not @is_deserted() {
    keyholders = @players.filter_map(player => Keyholder { name: player.name, key: try player.key })
    @ending = Ending { party: @name, keyholders, announcement, at: Clock.monotonic() }
  }

  @game = none
  @computers = Map()
  @turn_began = none
  @players.retain(player => player.client() is not none or player.is_computer())
  @tell_everyone("\n{announcement}\n{@roll_call()}")
}

spec fn Party.has_turn(self, client: ClientId) -> Bool {
  @game is some(running)
    and @players.get(running.turn.seat) is some(player)
    and player.presence == :connected(client)
}

// Whether the game has ended, or has gone on to a later turn.
spec fn has_moved_on(before: Party, after: Party) -> Bool {
  after.game is none
    or (before.game is some(was) and after.game is some(now) and now.turn.is_after(was.turn))
}

// Whether a seat still has each turn that it had left, apart from one that was under way.
spec fn keeps_later_turns(before: Party, after: Party, seat: Seat) -> Bool {
  was = before.game else return true
  every round: Int {
    if was.has_turn_left(round, seat) and (round != was.turn.round or seat != was.turn.seat) {
      after.game is some(now) and now.has_turn_left(round, seat)
    }
  }
}

// Whether a seat still has every turn that it had left, with its ferret and its mouthful as they
// were.
spec fn is_undisturbed(before: Party, after: Party, seat: Seat) -> Bool {
  was = before.game else return true
  (if after.game is some(now) { game.is_ferret_the_same(was, now, seat) }) and every round: Int {
    if was.has_turn_left(round, seat) { after.game is some(now) and now.has_turn_left(round, seat) }
  }
}
