// What a player can read for free: the reports, and the prompt that says whose turn it is.
part of party

pub fn Party.report(self, client: ClientId, report: Report) -> Text {
  seat = @seat_of(client)
  @check_started()
  view = @running_game().view(seat)
  match report {
    :look => "{@look(seat)}\n{@prompt(seat)}"
    :socks => display.sock_report(view, @narrator(seat))
    :stashes => display.stash_report(view, @narrator(seat))
  }
}

fn Party.look(self, seat: Seat) -> Text {
  view = @running_game().view(seat)
  "{display.house_map(view)}\n{display.surroundings(view, @narrator(seat))}"
}

// Says whose turn it is. Only that player is told how many actions are left, since counting them
// would give away those that were taken out of sight.
fn Party.prompt(self, listener: Seat) -> Text {
  Turn { round, seat, actions_left } = @running_game().turn
  warning = if round >= min_rounds { " (a car is pulling up)" } else { "" }
  if listener != seat { return "Round {round}{warning}: {@names()[seat]}'s turn." }
  "Round {round}{warning}: your turn, with {actions_left.with_noun("action", "actions")} left."
}

fn Party.narrator(self, listener: Seat) -> Narrator { Narrator { listener, names: @names() } }
