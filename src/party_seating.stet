// Who has a seat: joining, inviting, leaving, being cut off, and coming back with a key.
part of party

const computer_names: List<Name> = ["bandit", "noodle", "pickle", "slinky", "ziggy"]

pub fn Party.join(edit self, client: ClientId, name: Name) {
  @check_room()
  if narration.is_reserved(name) or @has_name(name) {
    fail Refused { reason: "That name is taken." }
  }

  if not @try_take_notice() {
    fail Refused { reason: "That party is busy. Try again in a minute." }
  }

  @players.push(Player { name, presence: :connected(client), key: codec.hex(Random.bytes(16)) })
  @tell_everyone(@join_notice(name))
}

pub fn Party.invite(edit self, client: ClientId, kind: Kind) {
  @check_room()
  name = computer_names.first_where(each => not @has_name(each))
    else panic("there's a name for every seat")

  @players.push(Player { name, presence: :computer(kind), key: none })
  @tell_of_presence(@join_notice(name), cause: client)
}

pub fn Party.shoo(edit self, client: ClientId, name: Name) {
  @check_between_games()
  seat = @players.find_where(player => player.is_computer() and player.name == name)
    else fail Refused { reason: "No computer ferret here has that name." }

  _ = @players.remove(seat)
  @tell_of_presence("{capitalized(name)} leaves. {@roll_call()}", cause: client)
}

// For a player who leaves on purpose, and so isn't waited for.
pub fn Party.leave(edit self, client: ClientId) {
  claim if not (old self).has_turn(client) { identical(@game, old @game) }

  // Nobody else loses a turn, or stops being waited for.
  claim every seat, player in old @players {
    if player.presence != :connected(client) and player.presence != :dropped_out {
      keeps_later_turns(old self, self, seat) and (@game is none or @players[seat] == player)
    }
  }

  seat = @seat_of(client)
  name = capitalized(@players[seat].name)
  if @game is none {
    _ = @players.remove(seat)
    return @tell_of_presence("{name} leaves. {@roll_call()}")
  }

  @drop_out(seat)
  if @game?.turn.seat == seat { @skip_turn() }
}

pub fn Party.cut_off(edit self, client: ClientId, now: MonotonicTime) {
  // Being cut off costs no turn or action, and begins a whole new wait for just that player.
  claim identical(@game, old @game)
  claim if @game is not none {
    every seat, player in old @players {
      @players[seat].presence
        == if seat == (old self).seat_of(client) { Presence.cut_off(now) } else { player.presence }
    }
  }

  if @game is none { return @leave(client) }
  seat = @seat_of(client)
  @players[seat].presence = :cut_off(now)
  @tell_of_presence("{@names()[seat]} has been cut off, and has two minutes to come back.")
}

fn Party.drop_out(edit self, seat: Seat) {
  @players[seat].presence = :dropped_out
  @tell_of_presence("{@names()[seat]} has dropped out, and that ferret dozes where it is.")
}

pub fn Party.seat_for_key(self, key: Str) -> Seat? {
  @players.find_where(player => player.has_key(key))
}

fn Player.has_key(self, key: Str) -> Bool {
  @key is some(own) and sha256.constant_time_eq(own, key)
}

// Gives a seat to a new connection. Returns the one that had it, which may be dead without the
// server knowing yet.
pub fn Party.rejoin(edit self, client: ClientId, seat: Seat) -> ClientId? {
  claim identical(@game, old @game)
  claim every other, player in old @players {
    @players[other].presence
      == if other == seat { Presence.connected(client) } else { player.presence }
  }

  previous = @players[seat].client()
  @players[seat].presence = :connected(client)
  @tell_of_presence("{@names()[seat]} is back.", cause: client)
  @tell(seat, if @game is none { @roll_call() } else { @report(client, :look) })
  previous
}

fn Party.check_room(self) {
  @check_between_games()
  if @players.size >= max_ferrets { fail Refused { reason: "That party is full." } }
}

fn Party.check_between_games(self) {
  if @game is not none {
    fail Refused { reason: "That party is in the middle of a game." }
  }
}

fn Party.has_name(self, name: Name) -> Bool { @players.any(player => player.name == name) }
