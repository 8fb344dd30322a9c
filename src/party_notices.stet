// The messages that a party has for its players, and the limit on notices of who comes and goes.
part of party

// How many comings and goings a party is told of. They cost nothing and needn't wait for a turn, so
// without a limit anyone could send the others more news than they can keep up with.
const presence_limit = rate_limit.WindowLimit { n: 30, per: 1m }

pub data Message { to: ClientId, text: Text }

fn Party.tell(edit self, seat: Seat, text: Str) {
  if @players[seat].client() is some(to) { @outgoing.push(Message { to, text }) }
}

fn Party.tell_everyone(edit self, text: Str) {
  for seat in 0..@players.size { @tell(seat, text) }
}

// Tells of a coming or going. Past the limit, only the player who caused it is told, if given.
fn Party.tell_of_presence(edit self, text: Str, cause: ClientId? = none) {
  if @try_take_notice() {
    @tell_everyone(text)
  } else if cause is some(to) {
    @outgoing.push(Message { to, text })
  }
}

fn Party.try_take_notice(edit self) -> Bool {
  @notice_allowance.try_take(presence_limit, Clock.monotonic()) is :allowed
}

fn Party.join_notice(self, name: Name) -> Text { "{capitalized(name)} joins. {@roll_call()}" }

fn Party.roll_call(self) -> Text {
  hint = if @players.size >= min_ferrets { " Type start to play." } else { "" }
  entries = @players.map(player => {
    mark = if player.presence is :computer(kind) { " ({kind.name})" } else { "" }
    "{capitalized(player.name)}{mark}"
  })

  "Here now: {entries.join(", ")}.{hint}"
}
