// The players who share a house, and what each of them is told.
import ./command { Name, Refused }
import ./narration { capitalized }
import ./world { max_ferrets }

// Identifies a connection, and is never used again.
pub type ClientId = distinct Int

pub data Message { to: ClientId, text: Text }

data Player { name: Name, client: ClientId }

pub type Party { players: List<Player> = [], outgoing: List<Message> = [] }

pub fn Party.new() -> Party { Party {} }

pub fn Party.is_deserted(self) -> Bool { @players.is_empty() }

// Returns what the players have to be sent, in order.
pub fn Party.take_messages(edit self) -> List<Message> { replace(edit @outgoing, []) }

pub fn Party.join(edit self, client: ClientId, name: Name) {
  if @players.size >= max_ferrets { fail Refused { reason: "That party is full." } }
  if name == "you" or @players.any(player => player.name == name) {
    fail Refused { reason: "That name is taken." }
  }

  @players.push(Player { name, client })
  @tell_everyone("{capitalized(name)} joins. {@roll_call()}")
}

pub fn Party.leave(edit self, client: ClientId) {
  player = @players.remove(@seat_of(client))
  @tell_everyone("{capitalized(player.name)} leaves. {@roll_call()}")
}

fn Party.seat_of(self, client: ClientId) -> Int {
  @players.find_where(player => player.client == client) else panic("the client is in this party")
}

fn Party.names(self) -> List<Text> { @players.map(player => capitalized(player.name)) }

fn Party.roll_call(self) -> Text { "Here now: {@names().join(", ")}." }

fn Party.tell(edit self, seat: Int, text: Str) {
  @outgoing.push(Message { to: @players[seat].client, text })
}

fn Party.tell_everyone(edit self, text: Str) {
  for seat in 0..@players.size { @tell(seat, text) }
}
