// What the people in a party say to each other.
part of party

// How many remarks each player is allowed. A flood of them would hold up a slow reader's news.
pub const talk_limit = rate_limit.WindowLimit { n: 20, per: 1m }

// Takes one remark from the speaker's allowance. The party doesn't keep the words.
pub fn Party.count_remark(edit self, speaker: ClientId) fails Refused {
  claim differ_only_in_allowance(old self, self, speaker)

  seat = @seat_of(speaker)
  if @players[seat].talk_allowance.try_take(talk_limit, Clock.monotonic()) is not :allowed {
    fail Refused { reason: "You're talking too fast. Wait a moment." }
  }
}

pub fn Party.listeners_of(self, speaker: ClientId) -> List<ClientId> {
  // Talk goes to just the other people who are connected in this party.
  claim every client: ClientId {
    result.has(client) == (client != speaker and @has_client(client))
  }

  @players.filter_map(player => player.client()).filter(client => client != speaker)
}

// Returns the lines in which the listeners get a remark.
pub fn Party.quote(self, speaker: ClientId, remark: Remark) -> List<Text> {
  // Each piece of what was said is on its own line, after the speaker's own name.
  claim any player in @players {
    player.presence == :connected(speaker)
      and result == wrapping.pieces(remark).map(piece => "{capitalized(player.name)} says: {piece}")
  }

  // Nothing in a line can begin another, or move a terminal's cursor.
  claim every line in result {
    every byte in line.bytes { byte >= ' ' }
  }

  // No line wraps at 80 columns, since no character takes more columns than bytes.
  claim every line in result { line.size < 80 }

  name = capitalized(@players[@seat_of(speaker)].name)
  wrapping.pieces(remark).map(piece => "{name} says: {piece}")
}

// Whether nothing has changed but that client's allowance of remarks.
pub spec fn differ_only_in_allowance(before: Party, after: Party, speaker: ClientId) -> Bool {
  identical(after, Party { ..before, players: after.players })
    and after.players.size == before.players.size
    and every seat, was in before.players {
      identical(after.players[seat], was)
        or (was.presence == :connected(speaker) and identical(after.players[seat], Player {
          ..was,
          talk_allowance: after.players[seat].talk_allowance,
        }))
    }
}

pub spec fn Party.has_client(self, client: ClientId) -> Bool {
  @players.any(player => player.presence == :connected(client))
}
