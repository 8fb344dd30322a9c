// What the people in a party say to each other.
part of party

// How many remarks each player is allowed. A flood of them would hold up a slow reader's news.
pub const talk_limit = rate_limit.WindowLimit { n: 20, per: 1m }

// One remark, whose lines have to reach each listener together.
pub data Talk { listeners: List<ClientId>, lines: List<Text> }

// Counts a remark, and returns what the others are to be told. The party doesn't keep the words.
pub fn Party.pass_on(edit self, speaker: ClientId, speech: Speech) -> Talk fails Refused {
  claim differ_only_in_remarks(old self, self, speaker)

  // It goes to just the other people who are connected in this party.
  claim if succeeds {
    every client: ClientId {
      result.listeners.has(client) == (client != speaker and @has_client(client))
    }
  }

  // Each piece of what was said is on its own line, after the speaker's own name.
  claim if succeeds {
    any player in @players {
      player.presence == :connected(speaker)
        and result.lines
          == wrapping.pieces(speech).map(piece => "{capitalized(player.name)} says: {piece}")
    }
  }

  // Nothing in a line can begin another, or move a terminal's cursor.
  claim if succeeds {
    every line in result.lines {
      every byte in line.bytes { byte >= ' ' }
    }
  }

  // No line wraps at 80 columns, since no character takes more columns than bytes.
  claim if succeeds {
    every line in result.lines { line.size < 80 }
  }

  seat = @seat_of(speaker)
  if @players[seat].remarks.try_take(talk_limit, Clock.monotonic()) is not :allowed {
    fail Refused { reason: "You're talking too fast. Wait a moment." }
  }

  name = capitalized(@players[seat].name)
  Talk {
    listeners: @players.filter_map(player => player.client()).filter(client => client != speaker),
    lines: wrapping.pieces(speech).map(piece => "{name} says: {piece}"),
  }
}

// Whether nothing has changed but the count of that client's remarks.
pub spec fn differ_only_in_remarks(before: Party, after: Party, speaker: ClientId) -> Bool {
  identical(after, Party { ..before, players: after.players })
    and after.players.size == before.players.size
    and every seat, was in before.players {
      identical(after.players[seat], was)
        or (was.presence == :connected(speaker) and identical(after.players[seat], Player {
          ..was,
          remarks: after.players[seat].remarks,
        }))
    }
}

pub spec fn Party.has_client(self, client: ClientId) -> Bool {
  @players.any(player => player.presence == :connected(client))
}
