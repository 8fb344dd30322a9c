// Says what's hidden from a player, and proves that their view and refusals don't depend on it.
part of game

// Whether two games that are under way differ only in what's hidden from one player. That includes
// where the socks are, the others' memories, the ferrets out of view, the last round, and how many
// actions another ferret has left.
pub spec fn differ_only_in_secret(a: Game, b: Game, seat: Seat) -> Bool {
  a.turn.round <= a.last_round
    and b.turn.round <= b.last_round
    and a.turn.round == b.turn.round
    and a.turn.seat == b.turn.seat
    and (a.turn.seat != seat or a.turn.actions_left == b.turn.actions_left)
    and a.minds.size == b.minds.size
    and 0 <= seat < a.minds.size
    and identical(a.minds[seat], b.minds[seat])
    and a.world.ferrets[seat] == b.world.ferrets[seat]
    and every other, ferret in a.world.ferrets {
      ferret == b.world.ferrets[other]
        or (senses.is_hidden(ferret, a.world.ferrets[seat].at)
          and senses.is_hidden(b.world.ferrets[other], a.world.ferrets[seat].at))
    }
}

pub proof fn view_keeps_secrets(a: Game, b: Game, seat: Seat) {
  require differ_only_in_secret(a, b, seat)
  claim if a.view(seat) returns first and b.view(seat) returns second { identical(first, second) }

  filter_same(
    range_list(0, a.minds.size),
    other => senses.is_in_view(a.world, seat, other),
    other => senses.is_in_view(b.world, seat, other),
  )
}

pub proof fn refusal_keeps_secrets(a: Game, b: Game, seat: Seat) {
  require differ_only_in_secret(a, b, seat)
  claim every action: Action { a.refusal_due(seat, action) == b.refusal_due(seat, action) }
}
