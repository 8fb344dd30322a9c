// Says what's hidden from a player, and proves that their view and refusals don't depend on it, and
// that they can't tell a pretended stash from a real one.
part of game

// Whether two games that are under way differ only in what's hidden from one player. That includes
// where the socks are, the others' memories, the ferrets out of view, the last round, and how many
// actions another ferret has left.
pub spec fn differ_only_in_secret(a: Game, b: Game, seat: Seat) -> Bool {
  a.turn.round <= a.last_round
    and b.turn.round <= b.last_round
    and a.turn.round == b.turn.round
    and a.turn.seat == b.turn.seat
    and (a.turn.seat != seat or a.turn.actions_left == b.turn.actions_left)
    and a.minds.size == b.minds.size
    and 0 <= seat < a.minds.size
    and identical(a.minds[seat], b.minds[seat])
    and a.world.ferrets[seat] == b.world.ferrets[seat]
    and every other, ferret in a.world.ferrets {
      ferret == b.world.ferrets[other]
        or (senses.is_hidden(ferret, a.world.ferrets[seat].at)
          and senses.is_hidden(b.world.ferrets[other], a.world.ferrets[seat].at))
    }
}

pub proof fn view_keeps_secrets(a: Game, b: Game, seat: Seat) {
  require differ_only_in_secret(a, b, seat)
  claim if a.view(seat) returns first and b.view(seat) returns second { identical(first, second) }

  filter_same(
    range_list(0, a.minds.size),
    other => senses.is_in_view(a.world, seat, other),
    other => senses.is_in_view(b.world, seat, other),
  )
}

pub proof fn refusal_keeps_secrets(a: Game, b: Game, seat: Seat) {
  require differ_only_in_secret(a, b, seat)
  claim every action: Action { a.refusal_due(seat, action) == b.refusal_due(seat, action) }
}

// Plays a real stash and a pretended one from the same position, and compares all that an onlooker
// could be shown. Nothing calls this, since it's here to be proved.
pub fn is_pretense_perfect(game: Game, actor: Seat, wish: Wish, onlooker: Seat) -> ProofOnly<Bool> {
  require onlooker != actor
  claim result

  var real = copy game, pretended = copy game
  seen_real: List<Observation?>? = real.act(actor, :stash(wish)) catch _ { none }
  seen_pretended: List<Observation?>? = pretended.act(actor, :pretend(wish)) catch _ { none }
  prove identical(real.world.ferrets, pretended.world.ferrets)
  prove real.turn == pretended.turn
  prove (seen_real is none) == (seen_pretended is none)
  prove if seen_real is some(a) and seen_pretended is some(b) and 0 <= onlooker < a.size {
    identical(a[onlooker], b[onlooker])
  }

  prove if 0 <= onlooker < game.minds.size {
    identical(real.minds[onlooker], pretended.minds[onlooker])
  }

  real_view = real.view(onlooker)
  pretended_view = pretended.view(onlooker)
  proof_only(
    real.turn == pretended.turn
      and identical(real_view, pretended_view)
      and (real.is_over() or differ_only_in_secret(real, pretended, onlooker))
      and match (seen_real, seen_pretended) {
        (some(a), some(b)) => identical(a[onlooker], b[onlooker])
        (none, none) => true
        else => false
      }
  )
}
