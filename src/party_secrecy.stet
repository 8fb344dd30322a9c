// Proves that the answers which a player gets for free, and a computer ferret's choices, say
// nothing of what's hidden from them. Each function swaps the party's game for one that differs
// only in secret, and asks the same of both. Nothing calls this code.
part of party

pub fn is_report_the_same(party: Party, other: Game, client: ClientId, report: Report) -> Bool
    fails nothing {
  proved require party.game is some(actual)
    and game.differ_only_in_secret(actual, other, party.seat_of(client))
  claim result

  twin = Party { ..party, game: other }
  proof game.view_keeps_secrets(party.running_game(), other, party.seat_of(client))
  first: Text? = party.report(client, report) catch _ { none }
  second: Text? = twin.report(client, report) catch _ { none }
  first is not none and first == second
}

pub fn is_refusal_the_same(party: Party, other: Game, client: ClientId, move: Move) -> Bool
    fails nothing {
  proved require party.game is some(actual)
    and game.differ_only_in_secret(actual, other, party.seat_of(client))
  claim result

  twin = Party { ..party, game: other }
  proof game.view_keeps_secrets(party.running_game(), other, party.seat_of(client))
  proof game.refusal_keeps_secrets(party.running_game(), other, party.seat_of(client))
  refusal_of(party, client, move) == refusal_of(twin, client, move)
}

// A computer ferret chooses the same, and is left thinking the same, whatever is hidden from it and
// whatever the other computer ferrets are thinking.
pub fn is_choice_the_same(
  party: Party,
  other: Game,
  others: Map<Seat, Computer>,
) -> ProofOnly<Bool> {
  proved require party.game is some(actual)
    and game.differ_only_in_secret(actual, other, actual.turn.seat)
    and identical(party.computers.get(actual.turn.seat), others.get(actual.turn.seat))
  claim result

  seat = party.running_game().turn.seat
  var first = copy party, second = Party { ..party, game: other, computers: others }
  proof game.view_keeps_secrets(party.running_game(), other, seat)
  first_choice = first.ask_computer()
  second_choice = second.ask_computer()
  proof_only(
    first_choice == second_choice
      and identical(first.computers.get(seat), second.computers.get(seat))
  )
}

fn refusal_of(take party: Party, client: ClientId, move: Move) -> Refused? {
  party.play(client, move) catch refused { return refused }
  none
}
