// Proves that the answers which a player gets for free say nothing of what's hidden from them. Each
// function swaps the party's game for one that differs only in secret, and asks the same of both.
// Nothing calls this code.
part of party

pub fn is_report_the_same(party: Party, other: Game, client: ClientId, report: Report) -> Bool
    fails nothing {
  proved require party.game is some(actual)
    and game.differ_only_in_secret(actual, other, party.seat_of(client))
  claim result

  twin = Party { ..party, game: other }
  proof game.view_keeps_secrets(party.running_game(), other, party.seat_of(client))
  first: Text? = party.report(client, report) catch _ { none }
  second: Text? = twin.report(client, report) catch _ { none }
  first is not none and first == second
}

pub fn is_refusal_the_same(party: Party, other: Game, client: ClientId, move: Move) -> Bool
    fails nothing {
  proved require party.game is some(actual)
    and game.differ_only_in_secret(actual, other, party.seat_of(client))
  claim result

  twin = Party { ..party, game: other }
  proof game.view_keeps_secrets(party.running_game(), other, party.seat_of(client))
  proof game.refusal_keeps_secrets(party.running_game(), other, party.seat_of(client))
  refusal_of(party, client, move) == refusal_of(twin, client, move)
}

fn refusal_of(take party: Party, client: ClientId, move: Move) -> Refused? {
  party.play(client, move) catch refused { return refused }
  none
}
