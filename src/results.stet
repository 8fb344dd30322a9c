// What everyone is told when the humans come home, and there's nothing left to hide.
import ./narration { listed, sock_list }
import ./score
import ./house { Hideout }
import ./socks { Stash }
import ./world { World }

pub fn announce(final: World, names: [Text]) -> Text {
  scores = List.filled_by(names.size, seat => score.score(final, seat))
  var lines: List<Text> = ["The humans are home!"], winners = List<Text>()
  for seat, own in scores {
    pairs = own.pairs.with_noun("pair", "pairs")
    lines.push("{names[seat]}: {pairs}, of {own.socks.with_noun("sock", "socks")} stashed.")
    for hideout in Hideout.all {
      hoard = final.socks_at(:stashed(Stash { owner: seat, hideout }))
      if not hoard.is_empty() { lines.push("  {hideout.phrase}: {sock_list(hoard)}") }
    }

    mouthful = final.socks_at(:carried(seat))
    if not mouthful.is_empty() { lines.push("  caught carrying: {sock_list(mouthful)}") }
    if score.is_winner(own, scores) { winners.push(names[seat]) }
  }

  lines.push(match winners {
    [] => "Nobody hid a pair, so the humans win."
    [winner] => "{winner} wins!"
    else => "{listed(winners)} share the win!"
  })

  lines.join("\n")
}
