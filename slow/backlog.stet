// Checks that on the built server, a flood of the longest talk doesn't disconnect a player who
// isn't reading, or keep that player's commands from being carried out.
//
// It takes six minutes, so the gate doesn't run it. Give it the built program and a free port:
//     PROGRAM=tmp/main PORT=9000 stet run slow/backlog.stet
import tasks
import ../test/harness

// Each guest joins, makes 20 remarks and quits. That's over 500 KB, which is more than is kept.
const round_count = 7
const guests_per_round = 14  // Any more would use up the party's notices.

fn main() {
  server = harness.start_server()
  var ann = harness.join(server.port, "den", "Ann")
  var bob = harness.join(server.port, "den", "Bob")
  text = "x".repeat(252)
  for round in 0..round_count {
    if round > 0 { _ = tasks.sleep(61s) }
    for _ in 0..guests_per_round {
      var guest = harness.join(server.port, "den", "Eve")
      guest.send("{"say {text}\n".repeat(20)}quit\n")
      _ = guest.read_through("Goodbye.\n")
      _ = ann.read_through("Eve leaves. Here now: Ann, Bob.\n")
    }
  }

  bob.send("say enough!\n")
  _ = tasks.limit_waits(10s, () => ann.read_through("Bob says: enough!\n"))
  news = bob.read_through("You say: enough!\n")
  remark = "{"Eve says: {text[..60]}\n".repeat(4)}Eve says: {text[240..]}\n"
  visit =
    "Eve joins. Here now: Ann, Bob, Eve. Type start to play.\nEve leaves. Here now: Ann, Bob.\n"
  visit_count = round_count * guests_per_round
  if news.replace(remark, "") != "{visit.repeat(visit_count)}You say: enough!\n" {
    panic("a remark was broken, or news was lost")
  }

  talk_count = news.count(remark)
  if talk_count * remark.size < 180 << 10 { panic("just {talk_count} remarks were kept") }
  if talk_count == 20 * visit_count { panic("the socket never filled") }

  ann.send("say sorry\n")
  _ = bob.read_through("Ann says: sorry\n")
  server.stop()
}
