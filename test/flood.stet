// Checks that on the built server, just 20 remarks of a burst of the longest talk reach a player
// who isn't reading. slow/backlog.stet takes the minutes that it needs to fill that socket.
import tasks
import ./harness

const burst_size = 100

fn main() {
  server = harness.start_server()
  var ann = harness.join(server.port, "den", "Ann"), bob = harness.join(server.port, "den", "Bob")
  _ = ann.read_through("Bob joins.")
  text = "x".repeat(252)
  ann.send("say {text}\n".repeat(burst_size))
  for index in 0..burst_size {
    due = if index < 20 { "You say: {text}\n" } else { "You're talking too fast. Wait a moment.\n" }
    if ann.next_line() != due { panic("remark {index} didn't get: {due}") }
  }

  bob.send("say enough!\n")
  _ = tasks.limit_waits(10s, () => ann.read_through("Bob says: enough!\n"))
  news = bob.read_through("You say: enough!\n")
  remark = "{"Ann says: {text[..60]}\n".repeat(4)}Ann says: {text[240..]}\n"
  if news != "{remark.repeat(20)}You say: enough!\n" { panic("Bob got: {news}") }
  server.stop()
}
