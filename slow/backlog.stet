// Checks that on the built server, a flood of the longest talk doesn't disconnect a player who
// isn't reading, or keep that player's commands from being carried out.
//
// It takes six minutes, so the gate doesn't run it. Give it the built program and a free port:
//     PROGRAM=tmp/main PORT=9000 stet run slow/backlog.stet
import exec
import net
import settings
import tasks

// Each guest joins, makes 20 remarks and quits. That's over 500 KB, which is more than is kept.
const round_count = 7
const guests_per_round = 14  // Any more would use up the party's notices.

// Returns all that arrives, up to and including `ending`.
fn read_through(socket: net.Conn, ending: Str) -> Text {
  var news = ""
  while not news.ends_with(ending) {
    news.add((socket.next() else panic("the connection ended before: {ending}")).utf8_lossy())
  }

  news
}

fn join(port: net.Port, name: Str) -> net.Conn {
  socket = net.connect("127.0.0.1", port)
  socket.add("join den {name}\n".bytes)
  _ = read_through(socket, if name == "Eve" { "Type start to play.\n" } else { "{name}.\n" })
  socket
}

fn main() {
  program = Env.get("PROGRAM") else panic("PROGRAM isn't set")
  port = settings.port("PORT") else panic("PORT isn't set")
  command = exec.any_program(program, ["--listen", "127.0.0.1:{port}"])
  :started(server) = exec.start(command, exec.Start { output: :pipe, error: :inherit })
    else panic("the server didn't start")
  if Exec.stream(server, :output)?.next() is none { panic("the server didn't start") }

  ann = join(port, "Ann")
  bob = join(port, "Bob")
  text = "x".repeat(252)
  for round in 0..round_count {
    if round > 0 { _ = tasks.sleep(61s) }
    for _ in 0..guests_per_round {
      guest = join(port, "Eve")
      guest.add("{"say {text}\n".repeat(20)}quit\n".bytes)
      _ = read_through(guest, "Goodbye.\n")
      _ = read_through(ann, "Eve leaves. Here now: Ann, Bob.\n")
    }
  }

  bob.add("say enough!\n".bytes)
  _ = tasks.limit_waits(10s, () => read_through(ann, "Bob says: enough!\n"))
  news = read_through(bob, "You say: enough!\n")
  remark = "{"Eve says: {text[..60]}\n".repeat(4)}Eve says: {text[240..]}\n"
  visit =
    "Eve joins. Here now: Ann, Bob, Eve. Type start to play.\nEve leaves. Here now: Ann, Bob.\n"
  visit_count = round_count * guests_per_round
  if news.replace(remark, "") != "{visit.repeat(visit_count)}You say: enough!\n" {
    panic("a remark was broken, or news was lost")
  }

  talk_count = news.count(remark)
  if talk_count * remark.size < 180 << 10 { panic("just {talk_count} remarks were kept") }
  if talk_count == 20 * visit_count { panic("the socket never filled") }

  ann.add("say sorry\n".bytes)
  _ = read_through(bob, "Ann says: sorry\n")
  if exec.stop(server, :term, 10s) is not :exited(0) { panic("the server didn't stop cleanly") }
}
