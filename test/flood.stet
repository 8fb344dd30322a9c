// Checks that on the built server, just 20 remarks of a flood of the longest talk reach a player
// who isn't reading. slow/backlog.stet takes the minutes that it needs to fill that socket.
//
// This runs in an empty folder, with the program's path in PROGRAM and a free port in PORT.
import exec
import net
import settings
import tasks

const batch_count = 400  // That's 10 MB, which is more than a socket holds.
const batch_size = 100

// Returns all that arrives, up to and including `ending`.
fn read_through(socket: net.Conn, ending: Str) -> Text {
  var news = ""
  while not news.ends_with(ending) {
    news.add((socket.next() else panic("the connection ended before: {ending}")).utf8_lossy())
  }

  news
}

fn join(port: net.Port, name: Str) -> net.Conn {
  socket = net.connect("127.0.0.1", port)
  socket.add("join den {name}\n".bytes)
  _ = read_through(socket, "{name}.\n")
  socket
}

fn main() {
  program = Env.get("PROGRAM") else panic("PROGRAM isn't set")
  port = settings.port("PORT") else panic("PORT isn't set")
  command = exec.any_program(program, ["--listen", "127.0.0.1:{port}"])
  :started(server) = exec.start(command, exec.Start { output: :pipe, error: :inherit })
    else panic("the server didn't start")
  if Exec.stream(server, :output)?.next() is none { panic("the server didn't start") }

  ann = join(port, "Ann")
  bob = join(port, "Bob")
  text = "x".repeat(252)
  for batch in 0..batch_count {
    refused_count = if batch == 0 { batch_size - 20 } else { batch_size }
    ann.add("say {text}\n".repeat(batch_size).bytes)
    _ = read_through(ann, "You're talking too fast. Wait a moment.\n".repeat(refused_count))
  }

  bob.add("say enough!\n".bytes)
  _ = tasks.limit_waits(10s, () => read_through(ann, "Bob says: enough!\n"))
  news = read_through(bob, "You say: enough!\n")
  remark = "{"Ann says: {text[..60]}\n".repeat(4)}Ann says: {text[240..]}\n"
  if news != "{remark.repeat(20)}You say: enough!\n" { panic("Bob got: {news}") }
  if exec.stop(server, :term, 10s) is not :exited(0) { panic("the server didn't stop cleanly") }
}
