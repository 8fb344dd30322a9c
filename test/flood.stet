// Checks that on the built server, a flood of the longest talk doesn't disconnect a player who
// isn't reading, or keep that player's commands from being carried out.
//
// This runs in an empty folder, with the program's path in PROGRAM and a free port in PORT.
import exec
import net
import settings
import tasks

const batch_count = 400  // That's 10 MB, which is more than a socket holds.
const batch_size = 100

// Returns all that arrives, up to and including `ending`.
fn read_through(socket: net.Conn, ending: Str) -> Text {
  var news = ""
  while not news.ends_with(ending) {
    news.add((socket.next() else panic("the connection ended before: {ending}")).utf8_lossy())
  }

  news
}

fn join(port: net.Port, name: Str) -> net.Conn {
  socket = net.connect("127.0.0.1", port)
  socket.add("join den {name}\n".bytes)
  _ = read_through(socket, "{name}.\n")
  socket
}

fn main() {
  program = Env.get("PROGRAM") else panic("PROGRAM isn't set")
  port = settings.port("PORT") else panic("PORT isn't set")
  command = exec.any_program(program, ["--listen", "127.0.0.1:{port}"])
  :started(server) = exec.start(command, exec.Start { output: :pipe, error: :inherit })
    else panic("the server didn't start")
  if Exec.stream(server, :output)?.next() is none { panic("the server didn't start") }

  ann = join(port, "Ann")
  bob = join(port, "Bob")
  text = "x".repeat(252)
  for _ in 0..batch_count {
    ann.add("say {text}\n".repeat(batch_size).bytes)
    _ = read_through(ann, "You say: {text}\n".repeat(batch_size))
  }

  bob.add("say enough!\n".bytes)
  _ = tasks.limit_waits(10s, () => read_through(ann, "Bob says: enough!\n"))
  news = read_through(bob, "You say: enough!\n")
  talk_count = news.count("Ann says: {text}\n")
  if talk_count != news.count("\n") - 1 { panic("a line was broken") }
  if talk_count < 700 {
    panic("just {talk_count} lines of talk were kept, which is under 192 KB")
  }

  ann.add("say sorry\n".bytes)
  _ = read_through(bob, "Ann says: sorry\n")
  if exec.stop(server, :term, 10s) is not :exited(0) { panic("the server didn't stop cleanly") }
}
