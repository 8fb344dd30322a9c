// Checks the built server for what a simulation can't show: real sockets and many players.
//
// This runs in an empty folder, with the program's path in PROGRAM and a free port in PORT.
import exec
import net
import settings

// Reads until `wanted` has arrived, and returns all that was read.
fn read_until(client: net.Conn, wanted: Str) -> Text {
  var text = ""
  while not text.contains(wanted) {
    text.add((client.next() else panic("the connection ended after: {text}")).utf8_lossy())
  }

  text
}

fn main() {
  program = Env.get("PROGRAM") else panic("PROGRAM isn't set")
  port = settings.port("PORT") else panic("PORT isn't set")
  command = exec.any_program(program, ["--listen", "127.0.0.1:{port}"])
  :started(server) = exec.start(command, exec.Start { output: :pipe, error: :inherit })
    else panic("the server didn't start")
  if Exec.stream(server, :output)?.next() is none { panic("the server didn't start") }

  var clients = List<net.Conn>()
  for _ in 0..100 { clients.push(net.connect("127.0.0.1", port)) }
  for i, client in clients { client.add("join den{i / 5} f{i}\n".bytes) }
  for i, client in clients { _ = read_until(client, "F{i} joins.") }

  if exec.stop(server, :term, 10s) is not :exited(0) { panic("the server didn't stop cleanly") }
}
