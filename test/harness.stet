// What the scripts share: running the built server, and talking to it on real sockets.
//
// A script runs in an empty folder, with the program's path in PROGRAM and a free port in PORT.
import exec
import net
import settings
import streams

pub type Server { child: exec.Child, pub readonly port: net.Port }

// Returns once the server is listening.
pub fn start_server() -> Server {
  program = Env.get("PROGRAM") else panic("PROGRAM isn't set")
  port = settings.port("PORT") else panic("PORT isn't set")
  command = exec.any_program(program, ["--listen", "127.0.0.1:{port}"])
  :started(child) = exec.start(command, exec.Start { output: :pipe, error: :inherit })
    else panic("the server didn't start")
  if Exec.stream(child, :output)?.next() is none { panic("the server didn't start") }
  Server { child, port }
}

// Checks that the server stops cleanly, even with clients still connected.
pub fn Server.stop(self) {
  if exec.stop(@child, :term, 10s) is not :exited(0) { panic("the server didn't stop cleanly") }
}

pub type Client { socket: net.Conn, lines: streams.LineReader }

pub fn connect(port: net.Port) -> Client {
  Client {
    socket: net.connect("127.0.0.1", port),
    lines: streams.LineReader.new_fail_fast(max_line_bytes: 4096),
  }
}

// Connects a player to a party, and reads the notice of that. `name` is as the server shows it.
pub fn join(port: net.Port, party: Str, name: Str) -> Client {
  var client = connect(port)
  client.send("join {party} {name}\n")
  _ = client.read_through("{name} joins.")
  client
}

pub fn Client.send(self, text: Str) { @socket.add(text.bytes) }

// Returns the next line with its ending, or none once the server has closed the connection.
pub fn Client.next_line(edit self) -> Text? {
  if @socket.next_line(edit @lines) { @lines.line_with_ending().utf8_lossy() } else { none }
}

// Returns the next lines, up to and including the first for which `is_last` is true.
pub fn Client.read_until(edit self, is_last: fn(Str) -> Bool) -> Text {
  var news = ""
  loop {
    line = @next_line() else panic("the connection ended after: {news}")
    news.add(line)
    if is_last(line) { return news }
  }
}

// Returns the next lines, up to and including the first that contains `awaited`.
pub fn Client.read_through(edit self, awaited: Str) -> Text {
  @read_until(line => line.contains(awaited))
}

// Returns all that arrives until the server closes the connection.
pub fn Client.read_to_end(edit self) -> Text {
  var news = ""
  while @next_line() is some(line) { news.add(line) }
  news
}
