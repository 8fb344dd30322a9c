// Handles one connection: it runs each line as a command, and sends whatever reaches its outbox.
import net
import shared_state
import tasks
import server/listener
import ./command { Refused, Unknown, max_command_size }
import ./lobby { Shared }
import ./outbox { Outbox, max_news_size, max_queued_remarks }
import ./party { ClientId }

// The longest line that's read from a player. One that's too long for a command is only refused.
const max_player_line_size = 4096

const max_remark_size = 2 * max_command_size  // This allows for the name before each piece.
const idle_timeout = 1h                       // A player may have a long wait for friends.

const greeting = "Welcome to Ferrets Under the Sofa. Type help, or join PARTY NAME to play.\n"
const too_long = "That line is too long."

pub const options: listener.Options = listener.Options {
  idle_timeout,
  read_timeout: 1m,
  shutdown_timeout: 4s,
  files_per_connection: 0,
  memory_per_connection: 2 * (max_news_size + max_queued_remarks * max_remark_size),
  limits: tasks.Limits { cpu: :per_slice(10s), memory: 4 << 20 },
}

// However the connection ends, even in a panic, its Guest is dropped, and that runs the cleanup.
unique type Guest { id: ClientId } cleanup disconnect(id)

fn disconnect(id: ClientId) {
  shared_state.change(Shared, (state, tx) => state.disconnect(edit tx, id))
}

pub fn handle_connection(edit connection: listener.Connection) {
  guest = Guest { id: shared_state.change(Shared, (state, _) => state.connect()) }
  connection.send(greeting)
  var may_hold_talk = false
  loop {
    outbox = shared_state.change(Shared, (state, _) => state.take_outbox(guest.id))
    is_last = outbox.is_last
    send_outbox(edit connection, outbox, edit may_hold_talk)
    if is_last { return }

    connection.mark_idle()
    is_player = shared_state.read(Shared, state => state.is_in_party(guest.id))
    line = connection.read_line_or(
      if is_player { max_player_line_size } else { max_command_size },
      lobby.output_signal(guest.id),
      () => shared_state.read(Shared, state => state.has_output(guest.id)),
    ) else continue

    run_line(guest.id, line) catch e {
      match e {
        Refused(refused) => tell(guest.id, refused.reason)
        Unknown(_) => reject_unknown(guest.id)
      }
    }
  }
}

// `may_hold_talk` is true from when talk is sent until the socket is found empty.
fn send_outbox(
  edit connection: listener.Connection,
  take outbox: Outbox,
  edit may_hold_talk: Bool,
) {
  if outbox.has_talk() or may_hold_talk {
    connection.flush()  // The backlog doesn't count what the connection is holding back.
    backlog = Net.unacked_bytes(connection.socket)
    outbox.drop_talk_if_behind(backlog)
    may_hold_talk = outbox.has_talk() or (may_hold_talk and backlog > 0)
  }

  // Others decide how much talk there is, so a socket that's full of it isn't this client's fault.
  connection.write_timeout = if may_hold_talk { idle_timeout } else { none }
  connection.send(outbox.into_text())
}

fn run_line(id: ClientId, line: [u8]) {
  if line.size > max_command_size { fail Refused { reason: too_long } }
  parsed = command.parse(line) else return
  shared_state.change(Shared, (state, tx) => state.run(edit tx, id, parsed))
}

fn tell(id: ClientId, text: Str) {
  shared_state.change(Shared, (state, tx) => state.tell(edit tx, id, text))
}

// A player's typo is forgiven, but a stranger may be speaking some other protocol.
fn reject_unknown(id: ClientId) {
  shared_state.change(Shared, (state, tx) => {
    if state.is_in_party(id) {
      state.tell(edit tx, id, "That isn't a command. Type help for a list.")
    } else {
      state.dismiss(edit tx, id, "That isn't a command. Connect again, and type: join PARTY NAME")
    }
  })
}

// The listener calls this whenever a connection ends, unless handle_connection returned normally.
pub fn send_goodbye(socket: net.Conn, reason: listener.EndReason) {
  match reason {
    :full => _ = Net.write(socket, "The server is full. Try again later.\n")
    :draining => _ = Net.write(socket, "The server is shutting down.\n")
    :idle => _ = Net.write(socket, "You were silent for too long.\n")
    :too_long => _ = Net.write(socket, "{too_long}\n")
    :stopped(_) | :closed | :aborted => {}
  }
}
