// Handles one connection: it reads each line, and sends the reply.
import net
import tasks
import server/listener
import ./chassis

const max_line_size = 256

pub const options: listener.Options = listener.Options {
  shutdown_timeout: 4s,
  limits: tasks.Limits { cpu: :per_slice(10s), memory: 2 << 20 },
}

pub fn handle_connection(edit connection: listener.Connection) {
  loop {
    connection.mark_idle()  // A shutdown doesn't wait for a connection that is between requests.

    // A bad line closes the connection, since the client may be speaking some other protocol.
    if connection.read_line(max_line_size) != "LIST" { return connection.send("ERR bad_line\n") }
    bays = chassis.saved_bays() catch _ { return connection.send("ERR storage\n") }
    connection.send("OK {bays.size}\n")
    for index, bay in bays { connection.send("{index + 1} {bay.step.name}\n") }
  }
}

pub fn send_goodbye(socket: net.Conn, reason: listener.EndReason) {
  match reason {
    :full => _ = Net.write(socket, "BYE full\n")
    :idle => _ = Net.write(socket, "BYE idle\n")
    :draining => _ = Net.write(socket, "BYE shutting_down\n")
    :too_long => _ = Net.write(socket, "ERR bad_line\n")
    :stopped(_) | :closed | :aborted => {}
  }
}
