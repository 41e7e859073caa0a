// Handles one connection: it reads each line, and sends the reply.
import error
import net
import tasks
import server/listener
import ./bay { Refusal }
import ./engine
import ./protocol

pub const options: listener.Options = listener.Options {
  shutdown_timeout: 4s,
  limits: tasks.Limits { cpu: :per_slice(10s), memory: 2 << 20 },
}

pub fn handle_connection(edit connection: listener.Connection) {
  loop {
    connection.mark_idle()  // A shutdown doesn't wait for a connection that is between requests.
    line = connection.read_line(protocol.max_line_size)

    // A bad line closes the connection, since the client may be speaking some other protocol.
    request = protocol.parse_technician_line(line) else return connection.send("ERR bad_line\n")
    reply = respond(request, "technician") catch failure {
      match failure {
        Refusal(refusal) => "ERR {refusal.name}\n"
        error.Error(_) => "ERR storage\n"
      }
    }

    connection.send(reply)
  }
}

fn respond(request: protocol.Request, name: Str) -> Text {
  match request {
    :list => protocol.listing(engine.statuses())
    :tell(number, event) => "OK {protocol.status_line(engine.tell(number, event, name))}\n"
  }
}

pub fn send_goodbye(socket: net.Conn, reason: listener.EndReason) {
  match reason {
    :full => _ = Net.write(socket, "BYE full\n")
    :idle => _ = Net.write(socket, "BYE idle\n")
    :draining => _ = Net.write(socket, "BYE shutting_down\n")
    :too_long => _ = Net.write(socket, "ERR bad_line\n")
    :stopped(_) | :closed | :aborted => {}
  }
}
