// Begins and ends each connection. Its first line signs it in.
import logging
import net
import tasks
import server/auth_throttle
import server/config
import server/listener
import ./protocol
import ./terminal

pub const options: listener.Options = listener.Options {
  request_read_timeout: 30s,
  shutdown_timeout: 4s,
  limits: tasks.Limits { cpu: :per_slice(10s), memory: 2 << 20 },
}

pub fn handle_connection(edit connection: listener.Connection, technicians: config.Tokens) {
  connection.mark_idle()
  line = connection.read_line(protocol.max_line_size)

  // A bad line closes the connection, since the client may be speaking some other protocol.
  sign_in = protocol.parse_sign_in(line) else return connection.send("ERR bad_line\n")
  match auth_throttle.verify_token_text(connection.socket, sign_in.token, technicians) {
    :valid(name) => terminal.serve(edit connection, name)
    :invalid => {
      logging.warn("refused", [("reason", "bad_token")])
      connection.send("ERR bad_token\n")
    }
    :try_later => connection.send("ERR try_later\n")
  }
}

pub fn send_goodbye(socket: net.Conn, reason: listener.EndReason) {
  match reason {
    :full => _ = Net.write(socket, "BYE full\n")
    :idle => _ = Net.write(socket, "BYE idle\n")
    :draining => _ = Net.write(socket, "BYE shutting_down\n")
    :too_long => _ = Net.write(socket, "ERR bad_line\n")
    :stopped(_) | :closed | :aborted => {}
  }
}
