// Begins and ends each connection. Its first line signs it in.
import net
import tasks
import server/auth_throttle
import server/config
import server/listener
import ./audit
import ./firmware
import ./protocol { Timers, error_line }
import ./terminal

pub const options: listener.Options = listener.Options {
  request_read_timeout: 30s,
  shutdown_timeout: 4s,
  // These are short, so that a caller can't keep the firmware's room by staying silent, or by
  // sending more after it's been turned away.
  first_byte_timeout_when_full: 100ms,
  close_wait: 20ms,
  memory_per_connection: 64 << 10,  // A terminal that streams requests needs nearly this much.
  limits: tasks.Limits { cpu: :per_slice(10s), memory: 8 << 20 },  // The link's inbox needs most.
}

pub data Callers { technicians: config.Tokens, firmware: config.Tokens }

pub fn handle_connection(edit connection: listener.Connection, callers: Callers, timers: Timers) {
  // Each role needs one of its own tokens, and is logged under that token's name.
  claim before terminal.serve(_, name) { has_signed_in(name, callers.technicians) }
  claim before firmware.serve(_, name, _) { has_signed_in(name, callers.firmware) }

  connection.mark_idle()
  line = connection.read_line(protocol.max_line_size)

  // A bad line closes the connection, since the client may be speaking some other protocol.
  sign_in = protocol.parse_sign_in(line) else return connection.send(error_line(:bad_line))
  tokens = match sign_in.role {
    :technician => callers.technicians
    :firmware => callers.firmware
  }

  match auth_throttle.verify_token_text(connection.socket, sign_in.token, tokens) {
    :valid(name) => match sign_in.role {
      :technician => terminal.serve(edit connection, name)
      :firmware => firmware.serve(edit connection, name, timers)
    } catch :too_long {
      audit.refused_caller(:bad_line, name)
      fail listener.EndReason.too_long
    }
    :invalid => {
      audit.refused_token(sign_in.role)
      connection.send(error_line(:bad_token))
    }
    :try_later => connection.send(error_line(:try_later))
  }
}

spec fn has_signed_in(name: Str, tokens: config.Tokens) -> Bool {
  any auth_throttle.verify_token_text(_, _, checked) returned :valid(owner) {
    identical(checked, tokens) and owner == name
  }
}

pub fn send_goodbye(socket: net.Conn, reason: listener.EndReason) {
  if protocol.last_line(reason) is some(line) { _ = Net.write(socket, line) }
}
