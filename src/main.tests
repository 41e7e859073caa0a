// These tests run the real main on a simulated network, disk and clock.
import server/scenarios { checkpoint, send_sigterm, write_bytes }

with scenarios

fn with_server(scene: fn()) {
  scenarios.run(
    main,
    settings: [
      "--listen", "127.0.0.1:8090", "--data", "data", "--bays", "2", "--window-low-mv", "11400",
      "--window-high-mv", "12600",
    ],
    scene,
  )
}

// Sends a line on the named connection, which stays open, and returns what arrives.
fn send(connection: Str, line: Str) -> Text {
  write_bytes(connection, "{line}\n", 1s).bytes().utf8_lossy().trim_end()
}

test "a new chassis lists every bay in discharge" {
  with_server(() => {
    expect send("ann", "LIST") == """
      OK 2
      1 discharge waiting=discharge_timer goal=release rail=unknown
      2 discharge waiting=discharge_timer goal=release rail=unknown
      """
  })
}

test "a request is answered with the bay's step, or refused and logged" {
  with_server(() => {
    since = checkpoint()
    expect send("ann", "PULL 2")
      == "OK 2 discharge waiting=discharge_timer goal=release rail=unknown"
    expect send("ann", "SEAT 2") == "ERR being_released"
    for number in [-1, 0, 3, 257] { expect send("ann", "SEAT {number}") == "ERR no_such_bay" }

    expect since.was_logged(`refused bay=2 reason="being_released" event=seat`)
    expect since.was_logged(`refused bay=257 reason="no_such_bay" event=seat`)
  })
}

test "a line that isn't a command closes the connection" {
  with_server(() => {
    reply = write_bytes("ann", "HELP\nLIST\n", 1s)
    expect reply.bytes() == "ERR bad_line\n"
    expect reply.is_closed()
  })
}

test "a shutdown doesn't wait for an idle terminal" {
  with_server(() => {
    _ = send("ann", "LIST")
    since = checkpoint()
    send_sigterm()
    expect since.exit_codes() == [0]
    expect checkpoint().at - since.at < 1000
  })
}
