// These tests run the real main on a simulated network, disk and clock.
import server/scenarios { checkpoint, send_sigterm, write_bytes }

with scenarios

fn with_server(scene: fn()) {
  scenarios.run(
    main,
    settings: ["--listen", "127.0.0.1:8090", "--data", "data", "--bays", "2"],
    scene,
  )
}

// Sends a line on the named connection, which stays open, and returns what arrives.
fn send(connection: Str, line: Str) -> Text {
  write_bytes(connection, "{line}\n", 1s).bytes().utf8_lossy().trim_end()
}

test "a new chassis lists every bay in discharge" {
  with_server(() => {
    expect send("ann", "LIST") == "OK 2\n1 discharge\n2 discharge"
  })
}

test "a line that isn't a command closes the connection" {
  with_server(() => {
    reply = write_bytes("ann", "HELP\nLIST\n", 1s)
    expect reply.bytes() == "ERR bad_line\n"
    expect reply.is_closed()
  })
}

test "a shutdown doesn't wait for an idle terminal" {
  with_server(() => {
    _ = send("ann", "LIST")
    since = checkpoint()
    send_sigterm()
    expect since.exit_codes() == [0]
    expect checkpoint().at - since.at < 1000
  })
}
