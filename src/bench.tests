// Helpers for the tests that run the real main on a simulated network, disk and clock.
import server/scenarios { set_disk_fault, wait, write_bytes, write_bytes_until }

pub const technician_token = "technician-token-0123456789"
pub const firmware_token = "firmware-token-0123456789"

pub fn settings(bay_count: Int) -> List<Text> { arguments(bay_count) + tokens() }

pub fn tokens() -> List<Text> {
  ["TECHNICIAN_TOKENS=ann:{technician_token}", "FIRMWARE_TOKENS=chassis:{firmware_token}"]
}

pub fn arguments(bay_count: Int) -> List<Text> {
  [
    "--listen",
    "127.0.0.1:8090",
    "--data",
    "data",
    "--bays",
    "{bay_count}",
    "--window-low-mv",
    "11400",
    "--window-high-mv",
    "12600",
  ]
}

// Sends a line on the named connection, which stays open, and returns what arrives.
pub fn send(connection: Str, line: Str) -> Text {
  write_bytes(connection, "{line}\n", 1s).bytes().utf8_lossy().trim_end()
}

// Sends lines, and returns whatever arrives at once.
pub fn post(connection: Str, lines: Str) -> Text {
  write_bytes(connection, "{lines}\n", 1ms).bytes().utf8_lossy()
}

// The next sync takes this long, if `cause` starts it. Later ones are quick again.
pub fn stall_one_sync(time: Duration, cause: fn() -> Text) -> Text {
  set_disk_fault(:slow(time))
  arrived = cause()
  wait(10ms)
  set_disk_fault(:ok)
  arrived
}

// Sends a line for each of the first `count` bays at once, and waits until all are accepted.
pub fn send_for_each_bay(connection: Str, count: Int, line: fn(Int) -> Text) -> Text {
  lines = List.filled_by(count, index => "{line(index + 1)}\n").join("")
  reply = write_bytes_until(connection, lines, 20s, arrived => {
    arrived.bytes().utf8_lossy().count("OK ") == count
  })

  reply.bytes().utf8_lossy()
}

pub fn sign_in(connection: Str) {
  expect send(connection, "TECHNICIAN {technician_token}") == "OK"
}

// Returns what has arrived on the named connection.
pub fn receive(connection: Str) -> Text {
  write_bytes(connection, "", 200ms).bytes().utf8_lossy().trim_end()
}

// Signs in as the firmware, and returns the reply and the first orders.
pub fn connect_firmware(connection: Str) -> Text { send(connection, "FIRMWARE {firmware_token}") }
