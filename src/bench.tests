// Helpers for the tests that run the real main on a simulated network, disk and clock.
import server/scenarios { set_disk_fault, wait, write_bytes, write_bytes_until }
import ./main

pub const technician_token = "technician-token-0123456789"
pub const firmware_token = "firmware-token-0123456789"

pub fn settings(bay_count: Int) -> List<Text> { arguments(bay_count) + tokens() }

pub fn tokens() -> List<Text> {
  ["TECHNICIAN_TOKENS=ann:{technician_token}", "FIRMWARE_TOKENS=chassis:{firmware_token}"]
}

pub fn arguments(bay_count: Int) -> List<Text> {
  [
    "--listen",
    "127.0.0.1:8090",
    "--data",
    "data",
    "--bays",
    "{bay_count}",
    "--window-low-mv",
    "11400",
    "--window-high-mv",
    "12600",
  ]
}

// Sends a line on the named connection, which stays open, and returns what arrives.
pub fn send(connection: Str, line: Str) -> Text {
  write_bytes(connection, "{line}\n", 1s).bytes().utf8_lossy().trim_end()
}

// Sends lines, and returns whatever arrives at once.
pub fn post(connection: Str, lines: Str) -> Text {
  write_bytes(connection, "{lines}\n", 1ms).bytes().utf8_lossy()
}

// The next sync takes this long, if `cause` starts it. Later ones are quick again.
pub fn stall_one_sync(time: Duration, cause: fn() -> Text) -> Text {
  set_disk_fault(:slow(time))
  arrived = cause()
  wait(10ms)
  set_disk_fault(:ok)
  arrived
}

// Sends the lines at once, and waits until all are accepted.
fn send_all(connection: Str, lines: [Text]) -> Text {
  reply = write_bytes_until(connection, "{lines.join("\n")}\n", 20s, arrived => {
    arrived.bytes().utf8_lossy().count("OK ") == lines.size
  })

  reply.bytes().utf8_lossy()
}

// The same, with a line for each of the first `count` bays.
pub fn send_for_each_bay(connection: Str, count: Int, line: fn(Int) -> Text) -> Text {
  send_all(connection, List.filled_by(count, index => line(index + 1)))
}

pub fn sign_in(connection: Str) {
  expect send(connection, "TECHNICIAN {technician_token}") == "OK"
}

// Returns what has arrived on the named connection.
pub fn receive(connection: Str) -> Text {
  write_bytes(connection, "", 200ms).bytes().utf8_lossy().trim_end()
}

// Signs in as the firmware, and returns the reply and the first orders.
pub fn connect_firmware(connection: Str) -> Text { send(connection, "FIRMWARE {firmware_token}") }

// Starts the controller on a new chassis, and signs in the terminal "ann".
pub fn with_controller(bay_count: Int, options: Str = "", scene: fn()) {
  words = settings(bay_count) + options.words().map(word => copy word)
  scenarios.run(main.main, settings: words.map(word => word[..]), () => {
    sign_in("ann")
    scene()
  })
}

// The stages of bringing up a bay of a new chassis. Each has the line that takes the bay there,
// with N for its number, and the order that it then gets.
pub table Stage | line: Str         | order: Str {
  released      | "TIMER N 1 0"     | "2 released"
  seated        | "SEAT N"          | "3 shield_detect"
  prepared      | "SHIELD N closed" | "4 discharge"
  precharging   | "TIMER N 4 0"     | "5 precharge"
  powered       | "TIMER N 5 12000" | "6 power_enable"
}

// Signs in the firmware, and brings each bay of a new chassis up to its own stage. `exchange` sends
// lines as the firmware, and returns what arrives.
pub fn bring_up(stages: [Stage], exchange: fn(Str) -> Text) {
  expect exchange("FIRMWARE {firmware_token}").starts_with("OK\n")
  for stage in Stage.all {
    numbers = List
      .filled_by(stages.size, index => index + 1)
      .filter(number => Int(stages[number - 1]) >= Int(stage))
    if numbers.is_empty() { return }
    lines = numbers.map(number => stage.line.replace("N", "{number}"))
    arrived = if stage is :seated {
      _ = send_all("ann", lines)
      exchange("PING")
    } else {
      exchange(lines.join("\n"))
    }

    expect not arrived.contains("ERR ")
    for number in numbers { expect arrived.contains("ORDER {number} {stage.order}") }
  }
}

// Starts the controller with a bay at each of those stages, and the firmware signed in as "fw". The
// scene begins 100 ms after the last orders.
pub fn with_bays_at(stages: [Stage], options: Str = "", scene: fn()) {
  with_controller(stages.size, options, () => {
    bring_up(stages, lines => send("fw", lines))
    scene()
  })
}

// The same, with all the bays at one stage.
pub fn with_bays(count: Int, stage: Stage, options: Str = "", scene: fn()) {
  with_bays_at(List.filled(count, stage), options, scene)
}

// A line of the answer to LIST.
pub data Listed { step: Text, waiting: Text, goal: Text }

pub fn list_bays() -> List<Listed> {
  send("ann", "LIST").lines()[1..].map(line => {
    [_, step, waiting, goal, _] = line.words().list() else panic("not a status")
    Listed { step, waiting: value_of("waiting=", waiting), goal: value_of("goal=", goal) }
  })
}

fn value_of(label: Str, word: Str) -> Text { word.strip_prefix(label) else panic("wrong label") }

pub fn waits() -> List<Text> { list_bays().map(bay => bay.waiting) }

pub fn goals() -> List<Text> { list_bays().map(bay => bay.goal) }
