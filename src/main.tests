// These tests run the real main on a simulated network, disk and clock.
import codec
import server/scenarios {
  checkpoint, count_writes_containing, send_sigterm, start, wait, write_bytes,
}
import ./bench { connect_firmware, receive, send, sign_in, with_bays, with_controller }

with scenarios

test "a new chassis lists every bay in discharge" {
  with_controller(2, () => {
    expect send("ann", "LIST") == """
      OK 2
      1 discharge waiting=firmware goal=release rail=unknown
      2 discharge waiting=firmware goal=release rail=unknown
      """
  })
}

test "a request is answered with the bay's step, or refused and logged" {
  with_controller(2, () => {
    since = checkpoint()
    expect send("ann", "PULL 2") == "OK 2 discharge waiting=firmware goal=release rail=unknown"
    expect send("ann", "SEAT 2") == "ERR being_released"
    for number in [-1, 0, 3, 257] { expect send("ann", "SEAT {number}") == "ERR no_such_bay" }

    expect since.was_logged(`refused bay=2 reason="being_released" event="seat" by="ann"`)
    expect since.was_logged(`refused bay=257 reason="no_such_bay" event="seat"`)
  })
}

test "nothing is run for a client that hasn't signed in" {
  with_controller(2, () => {
    since = checkpoint()
    (line, answer) = each(("LIST", "ERR bad_line\n"), ("TECHNICIAN a-guess", "ERR bad_token\n"))
    reply = write_bytes("stranger", "{line}\nLIST\n", 1s)
    expect reply.bytes() == answer
    expect reply.is_closed()
    expect not since.was_logged("a-guess")
  })
}

test "a wrong token gets the same answer, however close it is" {
  with_controller(2, () => {
    (role, token, others) = each(
      ("TECHNICIAN", bench.technician_token, bench.firmware_token),
      ("FIRMWARE", bench.firmware_token, bench.technician_token),
    )
    guess = each("x", token[..token.size - 1], "{token}0", token.upper_ascii(), others)
    reply = write_bytes("stranger", "{role} {guess}\n", 1s)
    expect reply.bytes() == "ERR bad_token\n"
    expect reply.is_closed()
  })
}

test "no token is logged, saved or sent back, wherever it's typed" {
  with_controller(2, () => {
    since = checkpoint()
    _ = connect_firmware("fw")
    token = each(bench.technician_token, bench.firmware_token)
    prefix = each("", "TECHNICIAN ", "FIRMWARE ", "TECHNICAIN ", "SEAT ", "RAIL 1 1 ")
    for connection in ["stranger", "ann", "fw"] {
      expect not send(connection, "{prefix}{token}").contains(token)
    }

    send_sigterm()
    expect since.places_reached(token) == []
    expect not since.output().contains(token)
    expect count_writes_containing(token) == 0
  })
}

test "a typing mistake doesn't end a technician's session, but an endless line does" {
  with_controller(2, () => {
    for line in ["", "seat 1", "SEAT", "SEAT one", "PULL 1 2", "SEAT 99999999999999999999"] {
      expect send("ann", line) == "ERR bad_line"
    }

    reply = write_bytes("ann", "x".repeat(300), 1s)
    expect reply.bytes() == "ERR bad_line\n"
    expect reply.is_closed()
  })
}

test "a terminal may be silent for up to an hour" {
  with_controller(2, () => {
    wait(59m, jumps: 10)
    expect send("ann", "LIST").starts_with("OK 2\n")
    wait(61m, jumps: 10)
    expect receive("ann") == "BYE idle"
  })
}

test "a terminal may pause partway through a line for up to 30 s" {
  with_controller(2, () => {
    _ = write_bytes("ann", "LI", 29s)
    expect send("ann", "ST").starts_with("OK 2\n")
    expect write_bytes("ann", "LI", 31s).bytes() == "BYE idle\n"
  })
}

test "a start that would drop a seated bay exits, until that bay is released" {
  with_controller(2, () => {
    _ = connect_firmware("fw")
    _ = send("fw", "TIMER 2 1 0")
    expect send("ann", "SEAT 2").starts_with("OK 2 shield_detect ")
    send_sigterm()
    since = checkpoint()
    start(bench.arguments(1))
    expect since.exit_codes() == [2]

    start(bench.arguments(2))
    sign_in("bo")
    _ = send("bo", "PULL 2")
    _ = connect_firmware("fw2")
    expect send("fw2", "TIMER 2 4 0").starts_with("OK 2 released ")
    start(bench.arguments(1))
    sign_in("cy")
    expect send("cy", "LIST") == "OK 1\n1 discharge waiting=firmware goal=release rail=unknown"
  })
}

test "a bay that's dropped and added again is new" {
  with_bays(2, :released, () => {
    for bay_count in [1, 2] {
      send_sigterm()
      start(bench.arguments(bay_count))
    }

    expect connect_firmware("fw2") == "OK\nORDER 1 2 released\nORDER 2 1 discharge 2000"
  })
}

test "a shutdown says goodbye to a terminal and to the firmware, and closes both" {
  with_bays(1, :powered, () => {
    since = checkpoint()
    send_sigterm()
    expect since.exit_codes() == [0]
    for connection in ["ann", "fw"] {
      reply = write_bytes(connection, "", 1s)
      expect reply.bytes() == "BYE shutting_down\n" and reply.is_closed()
    }
  })
}

test "a shutdown doesn't wait for an idle terminal" {
  with_controller(2, () => {
    since = checkpoint()
    send_sigterm()
    expect since.exit_codes() == [0]
    expect checkpoint().at - since.at < 1000
  })
}

test "a limit on precharges has to be from 1 to 256" {
  (limit, is_valid) = each(
    ("1", true),
    ("256", true),
    ("0", false),
    ("257", false),
    ("-1", false),
    ("1.5", false),
    ("", false),
  )
  scenarios.run(main, autostart: false, settings: bench.tokens().map(word => word[..]), () => {
    since = checkpoint()
    start(bench.arguments(2) + ["--max-precharging", limit])
    if is_valid { send_sigterm() }
    expect since.exit_codes() == [if is_valid { 0 } else { 2 }]
  })
}

test "settings that would be unsafe are refused" {
  (name, value) = each(
    ("11400", "12601"),  // The window is empty.
    ("11400", "500"),    // A discharged rail is inside the window.
    ("2", "0"),
    ("2", "257"),
    (
      "FIRMWARE_TOKENS=chassis:{bench.firmware_token}",
      "FIRMWARE_TOKENS=chassis:{bench.technician_token}",
    ),
  )
  settings = bench.settings(2).map(word => if word == name { copy value } else { copy word })
  scenarios.run(main, autostart: false, settings: settings.map(word => word[..]), () => {
    since = checkpoint()
    start([])
    expect since.exit_codes() == [2]
  })
}

// The file that the build before --max-precharging left at a clean stop, in hex. It had a bay in
// each step, and a sixth that was held.
const old_snapshot = """
  0a0a0a0a0a0a0a0a0a0a0a0a0a0a0a0a0a0a0a0a0a0a0a0a0a0a0a0a0a0a0a0a0a0a0a0a0a0a0a0a0a0a0a0a0a0a3137
  3535303338343331202332203230330a0a3131383937333735372030205382574cebb2a6075a33934fbb63b370197e39
  b04bdde0000200c048be00c0fab2e0000301c009d600c0020ee0000501c009d600c03472e0000601c17ee4c07a6a00c0
  3472e0000701c009d600c03472e0000801c17ee4c00dcc00c0347283eb345e9565b919f40119882c1938310a0a323138
  343231333439362031200a
  """

// Starts the server on the data in that snapshot, and signs in the connection "ann".
fn with_old_data(hex: Str, settings: [Text], scene: fn()) {
  snapshot = codec.from_hex(hex.replace("\n", "")) else panic("not hex")
  spare = "\n{"-".repeat(62)}\n"
  files = [("data/state_machine.0", spare.bytes), ("data/state_machine.1", snapshot[..])]
  scenarios.run(main, settings: settings.map(word => word[..]), files: files, () => {
    sign_in("ann")
    scene()
  })
}

test "data from before the limit on precharges still loads" {
  var settings = bench.settings(6)
  has_limit = each(false, true)
  if has_limit { settings.append(["--max-precharging", "1"]) }
  with_old_data(old_snapshot, settings, () => {
    _ = connect_firmware("fw")
    _ = send("fw", "SHIELD 5 closed\nTIMER 5 8 0\nSHIELD 3 closed\nTIMER 3 6 0")
    third = if has_limit {
      "discharge waiting=turn:1 goal=power rail=0"
    } else {
      "precharge waiting=precharge_timer goal=power rail=unknown"
    }

    expect send("ann", "LIST") == """
      OK 6
      1 released waiting=nothing goal=release rail=unknown
      2 shield_detect waiting=shield_contact goal=power rail=unknown
      3 {third}
      4 discharge waiting=discharge_timer goal=hold:precharge_interrupted rail=unknown
      5 precharge waiting=precharge_timer goal=power rail=unknown
      6 discharge waiting=discharge_timer goal=hold:shield_lost rail=unknown
      """
  })
}

// The file that the build before LIMIT left at a clean stop, with `--max-precharging 2`. Bay 1 was
// powered, bay 2 had a fault and still had its slot, bay 3 was in precharge and bay 4 was waiting.
const snapshot_with_limit = """
  0a0a0a0a0a0a0a0a0a0a0a0a0a0a0a0a0a0a0a0a0a0a0a0a0a0a0a0a0a0a0a0a0a0a0a0a0a0a0a0a0a0a0a0a0a0a3336
  3337303637313434202332203139340a0a323930393039323638362030205383574c7067ebb2a4075a33934fbb63b370
  197e39b04bdde0000701c009d600c03472e0000701c17ee4c0c17c00c03472e0000601c17ee4c07a6a00c03472e00005
  01c009d600c0347283fc01eeebd8f440024083eb345e9565b919f40119882c1938310a0a323138343231333439362031
  200a
  """

test "data from before LIMIT still loads" {
  with_old_data(snapshot_with_limit, bench.settings(4), () => {
    expect send("ann", "LIMIT") == "OK limit=none"
    expect send("ann", "LIST") == """
      OK 4
      1 discharge waiting=firmware goal=power rail=unknown
      2 discharge waiting=firmware goal=hold:rail_outside_window rail=unknown
      3 discharge waiting=firmware goal=hold:precharge_interrupted rail=unknown
      4 discharge waiting=firmware goal=power rail=unknown
      """
  })
}
