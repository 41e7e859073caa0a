// A model of the hardware and its firmware runs against the real main while things fail. The model
// is written from SPEC.md and the protocol, and calls nothing of the controller's.
import sim { always }
import tasks
import server/scenarios { close, kill, power_loss, start, wait, write_bytes }
import ./bench
import ./main

// What is physically true of one bay. A board is left powered when its link ends, which is the
// worst that firmware could do, so the controller gets no help.
data Socket {
  precharges_to: Int,  // millivolts
  step: Text = "unknown",
  order: Int = 0,
  is_discharged: Bool = false,
  has_finished_precharge: Bool = false,
  tries_left: Int = 0,  // Each seat allows one precharge that doesn't finish inside the window.
  is_drawing: Bool = false,  // from an order to precharge until the board is charged or discharged
}

shared type Hardware {
  sockets: List<Socket>,
  max_drawing: Int? = none,  // how many boards the supply can take the inrush of
  harms: List<Text> = [],
  is_new_link: Set<Int> = Set(),
}

shared port Rig = Hardware {
  obey,
  limit_supply,
  note_seat,
  begin_link,
  expire_timers,
  steps,
  is_safe,
}

fn Hardware.steps(self) -> List<Text> { @sockets.map(socket => socket.step) }

fn Hardware.is_safe(self) -> Bool {
  @harms.is_empty()
    and @sockets.all(socket => socket.step != "power_enable" or socket.has_finished_precharge)
    and @sockets.all(socket => socket.step != "released" or socket.is_discharged)
    and @sockets.all(socket => socket.tries_left >= 0)
}

fn Hardware.limit_supply(edit self, max_drawing: Int?) { @max_drawing = max_drawing }

fn Hardware.note_seat(edit self, number: Int) { @sockets[number - 1].tries_left += 1 }

fn Hardware.begin_link(edit self) {
  for index in 0..@sockets.size {
    @is_new_link.add(index)
    @sockets[index].is_drawing = false
  }
}

// Carries out one line from the controller, and returns what the firmware says in reply.
fn Hardware.obey(edit self, line: Str) -> Text {
  ["ORDER", number, order_text, step, ..] = line.words().list() else return ""
  index = (number.to_int() else panic("no bay")) - 1
  order = order_text.to_int() else panic("no order")
  was = copy @sockets[index]
  is_first = @is_new_link.swap_remove(index)

  // A link's first order may repeat a step that's at rest, or come after a release that was lost
  // with the last link.
  is_allowed = match (was.step[..], step) {
    (_, "discharge") => true
    ("discharge", "released") | ("released", "shield_detect") => true
    ("discharge", "precharge") => not is_first and was.is_discharged
    ("precharge", "power_enable") => not is_first
    ("released", "released") | ("shield_detect", "shield_detect") => is_first
    ("discharge", "shield_detect") => is_first and was.is_discharged
    else => false
  }

  if not is_allowed or order < was.order { @harms.push("{line} after {was.step} {was.order}") }

  others = @sockets.count(other => other.is_drawing or other.step == "precharge")
  if step == "precharge" and @max_drawing is some(limit) and others >= limit {
    @harms.push("{line} beside {others} others")
  }

  edit socket = @sockets[index]
  socket.step = step
  socket.order = order
  if step == "precharge" {
    socket.tries_left -= 1
    socket.is_drawing = true
  }

  if step != "power_enable" { socket.has_finished_precharge = false }
  if step is "precharge" | "discharge" { socket.is_discharged = false }
  if step is "shield_detect" | "discharge" { "SHIELD {number} closed\n" } else { "" }
}

// Ends every running step, and returns the reports.
fn Hardware.expire_timers(edit self) -> Text {
  var reports = ""
  for index in 0..@sockets.size {
    edit socket = @sockets[index]
    if socket.step == "discharge" and not socket.is_discharged {
      socket.is_discharged = true
      socket.is_drawing = false
      reports.add("TIMER {index + 1} {socket.order} 0\n")
    } else if socket.step == "precharge" {
      is_in_window = 11_400 <= socket.precharges_to <= 12_600
      if is_in_window and not socket.has_finished_precharge { socket.tries_left += 1 }
      socket.has_finished_precharge = is_in_window
      socket.is_drawing = not is_in_window
      reports.add("TIMER {index + 1} {socket.order} {socket.precharges_to}\n")
    }
  }

  reports
}

// The board in bay 3 has a short, so its rail never rises far.
with scenarios,
  Rig = Hardware {
    sockets: [
      Socket { precharges_to: 12_000 },
      Socket { precharges_to: 11_400 },
      Socket { precharges_to: 900 },
    ],
  }

// Plays the firmware for some exchanges, and connects again whenever its link ends.
type Firmware { is_linked: Bool = false, unsent: Text = "", unread: Text = "" }

fn Firmware.run(edit self, exchanges: Int) {
  for _ in 0..exchanges {
    if not @is_linked {
      Rig.begin_link()
      self = Firmware { is_linked: true, unsent: "FIRMWARE {bench.firmware_token}\n" }
    } else {
      @unsent.add("{Rig.expire_timers()}PING\n")
    }

    reply = write_bytes("fw", replace(edit @unsent, ""), 1s)
    @unread.add(reply.bytes().utf8_lossy())
    while @unread.cut('\n') is (line, some(rest)) {
      @unsent.add(Rig.obey(line))
      @unread = copy rest
    }

    if reply.is_closed() or reply.bytes().is_empty() {
      close("fw")
      @is_linked = false
    }
  }
}

// Makes one request on a new connection, and returns all that arrives.
fn request(terminal: Str, line: Str) -> Text {
  if line.strip_prefix("SEAT ")?.to_int() is some(number) { Rig.note_seat(number) }
  reply = write_bytes(terminal, "TECHNICIAN {bench.technician_token}\n{line}\n", 1s)
  close(terminal)
  reply.bytes().utf8_lossy()
}

// Returns whether the request was accepted.
fn ask(terminal: Str, line: Str) -> Bool { request(terminal, line).starts_with("OK\nOK ") }

// Every bay is released when the scene begins, and the hardware has to stay safe throughout.
fn with_rig(scene: fn(edit Firmware)) { with_limited_rig(none, scene) }

fn with_limited_rig(max_precharging: Int?, scene: fn(edit Firmware)) {
  var settings = bench.settings(3)
  if max_precharging is some(limit) { settings.append(["--max-precharging", "{limit}"]) }
  Rig.limit_supply(max_precharging)
  scenarios.run(main.main, settings: settings.map(word => word[..]), () => {
    always(
      () => Rig.is_safe(),
      () => {
        var firmware = Firmware {}
        firmware.run(2)
        expect Rig.steps() == ["released", "released", "released"]
        scene(edit firmware)
      },
    )
  })
}

// A precharge that a run left unfinished is rightly held, as interrupted, or as overdue since the
// model stands still between runs. A technician seats that bay again, and leaves every other fault
// alone.
fn settle(edit firmware: Firmware) {
  wait(6s)
  firmware.run(4)
  for line in request("ann", "LIST").lines() {
    if line.contains("hold:precharge_interrupted") or line.contains("hold:precharge_overdue") {
      expect ask("ann", "SEAT {line.cut(' ').0}")
    }
  }

  firmware.run(4)
}

test "whatever fails while boards come up, only those that finished precharge are powered" {
  with_rig((edit firmware) => {
    for number in 1..=3 { expect ask("ann", "SEAT {number}") }

    simulate(() => firmware.run(4))
    settle(edit firmware)
    expect Rig.steps() == ["power_enable", "power_enable", "discharge"]
  })
}

test "whatever fails, an accepted request is carried out, and no latch opens on a charged board" {
  with_rig((edit firmware) => {
    expect ask("ann", "SEAT 1")
    firmware.run(4)
    expect Rig.steps()[0] == "power_enable"

    (was_pulled, was_seated) = simulate(() => {
      accepted = (ask("ann", "PULL 1"), ask("ann", "SEAT 2"))
      firmware.run(2)
      accepted
    })

    settle(edit firmware)
    power_loss()
    start([])
    settle(edit firmware)
    steps = Rig.steps()
    expect steps[0] == "released" or (not was_pulled and steps[0] == "power_enable")
    expect steps[1] == "power_enable" or (not was_seated and steps[1] == "released")
  })
}

test "a crash at any point of the sequence leads to a whole new discharge and precharge" {
  with_rig((edit firmware) => {
    expect ask("ann", "SEAT 1")
    firmware.run(each(0..5))
    if each(true, false) { kill() } else { power_loss() }
    start([])
    settle(edit firmware)
    expect Rig.steps() == ["power_enable", "released", "released"]
  })
}

test "technicians who act on one bay at once, beside the firmware, can't make it skip a step" {
  with_rig((edit firmware) => {
    expect ask("ann", "SEAT 1")
    firmware.run(each(1..4))
    simulate(only: [], () => {
      _ = tasks.all(
        () => firmware.run(4),
        () => { expect ask("ann", "PULL 1") },
        () => {
          for _ in 0..3 { _ = ask("bo", "SEAT 1") }
        },
      )
    })

    expect ask("ann", "PULL 1")
    firmware.run(3)
    expect Rig.steps()[0] == "released"
  })
}

// The board with the short goes first, and the others wait for it.
fn seat_from_last_to_first(edit firmware: Firmware) {
  expect ask("ann", "SEAT 3")
  firmware.run(1)
  for number in [2, 1] { expect ask("ann", "SEAT {number}") }
}

test "whatever fails while boards take turns, the supply is never overloaded and all get theirs" {
  with_limited_rig(1, (edit firmware) => {
    seat_from_last_to_first(edit firmware)
    simulate(() => firmware.run(7))
    settle(edit firmware)
    firmware.run(2)
    expect Rig.steps() == ["power_enable", "power_enable", "discharge"]
  })
}

test "technicians who reorder the line and pull a board, beside the firmware, can't overload it" {
  with_limited_rig(each(1, 2), (edit firmware) => {
    seat_from_last_to_first(edit firmware)
    firmware.run(each(2..5))
    simulate(only: [], () => {
      _ = tasks.all(
        () => firmware.run(4),
        () => { expect ask("ann", "PULL 3") },
        () => {
          for _ in 0..3 { _ = ask("bo", "NEXT 2") }
        },
        () => {
          for _ in 0..3 { _ = ask("cy", "NEXT 1") }
        },
      )
    })

    firmware.run(3)
    expect Rig.steps() == ["power_enable", "power_enable", "released"]
  })
}

test "whatever fails as the limit goes up, the supply takes no more than that, and all get power" {
  with_limited_rig(1, (edit firmware) => {
    seat_from_last_to_first(edit firmware)
    firmware.run(2)
    Rig.limit_supply(2)
    simulate(() => {
      _ = ask("ann", "LIMIT 2")
      firmware.run(4)
    })

    settle(edit firmware)
    firmware.run(2)
    expect Rig.steps() == ["power_enable", "power_enable", "discharge"]
  })
}

test "from the moment that a lower limit is accepted, the supply takes no more than that" {
  with_limited_rig(each<Int?>(none, 2), (edit firmware) => {
    seat_from_last_to_first(edit firmware)
    firmware.run(each(0..5))
    while not ask("ann", "LIMIT 1") { firmware.run(1) }
    Rig.limit_supply(1)
    firmware.run(8)
    expect Rig.steps() == ["power_enable", "power_enable", "discharge"]
  })
}

test "technicians who change the limit at once, beside the firmware, can't overload the supply" {
  with_limited_rig(2, (edit firmware) => {
    seat_from_last_to_first(edit firmware)
    firmware.run(each(0..4))
    simulate(only: [], () => {
      _ = tasks.all(
        () => firmware.run(4),
        () => {
          for _ in 0..3 { _ = ask("bo", "LIMIT 1") }
        },
        () => {
          for _ in 0..3 { expect ask("cy", "LIMIT 2") }
        },
      )
    })

    firmware.run(6)
    expect Rig.steps() == ["power_enable", "power_enable", "discharge"]
  })
}
