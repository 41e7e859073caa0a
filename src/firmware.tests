// The firmware's link, line by line, against the real main.
import net
import server/scenarios {
  checkpoint, close, kill, power_loss, send_sigterm, set_disk_fault, start, wait, write_bytes,
}
import ./bench {
  connect_firmware, receive, send, send_for_each_bay, sign_in, with_bays, with_controller,
}
import ./main

with scenarios

test "a board comes up to precharge, a line and an order at a time" {
  with_controller(1, () => {
    expect connect_firmware("fw") == "OK\nORDER 1 1 discharge 2000"
    expect send("fw", "TIMER 1 1 3")
      == "OK 1 released waiting=nothing goal=release rail=unknown\nORDER 1 2 released"
    expect send("ann", "SEAT 1")
      == "OK 1 shield_detect waiting=shield_contact goal=power rail=unknown"
    expect receive("fw") == "ORDER 1 3 shield_detect"
    expect send("fw", "SHIELD 1 closed").ends_with("\nORDER 1 4 discharge 2000")
    expect send("fw", "TIMER 1 4 20").ends_with("\nORDER 1 5 precharge 500")
  })
}

fn power_up() {
  expect send("fw", "TIMER 1 5 11950").ends_with("\nORDER 1 6 power_enable")
}

test "a board is powered, and then pulled" {
  with_bays(1, :precharging, () => {
    since = checkpoint()
    power_up()
    expect since.was_logged(`moved bay=1 from="precharge" to="power_enable" order=6`)
    expect send("fw", "RAIL 1 6 12010") == "OK 1 power_enable waiting=nothing goal=power rail=12010"

    expect send("ann", "PULL 1")
      == "OK 1 discharge waiting=discharge_timer goal=release rail=unknown"
    expect receive("fw") == "ORDER 1 7 discharge 2000"
    expect send("fw", "TIMER 1 7 900")
      == "OK 1 discharge waiting=rail_to_fall goal=release rail=900"
    expect send("fw", "RAIL 1 7 400").ends_with("\nORDER 1 8 released")
  })
}

test "a technician can see why a bay is held" {
  with_bays(1, :precharging, () => {
    expect send("fw", "TIMER 1 5 4000").ends_with("\nORDER 1 6 discharge 2000")
    _ = send("fw", "TIMER 1 6 0")
    expect send("ann", "LIST")
      == "OK 1\n1 discharge waiting=technician goal=hold:rail_outside_window rail=0"
  })
}

test "a held bay waits for a technician, even while a lost link can't be saved" {
  with_bays(1, :precharging, () => {
    _ = send("fw", "TIMER 1 5 4000\nTIMER 1 6 0")
    set_disk_fault(:full)
    close("fw")
    wait(100ms)
    expect send("ann", "LIST")
      == "OK 1\n1 discharge waiting=technician goal=hold:rail_outside_window rail=0"
  })
}

test "after a restart, a precharged or powered bay is discharged and its old timer is refused" {
  with_bays(1, :precharging, () => {
    is_powered = each(false, true)
    if is_powered { power_up() }
    match each(0..3) {
      0 => kill()
      1 => power_loss()
      else => send_sigterm()
    }

    start([])
    sign_in("bo")
    goal = if is_powered { "power" } else { "hold:precharge_interrupted" }
    expect send("bo", "LIST") == "OK 1\n1 discharge waiting=firmware goal={goal} rail=unknown"
    orders = connect_firmware("fw2")
    expect orders.lines().size == 2 and orders.ends_with(" discharge 2000")
    expect send("fw2", "TIMER 1 5 11950") == "ERR stale_order"
  })
}

test "a powered bay is discharged when the link closes, goes silent or can't be understood" {
  with_bays(1, :precharging, () => {
    power_up()
    match each(0..3) {
      0 => close("fw")
      1 => wait(5s)
      else => expect send("fw", "RAIL 1 6 12.0") == "ERR bad_line"
    }

    wait(100ms)
    expect send("ann", "LIST") == "OK 1\n1 discharge waiting=firmware goal=power rail=unknown"
    expect connect_firmware("fw2") == "OK\nORDER 1 7 discharge 2000"
  })
}

test "pings keep the link, and a second firmware can't take it" {
  with_bays(1, :precharging, () => {
    power_up()
    for _ in 0..5 {
      wait(2s)
      expect send("fw", "PING") == "OK"
    }

    expect connect_firmware("fw2") == "ERR link_busy"
    expect send("ann", "LIST") == "OK 1\n1 power_enable waiting=nothing goal=power rail=unknown"
  })
}

test "neither role can do the other's part" {
  with_bays(1, :precharging, () => {
    for line in ["TIMER 1 5 11950", "RAIL 1 5 0", "SHIELD 1 closed", "SHIELD 1 open"] {
      expect send("ann", line) == "ERR bad_line"
    }

    expect send("bo", "FIRMWARE {bench.technician_token}") == "ERR bad_token"
    expect send("cy", "TECHNICIAN {bench.firmware_token}") == "ERR bad_token"
    expect send("fw", each("PULL 1", "SEAT 1", "NEXT 1", "LIST", "LIMIT", "LIMIT 1"))
      == "ERR bad_line"
  })
}

test "a report that can't be saved ends the link, and the next link waits for the disk" {
  with_bays(1, :precharging, () => {
    set_disk_fault(:full)
    reply = write_bytes("fw", "TIMER 1 5 11950\n", 10s)
    expect reply.bytes() == "ERR storage\n"
    expect reply.is_closed()
    expect connect_firmware("fw2") == "ERR link_busy"
    expect send("ann", "PULL 1") == "ERR storage"
    expect send("ann", "LIST") == "OK 1\n1 precharge waiting=firmware goal=power rail=unknown"

    set_disk_fault(:ok)
    wait(5s)
    expect connect_firmware("fw3") == "OK\nORDER 1 6 discharge 2000"
  })
}

test "a precharge whose timer is never reported is discharged a second late" {
  with_bays(1, :precharging, () => {
    since = checkpoint()

    // Other traffic doesn't put the deadline off.
    for _ in 0..5 {
      expect send("fw", "RAIL 1 5 12000").starts_with("OK 1 precharge ")
    }

    expect write_bytes("fw", "", 5s).bytes() == "ORDER 1 6 discharge 2000\n"

    // Both ends of this span are a read's last 100 ms or so behind what they mark.
    expect 1480 <= checkpoint().at - since.at <= 1520
    expect send("fw", "TIMER 1 5 12000") == "ERR stale_order"
    expect send("ann", "LIST")
      == "OK 1\n1 discharge waiting=discharge_timer goal=hold:precharge_overdue rail=unknown"
  })
}

test "an overdue precharge that can't be saved ends the link, and is held as overdue" {
  with_bays(1, :precharging, () => {
    set_disk_fault(:full)
    expect write_bytes("fw", "", 3s).is_closed()
    set_disk_fault(:ok)
    wait(1s)
    expect send("ann", "LIST")
      == "OK 1\n1 discharge waiting=firmware goal=hold:precharge_overdue rail=unknown"
  })
}

test "reports that arrive together are answered in order, and an overruled order isn't sent" {
  with_bays(1, :precharging, () => {
    since = checkpoint()
    expect send("fw", "TIMER 1 5 11950\nPING\nRAIL 2 1 0\nSHIELD 1 open") == """
      OK 1 power_enable waiting=nothing goal=power rail=unknown
      OK
      ERR no_such_bay
      OK 1 discharge waiting=discharge_timer goal=hold:shield_lost rail=unknown
      ORDER 1 7 discharge 2000
      """
    expect since.was_logged(`refused bay=2 reason="no_such_bay" event="rail(1, 0)" by="chassis"`)
  })
}

test "a bad reading that follows the precharge's timer keeps the board from being powered" {
  with_bays(1, :precharging, () => {
    expect send("fw", "TIMER 1 5 11950\nRAIL 1 5 {each(300, 16_000)}") == """
      OK 1 power_enable waiting=nothing goal=power rail=unknown
      OK 1 discharge waiting=discharge_timer goal=hold:rail_outside_window rail=unknown
      ORDER 1 7 discharge 2000
      """
  })
}

test "the reports before a bad line are taken, and of those after it only a fault is" {
  with_bays(1, :precharging, () => {
    (line, fault) =
      each(("TIMER 1 5 12000", "precharge_interrupted"), ("SHIELD 1 open", "shield_lost"))
    expect send("fw", "RAIL 1 5 6000\n?\n{line}")
      == "OK 1 precharge waiting=precharge_timer goal=power rail=6000\nERR bad_line"
    expect send("ann", "LIST")
      == "OK 1\n1 discharge waiting=firmware goal=hold:{fault} rail=unknown"
  })
}

test "a fault that arrives with an overlong line behind it is still held" {
  with_bays(1, :precharging, () => {
    reply = write_bytes("fw", "RAIL 1 5 16000\n{"x".repeat(300)}\nPING\n", 1s)
    expect reply.bytes()
      == "OK 1 discharge waiting=discharge_timer goal=hold:rail_outside_window rail=unknown\n"
        + "ERR bad_line\n"
    expect reply.is_closed()
    expect send("ann", "LIST")
      == "OK 1\n1 discharge waiting=firmware goal=hold:rail_outside_window rail=unknown"
  })
}

test "a line may have 256 bytes before its ending, and no more" {
  with_bays(1, :powered, () => {
    expect send("fw", "{"RAIL 1 6 12000".pad_end(256)}\r")
      == "OK 1 power_enable waiting=nothing goal=power rail=12000"
    reply = write_bytes("fw", "{"RAIL 1 6 12000".pad_end(257)}\n", 1s)
    expect reply.bytes() == "ERR bad_line\n" and reply.is_closed()
  })
}

test "a line may arrive in pieces, and half a line before a close is no fault" {
  with_bays(1, :powered, () => {
    expect write_bytes("fw", "RAIL 1 6 12", 1s).bytes() == ""
    expect send("fw", "000") == "OK 1 power_enable waiting=nothing goal=power rail=12000"
    expect write_bytes("fw", "RAIL 1 6 12", 10ms).bytes() == ""
    close("fw")
    wait(100ms)
    expect send("ann", "LIST") == "OK 1\n1 discharge waiting=firmware goal=power rail=unknown"
  })
}

test "the largest chassis comes up all at once on a slow disk" {
  with_bays(256, :prepared, () => {
    set_disk_fault(:slow(50ms))
    _ = send_for_each_bay("fw", 256, number => "TIMER {number} 4 0")
    _ = send_for_each_bay("fw", 256, number => "TIMER {number} 5 12000")
    expect send("ann", "LIST").count(" power_enable ") == 256
  })
}

test "a controller that can't save its restart exits, and gives no old order" {
  with_bays(1, :precharging, () => {
    power_up()
    kill()
    set_disk_fault(:full)
    since = checkpoint()
    start([])
    wait(1m)
    expect since.exit_codes() == [1]
    expect since.output() == ""

    set_disk_fault(:ok)
    start([])
    expect connect_firmware("fw2") == "OK\nORDER 1 7 discharge 2000"
  })
}

test "firmware that stops reading its orders loses the link" {
  with_bays(1, :precharging, () => {
    power_up()
    socket = net.connect("127.0.0.1", 8090)
    close("fw")
    wait(100ms)
    socket.add("FIRMWARE {bench.firmware_token}\n{"RAIL 1 7 0\n".repeat(4000)}".bytes)
    wait(1s)
    expect connect_firmware("fw2") == "ERR link_busy"
    wait(10s)
    expect connect_firmware("fw3") == "OK\nORDER 1 8 discharge 2000"
  })
}

// No value here is a default, or one that another test uses.
const unusual_options: List<Text> = [
  "--window-low-mv",
  "3100",
  "--window-high-mv",
  "3500",
  "--discharged-mv",
  "40",
  "--discharge-time",
  "7s",
  "--precharge-time",
  "2500ms",
]

// Starts the server with those options, on a new folder or on one that was saved with others. Its
// bay is in precharge when the scene begins, under the order that the scene is given.
fn with_unusual_options(scene: fn(Int)) {
  scenarios.run(main.main, autostart: false, settings: bench.tokens().map(word => word[..]), () => {
    has_run_before = each(false, true)
    if has_run_before { start(bench.arguments(1)) }
    start(bench.arguments(1) + unusual_options)
    first = if has_run_before { 2 } else { 1 }

    sign_in("ann")
    expect connect_firmware("fw") == "OK\nORDER 1 {first} discharge 7000"
    expect send("fw", "TIMER 1 {first} 41")
      == "OK 1 discharge waiting=rail_to_fall goal=release rail=41"
    expect send("fw", "RAIL 1 {first} 40").ends_with("\nORDER 1 {first + 1} released")
    _ = send("ann", "SEAT 1")
    expect send("fw", "SHIELD 1 closed").ends_with("\nORDER 1 {first + 3} discharge 7000")
    expect send("fw", "TIMER 1 {first + 3} 0").ends_with("\nORDER 1 {first + 4} precharge 2500")
    scene(first + 4)
  })
}

test "the voltages and times are the ones that the options give" {
  with_unusual_options(order => {
    (reading, step) = each(
      (3099, "discharge 7000"),
      (3100, "power_enable"),
      (3500, "power_enable"),
      (3501, "discharge 7000"),
    )
    expect send("fw", "TIMER 1 {order} {reading}").ends_with("\nORDER 1 {order + 1} {step}")
  })
}

test "a longer precharge is overdue later" {
  with_unusual_options(order => {
    since = checkpoint()
    expect write_bytes("fw", "", 4s).bytes() == "ORDER 1 {order + 1} discharge 7000\n"
    expect 3480 <= checkpoint().at - since.at <= 3520
  })
}

test "silence ends the link after 5 s, however busy the technicians are" {
  with_bays(1, :precharging, () => {
    power_up()
    _ = write_bytes("fw", each("", "RAIL 1 6"), 10ms)  // It may die partway through a line.
    for _ in 0..4 {
      wait(1s)
      expect send("ann", "SEAT 1").starts_with("OK 1 power_enable ")
    }

    wait(700ms)
    expect send("ann", "LIST") == "OK 1\n1 discharge waiting=firmware goal=power rail=unknown"
  })
}

test "nobody is told of a change while the disk can't sync it" {
  with_bays(1, :precharging, () => {
    power_up()
    set_disk_fault(:error)
    for line in ["PULL 1", "LIST"] {
      expect write_bytes("ann", "{line}\n", 30s).bytes() == "ERR storage\n"
    }

    expect receive("fw") == "ERR storage"
  })
}
