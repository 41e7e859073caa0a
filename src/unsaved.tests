// Faults whose reports aren't saved before their link ends, against the real main.
import server/scenarios { checkpoint, close, kill, set_disk_fault, start, wait, write_bytes }
import ./bench { connect_firmware, post, send, send_for_each_bay, sign_in, stall_one_sync }
import ./main

with scenarios

// Starts the server with `count` bays, which are powered under order 6 when the scene begins.
fn with_powered_bays(count: Int, scene: fn()) {
  scenarios.run(main.main, settings: bench.settings(count).map(word => word[..]), () => {
    sign_in("ann")
    _ = connect_firmware("fw")
    _ = send_for_each_bay("fw", count, number => "TIMER {number} 1 0")
    _ = send_for_each_bay("ann", count, number => "SEAT {number}")
    _ = send_for_each_bay("fw", count, number => "SHIELD {number} closed")
    _ = send_for_each_bay("fw", count, number => "TIMER {number} 4 0")
    _ = send_for_each_bay("fw", count, number => "TIMER {number} 5 12000")
    scene()
  })
}

// The link has ended. Bay 1 has that goal, and the others are heading for power.
fn expect_first_goal(goal: Str, count: Int) {
  statuses = List.filled_by(count, index => {
    "{index + 1} discharge waiting=firmware goal={if index == 0 { goal } else { "power" }} rail=unknown"
  })

  expect send("ann", "LIST") == "OK {count}\n{statuses.join("\n")}"
}

test "a powered board's fault that meets a full disk holds it as soon as there's room" {
  with_powered_bays(2, () => {
    (line, goal) = each(
      ("RAIL 1 6 3000", "hold:rail_outside_window"),
      ("SHIELD 1 open", "hold:shield_lost"),
      ("RAIL 1 6 12000", "power"),
    )
    set_disk_fault(:full)
    reply = write_bytes("fw", "{line}\n", 10s)
    expect reply.bytes() == "ERR storage\n" and reply.is_closed()
    wait(1s)
    expect connect_firmware("fw2") == "ERR link_busy"
    set_disk_fault(:ok)
    wait(1s)
    expect_first_goal(goal, 2)

    kill()
    close("ann")
    start([])
    sign_in("ann")
    expect_first_goal(goal, 2)
  })
}

test "a fault behind other readings is kept when the disk hangs and the firmware gives up" {
  count = each(2, 256)
  with_powered_bays(count, () => {
    since = checkpoint()
    readings = List.filled_by(count, index => "RAIL {index + 1} 6 12000").join("\n")
    expect stall_one_sync(6s, () => post("fw", readings)) == ""
    for lines in [readings[..], "RAIL 1 6 3000"] {
      wait(50ms)
      expect post("fw", lines) == ""
    }

    wait(4700ms)
    close("fw")
    wait(2s)
    expect_first_goal("hold:rail_outside_window", count)
    expect since.was_logged(
      `warn: moved bay=1 from="power_enable" to="discharge" order=7 `
        + `goal="hold:rail_outside_window" event="rail(6, 3000)" by="chassis"`
    )
  })
}
