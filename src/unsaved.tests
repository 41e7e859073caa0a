// Faults whose reports aren't saved before their link ends, against the real main.
import server/scenarios { checkpoint, close, kill, set_disk_fault, start, wait, write_bytes }
import ./bench {
  Stage, connect_firmware, post, send, sign_in, stall_one_sync, with_bays, with_bays_at,
}

with scenarios

// The link has ended. Bay 1 has that goal, and the others are heading for power.
fn expect_first_goal(goal: Str, count: Int) {
  statuses = List.filled_by(count, index => {
    "{index + 1} discharge waiting=firmware goal={if index == 0 { goal } else { "power" }} rail=unknown"
  })

  expect send("ann", "LIST") == "OK {count}\n{statuses.join("\n")}"
}

test "a powered board's fault that meets a full disk holds it as soon as there's room" {
  with_bays(2, :powered, () => {
    (line, goal) = each(
      ("RAIL 1 6 3000", "hold:rail_outside_window"),
      ("SHIELD 1 open", "hold:shield_lost"),
      ("RAIL 1 6 12000", "power"),
    )
    set_disk_fault(:full)
    reply = write_bytes("fw", "{line}\n", 10s)
    expect reply.bytes() == "ERR storage\n" and reply.is_closed()
    wait(1s)
    expect connect_firmware("fw2") == "ERR link_busy"
    set_disk_fault(:ok)
    wait(1s)
    expect_first_goal(goal, 2)

    kill()
    close("ann")
    start([])
    sign_in("ann")
    expect_first_goal(goal, 2)
  })
}

test "a fault behind other readings is kept when the disk hangs and the firmware gives up" {
  count = each(2, 256)
  with_bays(count, :powered, () => {
    since = checkpoint()
    readings = List.filled_by(count, index => "RAIL {index + 1} 6 12000").join("\n")
    expect stall_one_sync(6s, () => post("fw", readings)) == ""
    for lines in [readings[..], "RAIL 1 6 3000"] {
      wait(50ms)
      expect post("fw", lines) == ""
    }

    wait(4700ms)
    close("fw")
    wait(2s)
    expect_first_goal("hold:rail_outside_window", count)
    expect since.was_logged(
      `warn: moved bay=1 from="power_enable" to="discharge" order=7 `
        + `goal="hold:rail_outside_window" event="rail(6, 3000)" by="chassis"`
    )
  })
}

test "a fault is kept behind all that the largest chassis reports while the disk hangs" {
  with_bays(256, :powered, () => {
    readings = List.filled_by(256, index => "RAIL {index + 1} 6 12000").join("\n")
    expect stall_one_sync(6s, () => post("fw", readings)) == ""
    for _ in 1..98 {
      wait(49ms)
      expect post("fw", readings) == ""
    }

    _ = post("fw", "RAIL 1 6 3000")
    close("fw")
    wait(2100ms)
    expect_first_goal("hold:rail_outside_window", 256)
    expect connect_firmware("fw2").starts_with("OK\n")
  })
}

// Bays 1 to 4 are in shield detect, discharge, precharge and power enable, under orders 3 to 6.
// Bays 5 to 8 are their twins.
const twins: List<Stage> = Stage.all[1..] + Stage.all[1..]

table Reading | mv: Int {
  reversed    | -12_000
  zero        | 0
  rising      | 6000
  good        | 12_000
  too_high    | 16_000
}

type StepIndex = Int where 0 <= it <= 3
type Report = shield(Bool) | rail(Reading) | late_rail(Reading) | timer(Reading)
type Reports = List<(StepIndex, Report)> where 1 <= it.size <= 12

fn lines_for(reports: Reports, first_bay: Int) -> Text {
  lines = reports.map(((index, report)) => {
    (number, order) = (first_bay + index, 3 + index)
    match report {
      :shield(is_closed) => "SHIELD {number} {if is_closed { "closed" } else { "open" }}"
      :rail(reading) => "RAIL {number} {order} {reading.mv}"
      :late_rail(reading) => "RAIL {number} {order - 1} {reading.mv}"
      :timer(reading) => "TIMER {number} {order} {reading.mv}"
    }
  })

  lines.join("\n")
}

type Trouble = full_disk | failing_disk | hang | hang_and_close | bad_line | overlong_line

table Backlog | pings: Int {
  empty       | 0
  one_batch   | 510
  many_reads  | 6000
}

// The lines reach the controller, and then the link ends before they're known to be saved.
fn send_into(trouble: Trouble, backlog: Backlog, lines: Str) {
  queued = "{"PING\n".repeat(backlog.pings)}{lines}"
  match trouble {
    :full_disk | :failing_disk => {
      set_disk_fault(if trouble is :full_disk { :full } else { :error })
      _ = post("fw", "RAIL 9 1 0\n{queued}")
    }
    :hang | :hang_and_close => {
      _ = stall_one_sync(6s, () => post("fw", "RAIL 9 1 0"))
      _ = post("fw", queued)
      if trouble is :hang_and_close { close("fw") }
    }
    :bad_line => _ = post("fw", "?\n{queued}")
    :overlong_line => _ = post("fw", "{"x".repeat(600)}\n{queued}")
  }

  wait(7s)
  set_disk_fault(:ok)
  wait(10s)
}

fn expect_the_same_holds(reports: Reports, trouble: Trouble, backlog: Backlog) {
  with_bays_at(twins, "--precharge-time 60s", () => {
    _ = send("fw", lines_for(reports, 5))
    since = checkpoint()
    send_into(trouble, backlog, lines_for(reports, 1))
    goals = bench.goals()
    for index in 0..4 {
      (goal, twin) = (goals[index][..], goals[index + 4][..])
      if twin is "hold:shield_lost" | "hold:rail_outside_window" {
        expect goal == twin
        expect since.log_lines().any(line => {
          line.starts_with("warn: moved bay={index + 1} ") and line.contains(twin)
        })
      } else {
        // What meets a failing disk may be saved after all.
        as_if_unsent = if index == 2 { "hold:precharge_interrupted" } else { "power" }
        expect goal == as_if_unsent or (trouble is :failing_disk and goal == twin)
      }
    }
  })
}

test "however the link ends, unsaved reports hold just the bays that they'd have held if saved" (
  reports: Reports,
  trouble: Trouble,
  backlog: Backlog,
) {
  expect_the_same_holds(reports, trouble, backlog)
}

test "an unsaved reading is judged by whether it came before or after the precharge's timer" {
  low = (2, Report.rail(:rising))
  timer = (2, Report.timer(:good))
  expect_the_same_holds(each<Reports>([low, timer], [timer, low]), each(Trouble.all), :empty)
}

test "a fault is kept even if it's behind more lines than the controller reads ahead" {
  with_bays(2, :powered, () => {
    _ = stall_one_sync(6s, () => post("fw", "RAIL 1 6 12000"))
    _ = post("fw", "{"RAIL 2 6 12000\n".repeat(27_000)}RAIL 1 6 3000")
    close("fw")
    wait(7s)
    expect_first_goal("hold:rail_outside_window", 2)
  })
}

// Unlike `post`, this takes no time even if there's an answer.
fn push(lines: Str) { _ = write_bytes("fw", lines, 0s) }

type PieceCount = Int where 1 <= it <= 4
type GapMs = Int where 0 <= it <= 20

test "a fault is kept when the network brings the stream behind a bad line in pieces" (
  pieces: PieceCount,
  gap_ms: GapMs,
) {
  with_bays(2, :powered, () => {
    piece = "RAIL 2 6 12000\n".repeat(1000)
    for index in 0..pieces {
      push("{if index == 0 { "?\n" } else { "" }}{piece}")
      wait(Duration.from_ms(gap_ms))
    }

    push("RAIL 1 6 3000\n")
    wait(200ms)
    expect_first_goal("hold:rail_outside_window", 2)
  })
}

test "a stream that goes on behind a bad line doesn't keep the link from ending" {
  with_bays(2, :powered, () => {
    since = checkpoint()
    for _ in 0..4 {
      push("?\n{"RAIL 2 6 12000\n".repeat(1000)}")
      wait(30ms)
    }

    expect since.was_logged(`event="link_lost"`)
  })
}

test "an unsaved reading is judged by the timer that was saved just ahead of it" {
  with_bays_at(twins, "--precharge-time 60s", () => {
    expect send("fw", "TIMER 3 5 12000\n?\nRAIL 3 6 3000").ends_with("\nERR bad_line")
    expect send("ann", "LIST").lines()[3]
      == "3 discharge waiting=firmware goal=hold:rail_outside_window rail=unknown"
  })
}

test "a fault that's waiting for the disk doesn't call off a pull" {
  with_bays(2, :powered, () => {
    _ = stall_one_sync(6s, () => post("fw", "RAIL 1 6 12000"))
    _ = post("fw", "RAIL 1 6 3000")
    _ = post("bo", "TECHNICIAN {bench.technician_token}\nPULL 1")
    wait(7s)
    expect_first_goal("release", 2)
  })
}

test "a fault that was saved with its link's end doesn't hold the bay again after a seat" {
  with_bays(2, :powered, () => {
    expect send("fw", "?\nSHIELD 1 open") == "ERR bad_line"
    expect send("ann", "SEAT 1") == "OK 1 discharge waiting=firmware goal=power rail=unknown"
    _ = connect_firmware("fw2")
    close("fw2")
    wait(100ms)
    expect_first_goal("power", 2)
  })
}
