// The deadline for a precharge's timer, against the real main: when it passes, what calls it off,
// and how a slow disk or a paused controller bears on that.
import tasks
import server/scenarios {
  checkpoint, main_host, set_disk_fault, wait, write_bytes, write_bytes_until,
}
import ./bench { post, receive, send, send_for_each_bay, stall_one_sync, with_bays }

with scenarios

// Ends a discharge, and returns the time in milliseconds.
fn begin_precharge(number: Int, order: Int) -> Int {
  expect send("fw", "TIMER {number} {order} 0").ends_with(" {order + 1} precharge 500")
  checkpoint().at
}

// The next line is the end of that precharge, after its 500 ms and the second of grace.
fn expect_overdue(number: Int, order: Int, began_at: Int) {
  expect write_bytes("fw", "", 3s).bytes() == "ORDER {number} {order} discharge 2000\n"
  expect 1480 <= checkpoint().at - began_at <= 1520
}

test "each precharge has its own deadline" {
  with_bays(3, :prepared, () => {
    (first, second) = each((1, 3), (3, 1))
    first_began_at = begin_precharge(first, 4)
    _ = begin_precharge(2, 4)
    wait(300ms)
    second_began_at = begin_precharge(second, 4)
    expect send("fw", "TIMER 2 5 12000").ends_with("\nORDER 2 6 power_enable")

    expect_overdue(first, 6, first_began_at)
    expect_overdue(second, 6, second_began_at)
    expect send("ann", "LIST") == """
      OK 3
      1 discharge waiting=discharge_timer goal=hold:precharge_overdue rail=unknown
      2 power_enable waiting=nothing goal=power rail=unknown
      3 discharge waiting=discharge_timer goal=hold:precharge_overdue rail=unknown
      """
  })
}

test "a precharge that's tried again gets its whole time again, and no more" {
  with_bays(3, :prepared, () => {
    expect_overdue(1, 6, begin_precharge(1, 4))
    _ = send("ann", "SEAT 1")
    _ = send("fw", "SHIELD 1 closed")
    expect_overdue(1, 9, begin_precharge(1, 7))
  })
}

test "the largest chassis is discharged in time when no timer is reported and the disk is slow" {
  with_bays(256, :prepared, () => {
    set_disk_fault(:slow(50ms))
    _ = send_for_each_bay("fw", 256, number => "TIMER {number} 4 0")
    wait(3s)
    expect send("fw", "TIMER 256 5 12000").ends_with("\nERR stale_order")
    expect send("ann", "LIST").count(" goal=hold:precharge_overdue ") == 256
  })
}

type HealthyCount = Int where 0 <= it <= 128
type StuckCount = Int where 1 <= it <= 128
type SyncMs = Int where 0 <= it <= 100

test "a precharge ends within a few syncs of its deadline, however many others there are" (
  healthy: HealthyCount,
  stuck: StuckCount,
  sync_ms: SyncMs,
) {
  count = healthy + stuck
  with_bays(count, :prepared, () => {
    set_disk_fault(:slow(Duration.from_ms(sync_ms)), optional: true)
    _ = send_for_each_bay("fw", count, number => "TIMER {number} 4 0")
    began_at = checkpoint().at
    timers = List.filled_by(healthy, index => "TIMER {index + 1} 5 12000\n").join("")
    reply = write_bytes_until("fw", timers, 4s, arrived => {
      arrived.bytes().utf8_lossy().count(" 6 discharge ") == stuck
    })

    expect checkpoint().at - began_at <= 1520 + 3 * sync_ms
    expect reply.bytes().utf8_lossy().count(" 6 discharge ") == stuck
    expect send("ann", "LIST").count(" power_enable ") == healthy
  })
}

// Waits until that many milliseconds after the order that `begin_precharge` got.
fn wait_until(ms: Int, began_at: Int) {
  wait(Duration.from_ms(max(began_at - 100 + ms - checkpoint().at, 0)))
}

test "a timer report for another order doesn't call off the deadline" {
  with_bays(1, :prepared, () => {
    began_at = begin_precharge(1, 4)
    wait_until(500, began_at)
    for line in ["TIMER 1 4 0", "TIMER 1 6 12000"] { expect send("fw", line) == "ERR stale_order" }

    expect_overdue(1, 6, began_at)
    expect send("ann", "LIST")
      == "OK 1\n1 discharge waiting=discharge_timer goal=hold:precharge_overdue rail=unknown"
  })
}

test "a timer that's late is refused, even if the disk or the controller stalls across its deadline" {
  with_bays(1, :prepared, () => {
    began_at = begin_precharge(1, 4)
    wait_until(1000, began_at)
    expect send("fw", "RAIL 1 5 11000").starts_with("OK 1 precharge ")
    wait_until(1200, began_at)
    if each(false, true) {
      main_host().pause(1500ms)
    } else {
      _ = stall_one_sync(1500ms, () => post("ann", "SEAT 1"))
    }

    wait_until(2500, began_at)
    expect send("fw", "TIMER 1 5 12000").lines().sorted()
      == ["ERR stale_order", "ORDER 1 6 discharge 2000"]
    _ = receive("ann")
    expect send("ann", "LIST")
      == "OK 1\n1 discharge waiting=discharge_timer goal=hold:precharge_overdue rail=unknown"
  })
}

test "timers that come in time are good, though the disk is busy with a reading" {
  with_bays(8, :prepared, () => {
    _ = send_for_each_bay("fw", 8, number => "TIMER {number} 4 0")
    began_at = checkpoint().at
    wait_until(200, began_at)
    _ = stall_one_sync(800ms, () => post("fw", "RAIL 1 5 6000"))
    wait_until(500, began_at)
    _ = post("fw", List.filled_by(8, index => "TIMER {index + 1} 5 12000").join("\n"))
    wait(2s)
    expect send("ann", "LIST").count(" power_enable ") == 8
  })
}

test "a timer that's read in time is good, however long saving it takes" {
  with_bays(1, :prepared, () => {
    wait_until(500, begin_precharge(1, 4))
    since = checkpoint()
    _ = stall_one_sync(2s, () => post("fw", "TIMER 1 5 12000"))
    wait(2s)
    expect receive("fw")
      == "OK 1 power_enable waiting=nothing goal=power rail=unknown\nORDER 1 6 power_enable"
    expect not since.was_logged("precharge_overdue")
  })
}

type Stall = pause | saving_a_request | saving_a_reading

// A tick is 200 ms, so none is close to the deadline.
type Tick = Int where 1 <= it <= 10
type ReadingCount = Int where 0 <= it <= 600  // More than 512 take two waits for the disk.

test "whatever stalls, and whenever, a board is powered just if its timer could be read in time" (
  stall: Stall,
  stall_at: Tick,
  stall_for: Tick,
  timer_at: Tick,
  readings_ahead: ReadingCount,
) {
  with_bays(2, :prepared, () => {
    began_at = begin_precharge(1, 4)
    length = 200ms * stall_for
    _ = tasks.all(
      () => {
        wait_until(200 * stall_at - 80, began_at)
        match stall {
          :pause => main_host().pause(length + 80ms)
          :saving_a_request => _ = stall_one_sync(length, () => post("ann", "SEAT 2"))
          :saving_a_reading => _ = stall_one_sync(length, () => post("fw", "RAIL 2 4 0"))
        }
      },
      () => {
        wait_until(200 * timer_at, began_at)
        _ = post("fw", "{"RAIL 1 5 9000\n".repeat(readings_ahead)}TIMER 1 5 12000")
      },
    )

    wait(2500ms)
    _ = receive("ann")
    is_paused = stall is :pause and stall_at <= timer_at
    read_at = if is_paused { max(timer_at, stall_at + stall_for) } else { timer_at }
    status = if 200 * read_at < 1500 {
      "power_enable waiting=nothing goal=power"
    } else {
      "discharge waiting=discharge_timer goal=hold:precharge_overdue"
    }

    expect send("ann", "LIST").lines()[1] == "1 {status} rail=unknown"
  })
}
