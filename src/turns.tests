// Bays that take turns to precharge, against the real main.
import server/scenarios {
  checkpoint, close, kill, send_sigterm, set_disk_fault, start, wait, write_bytes,
}
import ./bench {
  bring_up, goals, receive, send, send_for_each_bay, sign_in, waits, with_bays, with_controller,
}

with scenarios

// Sends the firmware's lines, and returns the orders that they bring.
fn orders_for(lines: Str) -> List<Text> {
  send("fw", lines).lines().filter_map(line => copy (try line.strip_prefix("ORDER ")))
}

// Bay 3 has the only slot when the scene begins, and bays 2, 4 and 1 are waiting.
fn with_three_in_line(scene: fn()) {
  with_bays(4, :prepared, "--max-precharging 1 --precharge-time 60s", () => {
    expect orders_for("TIMER 3 4 0") == ["3 5 precharge 60000"]
    for ahead, number in [2, 4, 1] {
      expect send("fw", "TIMER {number} 4 0")
        == "OK {number} discharge waiting=turn:{ahead + 1} goal=power rail=0"
    }

    scene()
  })
}

fn put_bay_1_first() {
  expect send("ann", "NEXT 1") == "OK 1 discharge waiting=turn:1 goal=power rail=0"
  expect waits() == ["turn:1", "turn:2", "precharge_timer", "turn:3"]
  expect send("ann", "NEXT 3") == "ERR not_in_line"
  expect send("ann", "NEXT 5") == "ERR no_such_bay"
  expect orders_for("TIMER 3 5 12000") == ["3 6 power_enable", "1 5 precharge 60000"]
}

fn let_bay_2_rise_and_fall() {
  expect send("fw", "RAIL 2 4 900") == "OK 2 discharge waiting=rail_to_fall goal=power rail=900"
  expect waits()[3] == "turn:1"
  expect send("fw", "RAIL 2 4 100") == "OK 2 discharge waiting=turn:2 goal=power rail=100"
  expect send("fw", "RAIL 4 4 50") == "OK 4 discharge waiting=turn:1 goal=power rail=50"
  expect send("ann", "SEAT 4") == "OK 4 discharge waiting=turn:1 goal=power rail=50"
}

fn short_bay_1() {
  expect orders_for("RAIL 1 5 16000") == ["1 6 discharge 2000"]
  expect send("fw", "RAIL 1 5 9000") == "ERR stale_order"
  expect orders_for("SHIELD 1 closed") == []
  expect send("fw", "RAIL 1 6 8000") == """
    OK 1 discharge waiting=discharge_timer goal=hold:rail_outside_window rail=8000
    ORDER 4 5 precharge 60000
    """
  expect waits()[1] == "turn:1"
}

fn lose_link_and_crash() {
  close("fw")
  wait(100ms)
  expect send("ann", "LIST").count(" discharge waiting=firmware ") == 4
  expect goals() == ["hold:rail_outside_window", "power", "power", "hold:precharge_interrupted"]
  expect orders_for("FIRMWARE {bench.firmware_token}")
    == ["1 7 discharge 2000", "2 5 discharge 2000", "3 7 discharge 2000", "4 6 discharge 2000"]
  expect orders_for("SHIELD 3 closed\nTIMER 3 7 0") == ["3 8 precharge 60000"]
  expect orders_for("SHIELD 2 closed\nTIMER 2 5 0") == []
  expect waits()[1] == "turn:1"

  kill()
  close("ann")
  start([])
  sign_in("ann")
  expect goals()[2] == "hold:precharge_interrupted"
  expect send("ann", "LIST").lines()[2] == "2 discharge waiting=firmware goal=power rail=unknown"
}

test "four bays share one slot, through a NEXT, a rising rail, a short, a lost link and a crash" {
  with_three_in_line(() => {
    put_bay_1_first()
    let_bay_2_rise_and_fall()
    short_bay_1()
    lose_link_and_crash()
  })
}

test "a NEXT is logged with the technician's name, and brings no order" {
  with_three_in_line(() => {
    since = checkpoint()
    for number in [4, 4, 3] { _ = send("ann", "NEXT {number}") }
    expect waits() == ["turn:3", "turn:2", "precharge_timer", "turn:1"]
    expect receive("fw") == ""
    expect since.log_lines() == [
      `info: put first in line bay=4 event="next" by="ann"`,
      `info: put first in line bay=4 event="next" by="ann"`,
      `warn: refused bay=3 reason="not_in_line" event="next" by="ann"`,
    ]
  })
}

test "a pull leaves the line at once, and gives up a slot once its rail is read" {
  with_bays(4, :prepared, "--max-precharging 2 --precharge-time 60s", () => {
    for number in 1..=4 { _ = send("fw", "TIMER {number} 4 0") }
    expect waits() == ["precharge_timer", "precharge_timer", "turn:1", "turn:2"]

    _ = send("ann", "PULL 3")
    expect waits()[3] == "turn:1"
    expect orders_for("TIMER 3 5 0") == ["3 5 discharge 2000", "3 6 released"]

    _ = send("ann", "PULL 2")
    expect receive("fw") == "ORDER 2 6 discharge 2000"
    since = checkpoint()
    expect orders_for("TIMER 2 6 0") == ["2 7 released", "4 5 precharge 60000"]
    expect since.log_lines() == [
      `info: moved bay=2 from="discharge" to="released" order=7 goal="release" event="timer(6, 0)" by="chassis"`,
      `info: moved bay=4 from="discharge" to="precharge" order=5 goal="power" event="turn" by="controller"`,
    ]
  })
}

test "an overdue precharge keeps its slot while the firmware is silent, and nobody else is held" {
  with_bays(3, :prepared, "--max-precharging 1", () => {
    expect orders_for("TIMER 1 4 0\nTIMER 2 4 0\nTIMER 3 4 0") == ["1 5 precharge 500"]
    wait(3s)
    expect goals() == ["hold:precharge_overdue", "power", "power"]
    expect waits() == ["discharge_timer", "turn:1", "turn:2"]

    wait(4s)
    expect goals() == ["hold:precharge_overdue", "power", "power"]
    expect waits() == ["firmware", "firmware", "firmware"]
    expect receive("fw") == "ORDER 1 6 discharge 2000\nBYE idle"
  })
}

test "waiting has no time limit, and a precharge's deadline counts from its turn" {
  with_bays(2, :prepared, "--max-precharging 1", () => {
    _ = send("fw", "TIMER 1 4 0\nTIMER 2 4 0\nTIMER 1 5 0")
    for _ in 0..15 {
      wait(4s)
      expect send("fw", "PING") == "OK"
    }

    expect orders_for("RAIL 1 6 0") == ["2 5 precharge 500"]
    since = checkpoint()
    expect write_bytes("fw", "", 3s).bytes() == "ORDER 2 6 discharge 2000\n"
    expect 1480 <= checkpoint().at - since.at <= 1520
  })
}

test "the orders that end precharges come first, and then those that pass their slots on, in turn" {
  with_bays(4, :prepared, "--max-precharging 2", () => {
    expect orders_for("TIMER 4 4 0\nTIMER 3 4 0") == ["4 5 precharge 500", "3 5 precharge 500"]

    // Bays 2 and 1 are either in line, or become ready just as the slots come free.
    ready = "TIMER 2 4 0\nTIMER 1 4 0"
    done = "TIMER 3 5 12000\nTIMER 4 5 12000\nSHIELD 4 open"
    expect orders_for(each("{ready}\n{done}", "{done}\n{ready}"))
      == ["3 6 power_enable", "4 7 discharge 2000", "2 5 precharge 500", "1 5 precharge 500"]
  })
}

test "without a limit nobody waits" {
  with_bays(4, :prepared, "--precharge-time 60s", () => {
    for number in [3, 2, 4, 1] {
      expect orders_for("TIMER {number} 4 0") == ["{number} 5 precharge 60000"]
    }

    expect send("ann", "NEXT 1") == "ERR not_in_line"
  })
}

test "without a limit, orders that are sent together go by bay number" {
  with_bays(3, :prepared, () => {
    _ = send("fw", "TIMER 3 4 0")
    expect orders_for("TIMER 3 5 12000\nTIMER 2 4 0\nTIMER 1 4 0")
      == ["1 5 precharge 500", "2 5 precharge 500", "3 6 power_enable"]
  })
}

// Sets the limit, and returns the orders that it brings.
fn orders_for_limit(limit: Int) -> List<Text> {
  expect send("ann", "LIMIT {limit}") == "OK limit={limit}"
  orders_for("PING")
}

fn line_up_behind_bay_2() {
  expect send("ann", "LIMIT") == "OK limit=1"
  _ = send_for_each_bay("fw", 5, number => "TIMER {number} 4 0")
  _ = send("fw", "TIMER 1 5 12000")
  _ = send("ann", "NEXT 5")
  expect waits() == ["nothing", "precharge_timer", "turn:2", "turn:3", "turn:1"]
}

fn raise_the_limit_to_3() {
  since = checkpoint()
  expect send("ann", "LIMIT 3") == "OK limit=3"
  expect receive("fw") == "ORDER 5 5 precharge 60000\nORDER 3 5 precharge 60000"
  expect waits()[3] == "turn:1"
  expect orders_for_limit(3) == []
  expect since.log_lines() == [
    `info: set limit=3 event="limit" by="ann"`,
    `info: moved bay=5 from="discharge" to="precharge" order=5 goal="power" event="turn" by="controller"`,
    `info: moved bay=3 from="discharge" to="precharge" order=5 goal="power" event="turn" by="controller"`,
    `info: set limit=3 event="limit" by="ann"`,
  ]
}

fn lower_the_limit_to_2_and_lose_the_link() {
  for number in [2, 5, 3, 4] { _ = send("fw", "TIMER {number} 5 12000") }
  expect orders_for_limit(2) == []
  expect send("ann", "LIST").count(" power_enable ") == 5

  close("fw")
  wait(100ms)
  expect orders_for("FIRMWARE {bench.firmware_token}")
    == List.filled_by(5, index => "{index + 1} 7 discharge 2000")
  for number in 1..=3 { _ = send("fw", "SHIELD {number} closed\nTIMER {number} 7 0") }
  expect waits()[..3] == ["precharge_timer", "precharge_timer", "turn:1"]
}

test "a technician's limit starts waiting bays, and lasts through a lost link but not a restart" {
  with_bays(5, :prepared, "--max-precharging 1 --precharge-time 60s", () => {
    line_up_behind_bay_2()
    raise_the_limit_to_3()
    for rest in ["0", "257", "none", "2 2", "-1", "1.5", "99999999999999999999"] {
      expect send("ann", "LIMIT {rest}") == "ERR bad_line"
    }

    expect send("ann", "LIMIT") == "OK limit=3"
    lower_the_limit_to_2_and_lose_the_link()

    if each(true, false) { kill() } else { send_sigterm() }
    close("ann")
    start([])
    sign_in("ann")
    expect send("ann", "LIMIT") == "OK limit=1"
  })
}

test "a limit that starts six bays sends their orders in turn, and the rest move up" {
  with_bays(9, :prepared, "--max-precharging 1 --precharge-time 60s", () => {
    _ = send_for_each_bay("fw", 9, number => "TIMER {number} 4 0")
    expect orders_for_limit(7) == List.filled_by(6, index => "{index + 2} 5 precharge 60000")
    expect send("ann", "LIST").lines()[8..] == [
      "8 discharge waiting=turn:1 goal=power rail=0",
      "9 discharge waiting=turn:2 goal=power rail=0",
    ]
  })
}

test "a limit can be set with no option and no firmware, and not by the firmware" {
  with_controller(2, "--precharge-time 60s", () => {
    expect send("ann", "LIMIT") == "OK limit=none"
    expect send("ann", "LIMIT 1") == "OK limit=1"
    bring_up([:prepared, :prepared], lines => send("fw", lines))
    expect orders_for("TIMER 1 4 0") == ["1 5 precharge 60000"]
    expect send("fw", "TIMER 2 4 0") == "OK 2 discharge waiting=turn:1 goal=power rail=0"

    reply = write_bytes("fw", "LIMIT 2\n", 1s)
    expect reply.bytes() == "ERR bad_line\n" and reply.is_closed()
    expect send("ann", "LIMIT") == "OK limit=1"
  })
}

test "a limit is refused while more bays than that may be drawing current" {
  with_bays(4, :prepared, "--precharge-time 60s {each("", "--max-precharging 3")}", () => {
    _ = send("fw", "TIMER 1 4 0\nTIMER 2 4 0\nRAIL 2 5 16000")
    before = send("ann", "LIMIT")
    since = checkpoint()
    expect send("ann", "LIMIT 1") == "ERR slots_in_use"
    expect send("ann", "LIMIT") == before
    expect since.log_lines()
      == [`warn: refused limit=1 reason="slots_in_use" event="limit" by="ann"`]

    // The faulted bay has one of the two slots until its rail is read.
    expect orders_for_limit(2) == []
    expect orders_for("TIMER 3 4 0") == []
    expect orders_for("RAIL 2 6 9000") == ["3 5 precharge 60000"]
    expect orders_for("TIMER 1 5 12000") == ["1 6 power_enable"]
    expect orders_for_limit(1) == []
    expect orders_for("TIMER 4 4 0") == []
  })
}

test "a limit that meets a full disk starts no bay, and is logged" {
  with_three_in_line(() => {
    since = checkpoint()
    set_disk_fault(:full)
    expect send("ann", "LIMIT 2") == "ERR storage"
    expect send("ann", "LIMIT") == "OK limit=1"
    expect receive("fw") == ""
    expect since.was_logged(`error: couldn't save limit=2 event="limit" by="ann"`)
  })
}

test "a limit that's raised before a lost link has been saved starts no bay, and holds none" {
  with_three_in_line(() => {
    set_disk_fault(:full)
    close("fw")
    wait(each(50ms, 1050ms))
    set_disk_fault(:ok)
    expect write_bytes("ann", "LIMIT 4\n", 10s).bytes() == "OK limit=4\n"
    wait(1s)
    expect goals() == ["power", "power", "hold:precharge_interrupted", "power"]
  })
}

test "a limit is refused if a lost link still can't be saved after 5 s" {
  with_three_in_line(() => {
    set_disk_fault(:full)
    close("fw")
    wait(100ms)
    since = checkpoint()
    expect write_bytes("ann", "LIMIT 4\n", 10s).bytes() == "ERR storage\n"
    expect 5000 <= checkpoint().at - since.at <= 5200
    expect since.was_logged(`error: couldn't save limit=4 event="limit" by="ann"`)

    set_disk_fault(:ok)
    wait(5s)
    expect send("ann", "LIMIT") == "OK limit=1"
  })
}

test "a reversed rail ends a precharge, and the bay keeps its slot until it's measured again" {
  with_bays(2, :prepared, "--max-precharging 1 --precharge-time 60s", () => {
    expect orders_for("TIMER 1 4 0\nTIMER 2 4 0") == ["1 5 precharge 60000"]
    expect send("fw", "RAIL 1 5 -500")
      == "OK 1 precharge waiting=precharge_timer goal=power rail=-500"
    expect send("fw", "RAIL 1 5 {each(-501, -12_000, Int.min_value())}") == """
      OK 1 discharge waiting=discharge_timer goal=hold:rail_outside_window rail=unknown
      ORDER 1 6 discharge 2000
      """
    expect send("fw", "TIMER 1 5 12000") == "ERR stale_order"
    expect waits() == ["discharge_timer", "turn:1"]
    expect orders_for("RAIL 1 6 0") == ["2 5 precharge 60000"]
  })
}
