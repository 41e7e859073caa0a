// Bays that take turns to precharge, against the real main.
import server/scenarios { checkpoint, wait, write_bytes }
import ./bench { connect_firmware, receive, send, send_for_each_bay, sign_in }
import ./main

with scenarios

// Starts the server with `count` bays, which are in discharge under order 4 with shield contact.
fn with_prepared_bays(count: Int, options: Str, scene: fn()) {
  settings = bench.settings(count) + options.words().map(word => copy word)
  scenarios.run(main.main, settings: settings.map(word => word[..]), () => {
    sign_in("ann")
    _ = connect_firmware("fw")
    _ = send_for_each_bay("fw", count, number => "TIMER {number} 1 0")
    _ = send_for_each_bay("ann", count, number => "SEAT {number}")
    _ = send_for_each_bay("fw", count, number => "SHIELD {number} closed")
    scene()
  })
}

// Sends the firmware's lines, and returns the orders that they bring.
fn orders_for(lines: Str) -> List<Text> {
  send("fw", lines).lines().filter_map(line => copy (try line.strip_prefix("ORDER ")))
}

// Returns what each bay is listed as waiting for.
fn waits() -> List<Text> {
  send("ann", "LIST").words().filter_map(word => copy (try word.strip_prefix("waiting=")))
}

// Returns each bay's listed goal.
fn goals() -> List<Text> {
  send("ann", "LIST").words().filter_map(word => copy (try word.strip_prefix("goal=")))
}

test "a pull leaves the line at once, and gives up a slot once its rail is read" {
  with_prepared_bays(4, "--max-precharging 2 --precharge-time 60s", () => {
    for number in 1..=4 { _ = send("fw", "TIMER {number} 4 0") }
    expect waits() == ["precharge_timer", "precharge_timer", "turn:1", "turn:2"]

    _ = send("ann", "PULL 3")
    expect waits()[3] == "turn:1"
    expect orders_for("TIMER 3 5 0") == ["3 5 discharge 2000", "3 6 released"]

    _ = send("ann", "PULL 2")
    expect receive("fw") == "ORDER 2 6 discharge 2000"
    since = checkpoint()
    expect orders_for("TIMER 2 6 0") == ["2 7 released", "4 5 precharge 60000"]
    expect since.log_lines() == [
      `info: moved bay=2 from="discharge" to="released" order=7 goal="release" event="timer(6, 0)" by="chassis"`,
      `info: moved bay=4 from="discharge" to="precharge" order=5 goal="power" event="turn" by="controller"`,
    ]
  })
}

test "an overdue precharge keeps its slot while the firmware is silent, and nobody else is held" {
  with_prepared_bays(3, "--max-precharging 1", () => {
    expect orders_for("TIMER 1 4 0\nTIMER 2 4 0\nTIMER 3 4 0") == ["1 5 precharge 500"]
    wait(3s)
    expect goals() == ["hold:precharge_overdue", "power", "power"]
    expect waits() == ["discharge_timer", "turn:1", "turn:2"]

    wait(4s)
    expect goals() == ["hold:precharge_overdue", "power", "power"]
    expect waits() == ["firmware", "firmware", "firmware"]
    expect receive("fw") == "ORDER 1 6 discharge 2000\nBYE idle"
  })
}

test "waiting has no time limit, and a precharge's deadline counts from its turn" {
  with_prepared_bays(2, "--max-precharging 1", () => {
    _ = send("fw", "TIMER 1 4 0\nTIMER 2 4 0\nTIMER 1 5 0")
    for _ in 0..15 {
      wait(4s)
      expect send("fw", "PING") == "OK"
    }

    expect orders_for("RAIL 1 6 0") == ["2 5 precharge 500"]
    since = checkpoint()
    expect write_bytes("fw", "", 3s).bytes() == "ORDER 2 6 discharge 2000\n"
    expect 1480 <= checkpoint().at - since.at <= 1520
  })
}

test "the orders that end precharges come first, and then those that pass their slots on, in turn" {
  with_prepared_bays(4, "--max-precharging 2", () => {
    expect orders_for("TIMER 4 4 0\nTIMER 3 4 0") == ["4 5 precharge 500", "3 5 precharge 500"]

    // Bays 2 and 1 are either in line, or become ready just as the slots come free.
    ready = "TIMER 2 4 0\nTIMER 1 4 0"
    done = "TIMER 3 5 12000\nTIMER 4 5 12000\nSHIELD 4 open"
    expect orders_for(each("{ready}\n{done}", "{done}\n{ready}"))
      == ["3 6 power_enable", "4 7 discharge 2000", "2 5 precharge 500", "1 5 precharge 500"]
  })
}

test "without a limit nobody waits" {
  with_prepared_bays(4, "--precharge-time 60s", () => {
    for number in [3, 2, 4, 1] {
      expect orders_for("TIMER {number} 4 0") == ["{number} 5 precharge 60000"]
    }
  })
}

test "without a limit, orders that are sent together go by bay number" {
  with_prepared_bays(3, "", () => {
    _ = send("fw", "TIMER 3 4 0")
    expect orders_for("TIMER 3 5 12000\nTIMER 2 4 0\nTIMER 1 4 0")
      == ["1 5 precharge 500", "2 5 precharge 500", "3 6 power_enable"]
  })
}
