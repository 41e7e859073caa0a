// What the log says, against the real main.
import server/scenarios {
  checkpoint, close, send_sigterm, set_disk_fault, start, wait, write_bytes,
}
import ./bench { connect_firmware, send, with_bays, with_bays_at }

with scenarios

test "a board that goes down as the controller stops is logged" {
  with_bays_at([:released, :precharging], () => {
    _ = send("fw", "TIMER 2 5 12000")
    since = checkpoint()
    set_disk_fault(:slow(10ms))
    close("ann")
    close("fw")
    send_sigterm()
    set_disk_fault(:ok)
    start([])
    expect since.was_logged(`moved bay=2 from="power_enable" to="discharge" order=7`)
    expect not since.was_logged("couldn't save")
  })
}

// The orders that the log gives for bay 2, lowest first.
fn logged_orders(since: scenarios.Checkpoint) -> List<Int> {
  moves = since.log_lines().filter(line => line.contains(" moved bay=2 "))
  moves.filter_map(line => (try line.cut_text(" order=").1).cut(' ').0.to_int()).sorted()
}

type Work = nothing | pull | timer | fault
type SyncMs = Int where 0 <= it <= 500
type PauseMs = Int where 0 <= it <= 2000  // The precharge is overdue after 1500.

test "every move is logged, whatever is being saved as the link ends or the controller stops" (
  work: Work,
  sync_ms: SyncMs,
  pause_ms: PauseMs,
  is_link_closed_first: Bool,
) {
  with_bays_at([:released, :precharging], () => {
    since = checkpoint()
    set_disk_fault(:slow(Duration.from_ms(sync_ms)), optional: true)
    wait(Duration.from_ms(pause_ms))
    match work {
      :nothing => {}
      :pull => _ = write_bytes("ann", "PULL 2\n", 1ms)
      :timer => _ = write_bytes("fw", "TIMER 2 5 12000\n", 1ms)
      :fault => _ = write_bytes("fw", "SHIELD 2 open\n", 1ms)
    }

    close("ann")
    if is_link_closed_first { close("fw") }
    send_sigterm()
    set_disk_fault(:ok)
    start([])

    // Each move has the next order, and the restart's is the last.
    orders = logged_orders(since)
    expect orders == List.filled_by(orders.size, index => 6 + index)
    expect connect_firmware("fw2").ends_with("\nORDER 2 {5 + orders.size} discharge 2000")
  })
}

test "a request that a failing disk leaves in doubt is logged with its bay" {
  with_bays_at([:released, :precharging], () => {
    since = checkpoint()
    set_disk_fault(:error)
    expect write_bytes("ann", "PULL 2\n", 30s).bytes() == "ERR storage\n"
    set_disk_fault(:ok)
    wait(10s)
    expect send("ann", "LIST").ends_with("\n2 discharge waiting=firmware goal=release rail=unknown")
    expect since.was_logged(`couldn't save bay=2 event="pull" by="ann"`)
  })
}

test "the log tells of a fault that meets a full disk, from its report to its hold" {
  with_bays(2, :powered, () => {
    since = checkpoint()
    set_disk_fault(:full)
    reply = write_bytes("fw", "RAIL 1 6 3000\n", 10s)
    expect reply.bytes() == "ERR storage\n" and reply.is_closed()
    wait(1s)
    set_disk_fault(:ok)
    wait(1s)

    // The reasons are the library's, and the link's end is tried until it's saved.
    expected: List<Text> = [
      `error: couldn't save bay=1 event="rail(6, 3000)" by="chassis"`,
      `warn: the firmware link ended`,
      `error: couldn't save event="link_lost" by=controller`,
      `warn: moved bay=1 from="power_enable" to="discharge" order=7 goal="hold:rail_outside_window" event="rail(6, 3000)" by="chassis"`,
      `info: moved bay=2 from="power_enable" to="discharge" order=7 goal="power" event="link_lost" by="controller"`,
    ]
    var logged = List<Text>()
    for line in since.log_lines() {
      (beginning, reason) = line.cut_text(" why=")
      if not expected.has(beginning) { continue }
      expect (reason is some(why) and why.size > 2) == line.starts_with("error: ")
      logged.push_unique(beginning)
    }

    expect logged == expected
  })
}

test "an overlong line is logged as refused" {
  with_bays_at([:released, :precharging], () => {
    since = checkpoint()
    (connection, name) = each(("ann", "ann"), ("fw", "chassis"))
    expect send(connection, "x".repeat(300)) == "ERR bad_line"
    expect since.was_logged("refused reason=bad_line by=\"{name}\"")
  })
}

type JunkSize = Int where 0 <= it <= 600
type Trouble = junk(JunkSize) | no_such_bay | full_disk | failing_disk

test "whoever has signed in, each line that gets an error is logged once, with its sender and bay" (
  is_firmware: Bool,
  trouble: Trouble,
  follows_a_good_line: Bool,
) {
  with_bays_at([:released, :precharging], () => {
    (connection, name, good_line, verb, rest) = if is_firmware {
      ("fw", "chassis", "PING\n", "RAIL", " 5 16000")
    } else {
      ("ann", "ann", "SEAT 1\n", "PULL", "")
    }

    (line, reason, logged) = match trouble {
      :junk(size) => ("x".repeat(size), "bad_line", `warn: refused reason=bad_line `)
      :no_such_bay => ("{verb} 3{rest}", "no_such_bay", `warn: refused bay=3 reason="no_such_bay" `)
      :full_disk | :failing_disk => ("{verb} 2{rest}", "storage", "error: couldn't save bay=2 ")
    }

    since = checkpoint()
    if trouble is :full_disk { set_disk_fault(:full) }
    if trouble is :failing_disk { set_disk_fault(:error) }
    lines = "{if follows_a_good_line { good_line } else { "" }}{line}\n"
    reply = write_bytes(connection, lines, 30s)
    expect reply.bytes().ends_with("ERR {reason}\n")
    expect since.log_lines().count(it => it.starts_with(logged) and it.contains(" by=\"{name}\""))
      == 1
  })
}
