// Precharges that a lost link or a restart cuts short, against the real main.
import net
import server/scenarios {
  checkpoint, close, kill, power_loss, send_sigterm, set_disk_fault, start, wait, write_bytes,
}
import ./bench { connect_firmware, receive, send, sign_in, with_bays }

with scenarios

const first_is_held = """
  OK 2
  1 discharge waiting=firmware goal=hold:precharge_interrupted rail=unknown
  2 discharge waiting=firmware goal=power rail=unknown
  """

fn restart() {
  close("ann")
  start([])
  sign_in("ann")
}

test "a precharge that's cut short is held until a seat or a pull, and a powered bay comes back" {
  with_bays(2, :precharging, "--precharge-time 60s", () => {
    _ = send("fw", "TIMER 2 5 12000")
    close("fw")
    wait(100ms)
    expect send("ann", "LIST") == first_is_held

    expect connect_firmware("fw") == "OK\nORDER 1 6 discharge 2000\nORDER 2 7 discharge 2000"
    _ = send("fw", "SHIELD 1 closed")
    expect send("fw", "TIMER 1 6 0")
      == "OK 1 discharge waiting=technician goal=hold:precharge_interrupted rail=0"
    expect send("fw", "SHIELD 2 closed\nTIMER 2 7 0").ends_with("\nORDER 2 8 precharge 60000")
    expect send("fw", "TIMER 2 8 12000").ends_with("\nORDER 2 9 power_enable")

    expect send("ann", "SEAT 1") == "OK 1 discharge waiting=discharge_timer goal=power rail=unknown"
    expect send("fw", "SHIELD 1 closed\nTIMER 1 7 0").ends_with("\nORDER 1 8 precharge 60000")
    for _ in 0..2 {
      kill()
      restart()
      expect send("ann", "LIST") == first_is_held
    }

    _ = connect_firmware("fw2")
    expect send("ann", "PULL 1")
      == "OK 1 discharge waiting=discharge_timer goal=release rail=unknown"
    expect receive("fw2") == "ORDER 1 11 discharge 2000"
    expect send("fw2", "TIMER 1 11 0")
      == "OK 1 released waiting=nothing goal=release rail=unknown\nORDER 1 12 released"
  })
}

type Cause = close | silence | bad_line | stop | crash | power_loss

test "whatever cuts a precharge short, the bay is held and that's logged" {
  with_bays(2, :precharging, "--precharge-time 60s", () => {
    _ = send("fw", "TIMER 2 5 12000")
    since = checkpoint()
    cause = each(Cause.all)
    match cause {
      :close => close("fw")
      :silence => wait(5s)
      :bad_line => expect send("fw", "?") == "ERR bad_line"
      :stop => send_sigterm()
      :crash => kill()
      :power_loss => power_loss()
    }

    if cause is :stop | :crash | :power_loss { restart() } else { wait(100ms) }
    expect send("ann", "LIST") == first_is_held
    expect since.was_logged(
      `warn: moved bay=1 from="precharge" to="discharge" order=6 goal="hold:precharge_interrupted"`
    )
  })
}

// Bay 1 gets shield contact and a complete discharge on a new link, and has to stay held.
fn expect_no_precharge(faults: [Str]) {
  order = connect_firmware("fw2").lines()[1].words().list()[2]
  reply = send("fw2", "SHIELD 1 closed\nTIMER 1 {order} 0").lines()
  expect reply.size == 2
  expect faults.any(fault => {
    reply[1] == "OK 1 discharge waiting=technician goal=hold:{fault} rail=0"
  })
}

test "a short whose report meets a full disk isn't precharged again" {
  with_bays(2, :precharging, "--precharge-time 60s", () => {
    set_disk_fault(:full)
    expect write_bytes("fw", "RAIL 1 5 16000\n", 10s).bytes() == "ERR storage\n"
    set_disk_fault(:ok)
    wait(5s)
    expect_no_precharge(["rail_outside_window"])
  })
}

test "a short whose report is followed by a reset isn't precharged again" {
  with_bays(2, :precharging, "--precharge-time 60s", () => {
    _ = send("ann", "PULL 1")
    close("fw")
    wait(100ms)

    // Only a socket of the test's own can be reset, so bay 1 comes up again on one.
    socket = net.connect("127.0.0.1", 8090)
    socket.add("FIRMWARE {bench.firmware_token}\nTIMER 1 7 0\n".bytes)
    wait(100ms)
    _ = send("ann", "SEAT 1")
    socket.add("SHIELD 1 closed\nTIMER 1 10 0\n".bytes)
    wait(100ms)
    expect send("ann", "LIST").contains("\n1 precharge ")

    socket.add("RAIL 1 11 16000\n".bytes)
    Net.reset_on_close(socket)
    Net.close(socket)
    wait(100ms)
    expect_no_precharge(["rail_outside_window", "precharge_interrupted"])
  })
}
