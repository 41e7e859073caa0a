// Precharges whose firmware leaves its answers unread, against the real main. In a scene, the
// network's buffers are full once 64 KB is unread, which is about 1,100 answers.
import net
import tasks
import server/scenarios { checkpoint, set_disk_fault, wait }
import ./bench { bring_up, list_bays, send, with_controller }

with scenarios

const reading = "RAIL 1 5 6000\n"
const its_answer = "OK 1 precharge waiting=precharge_timer goal=power rail=6000\n"

// The scene gets the firmware's own socket, and the time of its orders to precharge two bays. Those
// have the number 5, and their deadline is 1.5 s later.
fn with_firmware_socket(scene: fn(net.Conn, Int)) {
  with_controller(2, () => {
    firmware = net.connect("127.0.0.1", 8090)
    var sent_at = 0
    bring_up([:precharging, :precharging], lines => {
      firmware.add("{lines}\n".bytes)
      sent_at = checkpoint().at
      read_all(firmware)
    })

    scene(firmware, sent_at)
  })
}

// Reads until nothing has come for 50 ms.
fn read_all(firmware: net.Conn) -> Text {
  var arrived = List<u8>()
  while tasks.limit_waits(50ms, () => Net.read(firmware, edit arrived, 1 << 20)) is :ok(_) {}
  arrived.utf8_lossy()
}

// Until `ms` after `began_at`, sends as much of `lines` as there's room for, and reads at `pace`
// bytes a second.
fn stream(firmware: net.Conn, lines: Str, pace: Int, ms: Int, began_at: Int) {
  var unsent = lines.bytes, arrived = List<u8>()
  while checkpoint().at - began_at < ms {
    if Net.write_some(firmware, unsent) is :sent(count) { unsent = unsent[count..] }
    _ = Net.read_some(firmware, edit arrived, pace / 200)
    _ = tasks.sleep(5ms)
  }
}

fn outcomes() -> List<Text> { list_bays().map(bay => "{bay.step} goal={bay.goal}") }

const overdue = "discharge goal=hold:precharge_overdue"

table Report  | line: Str         | outcome: Str {
  nothing     | "PING"            | overdue
  good_timer  | "TIMER 2 5 12000" | "power_enable goal=power"
  bad_timer   | "TIMER 2 5 3000"  | "discharge goal=hold:rail_outside_window"
  stale_timer | "TIMER 2 4 12000" | overdue
  overshoot   | "RAIL 2 5 16000"  | "discharge goal=hold:rail_outside_window"
  open_shield | "SHIELD 2 open"   | "discharge goal=hold:shield_lost"
}

type Count = Int where 0 <= it <= 4000
type BytesPerSecond = Int where 0 <= it <= 100_000
type SyncMs = Int where 0 <= it <= 50

test "a second after its deadline, a precharge has ended as the reports say, whatever is unread" (
  ahead: Count,
  report: Report,
  behind: Count,
  pace: BytesPerSecond,
  sync_ms: SyncMs,
) {
  with_firmware_socket((firmware, began_at) => {
    set_disk_fault(:slow(Duration.from_ms(sync_ms)), optional: true)
    lines = "{reading.repeat(ahead)}{report.line}\n{reading.repeat(behind)}"
    stream(firmware, lines, pace, 2450, began_at)
    expect outcomes() == [overdue, report.outcome]
  })
}

test "a precharge is held in time behind as many reports as the controller reads ahead" {
  with_firmware_socket((firmware, began_at) => {
    set_disk_fault(:slow(50ms))
    stream(firmware, reading.repeat(45_000), each(0, 10_000_000), 2450, began_at)
    expect outcomes() == [overdue, overdue]
  })
}

test "a precharge is held in time when the answer to a bad line can't be sent" {
  with_firmware_socket((firmware, began_at) => {
    stream(firmware, "{reading.repeat(each(1200, 4000))}?\n", 0, 2450, began_at)
    expect outcomes() == [overdue, overdue]
  })
}

test "firmware that reads late gets every answer in order, and then its orders" {
  with_firmware_socket((firmware, began_at) => {
    stream(firmware, "{reading.repeat(4000)}TIMER 2 5 12000\n", 0, 3000, began_at)
    firmware.add("TIMER 1 5 12000\n".bytes)
    lines = read_all(firmware).lines().map(line => "{line}\n")
    expect lines.filter(line => not line.starts_with("ORDER ")).join("")
      == its_answer.repeat(4000)
        + "OK 2 power_enable waiting=nothing goal=power rail=unknown\nERR stale_order\n"
    expect lines[4001..].filter(line => line.starts_with("ORDER ")).sorted()
      == ["ORDER 1 6 discharge 2000\n", "ORDER 2 6 power_enable\n"]
  })
}

test "a deadline doesn't put off the end of a link whose buffers have been full for 5 s" {
  with_firmware_socket((firmware, began_at) => {
    stream(firmware, reading.repeat(4000), 0, 1000, began_at)
    for ms in [2000, 3000, 4000, 4800] { stream(firmware, "PING\n", 0, ms, began_at) }

    expect not send("ann", "LIST").contains(" waiting=firmware ")
    stream(firmware, "PING\n", 0, 5200, began_at)
    expect send("ann", "LIST").contains(" waiting=firmware ")
  })
}
