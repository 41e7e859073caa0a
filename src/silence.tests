// Firmware that falls silent, against the real main.
import net
import tasks
import server/scenarios { main_host, wait, write_bytes }
import ./bench { connect_firmware, post, send, with_bays, with_controller }

with scenarios

type ReportCount = Int where 0 <= it <= 4000
type BytesPerSecond = Int where 0 <= it <= 20_000

fn read_slowly(firmware: net.Conn, pace: BytesPerSecond) {
  var unread = List<u8>()
  while tasks.sleep(100ms) is :woke { _ = Net.read_some(firmware, edit unread, pace / 10) }
}

fn is_linked() -> Bool { not send("ann", "LIST").contains(" waiting=firmware ") }

test "silence ends the link after 5 s, whatever is left to send and however slowly it's read" (
  reports: ReportCount,
  pace: BytesPerSecond,
  has_half_a_line: Bool,
) {
  with_controller(1, () => {
    firmware = net.connect("127.0.0.1", 8090)
    firmware.add("FIRMWARE {bench.firmware_token}\n{"RAIL 1 1 0\n".repeat(reports)}".bytes)
    if has_half_a_line { firmware.add("RAIL 1".bytes) }
    tasks.cancel_when(
      () => {
        wait(4800ms)
        expect is_linked()
        wait(300ms)
        expect not is_linked()
      },
      () => read_slowly(firmware, pace),
    )

    expect connect_firmware("fw") == "OK\nORDER 1 2 discharge 2000"
  })
}

test "firmware that goes on sending isn't taken for silent when the controller is paused for 6 s" {
  with_bays(1, :powered, () => {
    main_host().pause(6s)
    for _ in 0..2 {
      wait(2s)
      expect post("fw", "PING") == ""
    }

    expect write_bytes("fw", "", 3s).bytes() == "OK\nOK\n"
    expect send("fw", "PING") == "OK"
    expect send("ann", "LIST") == "OK 1\n1 power_enable waiting=nothing goal=power rail=unknown"
  })
}
