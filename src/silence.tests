// Firmware that falls silent, against the real main.
import net
import tasks
import server/scenarios { wait }
import ./bench { connect_firmware, send, with_controller }

with scenarios

type ReportCount = Int where 0 <= it <= 4000
type BytesPerSecond = Int where 0 <= it <= 20_000

fn read_slowly(firmware: net.Conn, pace: BytesPerSecond) {
  var unread = List<u8>()
  while tasks.sleep(100ms) is :woke { _ = Net.read_some(firmware, edit unread, pace / 10) }
}

fn is_linked() -> Bool { not send("ann", "LIST").contains(" waiting=firmware ") }

test "silence ends the link after 5 s, whatever is left to send and however slowly it's read" (
  reports: ReportCount,
  pace: BytesPerSecond,
  has_half_a_line: Bool,
) {
  with_controller(1, () => {
    firmware = net.connect("127.0.0.1", 8090)
    firmware.add("FIRMWARE {bench.firmware_token}\n{"RAIL 1 1 0\n".repeat(reports)}".bytes)
    if has_half_a_line { firmware.add("RAIL 1".bytes) }
    tasks.cancel_when(
      () => {
        wait(4800ms)
        expect is_linked()
        wait(300ms)
        expect not is_linked()
      },
      () => read_slowly(firmware, pace),
    )

    expect connect_firmware("fw") == "OK\nORDER 1 2 discharge 2000"
  })
}
