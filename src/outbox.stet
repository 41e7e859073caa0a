// The lines for the firmware that the network has had no room for yet. The listener's own writes
// can't be left partway and taken up again, so the link's lines are written here.
import net
import server/listener { EndReason }

// Firmware that reads nothing for this long is taken to be dead.
const max_stall = 5s

pub type Outbox {
  socket: net.ConnId,
  moved_at: MonotonicTime,  // when it was last empty, or some of it was written
  pieces: Deque<List<u8>> = Deque(),
  pub readonly size: Int = 0,  // in bytes
}

pub fn Outbox.new(socket: net.ConnId) -> Outbox { Outbox { socket, moved_at: Clock.monotonic() } }

pub fn Outbox.add(edit self, text: Str) {
  if text.is_empty() { return }
  if @size == 0 { @moved_at = Clock.monotonic() }
  @pieces.push_back(copy text.bytes)
  @size += text.size
}

// It never waits.
pub fn Outbox.write_what_fits(edit self) {
  while edit @pieces.first() is some(piece) {
    :sent(count) = Net.write_some(@socket, piece) else fail EndReason.aborted
    if count == 0 {
      if Clock.monotonic() - @moved_at >= max_stall { fail EndReason.aborted }
      return
    }

    @moved_at = Clock.monotonic()
    @size -= count
    if count == piece.size { @pieces.pop_front() } else { piece.remove_range(0, count) }
  }
}
