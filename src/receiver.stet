// Reads the firmware's socket into an inbox, and notices when the firmware closes or falls silent.
import net
import tasks
import server/listener { EndReason }
import ./inbox { Inbox }
import ./splitter { Splitter }

// Firmware that sends nothing for this long is taken to be dead.
const max_silence = 5s

const read_size = 4096

// Linux buffers less than this for a socket, so anything further came after the link had ended.
const max_buffered = 6 << 20

// A long write arrives in pieces. When the link ends during one, the rest gets this long to come.
const max_stream_wait = 100ms

pub type Receiver {
  socket: net.ConnId,
  splitter: Splitter = Splitter.new(),
  heard_at: MonotonicTime,
  streamed_at: MonotonicTime? = none,   // when a read was last full
  pub readonly end: EndReason? = none,  // why nothing more will arrive
}

pub fn Receiver.new(socket: net.ConnId) -> Receiver {
  Receiver { socket, heard_at: Clock.monotonic() }
}

// Takes whatever the listener has read.
pub fn Receiver.take_over(edit self, edit connection: listener.Connection, edit inbox: Inbox) {
  @pass_on(connection.buffered(), edit inbox)
  connection.skip(connection.buffered_size())
}

// Reads once, and returns whether there was anything. With no `max_wait`, it takes only what has
// arrived, which works even in a task that has been canceled.
pub fn Receiver.read(edit self, edit inbox: Inbox, max_wait: Duration? = none) -> Bool {
  var bytes = List<u8>()
  if max_wait is some(time) {
    match tasks.limit_waits(time, () => Net.read(@socket, edit bytes, read_size)) {
      :closed => @end = :closed
      :malformed => @end = :aborted
      :ok(_) | :timed_out | :canceled => {}
    }
  } else {
    _ = Net.read_some(@socket, edit bytes, read_size)
  }

  @pass_on(bytes, edit inbox)
  not bytes.is_empty()
}

pub fn Receiver.time_to_silence(self) -> Duration { @heard_at + max_silence - Clock.monotonic() }

// Ends the link if the firmware has been silent for too long.
pub fn Receiver.check_silence(edit self, edit inbox: Inbox, may_read: Bool) {
  if @time_to_silence() > 0s { return }

  // The controller may have been the one that stood still.
  if not (may_read and @read(edit inbox)) { @end = :idle }
}

// Once the link has ended, reads what's left in the network's buffers. It calls `empty` before each
// read, so that the inbox stays small.
pub fn Receiver.drain(edit self, edit inbox: Inbox, empty: fn(edit Inbox)) {
  ended_at = Clock.monotonic()
  for _ in 0..max_buffered / read_size {
    empty(edit inbox)
    if @read(edit inbox) { continue }
    streamed_at = @streamed_at else return
    max_wait = min(streamed_at, ended_at) + max_stream_wait - Clock.monotonic()
    if not @read(edit inbox, max_wait) { return }
  }
}

fn Receiver.pass_on(edit self, bytes: [u8], edit inbox: Inbox) {
  if bytes.is_empty() { return }
  @heard_at = Clock.monotonic()
  if bytes.size >= read_size { @streamed_at = @heard_at }

  // After a stall there's no telling when these were sent, so they count from now.
  inbox.add_missed_deadlines()
  @splitter.split(bytes, line => inbox.add_line(line))
}
