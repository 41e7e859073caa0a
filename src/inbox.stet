// What has happened on the firmware's link that the controller hasn't yet acted on. Lines and
// missed deadlines share one queue, so however long the disk takes, neither can overtake the other.
//
// The listener's connection doesn't read while its task waits for something else, and doesn't count
// a caller as silent while it has bytes to receive. So the link's lines are read here, even while
// its answers are being sent.
import net
import tasks
import server/listener { EndReason }
import ./bay { Event, Order }
import ./chassis { Status }
import ./outbox { Outbox }
import ./protocol { Report }
import ./watchdog { Watchdog }

// Firmware that sends nothing for this long is taken to be dead.
const max_silence = 5s

// This is 20 readings a second from the largest chassis, for the 5 s until the firmware gives up on
// an answer. Beyond it, lines wait in the network's buffers. Unsent answers count too.
const max_waiting = 20 * 256 * 5
const usual_answer_size = 64
const read_size = 4096
const write_retry_delay = 5ms

// Linux buffers less than this for a socket, so anything further came after the link had ended.
const max_buffered = 6 << 20

// A long write arrives in pieces. When the link ends during one, the rest gets this long to come.
const max_stream_wait = 100ms

pub type Item = report(Report) | bad_line | overdue(number: Int, order: Order)

// The event for a bay that this stands for, if any, with the bay's number.
pub fn Item.event(self) -> (Int, Event)? {
  match self {
    :report(:tell(number, event)) => (number, event)
    :overdue(number, order) => (number, :overdue(order))
    :report(:ping) | :bad_line => none
  }
}

pub type Inbox {
  socket: net.ConnId,
  heard_at: MonotonicTime,
  streamed_at: MonotonicTime? = none,  // when a read was last full
  watchdog: Watchdog,
  outbox: Outbox,
  waiting: Deque<Item> = Deque(),
  urgent: Size = 0,  // how many of those it takes to reach the last that ends a precharge
  unfinished_line: List<u8> = [],
  end: EndReason? = none,  // why nothing more will arrive
}

pub fn Inbox.new(edit connection: listener.Connection, take watchdog: Watchdog) -> Inbox {
  socket = connection.socket
  var inbox = Inbox { socket, heard_at: Clock.monotonic(), watchdog, outbox: Outbox.new(socket) }
  inbox.take_over_input(edit connection)
  inbox
}

// Call this for each order, just before it's sent.
pub fn Inbox.note_order(edit self, status: Status) {
  @watchdog.note_order(status, Clock.monotonic())
}

// Whether a precharge's timer or its missed deadline is among the items.
pub fn Inbox.is_urgent(edit self) -> Bool {
  @check_deadlines()
  @urgent > 0
}

// Removes and returns the oldest items, up to `count` of them or to the first bad line.
pub fn Inbox.take_first(edit self, count: Size) -> List<Item> {
  var batch = List<Item>()
  while batch.size < count and @waiting.pop_front() is some(item) {
    batch.push(item)
    if @urgent > 0 { @urgent -= 1 }
    if item is :bad_line { break }
  }

  batch
}

// Once the link has ended, passes `keep` the events that are left, a few at a time. That includes
// those that are still in the network's buffers.
pub fn Inbox.drain(edit self, keep: fn(take List<(Int, Event)>)) {
  @check_deadlines()
  ended_at = Clock.monotonic()
  for _ in 0..max_buffered / read_size {
    keep(replace(edit @waiting, Deque()).filter_map(item => item.event()))
    if @read_what_has_arrived() { continue }
    streamed_at = @streamed_at else return
    if not @read_within(min(streamed_at, ended_at) + max_stream_wait - Clock.monotonic()) { return }
  }
}

// Waits until there's an item to take, or until `test` is true after a wake of `key`. It may return
// sooner. It fails if the link has ended and no item is left.
pub fn Inbox.wait(
  edit self,
  edit connection: listener.Connection,
  key: tasks.Notify,
  test: concurrent nonblocking fn() -> Bool,
) {
  if not @waiting.is_empty() { return }
  if @end is some(reason) { fail reason }
  connection.mark_idle()
  timeout = min(@time_to_silence(), @watchdog.time_to_next_deadline(Clock.monotonic()))
  _ = connection.wait_for_input_or(key, timeout, test)
  @take_over_input(edit connection)
  @check_deadlines()
  @check_silence()
}

// Goes on reading while `work` waits for the disk, so that a slow disk makes no timer late.
pub fn Inbox.read_during<R: Owned, E>(edit self, work: fn() -> R fails E) -> R fails E {
  tasks.cancel_when_with(edit self, work, inbox => {
    inbox.read_until_silent()
    _ = tasks.sleep(forever)  // Ending would cancel the work.
  })
}

// Sends the text and goes on reading meanwhile. It fails if the firmware falls silent first. The
// end of a precharge can't wait for the firmware to read, so while the inbox is urgent, whatever
// doesn't fit is left for the next call.
pub fn Inbox.send(edit self, text: Str) {
  if @end is some(:idle) and @outbox.size == 0 { fail EndReason.idle }
  @outbox.add(text)
  while @outbox.size > 0 {
    if @end is some(:idle) or tasks.is_canceled() { fail EndReason.aborted }
    @outbox.write_what_fits()
    if @outbox.size == 0 or @is_urgent() { return }
    tasks.limit_waits(write_retry_delay, () => @read_until_silent())
  }
}

// It also returns if it's canceled.
fn Inbox.read_until_silent(edit self) {
  while not tasks.is_canceled() {
    @check_silence()
    if @end is some(:idle) { return }
    if @can_read() {
      _ = @read_within(@time_to_silence())
    } else {
      _ = tasks.sleep(@time_to_silence())
    }
  }
}

// Reads once, and returns whether there was anything.
fn Inbox.read_within(edit self, time: Duration) -> Bool {
  var bytes = List<u8>()
  match tasks.limit_waits(time, () => Net.read(@socket, edit bytes, read_size)) {
    :ok(_) => @add(bytes)
    :closed => @end = :closed
    :malformed => @end = :aborted
    :timed_out | :canceled => {}
  }

  not bytes.is_empty()
}

fn Inbox.time_to_silence(self) -> Duration { @heard_at + max_silence - Clock.monotonic() }

// Ends the link if the firmware has been silent for too long.
fn Inbox.check_silence(edit self) {
  if @time_to_silence() > 0s { return }

  // The controller may have been the one that stood still.
  if not (@can_read() and @read_what_has_arrived()) { @end = :idle }
}

fn Inbox.can_read(self) -> Bool {
  @end is none and @waiting.size + @outbox.size / usual_answer_size < max_waiting
}

// Reads once, without waiting, and returns whether there was anything.
fn Inbox.read_what_has_arrived(edit self) -> Bool {
  var bytes = List<u8>()
  _ = Net.read_some(@socket, edit bytes, read_size)
  @add(bytes)
  not bytes.is_empty()
}

fn Inbox.take_over_input(edit self, edit connection: listener.Connection) {
  @add(connection.buffered())
  connection.skip(connection.buffered_size())
}

fn Inbox.add(edit self, bytes: [u8]) {
  if bytes.is_empty() { return }
  @heard_at = Clock.monotonic()
  if bytes.size >= read_size { @streamed_at = @heard_at }

  // After a stall there's no telling when these were sent, so they count from now.
  @check_deadlines()
  input = concat([@unfinished_line, bytes])
  var rest = input[..]
  while rest.cut('\n') is (line, some(after)) {
    @add_line(line)
    rest = after
  }

  // The end of an overlong line isn't waited for. Enough is kept to show that it's too long.
  if is_too_long(rest) { @waiting.push_back(:bad_line) }
  @unfinished_line = copy rest.first_items(2 * protocol.max_line_size)
}

fn Inbox.add_line(edit self, line: [u8]) {
  if is_too_long(line) { return @waiting.push_back(:bad_line) }
  report = protocol.parse_firmware_line(line) else return @waiting.push_back(:bad_line)
  @waiting.push_back(:report(report))
  if report is :tell(number, :timer(order, _)) and @watchdog.call_off(number, order) {
    @urgent = @waiting.size
  }
}

fn Inbox.check_deadlines(edit self) {
  for (number, order) in @watchdog.take_overdue(Clock.monotonic()) {
    @waiting.push_back(:overdue(number, order))
    @urgent = @waiting.size
  }
}

fn is_too_long(line: [u8]) -> Bool {
  (line.strip_suffix("\r") else line).size > protocol.max_line_size
}
