// Both directions of the firmware's connection. Whatever the link waits for, it goes on reading, so
// that a slow disk or an unread answer makes no timer late and hides no silence.
//
// The listener's connection can't do that. It doesn't read while its task waits for something else,
// and doesn't count a caller as silent while it has bytes to receive.
import tasks
import server/listener { EndReason }
import ./bay { Event }
import ./inbox { Inbox }
import ./outbox { Outbox }
import ./receiver { Receiver }

// This is 20 readings a second from the largest chassis, for the 5 s until the firmware gives up on
// an answer. Beyond it, lines wait in the network's buffers. Unsent answers count too.
const max_waiting = 20 * 256 * 5
const usual_answer_size = 64
const write_retry_delay = 5ms

pub type Wire { receiver: Receiver, pub inbox: Inbox, outbox: Outbox }

pub fn Wire.new(edit connection: listener.Connection, take inbox: Inbox) -> Wire {
  socket = connection.socket
  var wire = Wire { receiver: Receiver.new(socket), inbox, outbox: Outbox.new(socket) }
  wire.receiver.take_over(edit connection, edit wire.inbox)
  wire
}

// Waits until the inbox has an item, or until `test` is true after a wake of `key`. It may return
// sooner. It fails if the link has ended and no item is left.
pub fn Wire.wait(
  edit self,
  edit connection: listener.Connection,
  key: tasks.Notify,
  test: concurrent nonblocking fn() -> Bool,
) {
  if @inbox.size() > 0 { return }
  if @receiver.end is some(reason) { fail reason }
  connection.mark_idle()
  timeout = min(@receiver.time_to_silence(), @inbox.time_to_next_deadline())
  _ = connection.wait_for_input_or(key, timeout, test)
  @receiver.take_over(edit connection, edit @inbox)
  @inbox.add_missed_deadlines()
  @check_silence()
}

// Goes on reading while `work` waits for the disk.
pub fn Wire.read_during<R: Owned, E>(edit self, work: fn() -> R fails E) -> R fails E {
  tasks.cancel_when_with(edit self, work, wire => {
    wire.read_until_silent()
    _ = tasks.sleep(forever)  // Ending would cancel the work.
  })
}

// Sends the text and goes on reading meanwhile. It fails if the firmware falls silent first. The
// end of a precharge can't wait for the firmware to read, so while the inbox is urgent, whatever
// doesn't fit is left for the next call.
pub fn Wire.send(edit self, text: Str) {
  if @is_silent() and @outbox.size == 0 { fail EndReason.idle }
  @outbox.add(text)
  while @outbox.size > 0 {
    if @is_silent() or tasks.is_canceled() { fail EndReason.aborted }
    @outbox.write_what_fits()
    if @outbox.size == 0 or @inbox.is_urgent() { return }
    tasks.limit_waits(write_retry_delay, () => @read_until_silent())
  }
}

// Once the link has ended, passes `keep` the events that are left, a few at a time. That includes
// those that are still in the network's buffers.
pub fn Wire.drain(edit self, keep: fn(take List<(Int, Event)>)) {
  @inbox.add_missed_deadlines()
  @receiver.drain(edit @inbox, (edit inbox) => keep(inbox.take_every_event()))
}

// It also returns if it's canceled.
fn Wire.read_until_silent(edit self) {
  while not tasks.is_canceled() {
    @check_silence()
    if @is_silent() { return }
    time_left = @receiver.time_to_silence()
    if @may_read() {
      _ = @receiver.read(edit @inbox, time_left)
    } else {
      _ = tasks.sleep(time_left)
    }
  }
}

fn Wire.check_silence(edit self) { @receiver.check_silence(edit @inbox, @may_read()) }

fn Wire.is_silent(self) -> Bool { @receiver.end is some(:idle) }

fn Wire.may_read(self) -> Bool {
  @receiver.end is none and @inbox.size() + @outbox.size / usual_answer_size < max_waiting
}
