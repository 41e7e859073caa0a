// Serves a technician's terminal, once it has signed in.
import error
import semaphore
import tasks
import server/listener
import ./audit
import ./bay { Refusal }
import ./engine
import ./link { Link }
import ./places { Terminals }
import ./protocol { error_line }
import ./turns { SlotCount }

const idle_timeout = 1h

// A connection holds answers back while more lines are waiting. They're sent at this many bytes.
const max_held_back = 4096

// Terminals pass through this one at a time, with one line each.
pub shared port Turnstile = semaphore.Semaphore

pub fn new_turnstile() -> semaphore.Semaphore { semaphore.Semaphore.new(1) }

pub fn serve(edit connection: listener.Connection, name: Str) {
  // A technician can't stand in for the firmware's measurements.
  claim before engine.tell_all(events, _) {
    every (_, event) in events { event is :seat | :pull | :next }
  }

  // No limit is set on a line that a lost link is about to empty.
  claim before engine.set_limit(_, _) { last link.wait_for_loss_to_be_saved() returned true }

  // Only a terminal that has a place is answered, or waited for.
  claim before listener.Connection.send(_, _) { Terminals.take_one returned some(_) }
  claim before listener.Connection.read_line(_, _) { Terminals.take_one returned some(_) }

  _place = Terminals.take_one() else {
    audit.refused_caller(:full, name)
    fail listener.EndReason.full
  }

  connection.idle_timeout = idle_timeout
  connection.send(protocol.ok_line)
  var unflushed = 0
  loop {
    connection.mark_idle()  // A shutdown doesn't wait for a connection that is between requests.
    line = connection.read_line(protocol.max_line_size)
    let_others_go_first()
    answer = respond(line, name)
    connection.send(answer)
    unflushed += answer.size
    if unflushed >= max_held_back {
      connection.flush()
      unflushed = 0
    }
  }
}

// The firmware shares this core, and a terminal whose next line has already arrived would never
// have to wait. This way the firmware waits for about one line, however many terminals are sending.
fn let_others_go_first() {
  // It fails only at a shutdown, and the line is then still answered.
  semaphore.with_permit(Turnstile, () => { _ = tasks.sleep(0s) }) catch _ {}
}

fn respond(line: [u8], name: Str) -> Text {
  request = protocol.parse_technician_line(line) else {
    audit.refused_caller(:bad_line, name)
    return error_line(:bad_line)
  }

  match request {
    :list => protocol.listing(engine.statuses(), Link.is_up()) catch _ { error_line(:storage) }
    :tell(number, event) => protocol.answer_line(engine.tell(number, event, name), Link.is_up())
    :show_limit => protocol.limit_line(engine.current_limit()) catch _ { error_line(:storage) }
    :set_limit(limit) => set_limit(limit, name)
  }
}

fn set_limit(limit: SlotCount, name: Str) -> Text {
  // The line is stale until a lost link is saved, and any bay that it started would then be held.
  if not link.wait_for_loss_to_be_saved() {
    audit.not_saved(:set_limit(limit), error.other("the link's end isn't saved yet"), name)
    return error_line(:storage)
  }

  engine.set_limit(limit, name) catch e {
    return if e is Refusal(refusal) { protocol.refusal_line(refusal) } else { error_line(:storage) }
  }

  protocol.limit_line(limit)
}
