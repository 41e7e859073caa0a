// Serves the firmware's link, once it has signed in. It sends each bay's order, and takes reports.
//
// The firmware discharges every latched bay when the link ends. So whenever the controller can't
// do its part, as when a report can't be saved, it ends the link.
import error
import logging
import tasks
import server/listener
import server/state_machine
import ./bay { Event, Order }
import ./chassis { BayNumber, Status }
import ./engine
import ./link { Link }
import ./protocol { Report, Timers }
import ./watchdog

// Firmware that sends nothing, or reads nothing, for this long is taken to be dead.
const max_silence = 5s

// Reports that arrive together share a wait for the disk, up to this many. Otherwise a full chassis
// on a slow disk would queue its timers until they were overdue.
const max_batch = 512

// The latest order that this link has carried for each bay.
type Session { name: Text, timers: Timers, sent: Map<BayNumber, Order> = Map() }

pub fn serve(edit connection: listener.Connection, name: Str, timers: Timers) {
  // The firmware can't seat or pull a board, or decide whose turn it is.
  claim before engine.tell_all(events, _) {
    every (_, event) in events { event is not :seat | :pull | :next | :turn }
  }

  // Only the connection that has the link is sent orders, or has its reports taken.
  claim before protocol.order_line(_, _) { Link.occupy returned some(_) }
  claim before engine.tell_all(_, _) { Link.occupy returned some(_) }

  claim before protocol.order_line(_, used) { used == timers }
  claim before watchdog.run(precharge_time) { precharge_time == timers.precharge }

  _occupant = Link.occupy() else {
    logging.warn("refused", [("reason", "link_busy"), ("by", "{name}")])
    return connection.send("ERR link_busy\n")
  }

  logging.info("the firmware link began", [("by", "{name}")])
  connection.idle_timeout = max_silence
  connection.write_timeout = max_silence
  connection.send("OK\n")
  var session = Session { name, timers }
  tasks.cancel_when(
    () => session.run(edit connection) catch error.Error(_) { connection.send("ERR storage\n") },
    () => watchdog.run(timers.precharge) catch _ {},  // Its failure ends the link.
  )
}

fn Session.run(edit self, edit connection: listener.Connection) {
  changed = state_machine.on_change()
  loop {
    line = changed.watch(watch => {
      for status in in_sending_order(engine.statuses()) { connection.send(@new_order(status)) }

      connection.flush()
      connection.mark_idle()
      connection.read_line_or(protocol.max_line_size, changed, () => watch.was_woken())
    }) else continue

    reports = read_batch(edit connection, line)

    // A line that can't be read may have been a warning, so it isn't safe to carry on.
    readable = reports[..reports.find(none) else reports.size].filter_map(report => report)
    if not @answer(edit connection, readable) { return }
    if readable.size < reports.size {
      logging.warn("refused", [("reason", "bad_line"), ("by", "{@name}")])
      return connection.send("ERR bad_line\n")
    }
  }
}

// An order that gives a bay a slot goes after all others, since one of those may end the precharge
// that had the slot.
fn in_sending_order(take statuses: List<Status>) -> List<Status> {
  claim is_permutation(result, old statuses)
  claim every i in 0..result.size {
    every j in i..result.size {
      if result[i].ahead_in_slots is some(ahead) {
        result[j].ahead_in_slots is some(later) and ahead <= later
      }
    }
  }

  statuses.sort_by_int(status => status.ahead_in_slots else -1)
  statuses
}

// Returns the reports in `first_line` and in the lines that arrived with it, and none for each line
// that can't be read.
fn read_batch(edit connection: listener.Connection, first_line: [u8]) -> List<Report?> {
  var reports = List<Report?>()
  reports.push(protocol.parse_firmware_line(first_line))
  while reports.size < max_batch and connection.buffered().has('\n') {
    // Failing here would drop the earlier reports, and one of them may be a fault.
    line = connection.read_line(protocol.max_line_size) catch :too_long {
      reports.push(none)
      break
    }

    reports.push(protocol.parse_firmware_line(line))
  }

  reports
}

// Returns false if a report wasn't saved.
fn Session.answer(edit self, edit connection: listener.Connection, reports: [Report]) -> Bool {
  var events = List<(Int, Event)>(), next = 0
  for report in reports {
    if report is :tell(number, event) { events.push((number, event)) }
  }

  answers = engine.tell_all(events, @name)
  for report in reports {
    if report is :ping {
      connection.send("OK\n")
      continue
    }

    answer = answers[next]
    next += 1
    connection.send(protocol.answer_line(answer, has_link: true))
    if answer is :not_saved { return false }

    // Other orders wait for the next look, so that one that's already overruled is never sent. But
    // the firmware has to see a release, even if a technician seats the bay again at once.
    if answer is :accepted(status) and status.bay.step is :released {
      connection.send(@new_order(status))
    }
  }

  true
}

// Returns the line for the bay's order, or nothing if the firmware already has it.
fn Session.new_order(edit self, status: Status) -> Text {
  if @sent.get(status.number) == status.bay.order { return "" }
  @sent[status.number] = status.bay.order
  protocol.order_line(status, @timers)
}
