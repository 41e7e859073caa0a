// Serves the firmware's link, once it has signed in. It sends each bay's order, and takes reports.
//
// The firmware discharges every latched bay when the link ends. So whenever the controller can't
// do its part, as when a report can't be saved, it ends the link.
import error
import logging
import server/listener
import server/state_machine
import ./bay { Order, Refusal }
import ./chassis { BayNumber, Status }
import ./engine
import ./link { Link }
import ./protocol { Timers }

// Firmware that sends nothing for this long is taken to be dead.
const max_silence = 5s

// The latest order that this link has carried for each bay.
type Session { name: Text, timers: Timers, sent: Map<BayNumber, Order> = Map() }

pub fn serve(edit connection: listener.Connection, name: Str, timers: Timers) {
  _occupant = Link.occupy() else {
    logging.warn("refused", [("reason", "link_busy"), ("by", "{name}")])
    return connection.send("ERR link_busy\n")
  }

  logging.info("the firmware link began", [("by", "{name}")])
  connection.idle_timeout = max_silence
  connection.send("OK\n")
  var session = Session { name, timers }
  session.run(edit connection) catch error.Error(_) { connection.send("ERR storage\n") }
}

fn Session.run(edit self, edit connection: listener.Connection) {
  changed = state_machine.on_change()
  loop {
    line = changed.watch(watch => {
      for status in engine.statuses() { connection.send(@new_order(status)) }

      connection.flush()
      connection.mark_idle()
      connection.read_line_or(protocol.max_line_size, changed, () => watch.was_woken())
    }) else continue

    // A line that can't be read may have been a warning, so it isn't safe to carry on.
    report = protocol.parse_firmware_line(line) else {
      logging.warn("refused", [("reason", "bad_line"), ("by", "{@name}")])
      return connection.send("ERR bad_line\n")
    }

    connection.send(@respond(report))
  }
}

fn Session.respond(edit self, report: protocol.Report) -> Text {
  :tell(number, event) = report else return "OK\n"
  status = engine.tell(number, event, @name) catch Refusal(refusal) {
    return "ERR {refusal.name}\n"
  }

  // The order is taken from this answer, so that the firmware sees the step even if a technician
  // moves the bay on at once.
  "OK {protocol.status_line(status, has_link: true)}\n{@new_order(status)}"
}

// Returns the line for the bay's order, or nothing if the firmware already has it.
fn Session.new_order(edit self, status: Status) -> Text {
  if @sent.get(status.number) == status.bay.order { return "" }
  @sent[status.number] = status.bay.order
  protocol.order_line(status, @timers)
}
