// Serves the firmware's link, once it has signed in. It sends each bay's order, and takes reports.
//
// The firmware discharges every latched bay when the link ends. So whenever the controller can't
// do its part, as when a report can't be saved, it ends the link. No fault is lost with it, and
// unsaved.stet tells how.
import error
import logging
import server/listener { EndReason }
import server/state_machine
import ./audit
import ./bay { Event, Order }
import ./chassis { BayNumber, Status }
import ./engine { Answer }
import ./inbox { Batch, Inbox }
import ./link { Link }
import ./protocol { Timers, error_line }
import ./unsaved { Sieve }
import ./watchdog { Watchdog }
import ./wire { Wire }

type Session {
  name: Text,
  timers: Timers,
  wire: Wire,
  sieve: Sieve = Sieve.new(),
  sent: Map<BayNumber, Order> = Map(),  // the latest order that this link has carried for each bay
}

pub fn serve(edit connection: listener.Connection, name: Str, timers: Timers) {
  // The firmware can't seat or pull a board, or decide whose turn it is.
  claim before engine.tell_all(events, _) {
    every (_, event) in events { event is not :seat | :pull | :next | :turn | :unsaved(_) }
  }

  // Only the connection that has the link is sent orders, or has its reports taken.
  claim before protocol.order_line(_, _) { Link.occupy returned some(_) }
  claim before engine.tell_all(_, _) { Link.occupy returned some(_) }
  claim before Link.set_bays_before_failed_save(_) { Link.occupy returned some(_) }
  claim before Link.add_unsaved(_) { Link.occupy returned some(_) }

  claim before protocol.order_line(_, used) { used == timers }
  claim before Watchdog.new(precharge_time) { precharge_time == timers.precharge }

  _occupant = Link.occupy(name) else {
    audit.refused_caller(:link_busy, name)
    return connection.send(error_line(:link_busy))
  }

  logging.info("the firmware link began", [("by", "{name}")])
  wire = Wire.new(edit connection, Inbox.new(Watchdog.new(timers.precharge)))
  var session = Session { name, timers, wire }
  ending = session.run(edit connection)
  session.wire.drain(events => set_aside(events, edit session.sieve))
  if ending is some(reason) { fail reason }
}

// Returns why the link ended, unless the firmware has been told that in an error.
fn Session.run(edit self, edit connection: listener.Connection) -> EndReason? {
  {
    @wire.send(protocol.ok_line)
    @exchange_lines(edit connection) catch error.Error(_) { @wire.send(error_line(:storage)) }
    none
  } catch reason {
    reason
  }
}

fn Session.exchange_lines(edit self, edit connection: listener.Connection) {
  changed = state_machine.on_change()
  loop {
    changed.watch(watch => {
      overview = @wire.read_during(() => engine.overview())
      @sieve.note_look(overview)
      var orders = ""
      for status in in_sending_order(overview.statuses) { orders.add(@new_order(status)) }

      @wire.send(orders)
      @wire.wait(edit connection, changed, () => watch.was_woken())
    })

    batch = @wire.inbox.take_batch()
    answers = @save(batch.events)
    @wire.send(@replies(batch, answers))
    if not are_saved(answers) { return }

    // A line that can't be read may have been a warning, so it isn't safe to carry on.
    if batch.ends_in_bad_line {
      audit.refused_caller(:bad_line, @name)
      return @wire.send(error_line(:bad_line))
    }
  }
}

// An order that gives a bay a slot goes after all others, since one of those may end the precharge
// that had the slot.
fn in_sending_order(take statuses: List<Status>) -> List<Status> {
  claim is_permutation(result, old statuses)
  claim every i in 0..result.size {
    every j in i..result.size {
      if result[i].sending_rank is some(rank) {
        result[j].sending_rank is some(later) and rank <= later
      }
    }
  }

  statuses.sort_by_int(status => status.sending_rank else -1)
  statuses
}

fn Session.save(edit self, events: [(Int, Event)]) -> List<Answer> {
  name = @name[..]
  answers = @wire.read_during(() => engine.tell_all(events, name))
  if are_saved(answers) {
    @sieve.note_saved(answers)
  } else {
    Link.set_bays_before_failed_save(@sieve.bays)  // This comes first, since sifting moves them.
    set_aside(events, edit @sieve)
  }

  answers
}

fn set_aside(events: [(Int, Event)], edit sieve: Sieve) { Link.add_unsaved(sieve.sift(events)) }

fn are_saved(answers: [Answer]) -> Bool { not answers.any(answer => answer is :not_saved) }

// Returns a line for each of the batch's lines, as far as the first that wasn't saved. `answers`
// has one for each of its events.
fn Session.replies(edit self, batch: Batch, answers: [Answer]) -> Text {
  var lines = ""
  for index, (_, event) in batch.events {
    lines.add(protocol.ok_line.repeat(batch.pings[index]))
    if event is :overdue(_) { continue }
    answer = answers[index]
    lines.add(protocol.answer_line(answer, has_link: true))
    if answer is :not_saved { return lines }

    // Other orders wait for the next look, so that one that's already overruled is never sent. But
    // the firmware has to see a release, even if a technician seats the bay again at once.
    if answer is :accepted(status) and status.bay.step is :released {
      lines.add(@new_order(status))
    }
  }

  lines.add(protocol.ok_line.repeat(batch.pings[batch.events.size]))
  lines
}

// Returns the line for the bay's order, or nothing if the firmware already has it.
fn Session.new_order(edit self, status: Status) -> Text {
  if @sent.get(status.number) == status.bay.order { return "" }
  @sent[status.number] = status.bay.order
  @wire.inbox.note_order(status)
  protocol.order_line(status, @timers)
}
