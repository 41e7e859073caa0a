// Serves the firmware's link, once it has signed in. It sends each bay's order, and takes reports.
//
// The firmware discharges every latched bay when the link ends. So whenever the controller can't
// do its part, as when a report can't be saved, it ends the link. No fault is lost with it.
import error
import logging
import server/listener
import server/state_machine
import ./audit
import ./bay { Order }
import ./chassis { BayNumber, Status }
import ./engine
import ./inbox { Inbox, Item }
import ./link { Link }
import ./protocol { Timers, error_line }
import ./sieve { Sieve }
import ./watchdog { Watchdog }

// Reports that arrive together share a wait for the disk, up to this many. Otherwise a full chassis
// on a slow disk would fall ever further behind.
const max_batch = 512

// The end of a precharge has a second to be saved, even behind a full inbox. That's 13 of these.
const max_urgent_batch = 2048

type Session {
  name: Text,
  timers: Timers,
  inbox: Inbox,
  sieve: Sieve = Sieve.new(),
  sent: Map<BayNumber, Order> = Map(),  // the latest order that this link has carried for each bay
}

pub fn serve(edit connection: listener.Connection, name: Str, timers: Timers) {
  // The firmware can't seat or pull a board, or decide whose turn it is.
  claim before engine.tell_all(events, _) {
    every (_, event) in events { event is not :seat | :pull | :next | :turn | :unsaved(_) }
  }

  // Only the connection that has the link is sent orders, or has its reports taken.
  claim before protocol.order_line(_, _) { Link.occupy returned some(_) }
  claim before engine.tell_all(_, _) { Link.occupy returned some(_) }
  claim before Link.keep_in_doubt(_, _, _) { Link.occupy returned some(_) }
  claim before Link.keep_unsaved(_, _) { Link.occupy returned some(_) }

  claim before protocol.order_line(_, used) { used == timers }
  claim before Watchdog.new(precharge_time) { precharge_time == timers.precharge }

  _occupant = Link.occupy() else {
    audit.refused_caller(:link_busy, name)
    return connection.send(error_line(:link_busy))
  }

  logging.info("the firmware link began", [("by", "{name}")])
  var session = Session {
    name,
    timers,
    inbox: Inbox.new(edit connection, Watchdog.new(timers.precharge)),
  }

  session.run(edit connection) catch reason {
    session.hand_over_unsaved()
    fail reason
  }

  session.hand_over_unsaved()
}

fn Session.run(edit self, edit connection: listener.Connection) {
  @inbox.send(protocol.ok_line)
  @exchange_lines(edit connection) catch error.Error(_) { @inbox.send(error_line(:storage)) }
}

fn Session.hand_over_unsaved(edit self) {
  @inbox.drain(events => Link.keep_unsaved(@sieve.sift(events), @name))
}

fn Session.exchange_lines(edit self, edit connection: listener.Connection) {
  changed = state_machine.on_change()
  loop {
    before = changed.watch(watch => {
      overview = @inbox.read_during(() => engine.overview())
      @sieve.note_look(overview)
      statuses = in_sending_order(overview.statuses)
      var orders = ""
      for status in statuses { orders.add(@new_order(status)) }

      @inbox.send(orders)
      @inbox.wait(edit connection, changed, () => watch.was_woken())
      statuses
    })

    items = @inbox.take_first(if @inbox.is_urgent() { max_urgent_batch } else { max_batch })

    // A line that can't be read may have been a warning, so it isn't safe to carry on.
    readable = items[..items.find(:bad_line) else items.size]
    if not @answer(readable, before) { return }
    if readable.size < items.size {
      audit.refused_caller(:bad_line, @name)
      return @inbox.send(error_line(:bad_line))
    }
  }
}

// An order that gives a bay a slot goes after all others, since one of those may end the precharge
// that had the slot.
fn in_sending_order(take statuses: List<Status>) -> List<Status> {
  claim is_permutation(result, old statuses)
  claim every i in 0..result.size {
    every j in i..result.size {
      if result[i].sending_rank is some(rank) {
        result[j].sending_rank is some(later) and rank <= later
      }
    }
  }

  statuses.sort_by_int(status => status.sending_rank else -1)
  statuses
}

// Returns false if an event wasn't saved. `before` is the latest look at the bays.
fn Session.answer(edit self, items: [Item], before: List<Status>) -> Bool {
  events = items.filter_map(item => item.event())
  name = @name[..]
  answers = @inbox.read_during(() => engine.tell_all(events, name))
  is_saved = not answers.any(answer => answer is :not_saved)
  if is_saved {
    for answer in answers {
      if answer is :accepted(status) { @sieve.note_saved(status) }
    }
  } else {
    Link.keep_in_doubt(@sieve.sift(events), before, name)
  }

  var lines = "", next = 0
  for item in items {
    if item is :report(:ping) {
      lines.add(protocol.ok_line)
      continue
    }

    answer = answers[next]
    next += 1
    if item is :overdue(_, _) { continue }
    lines.add(protocol.answer_line(answer, has_link: true))
    if answer is :not_saved { break }

    // Other orders wait for the next look, so that one that's already overruled is never sent. But
    // the firmware has to see a release, even if a technician seats the bay again at once.
    if answer is :accepted(status) and status.bay.step is :released {
      lines.add(@new_order(status))
    }
  }

  @inbox.send(lines)
  is_saved
}

// Returns the line for the bay's order, or nothing if the firmware already has it.
fn Session.new_order(edit self, status: Status) -> Text {
  if @sent.get(status.number) == status.bay.order { return "" }
  @sent[status.number] = status.bay.order
  @inbox.note_order(status)
  protocol.order_line(status, @timers)
}
