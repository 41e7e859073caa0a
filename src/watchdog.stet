// Ends a precharge whose timer is never reported, even though the firmware keeps its link alive.
import error
import tasks
import server/state_machine
import ./bay { Event, Order }
import ./chassis { BayNumber }
import ./engine

// How late the report of a precharge's timer may be.
const grace = 1s

// A precharge is named by its bay and its order.
type Deadlines = Map<(BayNumber, Order), MonotonicTime>

// Runs until it's canceled, or until the bays can't be read or saved.
pub fn run(precharge_time: Duration) {
  var deadlines = Deadlines()
  while not tasks.is_canceled() {
    state_machine.on_change().watch(watch => {
      deadlines = current_deadlines(deadlines, precharge_time + grace)
      end_overdue(deadlines)
      earliest = deadlines.values().min()
      _ = watch.wait(
        if earliest is some(deadline) { deadline - Clock.monotonic() } else { forever }
      )
    })
  }
}

// They share one wait for the disk, or the last of a full chassis would wait behind all the others.
fn end_overdue(deadlines: Deadlines) {
  var events = List<(Int, Event)>()
  for (number, order), deadline in deadlines {
    if deadline <= Clock.monotonic() { events.push((number, :overdue(order))) }
  }

  // A refusal means that the precharge has just ended some other way.
  if engine.tell_all(events, "controller").any(answer => answer is :not_saved) {
    fail error.other("an overdue precharge couldn't be saved")
  }
}

// Keeps the deadline of each precharge that's still running, and gives one to each that's new.
fn current_deadlines(known: Deadlines, allowed: Duration) -> Deadlines {
  var deadlines = Deadlines()
  for status in engine.statuses() {
    if status.bay.step is not :precharge { continue }
    key = (status.number, status.bay.order)
    deadlines[key] = known.get(key) else (Clock.monotonic() + allowed)
  }

  deadlines
}
