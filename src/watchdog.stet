// Keeps the deadline for each precharge's timer, so that a precharge ends even if that's never
// reported and the firmware keeps its link alive.
import ./bay { Order }
import ./chassis { Status }

// How late the report of a precharge's timer may be.
const grace = 1s

data Deadline { order: Order, at: MonotonicTime }

pub type Watchdog { precharge_time: Duration, deadlines: Map<Int, Deadline> = Map() }  // by bay

pub fn Watchdog.new(precharge_time: Duration) -> Watchdog { Watchdog { precharge_time } }

// A precharge's time counts from when the firmware is sent its order.
pub fn Watchdog.note_order(edit self, status: Status, now: MonotonicTime) {
  if status.bay.step is :precharge {
    at = now + @precharge_time + grace
    @deadlines[status.number] = Deadline { order: status.bay.order, at }
  } else {
    @deadlines.swap_remove(status.number)
  }
}

// Call this for each timer report. It returns whether a deadline was waiting for that one.
pub fn Watchdog.call_off(edit self, number: Int, order: Order) -> Bool {
  is_awaited = @deadlines.get(number)?.order == order
  if is_awaited { @deadlines.swap_remove(number) }
  is_awaited
}

// Returns the bay and the order of each precharge whose deadline has passed, just once.
pub fn Watchdog.take_overdue(edit self, now: MonotonicTime) -> List<(Int, Order)> {
  var overdue = List<(Int, Order)>()
  for number, deadline in @deadlines {
    if deadline.at <= now { overdue.push((number, deadline.order)) }
  }

  for (number, _) in overdue { @deadlines.swap_remove(number) }

  overdue
}

pub fn Watchdog.time_to_next_deadline(self, now: MonotonicTime) -> Duration {
  @deadlines.map((_, deadline) => deadline.at - now).min() else forever
}
