// What has happened on the firmware's link that the controller hasn't yet acted on. Lines and
// missed deadlines share one queue, so however long the disk takes, neither can overtake the other.
import ./bay { Event }
import ./chassis { Status }
import ./protocol
import ./watchdog { Watchdog }

// Reports that arrive together share a wait for the disk, up to this many. Otherwise a full chassis
// on a slow disk would fall ever further behind.
const max_batch = 512

// The end of a precharge has a second to be saved, even behind a full inbox, which is 13 of these.
// Memory keeps it from being larger: at twice this size, a link beside a crowd of terminals ran out
// under the smallest limit. The last scene of test/runaway.py tries that.
const max_urgent_batch = 2048

type LinkEvent = Event where it is :shield(_) | :rail(_, _) | :timer(_, _) | :overdue(_)

type Item = tell(number: Int, event: LinkEvent) | ping | bad_line

// The oldest items, up to the first bad line.
pub type Batch {
  pub readonly events: List<(Int, Event)> = [],  // each with its bay's number
  pub readonly pings: List<Size> = [0],  // how many came before each event, and then after the last
  pub readonly ends_in_bad_line: Bool = false,
}
  claim every (_, event) in @events { LinkEvent.of(event) is not none }

pub type Inbox {
  watchdog: Watchdog,
  waiting: Deque<Item> = Deque(),
  added_since_urgent: Int = 0,  // how many items came after the last that ends a precharge
}

pub fn Inbox.new(take watchdog: Watchdog) -> Inbox { Inbox { watchdog } }

pub fn Inbox.size(self) -> Size { @waiting.size }

// Call this for each order, just before it's sent.
pub fn Inbox.note_order(edit self, status: Status) {
  @watchdog.note_order(status, Clock.monotonic())
}

// `line` is none if it was too long.
pub fn Inbox.add_line(edit self, line: [u8]?) {
  match if line is some(bytes) { protocol.parse_firmware_line(bytes) } else { none } {
    none => @push(:bad_line)
    some(:ping) => @push(:ping)
    some(:tell(number, event)) => {
      is_urgent = event is :timer(order, _) and @watchdog.call_off(number, order)
      @push(:tell(number, event), is_urgent)
    }
  }
}

pub fn Inbox.add_missed_deadlines(edit self) {
  for (number, order) in @watchdog.take_overdue(Clock.monotonic()) {
    @push(:tell(number, :overdue(order)), is_urgent: true)
  }
}

pub fn Inbox.time_to_next_deadline(self) -> Duration {
  @watchdog.time_to_next_deadline(Clock.monotonic())
}

// Whether a precharge's timer or its missed deadline is among the items.
pub fn Inbox.is_urgent(edit self) -> Bool {
  @add_missed_deadlines()
  @waiting.size > @added_since_urgent
}

pub fn Inbox.take_batch(edit self) -> Batch {
  max_items = if @is_urgent() { max_urgent_batch } else { max_batch }
  var batch = Batch {}
  for _ in 0..max_items {
    match @waiting.pop_front() else break {
      :tell(number, event) => {
        batch.events.push((number, event))
        batch.pings.push(0)
      }
      :ping => batch.pings[batch.events.size] += 1
      :bad_line => {
        batch.ends_in_bad_line = true
        break
      }
    }
  }

  batch
}

// Empties the inbox, and returns even the events that are behind a bad line.
pub fn Inbox.take_every_event(edit self) -> List<(Int, Event)> {
  replace(edit @waiting, Deque()).filter_map(item => {
    if item is :tell(number, event) { (number, event) } else { none }
  })
}

fn Inbox.push(edit self, item: Item, is_urgent: Bool = false) {
  @waiting.push_back(item)
  @added_since_urgent = if is_urgent { 0 } else { @added_since_urgent + 1 }
}
