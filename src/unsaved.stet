// How a fault gets from the socket to the disk, when its link ends before its report is saved.
//
// 1. The link (firmware.stet) sets aside each report that it can't save: those of a batch that the
//    disk refused, and then all that `Wire.drain` finds in the inbox and the network's buffers.
// 2. Its `Sieve` lets through only those that could show a fault.
// 3. They're added to an `Unsaved`. `Link` (link.stet) holds that, so it outlasts the connection.
// 4. Once the link has ended, link.stet's background task calls `Unsaved.find_faults`, and has
//    `engine.lose_link` save the faults and the link's end as one command. It tries again until the
//    disk takes that, and only then can another link begin.
//
// Only the faults take effect, since the firmware never hears of a step that another report would
// have begun.
//
// Steps 2 and 4 each try the reports on a copy of the bays, and neither can do the other's job.
// The sieve has to work as the reports stream in, or they'd fill the memory, and it can't wait for
// a look at the bays, since the disk may be hung. So it has only the link's last look, and keeps
// whatever might matter. The search comes later and decides, since by then a technician may have
// seated or pulled the bay.
import ./bay { Bay, Event, Thresholds }
import ./chassis { BayNumber, Faults, Overview }
import ./engine { Answer }

// Lets through a few reports for each bay, however many the firmware has sent.
pub type Sieve {
  pub readonly bays: List<Bay> = [],  // as far as this link knows
  thresholds: Thresholds? = none,
  shield_changes: Map<BayNumber, List<Bool>> = Map(),  // what has been let through, as `is_closed`
}

pub fn Sieve.new() -> Sieve { Sieve {} }

pub fn Sieve.note_look(edit self, overview: Overview) {
  @bays = overview.statuses.map(status => status.bay)
  @thresholds = overview.thresholds
}

// Call this for the reports that have been saved since the last look.
pub fn Sieve.note_saved(edit self, answers: [Answer]) {
  for answer in answers {
    if answer is :accepted(status) { @bays[status.number - 1] = status.bay }
  }
}

// Call this for all the events that weren't saved, in order.
pub fn Sieve.sift(edit self, events: [(Int, Event)]) -> List<(Int, Event)> {
  events.filter(((number, event)) => {
    bay_number = BayNumber.of(number) else return false
    if event is :shield(is_closed) {
      @is_early_shield_change(bay_number, is_closed)
    } else {
      @moves_a_charged_bay(bay_number, event)
    }
  })
}

// Only a bay's first fault counts. For most bays that's the first "open". In shield detect, "open"
// is no fault until there has been contact, so the longest way to one is "open, closed, open".
const max_shield_changes = 3

// This doesn't go by the bay's step, since a technician may have seated it meanwhile.
fn Sieve.is_early_shield_change(edit self, number: BayNumber, is_closed: Bool) -> Bool {
  edit changes = @shield_changes.get_or_insert(number, [])
  if changes.size == max_shield_changes or changes.last() == is_closed { return false }
  changes.push(is_closed)
  true
}

// A reading or a timer can show a fault only in a charged bay. A bay is charged only on this link's
// order, so the link knows of each one that is. The timer that powers a bay is let through too,
// since it changes what a later reading means.
fn Sieve.moves_a_charged_bay(edit self, number: BayNumber, event: Event) -> Bool {
  thresholds = @thresholds else return false
  edit bay = @bays.get(number - 1) else return false
  step = bay.step
  if step is not :precharge | :power_enable { return false }
  bay.apply(event, thresholds, has_turn: false) catch _ { return false }
  bay.step != step
}

// What one link's sieve has let through.
pub data Unsaved {
  sender: Text = "",  // for the log
  events: List<(Int, Event)> = [],
  // If a save of the first events failed, it may yet take effect. They're then tried on the bays as
  // they were, or a reading from before a precharge's timer would look like a powered bay's fault.
  bays_before_failed_save: List<Bay>? = none,
}

// Returns the fault that would hold each bay, if any would, and for the log the event that shows
// it.
pub fn Unsaved.find_faults(self) -> (Faults, Map<Int, Event>) {
  var faults = Faults(), shown_by = Map<Int, Event>()
  if @events.is_empty() { return (faults, shown_by) }
  overview = engine.overview()
  var bays = @bays_before_failed_save else overview.statuses.map(status => status.bay)
  for (number, event) in @events {
    edit bay = bays.get(number - 1) else continue
    if bay.goal is not :power { continue }
    bay.apply(event, overview.thresholds, has_turn: false) catch _ { continue }
    if bay.goal is :hold(fault) {
      faults[number] = fault
      shown_by[number] = event
    }
  }

  (faults, shown_by)
}
