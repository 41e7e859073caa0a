// Picks out the unsaved reports that the search for faults needs. That's a few for each bay,
// however many the firmware has sent, so they can't fill the memory that saving the link's end
// takes.
import ./bay { Bay, Event, Thresholds }
import ./chassis { BayNumber, Overview, Status }

// The first fault is the first open shield, or in shield detect the first that follows contact. So
// it's never later than in "open, closed, open".
const max_shield_changes = 3

pub type Sieve {
  bays: List<Bay> = [],  // as far as this link knows
  thresholds: Thresholds? = none,
  shield_changes: Map<BayNumber, List<Bool>> = Map(),
}

pub fn Sieve.new() -> Sieve { Sieve {} }

pub fn Sieve.note_look(edit self, overview: Overview) {
  @bays = overview.statuses.map(status => status.bay)
  @thresholds = overview.thresholds
}

// Call this for the answer to each report that has been saved since the last look.
pub fn Sieve.note_saved(edit self, status: Status) { @bays[status.number - 1] = status.bay }

// Call this for all the events that weren't saved, in order.
pub fn Sieve.sift(edit self, events: [(Int, Event)]) -> List<(Int, Event)> {
  events.filter(((number, event)) => {
    bay_number = BayNumber.of(number) else return false
    if event is :shield(is_closed) {
      @is_early_shield_change(bay_number, is_closed)
    } else {
      @moves_a_charged_bay(bay_number, event)
    }
  })
}

// This doesn't go by the bay's step, since a technician may have seated it meanwhile.
fn Sieve.is_early_shield_change(edit self, number: BayNumber, is_closed: Bool) -> Bool {
  edit changes = @shield_changes.get_or_insert(number, [])
  if changes.size == max_shield_changes or changes.last() == is_closed { return false }
  changes.push(is_closed)
  true
}

// A bay is charged only on this link's order, so the link knows of each one that is.
fn Sieve.moves_a_charged_bay(edit self, number: BayNumber, event: Event) -> Bool {
  thresholds = @thresholds else return false
  edit bay = @bays.get(number - 1) else return false
  step = bay.step
  if step is not :precharge | :power_enable { return false }
  bay.apply(event, thresholds, has_turn: false) catch _ { return false }
  bay.step != step
}
