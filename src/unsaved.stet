// The reports that reached the controller and weren't saved before their link ended. Only their
// faults take effect, since the firmware never hears of any step that the others would begin.
import ./bay { Event }
import ./chassis { Status }
import ./engine { Finding }

pub data Unsaved {
  by: Text = "",  // who sent them, for the log
  events: List<(Int, Event)> = [],
  // The bays as they were before the first of them, if saving was tried. It may yet succeed, and a
  // reading from before a precharge's timer would look like a fault once the bay is powered.
  before: List<Status>? = none,
}

// Tries the events on a copy of the bays, and returns the fault that holds each one, if any does.
pub fn Unsaved.find_faults(self) -> Map<Int, Finding> {
  var findings = Map<Int, Finding>()
  if @events.is_empty() { return findings }
  overview = engine.overview()
  var bays = Map.of(@before else overview.statuses, status => (status.number, status.bay))
  for (number, event) in @events {
    edit bay = bays.get(number) else continue
    if bay.goal is not :power { continue }
    bay.apply(event, overview.thresholds, has_turn: false) catch _ { continue }
    if bay.goal is :hold(fault) { findings[number] = Finding { fault, event } }
  }

  findings
}
