// The sieve in unsaved.stet, against a plain search of all the reports.
import ./bay { Bay, Event, Goal, Thresholds }
import ./chassis { Chassis, Start }
import ./unsaved { Sieve }

const thresholds = Thresholds { discharged: 500, window_low: 11_400, window_high: 12_600 }

// A bay goes through every step and then a hold, and ends under order 7.
const history: List<Event> = [
  :timer(1, 0),
  :seat,
  :shield(true),
  :timer(4, 0),
  :timer(5, 12_000),
  :shield(false),
]

table Reading | mv: Int {
  zero        | 0
  good        | 12_000
  too_high    | 16_000
}

type Progress = Int where 0 <= it <= 6
type Age = Int where -1 <= it <= 1
type Report = shield(Bool) | rail(Age, Reading) | timer(Age, Reading) | overdue

fn event_for(report: Report, order: Int) -> Event {
  match report {
    :shield(is_closed) => :shield(is_closed)
    :rail(age, reading) => :rail(order - age, reading.mv)
    :timer(age, reading) => :timer(order - age, reading.mv)
    :overdue => :overdue(order)
  }
}

// The fault that the events hold the bay for, and the event that shows it.
fn first_fault(take bay: Bay, events: [(Int, Event)]) -> (Goal, Event)? {
  if bay.goal is not :power { return none }
  for (_, event) in events {
    bay.apply(event, thresholds, has_turn: false) catch _ { continue }
    if bay.goal is :hold(_) { return (bay.goal, event) }
  }

  none
}

test "the few reports that pass show the same fault as all of them, even after a seat or a pull" (
  progress: Progress,
  reports: List<Report>,
) {
  var chassis = Chassis.new(thresholds)
  _ = chassis.execute(:start(Start { bay_count: 1, thresholds, limit: none }))
  for event in history[..progress] { _ = chassis.execute(:tell(1, event)) }

  var bay = chassis.bays[0], sieve = Sieve.new()
  sieve.note_look(chassis.overview())
  events = reports.map(report => (1, event_for(report, bay.order)))
  passed = sieve.sift(events)
  expect passed.size + sieve.sift(events).size <= 5

  if each<Event?>(none, :seat, :pull) is some(request) {
    bay.apply(request, thresholds, has_turn: false) catch _ {}
  }

  expect first_fault(bay, passed) == first_fault(bay, events)
}

test "a link that never saw the bays still keeps an open shield" {
  var sieve = Sieve.new()
  expect sieve.sift([(1, :rail(6, 0)), (1, :shield(false)), (257, :shield(false))])
    == [(1, :shield(false))]
}
