import ./bay { Step }

const thresholds = Thresholds { discharged: 500, window_low: 11_400, window_high: 12_600 }

// Returns a chassis with one bay in each step, in the order of the sequence.
fn full_chassis() -> Chassis {
  var chassis = Chassis.new(thresholds)
  _ = chassis.execute(:start(5, thresholds))
  events: List<Event> = [:timer(1, 0), :seat, :shield(true), :timer(4, 0), :timer(5, 12_000)]
  for number in 1..=5 {
    for event in events[..number] { _ = chassis.execute(:tell(number, event)) }
  }

  expect chassis.steps() == Step.all
  chassis
}

fn Chassis.steps(self) -> List<Step> { @bays.map(bay => bay.step) }

test "a restart discharges the bays that may hold a charge, and any new ones" {
  var chassis = full_chassis()
  _ = chassis.execute(:start(6, thresholds))
  expect chassis.steps()
    == [:released, :shield_detect, :discharge, :discharge, :discharge, :discharge]
}

test "a restart with fewer bays can drop only those that aren't in use" {
  var chassis = full_chassis()
  expect chassis.execute(:start(4, thresholds)) fails :bay_in_use
  expect chassis == full_chassis()

  _ = chassis.execute(:tell(5, :pull))
  expect chassis.execute(:start(4, thresholds)) fails :bay_in_use
  _ = chassis.execute(:tell(5, :timer(7, 0)))

  // The three new bays aren't real, so they never finish their first discharge.
  _ = chassis.execute(:start(8, thresholds))
  _ = chassis.execute(:start(4, thresholds))
  expect chassis.bays.size == 4
}

test "a restart takes up the new window" {
  var chassis = full_chassis()
  _ = chassis.execute(:start(5, Thresholds { ..thresholds, window_low: 12_100 }))
  for event in [Event.seat, Event.shield(true), Event.timer(7, 0), Event.timer(8, 12_000)] {
    _ = chassis.execute(:tell(4, event))
  }

  expect chassis.bays[3].goal == :hold(:rail_outside_window)
}
