import codec
import ./bay { Step }

const thresholds = Thresholds { discharged: 500, window_low: 11_400, window_high: 12_600 }

fn start_with(bay_count: BayNumber, limit: SlotCount? = none) -> Command {
  :start(Start { bay_count, thresholds, limit })
}

// Returns a chassis with one bay in each step, in the order of the sequence.
fn full_chassis() -> Chassis {
  var chassis = Chassis.new(thresholds)
  _ = chassis.execute(start_with(5))
  events: List<Event> = [:timer(1, 0), :seat, :shield(true), :timer(4, 0), :timer(5, 12_000)]
  for number in 1..=5 {
    for event in events[..number] { _ = chassis.execute(:tell(number, event)) }
  }

  expect chassis.steps() == Step.all
  chassis
}

fn Chassis.steps(self) -> List<Step> { @bays.map(bay => bay.step) }

test "a restart discharges the bays that may hold a charge, and any new ones" {
  var chassis = full_chassis()
  _ = chassis.execute(start_with(6))
  expect chassis.steps()
    == [:released, :shield_detect, :discharge, :discharge, :discharge, :discharge]
}

test "a restart with fewer bays can drop only those that aren't in use" {
  var chassis = full_chassis()
  expect chassis.execute(start_with(4)) fails :bay_in_use
  expect chassis == full_chassis()

  _ = chassis.execute(:tell(5, :pull))
  expect chassis.execute(start_with(4)) fails :bay_in_use
  _ = chassis.execute(:tell(5, :timer(7, 0)))

  // The three new bays aren't real, so they never finish their first discharge.
  _ = chassis.execute(start_with(8))
  _ = chassis.execute(start_with(4))
  expect chassis.bays.size == 4
}

test "a restart takes up the new window" {
  var chassis = full_chassis()
  narrower = Thresholds { ..thresholds, window_low: 12_100 }
  _ = chassis.execute(:start(Start { bay_count: 5, thresholds: narrower, limit: none }))
  for event in [Event.seat, Event.shield(true), Event.timer(7, 0), Event.timer(8, 12_000)] {
    _ = chassis.execute(:tell(4, event))
  }

  expect chassis.bays[3].goal == :hold(:rail_outside_window)
}

fn Chassis.hear(edit self, number: Int, event: Event) { _ = @execute(:tell(number, event)) }

// Returns four bays with `limit` slots. They became ready under order 4, from the last to the
// first.
fn ready_chassis(limit: SlotCount?) -> Chassis {
  var chassis = Chassis.new(thresholds)
  _ = chassis.execute(start_with(4, limit))
  events: List<Event> = [:timer(1, 0), :seat, :shield(true), :timer(4, 0)]
  for number in reverse 1..=4 {
    for event in events { chassis.hear(number, event) }
  }

  chassis
}

fn Chassis.slots_and_line(self) -> (List<Int>, List<Int>) { (@turns.slots, @turns.line) }

test "bays take the slots as they become ready, and the rest wait" {
  expect ready_chassis(2).slots_and_line() == ([4, 3], [2, 1])
  expect ready_chassis(2).steps() == [:discharge, :discharge, :precharge, :precharge]
  expect ready_chassis(4).slots_and_line() == ([4, 3, 2, 1], [])
  expect ready_chassis(none).steps().all(step => step is :precharge)
}

test "a precharge that's ended by a fault or a pull keeps its slot until a later reading" {
  var chassis = ready_chassis(1)
  chassis.hear(
    4,
    each(
      Event.pull,
      Event.shield(false),
      Event.rail(5, 12_601),
      Event.timer(5, 0),
      Event.overdue(5),
    ),
  )
  expect chassis.hear(4, each(Event.rail(5, 0), Event.timer(5, 0))) fails :stale_order
  for event in [Event.shield(true), Event.overdue(6), Event.pull] { chassis.hear(4, event) }
  expect chassis.slots_and_line() == ([4], [3, 2, 1])

  order = chassis.bays[3].order
  chassis.hear(4, each(Event.rail(order, 16_000), Event.timer(order, 0)))
  expect chassis.slots_and_line() == ([3], [2, 1])
  expect chassis.bays[2].step == :precharge
}

test "slots are taken and freed without a limit too" {
  var chassis = ready_chassis(none)
  chassis.hear(4, :timer(5, 12_000))
  chassis.hear(3, :pull)
  expect chassis.slots_and_line() == ([3, 2, 1], [])
  chassis.hear(3, :rail(6, 9000))
  expect chassis.slots_and_line() == ([2, 1], [])
}

test "a report that frees a bay's slot and makes it ready puts it behind any that wait" {
  limit = each(3, 4)
  var chassis = ready_chassis(limit)
  events: List<Event> = [:shield(false), :seat, :shield(true), :timer(7, 0)]
  for event in events { chassis.hear(4, event) }
  if limit == 3 {
    expect chassis.slots_and_line() == ([3, 2, 1], [4])
  } else {
    expect chassis.slots_and_line() == ([3, 2, 1, 4], [])
  }
}

test "a restart or a lost link frees every slot and empties the line, and starts no precharge" {
  var chassis = ready_chassis(2)
  chassis.hear(4, :pull)
  (command, limit) = each((Command.lose_link(Faults()), 2), (start_with(4, 1), 1))
  _ = chassis.execute(command)
  expect chassis.slots_and_line() == ([], []) and chassis.turns.limit == limit
  expect chassis.bays.map(bay => bay.goal)
    == [:power, :power, :hold(:precharge_interrupted), :release]
  expect chassis.bays.all(bay => bay.waiting_for(thresholds) is :discharge_timer)
}

// Sets the limit, and returns the bays that it starts.
fn Chassis.limit_to(edit self, limit: SlotCount) -> List<Int> {
  @execute(:set_limit(limit)).map(outcome => Int(outcome.now.number))
}

test "a higher limit starts bays from the front of the line, and the same one changes nothing" {
  var chassis = ready_chassis(1)
  expect chassis.limit_to(1) == [] and chassis == ready_chassis(1)
  expect chassis.limit_to(3) == [3, 2] and chassis == ready_chassis(3)
  expect chassis.limit_to(256) == [1] and chassis == ready_chassis(256)
}

test "a limit below the slots in use is refused, whether or not there was one before" {
  var chassis = ready_chassis(each<SlotCount?>(4, none))
  chassis.hear(4, :timer(5, 12_000))
  chassis.hear(3, each(Event.pull, Event.rail(5, 16_000)))
  before = copy chassis
  expect chassis.limit_to(2) fails :slots_in_use
  expect chassis == before

  chassis.hear(3, :rail(6, 9000))
  expect chassis.limit_to(2) == []
  expect chassis.slots_and_line() == ([2, 1], []) and chassis.turns.limit == 2
}

// `ready_chassis(none)`, as the build before LIMIT saved it: four bays in precharge, and no slots.
const old_chassis = """
  83574c7067ebb2a4075a33934fbb63b370197e39b04bdde0000501c009d601c00d84e0000501c009d601c00d84e00005
  01c009d601c00d84e0000501c009d601c00d8483fc01eeebd8f440e04083eb345e9565b919f40119882c193831
  """

test "a chassis that was saved in precharge without slots loads, and a limit counts those bays" {
  saved = codec.from_hex(old_chassis.replace("\n", "")) else panic("not hex")
  var chassis = bytes.try_decode<Chassis>(saved) else panic("it didn't load")
  expect chassis.limit_to(3) fails :slots_in_use
  expect chassis.limit_to(4) == [] and chassis.slots_and_line() == ([1, 2, 3, 4], [])
}

test "a lost link holds each bay with an unsaved fault, unless it's held or being pulled" {
  var chassis = full_chassis()
  chassis.hear(3, each(Event.pull, Event.shield(false)))
  var expected = copy chassis
  _ = expected.execute(:lose_link(Faults()))
  _ = chassis.execute(:lose_link(Map.of([1, 3, 4, 9], number => (number, :rail_outside_window))))
  expect chassis.bays[3].goal == :hold(:rail_outside_window)
  for index in [0, 1, 2, 4] { expect chassis.bays[index] == expected.bays[index] }
}
