const thresholds = Thresholds { discharged: 500, window_low: 11_400, window_high: 12_600 }

fn Bay.tell(edit self, event: Event) { @apply(event, thresholds, has_turn: true) }

fn Bay.read_rail(edit self, reading: Int) { @tell(:rail(@order, reading)) }

fn Bay.expire_timer(edit self, reading: Int) { @tell(:timer(@order, reading)) }

// Returns a bay that has come up as far as `step`.
fn bay_in(step: Step) -> Bay {
  var bay = Bay.new()
  bay.expire_timer(0)
  if bay.step != step { bay.tell(:seat) }
  if bay.step != step { bay.tell(:shield(true)) }
  if bay.step != step { bay.expire_timer(0) }
  if bay.step != step { bay.expire_timer(12_000) }
  expect bay.step == step
  bay
}

test "each step says what it's waiting for" {
  expect Step.all.map(step => bay_in(step).waiting_for(thresholds))
    == [:nothing, :shield_contact, :discharge_timer, :precharge_timer, :nothing]
}

test "the window includes both of its ends" {
  var bay = bay_in(:precharge)
  bay.expire_timer(each(11_400, 12_600))
  expect bay.step == :power_enable
}

test "a precharge that ends outside the window is held until a technician tries again" {
  var bay = bay_in(:precharge)
  bay.expire_timer(each(-12_000, 0, 11_399, 12_601))
  expect bay.step == :discharge and bay.goal == :hold(:rail_outside_window)

  bay.tell(:shield(true))
  bay.expire_timer(0)
  expect bay.step == :discharge and bay.waiting_for(thresholds) == :technician

  bay.tell(:seat)
  expect bay.waiting_for(thresholds) == :discharge_timer
  bay.expire_timer(0)
  expect bay.step == :discharge and bay.waiting_for(thresholds) == :shield_contact
  bay.tell(:shield(true))
  expect bay.step == :precharge
}

test "a reading doesn't finish a precharge, but an overshoot ends it" {
  var bay = bay_in(:precharge)
  for reading in [3_000, 12_000, 12_600] { bay.read_rail(reading) }
  expect bay.step == :precharge
  bay.read_rail(12_601)
  expect bay.step == :discharge and bay.goal == :hold(:rail_outside_window)
}

test "a powered bay whose rail leaves the window is discharged" {
  var bay = bay_in(:power_enable)
  bay.read_rail(11_400)
  expect bay.step == :power_enable
  bay.read_rail(each(11_399, 12_601))
  expect bay.step == :discharge and bay.goal == :hold(:rail_outside_window)
}

test "a bay that loses its shield contact is discharged and held" {
  var bay = bay_in(each(Step.discharge, Step.precharge, Step.power_enable))
  bay.tell(:shield(false))
  expect bay.step == :discharge and bay.goal == :hold(:shield_lost)
}

test "a pull needs both the timer and a low rail, and a seat can't call it off" {
  var bay = bay_in(each(Step.all[1..]))
  bay.tell(:pull)
  bay.tell(:shield(false))
  bay.read_rail(0)
  expect bay.waiting_for(thresholds) == :discharge_timer
  expect bay.tell(:seat) fails :being_released

  bay.expire_timer(each(501, -501, Int.min_value()))
  expect bay.step == :discharge and bay.waiting_for(thresholds) == :rail_to_fall
  bay.read_rail(each(500, -500))
  expect bay.step == :released
}

test "a late report from an earlier step is refused" {
  var bay = bay_in(:precharge)
  expect bay.tell(:timer(bay.order - 1, 12_000)) fails :stale_order
  expect bay.tell(:rail(bay.order - 1, 99_000)) fails :stale_order
  expect bay == bay_in(:precharge)
}

test "a timer is refused in a step that has none" {
  var bay = bay_in(each(Step.released, Step.shield_detect, Step.power_enable))
  expect bay.expire_timer(12_000) fails :no_timer
}

test "repeating a request changes nothing" {
  var bay = bay_in(each(Step.all))
  request = each(Event.seat, Event.pull)
  bay.tell(request)
  once = copy bay
  bay.tell(request)
  expect bay == once
}

test "an interrupted bay needs a whole new discharge and precharge" {
  step = each(Step.discharge, Step.precharge, Step.power_enable)
  var bay = bay_in(step)
  earlier = bay.order
  bay.tell(:interrupted)
  expect bay.step == :discharge and bay.waiting_for(thresholds) == :discharge_timer
  expect bay.tell(:timer(earlier, 12_000)) fails :stale_order
  if step is :precharge {
    expect bay.goal == :hold(:precharge_interrupted)
    bay.tell(:seat)
  }

  bay.expire_timer(0)
  expect bay.waiting_for(thresholds) == :shield_contact
  bay.tell(:shield(true))
  expect bay.step == :precharge
}

test "an interruption forgets neither a pull nor a fault" {
  var bay = bay_in(:power_enable)
  bay.tell(each(Event.pull, Event.shield(false)))
  goal = copy bay.goal
  bay.tell(:interrupted)
  expect bay.step == :discharge and bay.goal == goal
}

// Returns a bay that's held for `fault`, and has just begun its discharge.
fn bay_held_for(fault: Fault) -> Bay {
  var bay = bay_in(:precharge)
  bay.tell(match fault {
    :shield_lost => :shield(false)
    :rail_outside_window => :rail(bay.order, 12_601)
    :precharge_overdue => :overdue(bay.order)
    :precharge_interrupted => :interrupted
  })

  expect bay.step == :discharge and bay.goal == :hold(fault)
  bay
}

// Passes on any one event that isn't a technician's, which may be refused.
fn Bay.hear_any_report(edit self) {
  reading = each(0, 12_000, 13_000)
  event = each(
    Event.shield(true),
    Event.shield(false),
    Event.rail(@order, reading),
    Event.timer(@order, reading),
    Event.overdue(@order),
    Event.interrupted,
    Event.turn,
  )
  @tell(event) catch _ {}
}

test "a board that was pulled stays released until it's seated" {
  var bay = bay_in(:power_enable)
  bay.tell(:pull)
  bay.expire_timer(0)
  for _ in 0..2 { bay.hear_any_report() }
  expect bay.step == :released and bay.goal == :release
}

test "no latch opens without a pull" {
  var bay = bay_in(:power_enable)
  bay.tell(:interrupted)
  bay.expire_timer(each(0, 900))
  for _ in 0..2 { bay.hear_any_report() }
  expect bay.step != :released and bay.goal != :release
}

test "a held bay stays held until a technician seats or pulls it" {
  fault = each(Fault.all)
  var bay = bay_held_for(fault)
  bay.expire_timer(0)
  bay.hear_any_report()
  expect bay.step == :discharge and bay.goal == :hold(fault)

  (request, end) = each((Event.seat, Step.precharge), (Event.pull, Step.released))
  bay.tell(request)
  bay.tell(:shield(true))
  bay.expire_timer(0)
  expect bay.step == end
}

test "a discharge ends with the last of its timer, a low reading and shield contact" {
  var bay = bay_in(:power_enable)
  bay.tell(:interrupted)
  (high, low) = (Event.timer(bay.order, 501), Event.rail(bay.order, 500))
  events = each([high, low, :shield(true)], [high, :shield(true), low], [:shield(true), high, low])
  for event in events {
    expect bay.step == :discharge
    bay.tell(event)
  }

  expect bay.step == :precharge
}

test "a rail that rises again has to fall again" {
  var bay = bay_in(:power_enable)
  bay.tell(:interrupted)
  bay.expire_timer(0)
  bay.read_rail(501)
  bay.tell(:shield(true))
  expect bay.step == :discharge and bay.waiting_for(thresholds) == :rail_to_fall
}

// Returns a bay that's ready for precharge, and hasn't had its turn.
fn waiting_bay() -> Bay {
  var bay = bay_in(:discharge)
  bay.apply(:timer(bay.order, 0), thresholds, has_turn: false)
  bay
}

test "a ready bay stays in discharge, under the same order, until its turn" {
  var bay = waiting_bay()
  event = each(Event.seat, Event.shield(true), Event.rail(bay.order, 500), Event.turn)
  bay.apply(event, thresholds, has_turn: false)
  expect bay.order == bay_in(:discharge).order and bay.waiting_for(thresholds) == :turn
  bay.tell(:turn)
  expect bay == bay_in(:precharge)
}

test "a turn does nothing for a bay that has stopped being ready" {
  var bay = waiting_bay()
  event = each(Event.pull, Event.shield(false), Event.rail(bay.order, 501), Event.interrupted)
  bay.apply(event, thresholds, has_turn: false)
  was = copy bay
  bay.tell(:turn)
  expect bay == was and bay.step == :discharge and bay.waiting_for(thresholds) != :turn
}

test "a release needs no turn" {
  var bay = waiting_bay()
  bay.apply(:pull, thresholds, has_turn: false)
  bay.apply(:timer(bay.order, 0), thresholds, has_turn: false)
  expect bay.step == :released
}
