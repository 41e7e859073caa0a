// The rules of README.md and NOTES.md, as bay.stet, chassis.stet and promises.stet use them.
// They're written from SPEC.md, and call none of the code that they judge.
import ./bay { Bay, Event, Fault, Goal, Refusal, Step, Thresholds, Wait }
import ./turns { Turns }

// What holds of a bay before and after any event, whether or not the event is refused.
pub spec fn is_safe_change(was: Bay, now: Bay, event: Event, thresholds: Thresholds) -> Bool {
  skips_nothing(was.step, now.step)
    and is_powered_only_after_precharge(was, now, event, thresholds)
    and leaves_discharge_only_when_complete(was, now, event, thresholds)
    and trusts_only_current_reports(was, now, event)
    and trusts_only_reported_contact(was, now, event)
    and never_drops_a_pull(was, now)
    and (if is_harmless(was) {
      is_harmless(now)
        and heads_only_where_asked(was, now, event)
        and is_left_alone_until_asked(was, now, event)
        and is_in_use_from_seat_to_release(was, now)
        and holds_for_each_fault(was, now, event, thresholds)
        and keeps_no_charge_after_a_warning(now, event, thresholds)
        and retries_no_precharge(was, now)
    })
}

// The harm that must never happen, whatever the sequence is: a charge goes to a board that nobody
// wants powered, that has a fault or no shield contact, or that a restart with fewer bays may drop.
// It's ordinary code, since it's also checked as the saved chassis is loaded.
pub fn is_harmless(bay: Bay) -> Bool {
  (bay.goal is :release or bay.is_in_use) and match bay.step {
    :released => bay.goal is :release
    :shield_detect => bay.goal is :power
    :discharge => true
    :precharge | :power_enable => bay.goal is :power and bay.has_shield_contact
  }
}

spec fn skips_nothing(was: Step, now: Step) -> Bool {
  match now {
    :discharge => true
    :shield_detect => was is :shield_detect | :released
    :precharge => was is :precharge | :discharge
    :power_enable => was is :power_enable | :precharge
    :released => was is :released | :discharge
  }
}

spec fn is_powered_only_after_precharge(
  was: Bay,
  now: Bay,
  event: Event,
  thresholds: Thresholds,
) -> Bool {
  if now.step is :power_enable and was.step is not :power_enable {
    was.step is :precharge
      and event is :timer(order, reading)
      and order == was.order
      and is_in_window(reading, thresholds)
  }
}

// Both ways out of discharge, to precharge and to an open latch, need its timer to have expired and
// its latest reading to be near zero.
spec fn leaves_discharge_only_when_complete(
  was: Bay,
  now: Bay,
  event: Event,
  thresholds: Thresholds,
) -> Bool {
  if was.step is :discharge and now.step is not :discharge {
    match event {
      :timer(order, reading) => order == was.order and is_near_zero(reading, thresholds)
      :rail(order, reading) => {
        order == was.order and was.has_timer_expired and is_near_zero(reading, thresholds)
      }
      else =>
        was.has_timer_expired and was.rail is some(reading) and is_near_zero(reading, thresholds)
    }
  }
}

// Each step has the next order, and what a bay remembers of its timer and its rail was reported for
// that order.
spec fn trusts_only_current_reports(was: Bay, now: Bay, event: Event) -> Bool {
  if now.order != was.order {
    return now.order == was.order + 1 and not now.has_timer_expired and now.rail is none
  }

  now.step == was.step and match event {
    :timer(order, reading) if order == now.order and now.step is :discharge => now.rail == reading
    :rail(order, reading) if order == now.order => {
      now.rail == reading and now.has_timer_expired == was.has_timer_expired
    }
    else => now.rail == was.rail and now.has_timer_expired == was.has_timer_expired
  }
}

spec fn trusts_only_reported_contact(was: Bay, now: Bay, event: Event) -> Bool {
  if now.has_shield_contact {
    if event is :shield(is_closed) { is_closed } else { was.has_shield_contact }
  }
}

// A technician's hand may be on the board, so it's never charged again before its latch opens.
spec fn never_drops_a_pull(was: Bay, now: Bay) -> Bool {
  if was.step is :discharge and was.goal is :release {
    now.goal is :release and now.step is :discharge | :released
  }
}

// A precharge that ends in anything but power enable may have met a short, so the bay stops heading
// for power. Only a seat heads it there again, and no bay is precharged with another goal.
pub spec fn retries_no_precharge(was: Bay, now: Bay) -> Bool {
  if was.step is :precharge and now.order != was.order {
    now.step is :power_enable or now.goal is not :power
  }
}

// Only a technician decides where a bay is heading. All that the controller may do by itself is to
// hold a bay that was heading for power.
spec fn heads_only_where_asked(was: Bay, now: Bay, event: Event) -> Bool {
  now.goal == was.goal or match now.goal {
    :power => event is :seat
    :release => event is :pull
    :hold(_) => was.goal is :power
  }
}

// The harm that a wrong goal would do. Whatever the firmware reports, and through any restart, a
// pulled board stays released, a held one stays in discharge, and no other latch opens.
spec fn is_left_alone_until_asked(was: Bay, now: Bay, event: Event) -> Bool {
  if event is not :seat | :pull {
    (if was.step is :released { now.step is :released })
      and (if was.goal is :hold(_) { now.step is :discharge and now.goal == was.goal })
      and (if now.step is :released { was.goal is :release })
  }
}

// A restart with fewer bays can't drop one that's in use, so that has to last through a pull.
spec fn is_in_use_from_seat_to_release(was: Bay, now: Bay) -> Bool {
  now.is_in_use == if now.step == was.step { was.is_in_use } else { now.step is not :released }
}

// A fault begins a whole new discharge, and holds the bay under its name. Nothing else holds one.
spec fn holds_for_each_fault(was: Bay, now: Bay, event: Event, thresholds: Thresholds) -> Bool {
  if fault_in(event, was, thresholds) is some(fault) {
    now.step is :discharge and now.order > was.order and now.goal == :hold(fault)
  } else {
    now.goal == was.goal or now.goal is not :hold(_)
  }
}

// The table of faults in README.md.
spec fn fault_in(event: Event, bay: Bay, thresholds: Thresholds) -> Fault? {
  match (event, bay.step) {
    (:shield(false), :discharge | :precharge | :power_enable) if bay.goal is :power => :shield_lost
    (:rail(order, reading), :precharge)
      if order == bay.order and not is_on_the_way_up(reading, thresholds) => :rail_outside_window
    (:timer(order, reading), :precharge)
      if order == bay.order and not is_in_window(reading, thresholds) => :rail_outside_window
    (:rail(order, reading), :power_enable)
      if is_since_precharge(order, bay) and not is_in_window(reading, thresholds) =>
        :rail_outside_window
    (:overdue(order), :precharge) if order == bay.order => :precharge_overdue
    (:interrupted, :precharge) => :precharge_interrupted
    (:unsaved(fault), _) if bay.goal is :power => fault
    else => none
  }
}

// The harm that a missed fault would do: a board is still being charged after the firmware has said
// that its shield is open or that its rail is where no healthy board's goes, or still powered after
// a bad reading that came since its precharge ended.
spec fn keeps_no_charge_after_a_warning(now: Bay, event: Event, thresholds: Thresholds) -> Bool {
  match (event, now.step) {
    (:shield(false), :precharge | :power_enable) => false
    (:rail(order, reading), :precharge) if order == now.order => {
      is_near_zero(reading, thresholds) or 0 < reading <= thresholds.window_high
    }
    (:rail(order, reading), :power_enable) if is_since_precharge(order, now) =>
      is_in_window(reading, thresholds)
    else => true
  }
}

// A powered bay's readings quote its precharge's order until the firmware has read the next one.
spec fn is_since_precharge(order: Int, powered: Bay) -> Bool {
  powered.order - 1 <= order <= powered.order
}

// The rules above would let a bay stand still for ever. This says when it has to move.
pub spec fn makes_progress(
  was: Bay,
  now: Bay,
  event: Event,
  thresholds: Thresholds,
  has_turn: Bool,
) -> Bool {
  takes_its_next_step(was, now, event, thresholds, has_turn)
    and ends_a_complete_discharge(was, now, event, thresholds, has_turn)
    and forgets_no_report(was, now, event)
    and (if is_harmless(was) { is_set_back_only_for_a_reason(was, now, event) })
}

spec fn takes_its_next_step(
  was: Bay,
  now: Bay,
  event: Event,
  thresholds: Thresholds,
  has_turn: Bool,
) -> Bool {
  match (event, was.step) {
    (:interrupted, _) => is_made_safe(was, now, none)
    (:pull, _) if was.goal is not :release => {
      now.step is :discharge and now.goal is :release and now.order > was.order
    }
    (:seat, :released) if was.goal is :release => now.step is :shield_detect and now.goal is :power
    (:seat, _) if was.goal is :hold(_) => {
      now.step is :discharge and now.goal is :power and now.order > was.order
    }
    (:shield(true), :shield_detect) => now.step is :discharge
    (:timer(order, reading), :discharge)
        if order == was.order and is_near_zero(reading, thresholds) => {
      match was.goal {
        :release => now.step is :released
        :power => if was.has_shield_contact and has_turn { now.step is :precharge }
        :hold(_) => now.step is :discharge
      }
    }
    (:timer(order, reading), :precharge) if order == was.order => {
      if is_in_window(reading, thresholds) {
        now.step is :power_enable
      } else {
        now.step is :discharge
      }
    }
    (:overdue(order), :precharge) if order == was.order => now.step is :discharge
    else => true
  }
}

// The timer, a low reading, shield contact and the bay's turn may come in any order, and whichever
// comes last ends the discharge. A pull needs neither the contact nor a turn.
spec fn ends_a_complete_discharge(
  was: Bay,
  now: Bay,
  event: Event,
  thresholds: Thresholds,
  has_turn: Bool,
) -> Bool {
  if was.step is not :discharge { return true }
  is_complete = match event {
    :timer(order, reading) => order == was.order and is_near_zero(reading, thresholds)
    :rail(order, reading) => {
      order == was.order and was.has_timer_expired and is_near_zero(reading, thresholds)
    }
    :shield(_) | :turn => {
      was.has_timer_expired and was.rail is some(reading) and is_near_zero(reading, thresholds)
    }
    else => false
  }

  has_contact = if event is :shield(is_closed) { is_closed } else { was.has_shield_contact }
  match was.goal {
    :release => (now.step is :released) == is_complete
    :power => (now.step is :precharge) == (is_complete and has_contact and has_turn)
    :hold(_) => now.step is :discharge
  }
}

// The firmware reports a timer once, and shield contact only after some orders or when it changes.
// A bay that forgot either would wait for ever.
spec fn forgets_no_report(was: Bay, now: Bay, event: Event) -> Bool {
  match event {
    :timer(order, _) if order == now.order and now.step is :discharge => {
      now.has_timer_expired and now.has_shield_contact == was.has_shield_contact
    }
    :shield(is_closed) => now.has_shield_contact == is_closed
    // Contact is reported again after each order for discharge.
    else => now.has_shield_contact == (was.has_shield_contact and not begins_discharge(was, now))
  }
}

// A powered board isn't switched off for nothing, and no report or repeated request starts a step's
// timer again.
spec fn is_set_back_only_for_a_reason(was: Bay, now: Bay, event: Event) -> Bool {
  if begins_discharge(was, now) {
    now.goal != was.goal
      or event is :interrupted
      or (was.step is :shield_detect and event is :shield(true))
  } else {
    now.step != was.step or now.order == was.order
  }
}

spec fn begins_discharge(was: Bay, now: Bay) -> Bool {
  now.step is :discharge and now.order != was.order
}

// What a restart or a lost link does to a bay, given any fault of its that wasn't saved.
pub spec fn is_made_safe(was: Bay, now: Bay, unsaved: Fault?) -> Bool {
  if unsaved is some(fault) and was.goal is :power { return starts_over(was, now, :hold(fault)) }
  match was.step {
    :released | :shield_detect => now == was
    :precharge => starts_over(was, now, :hold(:precharge_interrupted))
    :discharge | :power_enable => starts_over(was, now, was.goal)
  }
}

spec fn starts_over(was: Bay, now: Bay, goal: Goal) -> Bool {
  now.step is :discharge
    and now.goal == goal
    and now.is_in_use == was.is_in_use
    and now.order > was.order
    and not now.has_shield_contact
    and not now.has_timer_expired
    and now.rail is none
}

// Why a bay refuses an event, if it does. README.md has the table of reasons. A fault is never
// refused.
pub spec fn refusal_of(event: Event, bay: Bay, thresholds: Thresholds) -> Refusal? {
  if fault_in(event, bay, thresholds) is not none { return none }
  match event {
    :seat if bay.goal is :release and bay.step is not :released => :being_released
    :rail(order, _) | :timer(order, _) | :overdue(order) if order != bay.order => :stale_order
    :timer(_, _) if bay.step is not :discharge | :precharge => :no_timer
    :next if not is_ready(bay, thresholds) => :not_in_line
    else => none
  }
}

// The reason that a technician is given is true, and the earlier conditions have been met.
pub spec fn is_waiting_for(bay: Bay, wait: Wait, thresholds: Thresholds) -> Bool {
  is_timed_out = bay.step is :discharge and bay.has_timer_expired
  is_low = bay.rail is some(reading) and is_near_zero(reading, thresholds)
  match wait {
    :nothing => bay.step is :released | :power_enable
    :precharge_timer => bay.step is :precharge
    :discharge_timer => bay.step is :discharge and not bay.has_timer_expired
    :rail_to_fall => is_timed_out and not is_low
    :technician => is_timed_out and is_low and bay.goal is :hold(_)
    :turn => is_ready(bay, thresholds)
    :shield_contact => {
      bay.step is :shield_detect
        or (is_timed_out and is_low and bay.goal is not :hold(_) and not is_ready(bay, thresholds))
    }
  }
}

// The bay lacks nothing for precharge but a slot.
pub fn is_ready(bay: Bay, thresholds: Thresholds) -> Bool {
  bay.step is :discharge
    and bay.goal is :power
    and bay.has_shield_contact
    and bay.has_timer_expired
    and bay.rail is some(reading)
    and is_near_zero(reading, thresholds)
}

// The slots and the line hold bays, each once, and there are never too many slots. Nobody waits
// while one is free. This and the next are also checked as the saved chassis is loaded.
pub fn shares_slots(turns: Turns, bay_count: Int) -> Bool {
  names_bays_once(turns.slots, bay_count)
    and names_bays_once(turns.line, bay_count)
    and if turns.limit is some(limit) {
      turns.slots.size <= limit and (turns.line.is_empty() or turns.slots.size == limit)
    } else {
      turns.line.is_empty()
    }
}

pub fn names_bays_once(numbers: [Int], bay_count: Int) -> Bool {
  numbers.all(number => 1 <= number <= bay_count and numbers.count(other => other == number) == 1)
}

// A bay is in line exactly when it's ready. It has a slot only in precharge or in a discharge that
// hasn't been measured yet. Under a limit, it can't be in precharge without one. With no limit it
// can, in data from before `LIMIT`.
pub fn is_in_its_place(bay: Bay, number: Int, turns: Turns, thresholds: Thresholds) -> Bool {
  turns.line.has(number) == is_ready(bay, thresholds)
    and if turns.slots.has(number) {
      bay.step is :precharge
        or (bay.step is :discharge and not bay.has_timer_expired and bay.rail is none)
    } else {
      bay.step is not :precharge or turns.limit is none
    }
}

// Every bay in precharge has a slot, even if there's no limit.
pub spec fn counts_each_precharge(turns: Turns, bays: [Bay]) -> Bool {
  every index, bay in bays {
    if bay.step is :precharge { turns.slots.has(index + 1) }
  }
}

// A bay that was waiting, and is ready at that moment, enters precharge.
pub spec fn takes_its_turn(was: Bay, now: Bay, thresholds: Thresholds) -> Bool {
  is_safe_change(was, now, :turn, thresholds)
    and makes_progress(was, now, :turn, thresholds, has_turn: true)
    and is_ready(was, thresholds)
    and now.step is :precharge
}

// Nobody is waiting, and the other bays leave a slot for this one.
pub spec fn has_turn(turns: Turns, number: Int) -> Bool {
  others = turns.slots.size - if turns.slots.has(number) { 1 } else { 0 }
  turns.line.is_empty() and (if turns.limit is some(limit) { others < limit })
}

// Whether a bay has a slot once it has accepted an event.
pub spec fn has_slot_after(had_slot: Bool, was: Bay, now: Bay, event: Event) -> Bool {
  match (was.step, now.step) {
    (_, :power_enable) => false
    (:precharge, _) => had_slot
    (_, :precharge) => true
    else => had_slot and event is not :rail(_, _) | :timer(_, _)
  }
}

// The line once the bay with that number has accepted an event, and before the first is started.
pub spec fn line_after(line: [Int], number: Int, event: Event, is_now_ready: Bool) -> [Int] {
  others = if line.find(number) is some(index) { line.without(index) } else { line }
  if not is_now_ready { return others }
  if event is :next { return [number] + others }
  if line.has(number) { line } else { line + [number] }
}

// A healthy precharge takes the rail from discharged to the window.
spec fn is_on_the_way_up(reading: Int, thresholds: Thresholds) -> Bool {
  reading + thresholds.discharged >= 0 and reading <= thresholds.window_high
}

spec fn is_in_window(reading: Int, thresholds: Thresholds) -> Bool {
  thresholds.window_low <= reading and reading <= thresholds.window_high
}

fn is_near_zero(reading: Int, thresholds: Thresholds) -> Bool {
  reading <= thresholds.discharged and reading >= -thresholds.discharged
}
