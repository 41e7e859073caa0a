// What a command does to the whole chassis, as the claims on `Chassis.execute` use it. rules.stet
// has the rules for a single bay. Like those, these call none of the code that they judge.
//
// Throughout, `was` is the chassis before the command and `now` is the chassis after it.
import ./bay { Event, Refusal }
import ./chassis { Chassis, Command, Faults, Outcome, Start, Status }
import ./rules
import ./turns { SlotCount }

// Why a command is refused, if it is.
pub spec fn refusal_of(command: Command, was: Chassis) -> Refusal? {
  match command {
    :start(start) if not drops_no_bay_in_use(was, start.bay_count) => :bay_in_use
    :tell(number, _) if not (1 <= number <= was.bays.size) => :no_such_bay
    :tell(number, event) => rules.refusal_of(event, was.bays[number - 1], was.thresholds)
    :set_limit(limit) if was.turns.slots.size > limit => :slots_in_use
    else => none
  }
}

spec fn drops_no_bay_in_use(was: Chassis, bay_count: Int) -> Bool {
  every i in bay_count..was.bays.size { not was.bays[i].is_in_use }
}

// Every bay in precharge has a slot, even if there's no limit. Only data from before `LIMIT` can
// lack that, and only until its start.
pub spec fn counts_each_precharge(chassis: Chassis) -> Bool {
  rules.counts_each_precharge(chassis.turns, chassis.bays)
}

// The status is the truth about the bay with that number.
pub spec fn shows(chassis: Chassis, status: Status, number: Int) -> Bool {
  1 <= number <= chassis.bays.size
    and status.number == number
    and status.bay == chassis.bays[number - 1]
    and rules.is_waiting_for(status.bay, status.waiting_for, chassis.thresholds)
    and status.ahead_in_line == chassis.turns.line.find(number)
    and status.sending_rank
      == if status.bay.step is :precharge and chassis.turns.limit is not none {
        chassis.turns.slots.find(number)
      } else {
        none
      }
}

// Only a start changes the thresholds or the number of bays.
spec fn has_same_settings(was: Chassis, now: Chassis) -> Bool {
  now.thresholds == was.thresholds and now.bays.size == was.bays.size
}

// ---- A start or a lost link

pub spec fn has_started(was: Chassis, now: Chassis, start: Start) -> Bool {
  now.bays.size == start.bay_count
    and now.thresholds == start.thresholds
    and now.turns.limit == start.limit
    and is_all_made_safe(was, now, Faults())
}

pub spec fn has_lost_link(was: Chassis, now: Chassis, faults: Faults) -> Bool {
  has_same_settings(was, now)
    and now.turns.limit == was.turns.limit
    and is_all_made_safe(was, now, faults)
}

// Every slot is free, the line is empty and every bay is made safe. One that's new begins in
// discharge, with no request for power.
spec fn is_all_made_safe(was: Chassis, now: Chassis, faults: Faults) -> Bool {
  now.turns.slots.is_empty() and now.turns.line.is_empty() and every i, bay in now.bays {
    if i < was.bays.size {
      rules.is_made_safe(was.bays[i], bay, faults.get(i + 1))
    } else {
      bay.step is :discharge
        and bay.goal is :release
        and not bay.has_timer_expired
        and rules.is_harmless(bay)
    }
  }
}

// ---- An event for the bay with that number

// This holds even if the event is refused, so one that should move a bay can't be.
pub spec fn follows_the_rules(was: Chassis, now: Chassis, number: Int, event: Event) -> Bool {
  if 1 <= number <= was.bays.size {
    (before, after) = (was.bays[number - 1], now.bays[number - 1])
    has_turn = rules.has_turn(was.turns, number)
    rules.is_safe_change(before, after, event, now.thresholds)
      and rules.makes_progress(before, after, event, now.thresholds, has_turn)
  }
}

pub spec fn has_taken_event(
  was: Chassis,
  now: Chassis,
  number: Int,
  event: Event,
  outcomes: [Outcome],
) -> Bool {
  has_same_settings(was, now)
    and now.turns.limit == was.turns.limit
    and 1 <= outcomes.size <= 2
    and is_outcome_for(outcomes[0], was, now, number)
    and starts_only_the_first_in_line(was, now, number, outcomes)
    and passes_slots_on(was, now, number, event)
    and moves_the_line(was, now, number, event, outcomes)
}

spec fn is_outcome_for(outcome: Outcome, was: Chassis, now: Chassis, number: Int) -> Bool {
  shows(now, outcome.now, number) and outcome.before == was.bays[number - 1]
}

// The only other bay that may change is the first in line. It enters precharge, and has the second
// outcome.
spec fn starts_only_the_first_in_line(
  was: Chassis,
  now: Chassis,
  number: Int,
  outcomes: [Outcome],
) -> Bool {
  every i in 0..now.bays.size {
    if outcomes.size == 2 and i + 1 == outcomes[1].now.number {
      i + 1 != number
        and was.turns.line.first() == i + 1
        and rules.takes_its_turn(was.bays[i], now.bays[i], now.thresholds)
        and is_outcome_for(outcomes[1], was, now, i + 1)
    } else {
      i + 1 == number or now.bays[i] == was.bays[i]
    }
  }
}

// Slots change hands only as README.md says.
spec fn passes_slots_on(was: Chassis, now: Chassis, number: Int, event: Event) -> Bool {
  every i in 0..now.bays.size {
    had_slot = was.turns.slots.has(i + 1)
    now.turns.slots.has(i + 1)
      == if i + 1 == number {
        rules.has_slot_after(had_slot, was.bays[i], now.bays[i], event)
      } else {
        had_slot or now.bays[i].step != was.bays[i].step
      }
  }
}

// The line moves only as README.md says.
spec fn moves_the_line(
  was: Chassis,
  now: Chassis,
  number: Int,
  event: Event,
  outcomes: [Outcome],
) -> Bool {
  is_ready = rules.is_ready(now.bays[number - 1], now.thresholds)
  line = rules.line_after(was.turns.line, number, event, is_ready)
  if outcomes.size == 2 {
    line.first() == outcomes[1].now.number and now.turns.line == line[1..]
  } else {
    now.turns.line == line
  }
}

// ---- A new limit

// It starts bays from the front of the line, and leaves every other bay as it was. It frees no
// slot, and asking for the limit that's already set changes nothing.
pub spec fn has_set_limit(
  was: Chassis,
  now: Chassis,
  limit: SlotCount,
  outcomes: [Outcome],
) -> Bool {
  if outcomes.size > was.turns.line.size { return false }
  started = was.turns.line[..outcomes.size]
  has_same_settings(was, now)
    and now.turns.limit == limit
    and now.turns.line == was.turns.line[outcomes.size..]
    and (if counts_each_precharge(was) { now.turns.slots == was.turns.slots + started })
    and (if was.turns.limit == limit { now == was })
    and starts_only(was, now, started)
    and tells_of_each_start(was, now, outcomes)
}

spec fn starts_only(was: Chassis, now: Chassis, started: [Int]) -> Bool {
  every i in 0..now.bays.size {
    if started.has(i + 1) {
      rules.takes_its_turn(was.bays[i], now.bays[i], now.thresholds)
    } else {
      now.bays[i] == was.bays[i]
    }
  }
}

// The outcomes are the started bays' moves, in the order of the line.
spec fn tells_of_each_start(was: Chassis, now: Chassis, outcomes: [Outcome]) -> Bool {
  every k in 0..outcomes.size {
    number = was.turns.line[k]
    outcomes[k].now.number == number
      and outcomes[k].before == was.bays[number - 1]
      and outcomes[k].now.bay == now.bays[number - 1]
  }
}

// ---- The harms
//
// These should follow from the rest. They're worded apart from it, so that they'd catch a mistake
// in it.

pub spec fn does_no_harm(was: Chassis, now: Chassis, command: Command) -> Bool {
  retries_no_precharge(was, now)
    and drops_no_bay_in_use(was, now.bays.size)
    and (if command is :tell(_, _) { lets_nobody_jump_the_line(was, now) })
    and (if command is :set_limit(_) { cuts_no_power_and_opens_no_latch(was, now) })
}

// No failed precharge is left to be tried again.
spec fn retries_no_precharge(was: Chassis, now: Chassis) -> Bool {
  every i in 0..min(now.bays.size, was.bays.size) {
    rules.retries_no_precharge(was.bays[i], now.bays[i])
  }
}

// While any bay waits, no other enters precharge ahead of the first.
spec fn lets_nobody_jump_the_line(was: Chassis, now: Chassis) -> Bool {
  if was.turns.line.first() is some(first) {
    every i in 0..now.bays.size {
      if now.bays[i].step is :precharge and was.bays[i].step is not :precharge { i + 1 == first }
    }
  }
}

spec fn cuts_no_power_and_opens_no_latch(was: Chassis, now: Chassis) -> Bool {
  every i in 0..was.bays.size {
    (if was.bays[i].step is :power_enable { now.bays[i] == was.bays[i] })
      and (if now.bays[i].step is :released { was.bays[i].step is :released })
  }
}

// The harm that the limit is there to prevent.
pub proof fn never_overloads_the_supply(chassis: Chassis) {
  claim if chassis.turns.limit is some(limit) {
    range_list(0, chassis.bays.size).count(i => chassis.bays[i].step is :precharge) <= limit
  }

  if chassis.turns.limit is not none {
    precharging = range_list(0, chassis.bays.size).filter(i => chassis.bays[i].step is :precharge)
    pigeonhole(precharging, i => i + 1, chassis.turns.slots)
  }
}
