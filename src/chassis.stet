// All the bays, and the commands that change them. This is the state that survives a restart, so
// everything that a command depends on is in the state or in the command.
import bytes { Bytes }
import ./bay { Bay, Event, Fault, Refusal, Thresholds, Wait }
import ./rules
import ./turns { SlotCount, Turns }

const max_bays = 256

// Bays are numbered from 1, so the last one's number is also how many there are.
pub type BayNumber = Int where 1 <= it <= max_bays

pub type Chassis {
  pub readonly thresholds: Thresholds,
  pub readonly bays: List<Bay> = [],
  pub readonly turns: Turns = Turns.new(none),
} where bays.size <= max_bays
  claim every bay in @bays { rules.is_harmless(bay) }
  claim rules.shares_slots(@turns, @bays.size)
  claim every index, bay in @bays { rules.is_in_its_place(bay, index + 1, @turns, @thresholds) }

// The faults whose reports weren't saved before their link ended, by bay number.
pub type Faults = Map<Int, Fault>

// What the controller was started with.
pub data Start { bay_count: BayNumber, thresholds: Thresholds, limit: SlotCount? }

// saved.stet has the form that these take on disk.
pub type Command =
  | start(Start)
  | tell(number: Int, event: Event)
  | set_limit(SlotCount)
  | lose_link(Faults)

pub Chassis is Bytes

pub data Status {
  number: BayNumber,
  bay: Bay,
  waiting_for: Wait,
  ahead_in_line: Size?,   // how many bays are ahead of it, if it's waiting for its turn
  ahead_in_slots: Size?,  // how many took their slots before it, if it's precharging under a limit
}

// What a command did to one bay.
pub data Outcome { before: Bay, now: Status }

pub data Overview { statuses: List<Status>, limit: SlotCount?, thresholds: Thresholds }

pub fn Chassis.new(thresholds: Thresholds) -> Chassis { Chassis { thresholds } }

// Returns an outcome for each bay that the command addressed. If an event gives another bay its
// turn, that bay's outcome comes second. A new limit has an outcome for each bay that it starts.
pub fn Chassis.execute(edit self, command: Command) -> List<Outcome> fails Refusal {
  claim if fails { self == old self }

  // The answer to an event shows its own bay as it now is.
  claim if command is :tell(number, _) and succeeds {
    @thresholds == old @thresholds
      and @bays.size == old @bays.size
      and 1 <= number <= @bays.size
      and 1 <= result.size <= 2
      and result[0].before == (old @bays)[number - 1]
      and @shows(result[0].now, number)
  }

  // The only other bay that an event may change is the first in line, which enters precharge.
  claim if command is :tell(number, _) and succeeds {
    every i in 0..@bays.size {
      if result.size == 2 and i + 1 == result[1].now.number {
        i + 1 != number
          and (old @turns.line).first() == i + 1
          and rules.takes_its_turn((old @bays)[i], @bays[i], @thresholds)
          and result[1].before == (old @bays)[i]
          and @shows(result[1].now, i + 1)
      } else {
        i + 1 == number or @bays[i] == (old @bays)[i]
      }
    }
  }

  // Slots change hands only as README.md says.
  claim if command is :tell(number, event) and succeeds {
    @turns.limit == old @turns.limit and every i in 0..@bays.size {
      had_slot = (old @turns.slots).has(i + 1)
      @turns.slots.has(i + 1)
        == if i + 1 == number {
          rules.has_slot_after(had_slot, (old @bays)[i], @bays[i], event)
        } else {
          had_slot or @bays[i].step != (old @bays)[i].step
        }
    }
  }

  // The line moves only as README.md says.
  claim if command is :tell(number, event) and succeeds {
    line = rules.line_after(
      old @turns.line,
      number,
      event,
      rules.is_ready(@bays[number - 1], @thresholds),
    )
    if result.size == 2 {
      line.first() == result[1].now.number and @turns.line == line[1..]
    } else {
      @turns.line == line
    }
  }

  // Nobody jumps the line: while any bay waits, no other enters precharge ahead of the first.
  claim if command is :tell(_, _) and (old @turns.line).first() is some(first) {
    every i in 0..@bays.size {
      if @bays[i].step is :precharge and (old @bays)[i].step is not :precharge { i + 1 == first }
    }
  }

  // The rules hold even if the event is refused, so one that should move a bay can't be.
  claim if command is :tell(number, event) and 1 <= number <= old @bays.size {
    rules.is_safe_change((old @bays)[number - 1], @bays[number - 1], event, @thresholds)
      and rules.makes_progress(
        (old @bays)[number - 1],
        @bays[number - 1],
        event,
        @thresholds,
        rules.has_turn(old @turns, number),
      )
  }

  // An event is refused only for the reasons that README.md gives.
  claim if command is :tell(number, event) {
    if 1 <= number <= old @bays.size {
      fails == (rules.refusal_of(event, (old @bays)[number - 1], @thresholds) is not none)
    } else {
      fails :no_such_bay
    }
  }

  // A restart or a lost link makes every bay safe, and a bay that's new begins in discharge
  // with no request for power.
  claim if command is :start(_) | :lose_link(_) and succeeds {
    every i in 0..@bays.size {
      if i < old @bays.size {
        unsaved = if command is :lose_link(faults) { faults.get(i + 1) } else { none }
        rules.is_made_safe((old @bays)[i], @bays[i], unsaved)
      } else {
        @bays[i].step is :discharge
          and @bays[i].goal is :release
          and not @bays[i].has_timer_expired
          and rules.is_harmless(@bays[i])
      }
    }
  }

  // They also free every slot and empty the line. A start sets the limit, and a lost link keeps it.
  claim if command is :start(_) | :lose_link(_) and succeeds {
    @turns.slots.is_empty()
      and @turns.line.is_empty()
      and @turns.limit == if command is :start(start) { start.limit } else { old @turns.limit }
  }

  // A new limit starts bays from the front of the line, and leaves every other bay as it was.
  claim if command is :set_limit(limit) and succeeds {
    @turns.limit == limit
      and @thresholds == old @thresholds
      and @bays.size == old @bays.size
      and result.size <= old @turns.line.size
      and @turns.line == (old @turns.line)[result.size..]
      and every i in 0..@bays.size {
        if (old @turns.line)[..result.size].has(i + 1) {
          rules.takes_its_turn((old @bays)[i], @bays[i], @thresholds)
        } else {
          @bays[i] == (old @bays)[i]
        }
      }
  }

  // Its outcomes are those bays' moves, in the order of the line.
  claim if command is :set_limit(_) and succeeds {
    every k in 0..result.size {
      number = (old @turns.line)[k]
      result[k].now.number == number
        and result[k].before == (old @bays)[number - 1]
        and result[k].now.bay == @bays[number - 1]
    }
  }

  // It's refused exactly when more bays than that have a slot, and it frees none.
  claim if command is :set_limit(limit) and rules.counts_each_precharge(old @turns, old @bays) {
    if old @turns.slots.size > limit {
      fails :slots_in_use
    } else {
      succeeds and @turns.slots == old @turns.slots + (old @turns.line)[..result.size]
    }
  }

  // Every command keeps that condition, and a start makes it true of data from before `LIMIT`.
  claim if succeeds
      and (command is not :tell(_, _) or rules.counts_each_precharge(old @turns, old @bays)) {
    rules.counts_each_precharge(@turns, @bays)
  }

  claim if command is :set_limit(limit) and old @turns.limit == limit {
    succeeds and self == old self
  }

  // The harm that a new limit must never do: switch off a powered board, or open a latch.
  claim if command is :set_limit(_) {
    every i in 0..old @bays.size {
      (if (old @bays)[i].step is :power_enable { @bays[i] == (old @bays)[i] })
        and (if @bays[i].step is :released { (old @bays)[i].step is :released })
    }
  }

  // No command, of any kind, leaves a failed precharge to be tried again.
  claim every i in 0..min(@bays.size, old @bays.size) {
    rules.retries_no_precharge((old @bays)[i], @bays[i])
  }

  claim if command is :lose_link(_) {
    succeeds and @bays.size == old @bays.size and @thresholds == old @thresholds
  }

  claim if command is :start(start) {
    (if start.bay_count >= old @bays.size { succeeds })
      and (if succeeds {
        @bays.size == start.bay_count and @thresholds == start.thresholds
      })
  }

  claim if succeeds {
    every i in @bays.size..old @bays.size { not (old @bays)[i].is_in_use }
  }

  match command {
    :start(start) => @start(start)
    :tell(number, event) => {
      if number < 1 or number > @bays.size { fail Refusal.no_such_bay }
      @tell(number, event)
    }
    :set_limit(limit) => @set_limit(limit)
    :lose_link(faults) => @lose_link(faults)
  }
}

pub fn Chassis.overview(self) -> Overview {
  claim result.statuses.size == @bays.size
  claim every i in 0..result.statuses.size { @shows(result.statuses[i], i + 1) }
  claim result.limit == @turns.limit and result.thresholds == @thresholds

  statuses = List.filled_by(@bays.size, index => @status(index + 1))
  Overview { statuses, limit: @turns.limit, thresholds: @thresholds }
}

// The status is the truth about the bay with that number.
spec fn Chassis.shows(self, status: Status, number: Int) -> Bool {
  1 <= number <= @bays.size
    and status.number == number
    and status.bay == @bays[number - 1]
    and rules.is_waiting_for(status.bay, status.waiting_for, @thresholds)
    and status.ahead_in_line == @turns.line.find(number)
    and status.ahead_in_slots
      == if status.bay.step is :precharge and @turns.limit is not none {
        @turns.slots.find(number)
      } else {
        none
      }
}

// The harm that the limit is there to prevent.
pub proof fn never_overloads_the_supply(chassis: Chassis) {
  claim if chassis.turns.limit is some(limit) {
    range_list(0, chassis.bays.size).count(i => chassis.bays[i].step is :precharge) <= limit
  }

  if chassis.turns.limit is not none {
    precharging = range_list(0, chassis.bays.size).filter(i => chassis.bays[i].step is :precharge)
    pigeonhole(precharging, i => i + 1, chassis.turns.slots)
  }
}

fn Chassis.status(self, number: BayNumber) -> Status {
  status_of(number, @bays[number - 1], @thresholds, @turns)
}

fn status_of(number: BayNumber, bay: Bay, thresholds: Thresholds, turns: Turns) -> Status {
  waiting_for = bay.waiting_for(thresholds)
  ahead_in_line = if waiting_for is :turn { turns.line.find(number) } else { none }
  is_limited_precharge = bay.step is :precharge and turns.limit is not none
  ahead_in_slots = if is_limited_precharge { turns.slots.find(number) } else { none }
  Status { number, bay, waiting_for, ahead_in_line, ahead_in_slots }
}

fn Chassis.start(edit self, start: Start) -> List<Outcome> {
  Start { bay_count, thresholds, limit } = start

  // A mistyped count mustn't make the controller forget a bay that may be powered.
  if bay_count < @bays.size and @bays[bay_count..].any(bay => bay.is_in_use) {
    fail Refusal.bay_in_use
  }

  @thresholds = thresholds
  @turns = Turns.new(limit)
  @bays.truncate(bay_count)
  outcomes = interrupt_all(edit @bays, thresholds, Faults())
  @bays.grow_to(bay_count, Bay.new())
  outcomes
}

fn Chassis.lose_link(edit self, faults: Faults) -> List<Outcome> {
  @turns = Turns.new(@turns.limit)
  interrupt_all(edit @bays, @thresholds, faults)
}

fn Chassis.tell(edit self, number: BayNumber, event: Event) -> List<Outcome> {
  claim if fails { self == old self }

  before = @bays[number - 1]
  @bays[number - 1].apply(event, @thresholds, @turns.is_open_to(number))
  bay = @bays[number - 1]

  // After a fault or a pull, the board may draw current until it's measured under a later order.
  was_precharging = before.step is :precharge
  if bay.step is :power_enable or (not was_precharging and event is :rail(_, _) | :timer(_, _)) {
    @turns.free_slot(number)
  }

  if bay.step is :precharge and not was_precharging { @turns.take_slot(number) }

  prove @turns.slots.has(number)
    == rules.has_slot_after((old @turns.slots).has(number), before, bay, event)
  prove (bay.waiting_for(@thresholds) is :turn) == rules.is_ready(bay, @thresholds)
  if bay.waiting_for(@thresholds) is not :turn {
    @turns.leave_line(number)
  } else if event is :next {
    @turns.put_first(number)
  } else {
    @turns.join_line(number)
  }

  prove every i in 0..@bays.size {
    i + 1 == number or @turns.line.has(i + 1) == (old @turns.line).has(i + 1)
  }

  prove @turns.line.has(number) == rules.is_ready(bay, @thresholds)
  prove rules.is_in_its_place(bay, number, @turns, @thresholds)
  prove every i, each in @bays { rules.is_in_its_place(each, i + 1, @turns, @thresholds) }

  // An event frees one slot at most.
  first = @turns.call_first() else return [Outcome { before, now: @status(number) }]
  waiting = @bays[first - 1]
  prove rules.names_bays_once(@turns.slots, @bays.size)
  prove rules.names_bays_once(@turns.line, @bays.size)
  prove rules.shares_slots(@turns, @bays.size)
  prove rules.is_ready(waiting, @thresholds)
  @bays[first - 1].apply(:turn, @thresholds, has_turn: true)
  prove @bays[first - 1].step is :precharge
  prove every i, each in @bays { rules.is_in_its_place(each, i + 1, @turns, @thresholds) }
  [Outcome { before, now: @status(number) }, Outcome { before: waiting, now: @status(first) }]
}

fn Chassis.set_limit(edit self, limit: SlotCount) -> List<Outcome> {
  // In data from before `LIMIT`, a precharge that began without a limit has no slot.
  var turns = copy @turns
  for index, bay in @bays {
    invariant every i, each in @bays { rules.is_in_its_place(each, i + 1, turns, @thresholds) }
    invariant every i in 0..index {
      if @bays[i].step is :precharge { turns.slots.has(i + 1) }
    }

    invariant if rules.counts_each_precharge(@turns, @bays) { turns.slots == @turns.slots }

    if bay.step is :precharge { turns.take_slot(index + 1) }
  }

  // Cutting a precharge short wouldn't help, since its board may go on drawing current.
  if turns.slots.size > limit { fail Refusal.slots_in_use }
  turns.set_limit(limit)
  spec slots = turns.slots
  @turns = turns

  var outcomes = List<Outcome>()
  while @turns.call_first() is some(first) {
    invariant @turns.line == (old @turns.line)[outcomes.size..]
    invariant @turns.slots == slots + (old @turns.line)[..outcomes.size]
    invariant @turns.slots.size <= limit
    invariant rules.names_bays_once(@turns.slots, @bays.size)
    invariant rules.names_bays_once(@turns.line, @bays.size)
    invariant every bay in @bays { rules.is_harmless(bay) }
    invariant every i, each in @bays { rules.is_in_its_place(each, i + 1, @turns, @thresholds) }
    invariant every i in 0..@bays.size {
      if (old @turns.line)[..outcomes.size].has(i + 1) {
        rules.takes_its_turn((old @bays)[i], @bays[i], @thresholds)
      } else {
        @bays[i] == (old @bays)[i]
      }
    }

    before = @bays[first - 1]
    @bays[first - 1].apply(:turn, @thresholds, has_turn: true)
    outcomes.push(Outcome { before, now: status_of(first, @bays[first - 1], @thresholds, @turns) })
  }

  outcomes
}

// Afterward no bay is ready, and none is in precharge.
fn interrupt_all(edit bays: List<Bay>, thresholds: Thresholds, faults: Faults) -> List<Outcome> {
  var outcomes = List<Outcome>()
  for index in 0..bays.size {
    before = bays[index]
    event: Event = match faults.get(index + 1) {
      some(fault) if before.goal is :power => :unsaved(fault)
      else => :interrupted
    }

    bays[index].apply(event, thresholds, has_turn: false)
    now = status_of(index + 1, bays[index], thresholds, Turns.new(none))
    outcomes.push(Outcome { before, now })
  }

  outcomes
}
