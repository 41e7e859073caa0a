// All the bays, and the commands that change them. This is the state that survives a restart, so
// everything that a command depends on is in the state or in the command.
import bytes { Bytes }
import ./bay { Bay, Event, Fault, Refusal, Thresholds, Wait }
import ./promises
import ./rules
import ./turns { SlotCount, Turns }

const max_bays = 256

// Bays are numbered from 1, so the last one's number is also how many there are.
pub type BayNumber = Int where 1 <= it <= max_bays

pub type Chassis {
  pub readonly thresholds: Thresholds,
  pub readonly bays: List<Bay> = [],
  pub readonly turns: Turns = Turns.new(none),
} where bays.size <= max_bays
  claim every bay in @bays { rules.is_harmless(bay) }
  claim rules.shares_slots(@turns, @bays.size)
  claim every index, bay in @bays { rules.is_in_its_place(bay, index + 1, @turns, @thresholds) }

// The faults whose reports weren't saved before their link ended, by bay number.
pub type Faults = Map<Int, Fault>

// What the controller was started with.
pub data Start { bay_count: BayNumber, thresholds: Thresholds, limit: SlotCount? }

// saved.stet has the form that these take on disk.
pub type Command =
  | start(Start)
  | tell(number: Int, event: Event)
  | set_limit(SlotCount)
  | lose_link(Faults)

pub Chassis is Bytes

pub data Status {
  number: BayNumber,
  bay: Bay,
  waiting_for: Wait,
  ahead_in_line: Size?,  // how many bays are ahead of it, if it's waiting for its turn
  // This is only a key to sort the firmware's orders by, and no answer shows it. A bay has one
  // while it's precharging under a limit, and it's lower for one that took its slot sooner.
  sending_rank: Size?,
}

// What a command did to one bay.
pub data Outcome { before: Bay, now: Status }

pub data Overview { statuses: List<Status>, limit: SlotCount?, thresholds: Thresholds }

pub fn Chassis.new(thresholds: Thresholds) -> Chassis { Chassis { thresholds } }

// Returns an outcome for each bay that the command addressed. If an event gives another bay its
// turn, that bay's outcome comes second. A new limit has an outcome for each bay that it starts.
pub fn Chassis.execute(edit self, command: Command) -> List<Outcome> fails Refusal {
  // When it's refused, and that nothing then changes.
  claim if command is not :set_limit(_) or promises.counts_each_precharge(old self) {
    if promises.refusal_of(command, old self) is some(refusal) { fails refusal } else { succeeds }
  }

  claim if fails { self == old self }

  // What each kind of command does.
  claim if succeeds {
    match command {
      :start(start) => promises.has_started(old self, self, start)
      :tell(number, event) => promises.has_taken_event(old self, self, number, event, result)
      :set_limit(limit) => promises.has_set_limit(old self, self, limit, result)
      :lose_link(faults) => promises.has_lost_link(old self, self, faults)
    }
  }

  claim if command is :tell(number, event) {
    promises.follows_the_rules(old self, self, number, event)
  }

  // The first claim's condition is true after a start, and stays true.
  claim if succeeds and (command is not :tell(_, _) or promises.counts_each_precharge(old self)) {
    promises.counts_each_precharge(self)
  }

  // What no command may do.
  claim promises.does_no_harm(old self, self, command)

  match command {
    :start(start) => @start(start)
    :tell(number, event) => {
      if number < 1 or number > @bays.size { fail Refusal.no_such_bay }
      @tell(number, event)
    }
    :set_limit(limit) => @set_limit(limit)
    :lose_link(faults) => @lose_link(faults)
  }
}

pub fn Chassis.overview(self) -> Overview {
  claim result.statuses.size == @bays.size
  claim every i in 0..result.statuses.size { promises.shows(self, result.statuses[i], i + 1) }
  claim result.limit == @turns.limit and result.thresholds == @thresholds

  statuses = List.filled_by(@bays.size, index => @status(index + 1))
  Overview { statuses, limit: @turns.limit, thresholds: @thresholds }
}

fn Chassis.status(self, number: BayNumber) -> Status {
  status_of(number, @bays[number - 1], @thresholds, @turns)
}

fn status_of(number: BayNumber, bay: Bay, thresholds: Thresholds, turns: Turns) -> Status {
  waiting_for = bay.waiting_for(thresholds)
  ahead_in_line = if waiting_for is :turn { turns.line.find(number) } else { none }
  is_limited_precharge = bay.step is :precharge and turns.limit is not none
  sending_rank = if is_limited_precharge { turns.slots.find(number) } else { none }
  Status { number, bay, waiting_for, ahead_in_line, sending_rank }
}

fn Chassis.start(edit self, start: Start) -> List<Outcome> {
  Start { bay_count, thresholds, limit } = start

  // A mistyped count mustn't make the controller forget a bay that may be powered.
  if bay_count < @bays.size and @bays[bay_count..].any(bay => bay.is_in_use) {
    fail Refusal.bay_in_use
  }

  @thresholds = thresholds
  @turns = Turns.new(limit)
  @bays.truncate(bay_count)
  outcomes = interrupt_all(edit @bays, thresholds, Faults())
  @bays.grow_to(bay_count, Bay.new())
  outcomes
}

fn Chassis.lose_link(edit self, faults: Faults) -> List<Outcome> {
  @turns = Turns.new(@turns.limit)
  interrupt_all(edit @bays, @thresholds, faults)
}

fn Chassis.tell(edit self, number: BayNumber, event: Event) -> List<Outcome> {
  claim if fails { self == old self }

  before = @bays[number - 1]
  @bays[number - 1].apply(event, @thresholds, @turns.is_open_to(number))
  bay = @bays[number - 1]
  update_slot(edit @turns, number, before, bay, event)
  update_line(edit @turns, number, bay.waiting_for(@thresholds) is :turn, event)

  // The claims on Chassis are too much for the prover at once, so it's shown them in two stages.
  // Here every bay is in its place again, though a slot may be free while bays wait.
  prove rules.names_bays_once(@turns.slots, @bays.size)
  prove rules.names_bays_once(@turns.line, @bays.size)
  prove rules.is_in_its_place(bay, number, @turns, @thresholds)
  prove every i, each in @bays { rules.is_in_its_place(each, i + 1, @turns, @thresholds) }

  // An event frees one slot at most.
  first = @turns.call_first() else return [Outcome { before, now: @status(number) }]
  waiting = @bays[first - 1]
  @bays[first - 1].apply(:turn, @thresholds, has_turn: true)

  // And here the first in line has that slot, and is in precharge.
  prove rules.shares_slots(@turns, @bays.size)
  prove @bays[first - 1].step is :precharge
  [Outcome { before, now: @status(number) }, Outcome { before: waiting, now: @status(first) }]
}

// Takes or frees the slot of the bay that an event has changed from `before` to `bay`.
fn update_slot(edit turns: Turns, number: Int, before: Bay, bay: Bay, event: Event) {
  claim if rules.names_bays_once(old turns.slots, max_bays) {
    turns.slots.has(number)
      == rules.has_slot_after((old turns.slots).has(number), before, bay, event)
  }

  // After a fault or a pull, the board may draw current until it's measured under a later order.
  was_precharging = before.step is :precharge
  if bay.step is :power_enable or (not was_precharging and event is :rail(_, _) | :timer(_, _)) {
    turns.free_slot(number)
  }

  if bay.step is :precharge and not was_precharging { turns.take_slot(number) }
}

fn update_line(edit turns: Turns, number: Int, is_ready: Bool, event: Event) {
  claim if rules.names_bays_once(old turns.line, max_bays) { turns.line.has(number) == is_ready }
  claim every other: Int {
    other == number or turns.line.has(other) == (old turns.line).has(other)
  }

  if not is_ready {
    turns.leave_line(number)
  } else if event is :next {
    turns.put_first(number)
  } else {
    turns.join_line(number)
  }
}

fn Chassis.set_limit(edit self, limit: SlotCount) -> List<Outcome> {
  var turns = @turns_with_every_slot()

  // Cutting a precharge short wouldn't help, since its board may go on drawing current.
  if turns.slots.size > limit { fail Refusal.slots_in_use }
  turns.set_limit(limit)
  @turns = turns

  var outcomes = List<Outcome>()
  while @turns.call_first() is some(first) {
    // The bays that have left the line so far have taken their turns, and no other has changed.
    invariant @turns.line == (old @turns.line)[outcomes.size..]
    invariant rules.names_bays_once(@turns.slots, @bays.size)
    invariant every i, each in @bays { rules.is_in_its_place(each, i + 1, @turns, @thresholds) }
    invariant every i in 0..@bays.size {
      if (old @turns.line)[..outcomes.size].has(i + 1) {
        rules.takes_its_turn((old @bays)[i], @bays[i], @thresholds)
      } else {
        @bays[i] == (old @bays)[i]
      }
    }

    before = @bays[first - 1]
    @bays[first - 1].apply(:turn, @thresholds, has_turn: true)
    outcomes.push(Outcome { before, now: status_of(first, @bays[first - 1], @thresholds, @turns) })
  }

  outcomes
}

// In data from before `LIMIT`, a precharge that began without a limit has no slot. This returns the
// turns with a slot for each such bay. For any other data, it returns them as they are.
fn Chassis.turns_with_every_slot(self) -> Turns {
  var turns = copy @turns
  for index, bay in @bays {
    invariant every i, each in @bays { rules.is_in_its_place(each, i + 1, turns, @thresholds) }
    invariant every i in 0..index {
      if @bays[i].step is :precharge { turns.slots.has(i + 1) }
    }

    if bay.step is :precharge { turns.take_slot(index + 1) }
  }

  turns
}

// Afterward no bay is ready, and none is in precharge.
fn interrupt_all(edit bays: List<Bay>, thresholds: Thresholds, faults: Faults) -> List<Outcome> {
  claim every i, bay in bays { rules.is_made_safe((old bays)[i], bay, faults.get(i + 1)) }

  var outcomes = List<Outcome>()
  for index in 0..bays.size {
    before = bays[index]
    event: Event = match faults.get(index + 1) {
      some(fault) if before.goal is :power => :unsaved(fault)
      else => :interrupted
    }

    bays[index].apply(event, thresholds, has_turn: false)
    now = status_of(index + 1, bays[index], thresholds, Turns.new(none))
    outcomes.push(Outcome { before, now })
  }

  outcomes
}
