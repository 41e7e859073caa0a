// All the bays, and the commands that change them. This is the state that survives a restart, so
// everything that a command depends on is in the state or in the command.
import bytes { Bytes }
import ./bay { Bay, Event, Refusal, Thresholds, Wait }
import ./rules

const max_bays = 256

// Bays are numbered from 1, so the last one's number is also how many there are.
pub type BayNumber = Int where 1 <= it <= max_bays

pub type Chassis { pub readonly thresholds: Thresholds, pub readonly bays: List<Bay> = [] }
  where bays.size <= max_bays
  claim every bay in @bays { rules.is_harmless(bay) }

pub type Command =
  | start(bay_count: BayNumber, thresholds: Thresholds)
  | tell(number: Int, event: Event)
  | lose_link

pub Chassis is Bytes
pub Command is Bytes

pub data Status { number: BayNumber, bay: Bay, waiting_for: Wait }

// What a command did to one bay.
pub data Outcome { before: Bay, now: Status }

pub fn Chassis.new(thresholds: Thresholds) -> Chassis { Chassis { thresholds } }

// Returns an outcome for each bay that the command addressed.
pub fn Chassis.execute(edit self, command: Command) -> List<Outcome> fails Refusal {
  claim if fails { self == old self }

  // An event changes only its own bay, and the answer shows that bay as it now is.
  claim if command is :tell(number, _) and succeeds {
    @thresholds == old @thresholds
      and @bays.size == old @bays.size
      and 1 <= number <= @bays.size
      and (every i in 0..@bays.size { i == number - 1 or @bays[i] == (old @bays)[i] })
      and result.size == 1
      and result[0].before == (old @bays)[number - 1]
      and @shows(result[0].now, number)
  }

  // The rules hold even if the event is refused, so one that should move a bay can't be.
  claim if command is :tell(number, event) and 1 <= number <= old @bays.size {
    rules.is_safe_change((old @bays)[number - 1], @bays[number - 1], event, @thresholds)
      and rules.makes_progress((old @bays)[number - 1], @bays[number - 1], event, @thresholds, true)
  }

  // An event is refused only for the reasons that README.md gives.
  claim if command is :tell(number, event) {
    if 1 <= number <= old @bays.size {
      fails == (rules.refusal_of(event, (old @bays)[number - 1], @thresholds) is not none)
    } else {
      fails :no_such_bay
    }
  }

  // A restart or a lost link makes every bay safe, and a bay that's new begins in discharge
  // with no request for power.
  claim if command is not :tell(_, _) and succeeds {
    every i in 0..@bays.size {
      if i < old @bays.size {
        rules.is_made_safe((old @bays)[i], @bays[i])
      } else {
        @bays[i].step is :discharge
          and @bays[i].goal is :release
          and not @bays[i].has_timer_expired
          and rules.is_harmless(@bays[i])
      }
    }
  }

  // No command, of any kind, leaves a failed precharge to be tried again.
  claim every i in 0..min(@bays.size, old @bays.size) {
    rules.retries_no_precharge((old @bays)[i], @bays[i])
  }

  claim if command is :lose_link {
    succeeds and @bays.size == old @bays.size and @thresholds == old @thresholds
  }

  claim if command is :start(bay_count, thresholds) {
    (if bay_count >= old @bays.size { succeeds })
      and (if succeeds { @bays.size == bay_count and @thresholds == thresholds })
  }

  claim if succeeds {
    every i in @bays.size..old @bays.size { not (old @bays)[i].is_in_use }
  }

  match command {
    :start(bay_count, thresholds) => {
      // A mistyped count mustn't make the controller forget a bay that may be powered.
      if bay_count < @bays.size and @bays[bay_count..].any(bay => bay.is_in_use) {
        fail Refusal.bay_in_use
      }

      @thresholds = thresholds
      @bays.truncate(bay_count)
      outcomes = @interrupt_all()
      @bays.grow_to(bay_count, Bay.new())
      outcomes
    }
    :tell(number, event) => {
      if number < 1 or number > @bays.size { fail Refusal.no_such_bay }
      [@tell(number, event)]
    }
    :lose_link => @interrupt_all()
  }
}

pub fn Chassis.statuses(self) -> List<Status> {
  claim result.size == @bays.size
  claim every i in 0..result.size { @shows(result[i], i + 1) }

  List.filled_by(@bays.size, index => @status(index + 1))
}

// The status is the truth about the bay with that number.
spec fn Chassis.shows(self, status: Status, number: Int) -> Bool {
  1 <= number <= @bays.size
    and status.number == number
    and status.bay == @bays[number - 1]
    and rules.is_waiting_for(status.bay, status.waiting_for, @thresholds)
}

fn Chassis.status(self, number: BayNumber) -> Status {
  bay = @bays[number - 1]
  Status { number, bay, waiting_for: bay.waiting_for(@thresholds) }
}

fn Chassis.tell(edit self, number: BayNumber, event: Event) -> Outcome {
  before = @bays[number - 1]
  @bays[number - 1].apply(event, @thresholds, has_turn: true)
  Outcome { before, now: @status(number) }
}

fn Chassis.interrupt_all(edit self) -> List<Outcome> {
  var outcomes = List<Outcome>()
  for index in 0..@bays.size { outcomes.push(@tell(index + 1, :interrupted)) }
  outcomes
}
