// The form that a command has on disk. A saved case can't change, so a start and a lost link each
// gained a second one when they came to carry more. No other module has to know that.
import bytes { Bytes }
import ./bay { Event, Thresholds }
import ./chassis { BayNumber, Command, Faults, Start }
import ./turns { SlotCount }

pub type SavedCommand =
  | start(bay_count: BayNumber, thresholds: Thresholds)
  | tell(number: Int, event: Event)
  | lose_link  // Only earlier builds saved this.
  | start_with_limit(bay_count: BayNumber, thresholds: Thresholds, limit: SlotCount)
  | set_limit(limit: SlotCount)
  | lose_link_with(faults: Faults)

pub SavedCommand is Bytes

pub fn SavedCommand.new(take command: Command) -> SavedCommand {
  claim result.command() == old command

  match take command {
    :start(start) => match start.limit {
      some(limit) => :start_with_limit(start.bay_count, start.thresholds, limit)
      none => :start(start.bay_count, start.thresholds)
    }
    :tell(number, event) => :tell(number, event)
    :set_limit(limit) => :set_limit(limit)
    :lose_link(faults) => :lose_link_with(faults)
  }
}

pub fn SavedCommand.command(self) -> Command {
  claim if self is :lose_link { result is :lose_link(faults) and faults.is_empty() }

  match self {
    :start(bay_count, thresholds) => :start(Start { bay_count, thresholds, limit: none })
    :start_with_limit(bay_count, thresholds, limit) =>
      :start(Start { bay_count, thresholds, limit })
    :tell(number, event) => :tell(number, event)
    :set_limit(limit) => :set_limit(limit)
    :lose_link => :lose_link(Faults())
    :lose_link_with(faults) => :lose_link(faults)
  }
}
