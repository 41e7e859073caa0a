// All the bays, and the commands that change them. This is the state that survives a restart: each
// command is on disk before its answer is given, and is run again when the log is loaded.
import bytes { Bytes }
import server/state_machine
import ./bay { Bay }

pub const max_bays = 256

pub type BayCount = Int where 1 <= it <= max_bays

// The bay numbered n is at index n - 1.
pub type Chassis { pub readonly bays: List<Bay> = [] }
pub type Command = start(BayCount)
pub type Refusal = no_such_bay

pub Chassis is Bytes
pub Command is Bytes

// Its one query, `()`, returns every bay.
pub shared port Engine = state_machine.Machine<Chassis, Command, (), (), Refusal, List<Bay>>

pub fn Chassis.new() -> Chassis { Chassis {} }

pub fn Chassis.execute(edit self, command: Command) fails Refusal {
  match command {
    :start(bay_count) => {
      @bays.truncate(bay_count)
      @bays.grow_to(bay_count, Bay.new())
    }
  }
}

// Returns the bays as they are on disk.
pub fn saved_bays() -> List<Bay> { state_machine.look_up(Engine, ()) }
