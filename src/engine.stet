// The way to the saved chassis. A command is on disk before its answer is given, and a look shows
// only what's on disk. Each move and refusal is passed to audit.stet for the log. A command takes
// effect even if its task is canceled meanwhile, as at a shutdown, so its answer is awaited by
// `as_cleanup`.
import error
import server/state_machine
import ./audit { controller }
import ./bay { Event, Refusal }
import ./chassis { Chassis, Command, Faults, Outcome, Overview, Start, Status }
import ./saved { SavedCommand }
import ./turns { SlotCount }

// Its one query, `()`, returns the status of every bay, the limit and the thresholds.
pub shared port Engine =
  state_machine.Machine<Chassis, SavedCommand, (), List<Outcome>, Refusal, Overview>

// An event that wasn't saved may still take effect.
pub type Answer = accepted(Status) | refused(Refusal) | not_saved

pub fn overview() -> Overview { state_machine.look_up(Engine, ()) }

pub fn statuses() -> List<Status> { overview().statuses }

pub fn current_limit() -> SlotCount? { overview().limit }

// Passes an event to the bay with that number. Here and below, `caller` is for the log.
pub fn tell(number: Int, event: Event, caller: Str) -> Answer {
  tell_all([(number, event)], caller)[0]
}

// Passes on the events in order, with one wait for the disk.
pub fn tell_all(events: [(Int, Event)], caller: Str) -> List<Answer> {
  calls = events.map(((number, event)) => {
    state_machine.Call<SavedCommand, ()>.execute(SavedCommand(:tell(number, event)))
  })

  var answers = List<Answer>()
  for index, reply in as_cleanup(() => state_machine.call_all(Engine, calls)) {
    (number, event) = events[index]
    command = Command.tell(number, event)
    answers.push(match reply {
      :answered(outcomes) => {
        audit.saved(command, outcomes, caller)
        :accepted(outcomes[0].now)
      }
      :refused(refusal) => {
        audit.refused(command, refusal, caller)
        :refused(refusal)
      }
      :failed(failure) => {
        audit.not_saved(command, failure, caller)
        :not_saved
      }
      :looked_up(_) => panic("only commands were sent")
    })
  }

  answers
}

// A limit that wasn't saved may still take effect.
pub fn set_limit(limit: SlotCount, caller: Str) fails Refusal | error.Error {
  command = Command.set_limit(limit)
  outcomes = save(command, caller) catch Refusal(refusal) {
    audit.refused(command, refusal, caller)
    fail refusal
  }

  audit.saved(command, outcomes, caller)
}

pub fn restart(start: Start) {
  claim before save(saved, _) { saved is :start(_) }

  command = Command.start(start)
  audit.saved(command, save(command, controller), controller)
}

// Saves the end of a link, with the faults that `caller` reported on it and that weren't saved. A
// bay that one of those holds is logged as if the event that showed it had been.
pub fn lose_link(faults: Faults, shown_by: Map<Int, Event>, caller: Str) {
  claim before save(saved, _) { saved is :lose_link(_) }

  command = Command.lose_link(faults)
  for outcome in save(command, controller) {
    number = outcome.now.number
    if faults.get(number) is some(fault) and outcome.now.bay.goal == :hold(fault) {
      event = shown_by.get(number) else panic("each fault has an event")
      audit.saved(:tell(number, event), [outcome], caller)
    } else {
      audit.saved(command, [outcome], controller)
    }
  }
}

fn save(command: Command, caller: Str) -> List<Outcome> {
  as_cleanup(
    () => state_machine.execute(Engine, SavedCommand(command))
  ) catch error.Error(failure) {
    audit.not_saved(command, failure, caller)
    fail failure
  }
}
