// The way to the saved chassis. A command is on disk before its answer is given, and a look shows
// only what's on disk. Every move and every refusal is logged here.
import error
import logging
import server/state_machine
import ./bay { Event, Refusal }
import ./chassis { BayNumber, Chassis, Command, Outcome, Status }

// Its one query, `()`, returns the status of every bay.
pub shared port Engine =
  state_machine.Machine<Chassis, Command, (), List<Outcome>, Refusal, List<Status>>

pub fn statuses() -> List<Status> { state_machine.look_up(Engine, ()) }

// Passes an event to one bay, and returns the bay's status after it. `by` is for the log.
pub fn tell(number: Int, event: Event, by: Str) -> Status fails Refusal | error.Error {
  outcomes = {
    execute(:tell(BayNumber.of(number) else fail Refusal.no_such_bay, event), "{event}", by)
  } catch Refusal(refusal) {
    logging.warn("refused", [
      ("bay", "{number}"),
      ("reason", "{refusal.name}"),
      ("event", "{event}"),
      ("by", "{by}"),
    ])
    fail refusal
  }

  outcomes[0].now
}

pub fn execute(command: Command, event: Str, by: Str) -> List<Outcome> {
  outcomes = state_machine.execute(Engine, command) catch error.Error(failure) {
    logging.error("couldn't save", [("event", "{event}"), ("by", "{by}"), ("why", "{failure}")])
    fail failure
  }

  for outcome in outcomes {
    if outcome.now.bay.order != outcome.before.order { log_move(outcome, event, by) }
  }

  outcomes
}

fn log_move(outcome: Outcome, event: Str, by: Str) {
  bay = outcome.now.bay
  logging.log(if bay.goal is :hold(_) { :warn } else { :info }, "moved", [
    ("bay", "{outcome.now.number}"),
    ("from", "{outcome.before.step.name}"),
    ("to", "{bay.step.name}"),
    ("order", "{bay.order}"),
    ("goal", "{bay.goal.word()}"),
    ("event", "{event}"),
    ("by", "{by}"),
  ])
}
