// The way to the saved chassis. A command is on disk before its answer is given, and a look shows
// only what's on disk. Every move and every refusal is logged here. A command takes effect even if
// its task is canceled meanwhile, as at a shutdown, so its answer is awaited by `as_cleanup`.
import error
import logging
import server/state_machine
import ./bay { Event, Fault, Refusal }
import ./chassis { Chassis, Command, Outcome, Overview, Start, Status }
import ./saved { SavedCommand }
import ./turns { SlotCount }

// Its one query, `()`, returns the status of every bay, the limit and the thresholds.
pub shared port Engine =
  state_machine.Machine<Chassis, SavedCommand, (), List<Outcome>, Refusal, Overview>

// An event that wasn't saved may still take effect.
pub type Answer = accepted(Status) | refused(Refusal) | not_saved

pub fn overview() -> Overview { state_machine.look_up(Engine, ()) }

pub fn statuses() -> List<Status> { overview().statuses }

pub fn current_limit() -> SlotCount? { overview().limit }

// Passes an event to the bay with that number. `by` is for the log.
pub fn tell(number: Int, event: Event, by: Str) -> Answer { tell_all([(number, event)], by)[0] }

// Passes on the events in order, with one wait for the disk.
pub fn tell_all(events: [(Int, Event)], caller: Str) -> List<Answer> {
  calls = events.map(((number, event)) => {
    state_machine.Call<SavedCommand, ()>.execute(SavedCommand(:tell(number, event)))
  })

  var answers = List<Answer>()
  for index, reply in as_cleanup(() => state_machine.call_all(Engine, calls)) {
    (number, event) = events[index]
    by = sender_of(event, caller)
    answers.push(match reply {
      :answered(outcomes) => {
        if event is :next { log_put_first(number, "{event}", by) }
        log_moves(outcomes[..1], "{event}", by)
        log_moves(outcomes[1..], "turn", "controller")
        :accepted(outcomes[0].now)
      }
      :refused(refusal) => {
        log_refusal(number, refusal, "{event}", by)
        :refused(refusal)
      }
      :failed(failure) => {
        log_unsaved(number, failure, "{event}", by)
        :not_saved
      }
      :looked_up(_) => panic("only commands were sent")
    })
  }

  answers
}

fn sender_of(event: Event, caller: Str) -> Str {
  if event is :overdue(_) { "controller" } else { caller }
}

const limit_event = "limit"

// A limit that wasn't saved may still take effect.
pub fn set_limit(limit: SlotCount, by: Str) fails Refusal | error.Error {
  outcomes = as_cleanup(
    () => state_machine.execute(Engine, SavedCommand(:set_limit(limit)))
  ) catch e {
    match e {
      Refusal(refusal) => logging.warn("refused", [
        ("limit", "{limit}"),
        ("reason", "{refusal.name}"),
        ("event", "{limit_event}"),
        ("by", "{by}"),
      ])
      error.Error(failure) => log_unsaved_limit(limit, failure, by)
    }

    fail e
  }

  logging.info("set", [("limit", "{limit}"), ("event", "{limit_event}"), ("by", "{by}")])
  log_moves(outcomes, "turn", "controller")
}

// A fault that wasn't saved, and the event that showed it.
pub data Finding { fault: Fault, event: Event }

// Saves the end of a link, with the faults found in the reports that `caller` sent on it.
pub fn lose_link(findings: Map<Int, Finding>, caller: Str) {
  faults = Map.of_pairs(findings.map((number, finding) => (number, finding.fault)))
  for outcome in save(:lose_link(faults), "link_lost") {
    match findings.get(outcome.now.number) {
      some(finding) if outcome.now.bay.goal == :hold(finding.fault) => {
        log_moves([outcome], "{finding.event}", sender_of(finding.event, caller))
      }
      else => log_moves([outcome], "link_lost", "controller")
    }
  }
}

pub fn restart(start: Start) {
  log_moves(save(:start(start), "restart"), "restart", "controller")
}

fn save(command: Command, event: Str) -> List<Outcome> {
  as_cleanup(
    () => state_machine.execute(Engine, SavedCommand(command))
  ) catch error.Error(failure) {
    logging.error("couldn't save", [
      ("event", "{event}"),
      ("by", "controller"),
      ("why", "{failure}"),
    ])
    fail failure
  }
}

fn log_moves(outcomes: [Outcome], event: Str, by: Str) {
  for outcome in outcomes {
    bay = outcome.now.bay
    if bay.order == outcome.before.order { continue }
    logging.log(if bay.goal is :hold(_) { :warn } else { :info }, "moved", [
      ("bay", "{outcome.now.number}"),
      ("from", "{outcome.before.step.name}"),
      ("to", "{bay.step.name}"),
      ("order", "{bay.order}"),
      ("goal", "{bay.goal.word()}"),
      ("event", "{event}"),
      ("by", "{by}"),
    ])
  }
}

fn log_put_first(number: Int, event: Str, by: Str) {
  logging.info("put first in line", [("bay", "{number}"), ("event", "{event}"), ("by", "{by}")])
}

fn log_refusal(number: Int, refusal: Refusal, event: Str, by: Str) {
  logging.warn("refused", [
    ("bay", "{number}"),
    ("reason", "{refusal.name}"),
    ("event", "{event}"),
    ("by", "{by}"),
  ])
}

// If the event takes effect after all, this is the only line for its move.
fn log_unsaved(number: Int, failure: error.Error, event: Str, by: Str) {
  logging.error("couldn't save", [
    ("bay", "{number}"),
    ("event", "{event}"),
    ("by", "{by}"),
    ("why", "{failure}"),
  ])
}

pub fn log_unsaved_limit(limit: SlotCount, failure: error.Error, by: Str) {
  logging.error("couldn't save", [
    ("limit", "{limit}"),
    ("event", "{limit_event}"),
    ("by", "{by}"),
    ("why", "{failure}"),
  ])
}
