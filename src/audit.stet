// Writes the log's lines for moves, refusals and failed saves, so that each kind has one shape.
import error
import logging
import ./bay { Refusal }
import ./chassis { Command, Outcome }
import ./protocol { Role }

// The log's name for the sender of whatever no caller asked for.
pub const controller = "controller"

type Field = (LogLine, LogLine)

// Logs a command that has been saved, and each move that it made.
pub fn saved(command: Command, outcomes: [Outcome], caller: Str) {
  match command {
    :tell(_, event) => {
      if event is :next { logging.info("put first in line", describe(command, caller)) }
      moves(outcomes[..1], command, caller)
      turns(outcomes[1..])
    }
    :set_limit(_) => {
      logging.info("set", describe(command, caller))
      turns(outcomes)
    }
    :start(_) | :lose_link(_) => moves(outcomes, command, caller)
  }
}

// Firmware that streams stale reports brings this line for each, so it builds no list.
pub fn refused(command: Command, refusal: Refusal, caller: Str) {
  logging.warn("refused", [
    subject(command) else panic("a refused start is an error, and a lost link is never refused"),
    ("reason", "{refusal.name}"),
    ("event", "{event_name(command)}"),
    ("by", "{sender(command, caller)}"),
  ])
}

// If the command takes effect after all, this is the only line for its moves.
pub fn not_saved(command: Command, failure: error.Error, caller: Str) {
  logging.error("couldn't save", describe(command, caller) + [("why", "{failure}")])
}

// Why a caller was refused before any command was made. The log gives these without quotes.
pub type Reason = bad_line | link_busy | full

pub fn refused_caller(reason: Reason, name: Str) {
  word: LogLine = match reason {
    :bad_line => "bad_line"
    :link_busy => "link_busy"
    :full => "full"
  }

  logging.warn("refused", [("reason", word), ("by", "{name}")])
}

pub fn refused_token(role: Role) {
  logging.warn("refused", [("reason", "bad_token"), ("role", "{role.name}")])
}

fn turns(outcomes: [Outcome]) {
  for outcome in outcomes {
    moves([outcome], :tell(outcome.now.number, :turn), controller)
  }
}

fn moves(outcomes: [Outcome], cause: Command, caller: Str) {
  for outcome in outcomes {
    bay = outcome.now.bay
    if bay.order == outcome.before.order { continue }
    logging.log(if bay.goal is :hold(_) { :warn } else { :info }, "moved", [
      ("bay", "{outcome.now.number}"),
      ("from", "{outcome.before.step.name}"),
      ("to", "{bay.step.name}"),
      ("order", "{bay.order}"),
      ("goal", "{bay.goal.word()}"),
      ("event", "{event_name(cause)}"),
      ("by", "{sender(cause, caller)}"),
    ])
  }
}

fn describe(command: Command, caller: Str) -> List<Field> {
  event: Field = ("event", "{event_name(command)}")
  match subject(command) {
    some(field) => [field, event, ("by", "{sender(command, caller)}")]
    none => [event, ("by", "controller")]  // The log gives this name without quotes.
  }
}

// The bay or the limit that a command is about. The controller's own commands have none.
fn subject(command: Command) -> Field? {
  match command {
    :tell(number, _) => ("bay", "{number}")
    :set_limit(limit) => ("limit", "{limit}")
    :start(_) | :lose_link(_) => none
  }
}

fn event_name(command: Command) -> Text {
  match command {
    :start(_) => "restart"
    :tell(_, event) => "{event}"
    :set_limit(_) => "limit"
    :lose_link(_) => "link_lost"
  }
}

// A missed deadline is saved among the firmware's reports, but it isn't one of them.
fn sender(command: Command, caller: Str) -> Str {
  if command is :tell(_, :overdue(_)) { controller } else { caller }
}
