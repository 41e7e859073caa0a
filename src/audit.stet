// Writes the log's lines for moves and refusals, so that each kind has one shape.
import logging
import ./protocol { Role }

// Why a caller was refused before any command was made. The log gives these without quotes.
pub type Reason = bad_line | link_busy | full

pub fn refused_caller(reason: Reason, name: Str) {
  word: LogLine = match reason {
    :bad_line => "bad_line"
    :link_busy => "link_busy"
    :full => "full"
  }

  logging.warn("refused", [("reason", word), ("by", "{name}")])
}

pub fn refused_token(role: Role) {
  logging.warn("refused", [("reason", "bad_token"), ("role", "{role.name}")])
}
