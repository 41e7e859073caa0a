// Reads and writes the protocol's lines. README.md describes them.
import ./bay { Event }
import ./chassis { Status }

pub const max_line_size = 256

pub data SignIn { token: Text }

pub fn parse_sign_in(line: [u8]) -> SignIn? {
  match (try line.utf8()).words().list() {
    ["TECHNICIAN", token] => SignIn { token }
    else => none
  }
}

pub type Request = list | tell(number: Int, event: Event)

pub fn parse_technician_line(line: [u8]) -> Request? {
  match (try line.utf8()).words().list() {
    ["LIST"] => :list
    ["SEAT", number] => :tell(try number.to_int(), :seat)
    ["PULL", number] => :tell(try number.to_int(), :pull)
    else => none
  }
}

pub fn status_line(status: Status) -> Text {
  bay = status.bay
  rail = if bay.rail is some(reading) { "{reading}" } else { "unknown" }
  "{status.number} {bay.step.name} waiting={status.waiting_for.name} goal={bay.goal.word()} rail={rail}"
}

pub fn listing(statuses: [Status]) -> Text {
  "OK {statuses.size}\n" + statuses.map(status => "{status_line(status)}\n").join("")
}
