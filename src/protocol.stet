// Reads and writes the protocol's lines. README.md describes them.
import server/listener { EndReason }
import ./bay { Event, Refusal }
import ./chassis { Status }
import ./engine { Answer }
import ./turns { SlotCount }

pub const max_line_size = 256

pub type Role = technician | firmware

pub data SignIn { role: Role, token: Text }

pub fn parse_sign_in(line: [u8]) -> SignIn? {
  match (try line.utf8()).words().list() {
    ["TECHNICIAN", token] => SignIn { role: :technician, token }
    ["FIRMWARE", token] => SignIn { role: :firmware, token }
    else => none
  }
}

pub type Request = list | tell(number: Int, event: Event) | show_limit | set_limit(SlotCount)

pub fn parse_technician_line(line: [u8]) -> Request? {
  match (try line.utf8()).words().list() {
    ["LIST"] => :list
    ["SEAT", number] => :tell(try number.to_int(), :seat)
    ["PULL", number] => :tell(try number.to_int(), :pull)
    ["NEXT", number] => :tell(try number.to_int(), :next)
    ["LIMIT"] => :show_limit
    ["LIMIT", count] => :set_limit(try SlotCount.of(try count.to_int()))
    else => none
  }
}

pub type Measurement = Event where it is :shield(_) | :rail(_, _) | :timer(_, _)

pub type Report = ping | tell(number: Int, event: Measurement)

pub fn parse_firmware_line(line: [u8]) -> Report? {
  claim never panics  // So every event that it returns is proved to be a Measurement.

  match (try line.utf8()).words().list() {
    ["PING"] => :ping
    ["SHIELD", number, "closed"] => :tell(try number.to_int(), :shield(true))
    ["SHIELD", number, "open"] => :tell(try number.to_int(), :shield(false))
    ["RAIL", number, order, reading] => {
      :tell(try number.to_int(), :rail(try order.to_int(), try reading.to_int()))
    }
    ["TIMER", number, order, reading] => {
      :tell(try number.to_int(), :timer(try order.to_int(), try reading.to_int()))
    }
    else => none
  }
}

// How long the firmware is told to run each timed step.
pub data Timers { discharge: Duration, precharge: Duration }

pub fn order_line(status: Status, timers: Timers) -> Text {
  timer = match status.bay.step {
    :discharge => " {timers.discharge.ms()}"
    :precharge => " {timers.precharge.ms()}"
    :released | :shield_detect | :power_enable => ""
  }

  "ORDER {status.number} {status.bay.order} {status.bay.step.name}{timer}\n"
}

pub const ok_line = "OK\n"

// The reasons for an error that don't come from the chassis.
pub type Problem = bad_line | bad_token | try_later | link_busy | storage

pub table error_line(problem: Problem) -> Str {
  :bad_line  => "ERR bad_line\n"
  :bad_token => "ERR bad_token\n"
  :try_later => "ERR try_later\n"
  :link_busy => "ERR link_busy\n"
  :storage   => "ERR storage\n"
}

pub fn refusal_line(refusal: Refusal) -> Text { "ERR {refusal.name}\n" }

// What a caller is told as its connection is closed, if anything.
pub fn last_line(reason: EndReason) -> Str? {
  match reason {
    :full => "BYE full\n"
    :idle => "BYE idle\n"
    :draining => "BYE shutting_down\n"
    :too_long => error_line(:bad_line)
    :stopped(_) | :closed | :aborted => none
  }
}

pub fn answer_line(answer: Answer, has_link: Bool) -> Text {
  match answer {
    :accepted(status) => "OK {status_line(status, has_link)}\n"
    :refused(refusal) => refusal_line(refusal)
    :not_saved => error_line(:storage)
  }
}

pub fn limit_line(limit: SlotCount?) -> Text {
  if limit is some(count) { "OK limit={count}\n" } else { "OK limit=none\n" }
}

fn status_line(status: Status, has_link: Bool) -> Text {
  bay = status.bay
  is_at_rest = bay.step is :released or status.waiting_for is :technician
  waiting = if has_link or is_at_rest { wait_word(status) } else { "firmware" }
  rail = if bay.rail is some(reading) { "{reading}" } else { "unknown" }
  "{status.number} {bay.step.name} waiting={waiting} goal={bay.goal.word()} rail={rail}"
}

fn wait_word(status: Status) -> Text {
  if status.ahead_in_line is some(ahead) { "turn:{ahead + 1}" } else { status.waiting_for.name }
}

pub fn listing(statuses: [Status], has_link: Bool) -> Text {
  "OK {statuses.size}\n" + statuses.map(status => "{status_line(status, has_link)}\n").join("")
}
