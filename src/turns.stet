// Which bays have a slot to precharge in, and which are waiting for one. The chassis keeps this in
// step with its bays.
import bytes { Bytes }

pub type SlotCount = Int where 1 <= it <= 256

// Without a limit nobody waits. Slots are still taken, since a limit may be set at any moment.
pub type Turns {
  pub readonly limit: SlotCount? = none,
  pub readonly slots: List<Int> = [],  // the bays that have one, in the order that they took it
  pub readonly line: List<Int> = [],   // the bays that are waiting, from the front
}

pub Turns is Bytes

pub fn Turns.new(limit: SlotCount?) -> Turns { Turns { limit } }

// Whether that bay could enter precharge now. If it has a slot, the report that makes it ready also
// frees that one.
pub fn Turns.is_open_to(self, number: Int) -> Bool {
  @line.is_empty() and (@has_free_slot() or @slots.has(number))
}

pub fn Turns.set_limit(edit self, limit: SlotCount) { @limit = limit }

pub fn Turns.take_slot(edit self, number: Int) { @slots.push_unique(number) }

pub fn Turns.free_slot(edit self, number: Int) { remove(edit @slots, number) }

// A bay that's already in line keeps its position.
pub fn Turns.join_line(edit self, number: Int) { @line.push_unique(number) }

pub fn Turns.leave_line(edit self, number: Int) { remove(edit @line, number) }

pub fn Turns.put_first(edit self, number: Int) {
  @leave_line(number)
  @line.insert(0, number)
}

// If a slot is free, gives it to the first bay in line, and returns that bay's number.
pub fn Turns.call_first(edit self) -> Int? {
  if @line.is_empty() or not @has_free_slot() { return none }
  number = @line.remove(0)
  @take_slot(number)
  number
}

fn Turns.has_free_slot(self) -> Bool {
  if @limit is some(limit) { @slots.size < limit } else { true }
}

fn remove(edit numbers: List<Int>, number: Int) {
  if numbers.find(number) is some(index) { numbers.remove(index) }
}
