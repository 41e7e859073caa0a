// Counts the terminals that are signed in, so that they never take the firmware's room.

pub type Places { free: Int }
  claim @free >= 0

pub shared port Terminals = Places { take_one, give_back }

// However a terminal's connection ends, even in a panic, this is dropped and the cleanup runs.
pub unique type Place {} cleanup Terminals.give_back()

// The listener may turn a public address away once three quarters of its connections are taken, and
// the firmware may share the terminals' address. So they stop short of that. The rest is also room
// for callers that haven't yet said who they are.
pub fn new(connections: Size) -> Places {
  claim result.free == 0 or result.free < connections * 3 / 4
  claim if connections >= 448 { result.free >= 256 }  // `ulimit -n 1024` gives 448.

  Places { free: max(connections * 3 / 4 - 1, 0) }
}

fn Places.take_one(edit self) -> Place? {
  claim (result is not none) == (old @free > 0)
  claim @free == max(old @free - 1, 0)

  if @free == 0 { return none }
  @free -= 1
  Place {}
}

fn Places.give_back(edit self) {
  claim @free == old @free + 1

  @free += 1
}
