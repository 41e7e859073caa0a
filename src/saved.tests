import codec

const thresholds = Thresholds { discharged: 500, window_low: 11_400, window_high: 12_600 }

fn load(hex: Str) -> Command {
  saved = codec.from_hex(hex) else panic("not hex")
  (bytes.try_decode<SavedCommand>(saved) else panic("it didn't load")).command()
}

test "each command loads as earlier builds saved it, and is still saved that way" {
  (hex, command) = each<(Text, Command)>(
    (
      "c2f4610483eb345e9565b919f40119882c193831",
      :start(Start { bay_count: 4, thresholds, limit: none }),
    ),
    (
      "c311250483eb345e9565b919f40119882c19383102",
      :start(Start { bay_count: 4, thresholds, limit: 2 }),
    ),
    ("c2b53103c25a330619b80b", :tell(3, :rail(6, 3000))),
    ("c155ca07", :set_limit(7)),
    ("c105af6203c00dcc", :lose_link(Map.of_pairs([(3, :shield_lost)]))),
  )
  expect load(hex) == command
  expect codec.hex(bytes.encode(SavedCommand.new(command))) == hex
}

test "a lost link from before faults were saved with it loads with none" {
  expect load("c0a742") == :lose_link(Faults())
}
