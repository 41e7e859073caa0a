// Reads the options, loads the saved bays and starts the listener. README.md has the protocol.
import cli
import error
import net
import system
import server/listener
import server/state_machine
import ./chassis { BayCount, Chassis, Engine }
import ./talk

// Controls a chassis of hot-swap bays.
data Options is cli.Cli {
  listen: net.Address,  // where technicians and the firmware connect
  data: cli.File,       // the folder that holds the bays' state
  bays: BayCount,       // how many bays the chassis has
}

// The exit code is 2 for a bad option.
fn main() {
  system.private_file_modes()
  options = cli.read<Options>("backplane")
  with Engine = state_machine.new() {
    state_machine.run(
      Engine,
      options.data.path(),
      Chassis.new,
      execute: (edit state, command) => state.execute(command),
      look_up: (state, _) => state.bays,
      serve: () => {
        state_machine.execute(Engine, :start(options.bays)) catch chassis.Refusal(_) {
          panic("a start is never refused")
        }

        listen(options.listen)
      },
    )
  }
}

fn listen(address: net.Address) {
  has_listened = listener.serve(
    address.host,
    address.port,
    talk.options,
    port => Console.line("listening on {address.line_with_port(port)}"),
    connection => talk.handle_connection(edit connection),
    talk.send_goodbye,
  )
  if not has_listened { fail error.other("couldn't listen") }
}
