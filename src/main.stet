// Reads the options, loads the saved bays and starts the listener. README.md has the protocol.
import cli
import error
import net
import system
import server/config
import server/listener
import server/state_machine
import ./bay { Millivolts, Refusal, Thresholds }
import ./chassis { BayNumber, Chassis, Start }
import ./engine { Engine }
import ./firmware
import ./link { Link }
import ./places { Terminals }
import ./protocol { Timers }
import ./talk { Callers }
import ./terminal { Turnstile }
import ./turns { SlotCount }

// An order gives its timer in whole milliseconds.
type StepTime = Duration where it >= 1ms

// Controls a chassis of hot-swap bays.
data Options is cli.Cli {
  listen: net.Address,                 // where technicians and the firmware connect
  data: cli.File,                      // the folder that holds the bays' state
  bays: BayNumber,                     // how many bays the chassis has
  window_low_mv: Millivolts,           // the lowest rail voltage at which a bay may be powered
  window_high_mv: Millivolts,          // the highest
  discharged_mv: Millivolts = 500,     // a rail this close to zero counts as discharged
  discharge_time: StepTime = 2s,       // the least time that a discharge takes
  precharge_time: StepTime = 500ms,    // how long a precharge takes
  max_precharging: SlotCount? = none,  // how many bays may precharge at once
}
  where 0 <= discharged_mv < window_low_mv <= window_high_mv,
    "the voltages must have 0 <= --discharged-mv < --window-low-mv <= --window-high-mv"

// An event reaches a bay only from a signed-in terminal or link. Their `serve` functions say which
// events each may send.
claim never uses state_machine.call_all except [engine.tell_all, engine.save]
claim never uses engine.tell_all except [terminal.serve, firmware.serve]
claim never uses terminal.serve except [talk.handle_connection]
claim never uses firmware.serve except [talk.handle_connection]
claim never uses talk.handle_connection except [listen]
claim before engine.save(command, _) { command is not :tell(_, _) }

// Only a signed-in terminal sets the limit of a running controller. `restart` and `lose_link` claim
// that they save nothing else.
claim never uses engine.save except [engine.set_limit, engine.restart, engine.lose_link]
claim never uses engine.set_limit except [terminal.serve]

// A link that has ended is only freed for the next once its bays have been sent to discharge.
claim never uses Link.mark_free except [link.save_loss_and_free]

// The faults that are saved with a link's end come only from that link's reports.
claim never uses Link.set_bays_before_failed_save except [firmware.serve]
claim never uses Link.add_unsaved except [firmware.serve]
claim never uses engine.lose_link except [link.save_loss_and_free]

// Nobody can connect until the restart is on disk.
claim before listen(_, _, _, _) { recover(_) returned _ }

// The options reach the bays and the firmware's link as they were given.
claim before engine.save(command, _) {
  if command is :start(start) {
    any cli.read<Options>(_, _, _, _, _) returned options {
      start.bay_count == options.bays
        and start.thresholds.discharged == options.discharged_mv
        and start.thresholds.window_low == options.window_low_mv
        and start.thresholds.window_high == options.window_high_mv
        and start.limit == options.max_precharging
    }
  }
}

claim before listen(_, _, _, timers) {
  any cli.read<Options>(_, _, _, _, _) returned options {
    timers.discharge == options.discharge_time and timers.precharge == options.precharge_time
  }
}

// The exit code is 2 for a bad option.
fn main() { run(talk.options) }

// Tests pass `limits` with room for only a few connections.
pub fn run(limits: listener.Options) {
  system.private_file_modes()
  options = cli.read<Options>("backplane")
  callers = read_callers()
  timers = Timers { discharge: options.discharge_time, precharge: options.precharge_time }
  config.enable_log_timestamps()
  thresholds = Thresholds {
    discharged: options.discharged_mv,
    window_low: options.window_low_mv,
    window_high: options.window_high_mv,
  }

  connections = limits.effective_max_connections()
  with Engine = state_machine.new(),
      Link = link.new(),
      Terminals = places.new(connections),
      Turnstile = terminal.new_turnstile() {
    state_machine.run(
      Engine,
      options.data.path(),
      () => Chassis.new(thresholds),
      execute: (edit state, saved) => state.execute(saved.command()),
      look_up: (state, _) => state.overview(),
      serve: () => {
        recover(Start { bay_count: options.bays, thresholds, limit: options.max_precharging })
        listen(options.listen, limits, callers, timers)
      },
    )
  }
}

fn read_callers() -> Callers {
  technicians = config.tokens_from_env("TECHNICIAN_TOKENS")
  firmware = config.tokens_from_env("FIRMWARE_TOKENS")
  if firmware.overlaps(technicians) {
    fail config.invalid("FIRMWARE_TOKENS", "it shares a token with TECHNICIAN_TOKENS")
  }

  Callers { technicians, firmware }
}

// This is on disk before anyone can connect, so nobody hears of a step from before the restart.
fn recover(start: Start) {
  claim if succeeds { engine.save(command: :start(start)) returned _ }

  engine.restart(start) catch Refusal(_) {
    fail config.exit_error(
      2,
      "a bay above --bays {start.bay_count} is in use, so pull its board first",
    )
  }
}

fn listen(address: net.Address, limits: listener.Options, callers: Callers, timers: Timers) {
  claim before firmware.serve(_, _, used) { used == timers }

  has_listened = listener.serve(
    address.host,
    address.port,
    limits,
    port => Console.line("listening on {address.line_with_port(port)}"),
    connection => talk.handle_connection(edit connection, callers, timers),
    talk.send_goodbye,
    background: link.discharge_after_each_loss,
  )
  if not has_listened { fail error.other("couldn't listen") }
}
