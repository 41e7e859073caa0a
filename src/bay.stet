// One bay, and the rules for moving it from step to step. Other modules can't write its fields, and
// `Bay.apply` is the only way to change them.
import bytes { Bytes }
import ./rules

pub type Millivolts = Int

pub data Thresholds { discharged: Millivolts, window_low: Millivolts, window_high: Millivolts }
  where 0 <= discharged < window_low <= window_high

// In the order of the sequence. The latch is closed in every step but `released`.
pub type Step = released | shield_detect | discharge | precharge | power_enable

pub type Fault = shield_lost | rail_outside_window | precharge_overdue | precharge_interrupted

// Where the bay is heading. After a fault it's held in discharge until a technician decides.
pub type Goal = power | release | hold(Fault)

pub fn Goal.word(self) -> Text {
  match self {
    :power => "power"
    :release => "release"
    :hold(fault) => "hold:{fault.name}"
  }
}

// The number of a command to the firmware. A bay gets a new one whenever it begins a step. Readings
// and timers quote it, so that a late one from an earlier step can't finish the current one.
pub type Order = Int

pub type Event =
  | seat
  | pull
  | shield(is_closed: Bool)
  | rail(order: Order, reading: Millivolts)
  | timer(order: Order, reading: Millivolts)  // with the rail's reading as the timer expired
  | overdue(order: Order)  // The timer of this order should have been reported by now.
  | interrupted  // The controller restarted, or lost touch with the firmware.
  | turn  // A slot has come free, and the bay is first in line for it.
  | next  // A technician wants the bay to be first in line.
  | unsaved(Fault)  // The link ended before a report of this fault could be saved.

pub type Refusal =
  | no_such_bay
  | being_released
  | stale_order
  | no_timer
  | bay_in_use
  | not_in_line
  | slots_in_use

pub type Wait =
  | nothing
  | shield_contact
  | discharge_timer
  | rail_to_fall
  | precharge_timer
  | technician
  | turn

pub type Bay {
  pub readonly step: Step,
  pub readonly goal: Goal,
  pub readonly order: Order = 1,
  pub readonly is_in_use: Bool = false,  // from a seat request until the bay is next released
  pub readonly has_shield_contact: Bool = false,
  // These two describe the current order only.
  pub readonly has_timer_expired: Bool = false,
  pub readonly rail: Millivolts? = none,
}

pub Thresholds is Bytes
pub Event is Bytes
pub Bay is Bytes

// Nothing is known about a new bay. It may hold a charged board, so it begins in discharge.
pub fn Bay.new() -> Bay {
  claim rules.is_harmless(result)

  Bay { step: :discharge, goal: :release }
}

// Unless `has_turn` is true, a bay that's ready for precharge stays in discharge.
pub fn Bay.apply(edit self, event: Event, thresholds: Thresholds, has_turn: Bool) fails Refusal {
  claim rules.is_safe_change(old self, self, event, thresholds)
  claim rules.makes_progress(old self, self, event, thresholds, has_turn)
  claim if fails { self == old self }
  claim if event is :interrupted | :unsaved(_) | :turn { succeeds }
  claim if rules.refusal_of(event, old self, thresholds) is some(refusal) {
    fails refusal
  } else {
    succeeds
  }

  match event {
    :seat => @seat()
    :pull => if @goal is not :release { @begin_discharge(:release) }
    :shield(is_closed) => @note_shield(is_closed)
    :rail(order, reading) => {
      if order != @order and not @is_late_warning(order, reading, thresholds) {
        fail Refusal.stale_order
      }

      @note_rail(reading, thresholds)
    }
    :timer(order, reading) => {
      if order != @order { fail Refusal.stale_order }
      @note_timer(reading, thresholds)
    }
    :overdue(order) => {
      if order != @order { fail Refusal.stale_order }
      if @step is :precharge { @hold(:precharge_overdue) }
    }
    :interrupted => match @step {
      :released | :shield_detect => {}
      // A short may have been the cause, or its report may have been lost.
      :precharge => @hold(:precharge_interrupted)
      // Nobody knows what the rail did meanwhile, so even a discharge starts again.
      :discharge | :power_enable => @begin_discharge(@goal)
    }
    :unsaved(fault) => if @goal is :power { @hold(fault) }
    :turn => {}
    :next => if @waiting_for(thresholds) is not :turn { fail Refusal.not_in_line }
  }

  if event is :shield(_) | :rail(_, _) | :timer(_, _) | :turn {
    @leave_discharge_if_ready(thresholds, has_turn)
  }
}

// Why the bay hasn't moved on.
pub fn Bay.waiting_for(self, thresholds: Thresholds) -> Wait {
  match @step {
    :released | :power_enable => :nothing
    :shield_detect => :shield_contact
    :precharge => :precharge_timer
    :discharge if not @has_timer_expired => :discharge_timer
    :discharge if not @is_discharged(thresholds) => :rail_to_fall
    :discharge if @goal is :hold(_) => :technician
    :discharge if @goal is :power and @has_shield_contact => :turn
    :discharge => :shield_contact
  }
}

fn Bay.seat(edit self) {
  match @goal {
    :power => {}
    :hold(_) => @begin_discharge(:power)
    :release => {
      if @step is not :released { fail Refusal.being_released }
      @goal = :power
      @is_in_use = true
      @begin(:shield_detect)
    }
  }
}

fn Bay.note_shield(edit self, is_closed: Bool) {
  match @step {
    :released => {}
    :shield_detect => if is_closed { @begin(:discharge) }
    :discharge | :precharge | :power_enable => {
      if not is_closed and @goal is :power { @hold(:shield_lost) }
    }
  }

  @has_shield_contact = is_closed
}

fn Bay.note_rail(edit self, reading: Millivolts, thresholds: Thresholds) {
  @rail = reading
  match @step {
    :released | :shield_detect | :discharge => {}
    // The rail is still rising, so only an overshoot or a reversed rail is a fault.
    :precharge => if reading > thresholds.window_high or reading < -thresholds.discharged {
      @hold(:rail_outside_window)
    }
    :power_enable => if not thresholds.admits(reading) { @hold(:rail_outside_window) }
  }
}

// The firmware quotes the precharge's order until it has read the one for power enable. A rail that
// leaves the window in that time is as much of a fault as one that leaves it later.
fn Bay.is_late_warning(self, order: Order, reading: Millivolts, thresholds: Thresholds) -> Bool {
  @step is :power_enable and order == @order - 1 and not thresholds.admits(reading)
}

fn Bay.note_timer(edit self, reading: Millivolts, thresholds: Thresholds) {
  match @step {
    :released | :shield_detect | :power_enable => fail Refusal.no_timer
    :discharge => {
      @has_timer_expired = true
      @note_rail(reading, thresholds)
    }
    :precharge if thresholds.admits(reading) => @begin(:power_enable)
    :precharge => @hold(:rail_outside_window)
  }
}

fn Thresholds.admits(self, reading: Millivolts) -> Bool { @window_low <= reading <= @window_high }

fn Bay.leave_discharge_if_ready(edit self, thresholds: Thresholds, has_turn: Bool) {
  if @step is not :discharge or not @has_timer_expired or not @is_discharged(thresholds) { return }
  match @goal {
    :power => if @has_shield_contact and has_turn { @begin(:precharge) }
    :release => {
      @is_in_use = false
      @begin(:released)
    }
    :hold(_) => {}
  }
}

// A rail that's far below zero holds as much charge as one that's far above.
fn Bay.is_discharged(self, thresholds: Thresholds) -> Bool {
  @rail is some(reading) and -thresholds.discharged <= reading <= thresholds.discharged
}

fn Bay.hold(edit self, fault: Fault) { @begin_discharge(:hold(fault)) }

// Begins a whole new discharge, even if the bay is in one, and trusts nothing that was reported
// before.
fn Bay.begin_discharge(edit self, goal: Goal) {
  @goal = goal
  @has_shield_contact = false
  @begin(:discharge)
}

fn Bay.begin(edit self, step: Step) {
  @step = step
  @order += 1
  @has_timer_expired = false
  @rail = none
}
