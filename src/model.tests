// Generated actions run on the real main and on a plain model, which have to agree on every answer,
// order, listing and logged move. The model is written from README.md and NOTES.md, and calls
// nothing of the controller's.
import server/scenarios { checkpoint, close, kill, power_loss, send_sigterm, start, wait }
import ./bench { connect_firmware, send, sign_in }
import ./main

with scenarios

data ModelBay {
  number: Int,
  step: Text = "discharge",
  goal: Text = "release",
  order: Int = 1,
  has_contact: Bool = false,
  has_expired: Bool = false,
  rail: Int? = none,
}

fn ModelBay.enter(edit self, step: Str) {
  self = ModelBay { ..self, step, order: @order + 1, has_expired: false, rail: none }
}

fn ModelBay.discharge(edit self, goal: Str) {
  self = ModelBay { ..self, goal, has_contact: false }
  @enter("discharge")
}

fn ModelBay.waiting_for(self) -> Str {
  match @step[..] {
    "shield_detect" => "shield_contact"
    "precharge" => "precharge_timer"
    "discharge" if not @has_expired => "discharge_timer"
    "discharge" if not (@rail is some(reading) and reading.abs() <= 500) => "rail_to_fall"
    "discharge" if @goal.starts_with("hold:") => "technician"
    "discharge" if @goal == "power" and not @has_contact => "shield_contact"
    else => "nothing"
  }
}

// Carries out a line, and returns the reason if it's refused.
fn ModelBay.obey(edit self, line: Line) -> Text? {
  match line {
    :seat if @step == "released" => {
      @goal = "power"
      @enter("shield_detect")
    }
    :seat if @goal == "release" => return "being_released"
    :seat => if @goal != "power" { @discharge("power") }
    :pull => if @goal != "release" { @discharge("release") }
    :shield(is_closed) => {
      @has_contact = is_closed
      if @step == "shield_detect" {
        if is_closed { @enter("discharge") }
      } else if @goal == "power" and not is_closed {
        @discharge("hold:shield_lost")
      }
    }
    :late_rail(reading) if @step == "power_enable" and not reading.is_in_window => {
      @discharge("hold:rail_outside_window")
    }
    :late_rail(_) | :late_timer => return "stale_order"
    :rail(reading) => {
      @rail = reading.mv
      is_overshoot = @step == "precharge" and reading.mv > 12_600
      if is_overshoot or (@step == "power_enable" and not reading.is_in_window) {
        @discharge("hold:rail_outside_window")
      }
    }
    :timer(reading) => match @step[..] {
      "discharge" => self = ModelBay { ..self, has_expired: true, rail: reading.mv }
      "precharge" if reading.is_in_window => @enter("power_enable")
      "precharge" => @discharge("hold:rail_outside_window")
      else => return "no_timer"
    }
  }

  if @step == "discharge" and @waiting_for() == "nothing" {
    @enter(if @goal == "power" { "precharge" } else { "released" })
  }

  none
}

fn ModelBay.status(self, has_link: Bool) -> Text {
  needs_link = @step != "released" and @waiting_for() != "technician"
  waiting = if needs_link and not has_link { "firmware" } else { @waiting_for() }
  rail = if @rail is some(reading) { "{reading}" } else { "unknown" }
  "{@number} {@step} waiting={waiting} goal={@goal} rail={rail}"
}

fn ModelBay.order_line(self) -> Text {
  timer = match @step[..] {
    "discharge" => " 2000"
    "precharge" => " 600000"
    else => ""
  }

  "\nORDER {@number} {@order} {@step}{timer}"
}

// The line that takes a healthy board onward, so that runs reach the later steps.
fn ModelBay.next_line(self) -> Line {
  match @waiting_for() {
    "shield_contact" => :shield(true)
    "discharge_timer" => :timer(:zero)
    "rail_to_fall" => :rail(:zero)
    "precharge_timer" => :timer(:window_low)
    else => :seat
  }
}

table Reading      | mv: Int | is_in_window: Bool {
  zero             | 0       | false
  reversed         | -12_000 | false
  too_negative     | -501    | false
  least_discharged | -500    | false
  most_discharged  | 500     | false
  too_charged      | 501     | false
  below_window     | 11_399  | false
  window_low       | 11_400  | true
  window_high      | 12_600  | true
  above_window     | 12_601  | false
}

type Line =
  | seat
  | pull
  | shield(Bool)
  | rail(Reading)
  | timer(Reading)
  | late_rail(Reading)
  | late_timer

fn Line.words(self, bay: ModelBay) -> Text {
  match self {
    :seat => "SEAT {bay.number}"
    :pull => "PULL {bay.number}"
    :shield(is_closed) => "SHIELD {bay.number} {if is_closed { "closed" } else { "open" }}"
    :rail(reading) => "RAIL {bay.number} {bay.order} {reading.mv}"
    :timer(reading) => "TIMER {bay.number} {bay.order} {reading.mv}"
    :late_rail(reading) => "RAIL {bay.number} {bay.order - 1} {reading.mv}"
    :late_timer => "TIMER {bay.number} {bay.order - 1} 12000"
  }
}

// The model, and what the server should have logged so far, as the two ends of each line.
type Model { bays: List<ModelBay>, log: List<(Text, Text)> = [] }

fn Model.note_move(edit self, was: ModelBay, by: Str) {
  now = @bays[was.number - 1]
  if now.order == was.order { return }
  level = if now.goal.starts_with("hold:") { "warn" } else { "info" }
  steps = "from=\"{was.step}\" to=\"{now.step}\" order={now.order}"
  @log.push(("{level}: moved bay={now.number} {steps} goal=\"{now.goal}\" ", " by=\"{by}\""))
}

fn Model.say(edit self, index: Int, line: Line) {
  was = copy @bays[index]
  refusal = @bays[index].obey(line)
  now = copy @bays[index]
  answer = if refusal is some(reason) { "ERR {reason}" } else { "OK {now.status(true)}" }
  order = if now.order == was.order { "" } else { now.order_line() }
  by = if line is :seat | :pull { "ann" } else { "chassis" }
  if by == "ann" {
    expect send("ann", line.words(was)) == answer
    expect send("fw", "PING") == "{order}\nOK".trim_start()
  } else {
    expect send("fw", line.words(was)) == answer + order
  }

  @note_move(was, by)
  if refusal is some(reason) {
    @log.push(("warn: refused bay={now.number} reason=\"{reason}\" ", " by=\"{by}\""))
  }
}

fn Model.interrupt(edit self) {
  for was in copy @bays {
    if was.step[..] is "released" | "shield_detect" { continue }
    goal = if was.step == "precharge" { "hold:precharge_interrupted" } else { was.goal[..] }
    @bays[was.number - 1].discharge(goal)
    @note_move(was, "controller")
  }
}

fn Model.restart(edit self) {
  close("ann")
  start([])
  sign_in("ann")
  @interrupt()
}

fn Model.expect_listing(self, has_link: Bool) {
  expect send("ann", "LIST") == "OK 2\n" + @bays.map(bay => bay.status(has_link)).join("\n")
}

fn Model.begin_link(self) {
  @expect_listing(has_link: false)
  expect connect_firmware("fw") == "OK" + @bays.map(bay => bay.order_line()).join("")
}

type Index = Int where 0 <= it <= 1
type Count = Int where 1 <= it <= 5
type Outage = link | crash | power | stop
type Action = say(Index, Line) | advance(Index, Count) | outage(Outage)
type Actions = List<Action> where it.size <= 24

fn Model.act(edit self, action: Action) {
  match action {
    :say(index, line) => @say(index, line)
    :advance(index, count) => for _ in 0..count { @say(index, @bays[index].next_line()) }
    :outage(outage) => {
      if outage is :crash { kill() }
      if outage is :power { power_loss() }
      close("fw")
      if outage is :link | :stop {
        wait(100ms)
        @interrupt()
      }

      if outage is :stop { send_sigterm() }
      if outage is not :link { @restart() }
      @begin_link()
    }
  }

  @expect_listing(has_link: true)
}

fn expect_agreement(actions: [Action]) {
  // The model has no clock, so no precharge may become overdue.
  settings = bench.settings(2) + ["--precharge-time", "10m"]
  scenarios.run(main.main, settings: settings.map(word => word[..]), () => {
    since = checkpoint()
    var model = Model { bays: [ModelBay { number: 1 }, ModelBay { number: 2 }] }
    sign_in("ann")
    model.begin_link()
    for action in actions { model.act(action) }

    logged = since.log_lines().filter(line => line.contains(" bay="))
    expect logged.size == model.log.size
    for index, (beginning, end) in model.log {
      expect logged[index].starts_with(beginning) and logged[index].ends_with(end)
    }
  })
}

test "the controller agrees with a plain model" (actions: Actions) { expect_agreement(actions) }

test "every reading, in every step, does what the model says" {
  reading = each(Reading.all)
  line = each(Line.rail(reading), Line.timer(reading), Line.late_rail(reading))
  expect_agreement([:advance(1, each(1..=5)), :say(1, line), :advance(1, 1), :outage(:link)])
}
