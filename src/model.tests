// Generated actions run on the real main and on a plain model, which have to agree on every answer,
// order, listing and logged move. The model is written from README.md and NOTES.md, and calls
// nothing of the controller's.
import server/scenarios { checkpoint, close, kill, power_loss, send_sigterm, start, wait }
import ./bench { connect_firmware, send, sign_in }
import ./main

with scenarios

data ModelBay {
  number: Int,
  step: Text = "discharge",
  goal: Text = "release",
  order: Int = 1,
  has_contact: Bool = false,
  has_expired: Bool = false,
  rail: Int? = none,
  has_slot: Bool = false,
}

fn ModelBay.enter(edit self, step: Str) {
  self = ModelBay { ..self, step, order: @order + 1, has_expired: false, rail: none }
}

fn ModelBay.discharge(edit self, goal: Str) {
  self = ModelBay { ..self, goal, has_contact: false }
  @enter("discharge")
}

fn ModelBay.waiting_for(self) -> Str {
  match @step[..] {
    "shield_detect" => "shield_contact"
    "precharge" => "precharge_timer"
    "discharge" if not @has_expired => "discharge_timer"
    "discharge" if not (@rail is some(reading) and reading.abs() <= 500) => "rail_to_fall"
    "discharge" if @goal.starts_with("hold:") => "technician"
    "discharge" if @goal == "power" and not @has_contact => "shield_contact"
    "discharge" if @goal == "power" => "turn"
    else => "nothing"
  }
}

// Carries out a line, and returns the reason if it's refused.
fn ModelBay.obey(edit self, line: Line) -> Text? {
  match line {
    :seat if @step == "released" => {
      @goal = "power"
      @enter("shield_detect")
    }
    :seat if @goal == "release" => return "being_released"
    :seat => if @goal != "power" { @discharge("power") }
    :pull => if @goal != "release" { @discharge("release") }
    :next => if @waiting_for() != "turn" { return "not_in_line" }
    :shield(is_closed) => {
      @has_contact = is_closed
      if @step == "shield_detect" {
        if is_closed { @enter("discharge") }
      } else if @goal == "power" and not is_closed {
        @discharge("hold:shield_lost")
      }
    }
    :late_rail(reading) if @step == "power_enable" and not reading.is_in_window => {
      @discharge("hold:rail_outside_window")
    }
    :late_rail(_) | :late_timer => return "stale_order"
    :rail(reading) => {
      @rail = reading.mv
      is_astray = @step == "precharge" and (reading.mv > 12_600 or reading.mv < -500)
      if is_astray or (@step == "power_enable" and not reading.is_in_window) {
        @discharge("hold:rail_outside_window")
      }
    }
    :timer(reading) => match @step[..] {
      "discharge" => self = ModelBay { ..self, has_expired: true, rail: reading.mv }
      "precharge" if reading.is_in_window => @enter("power_enable")
      "precharge" => @discharge("hold:rail_outside_window")
      else => return "no_timer"
    }
  }

  if @step == "discharge" and @waiting_for() == "nothing" { @enter("released") }

  none
}

fn ModelBay.status(self, queue: [Int], has_link: Bool) -> Text {
  needs_link = @step != "released" and @waiting_for() != "technician"
  waiting = if needs_link and not has_link { "firmware" } else { @waiting_for() }
  position = if waiting == "turn" {
    ":{(queue.find(@number) else panic("not in line")) + 1}"
  } else {
    ""
  }

  rail = if @rail is some(reading) { "{reading}" } else { "unknown" }
  "{@number} {@step} waiting={waiting}{position} goal={@goal} rail={rail}"
}

fn ModelBay.order_line(self) -> Text {
  timer = match @step[..] {
    "discharge" => " 2000"
    "precharge" => " 600000"
    else => ""
  }

  "\nORDER {@number} {@order} {@step}{timer}"
}

// The line that takes a healthy board onward, so that runs reach the later steps.
fn ModelBay.next_line(self) -> Line {
  match @waiting_for() {
    "shield_contact" => :shield(true)
    "discharge_timer" => :timer(:zero)
    "rail_to_fall" => :rail(:zero)
    "precharge_timer" => :timer(:window_low)
    else => :seat
  }
}

table Reading      | mv: Int | is_in_window: Bool {
  zero             | 0       | false
  reversed         | -12_000 | false
  too_negative     | -501    | false
  least_discharged | -500    | false
  most_discharged  | 500     | false
  too_charged      | 501     | false
  below_window     | 11_399  | false
  window_low       | 11_400  | true
  window_high      | 12_600  | true
  above_window     | 12_601  | false
}

type Line =
  | seat
  | pull
  | next
  | shield(Bool)
  | rail(Reading)
  | timer(Reading)
  | late_rail(Reading)
  | late_timer

fn Line.words(self, bay: ModelBay) -> Text {
  match self {
    :seat => "SEAT {bay.number}"
    :pull => "PULL {bay.number}"
    :next => "NEXT {bay.number}"
    :shield(is_closed) => "SHIELD {bay.number} {if is_closed { "closed" } else { "open" }}"
    :rail(reading) => "RAIL {bay.number} {bay.order} {reading.mv}"
    :timer(reading) => "TIMER {bay.number} {bay.order} {reading.mv}"
    :late_rail(reading) => "RAIL {bay.number} {bay.order - 1} {reading.mv}"
    :late_timer => "TIMER {bay.number} {bay.order - 1} 12000"
  }
}

// The model, and what the server should have logged so far, as the two ends of each line.
type Model {
  bays: List<ModelBay>,
  limit: Int?,
  queue: List<Int> = [],
  log: List<(Text, Text)> = [],
}

fn Model.note_move(edit self, was: ModelBay, by: Str) {
  now = @bays[was.number - 1]
  if now.order == was.order { return }
  level = if now.goal.starts_with("hold:") { "warn" } else { "info" }
  steps = "from=\"{was.step}\" to=\"{now.step}\" order={now.order}"
  @log.push(("{level}: moved bay={now.number} {steps} goal=\"{now.goal}\" ", " by=\"{by}\""))
}

// Brings the slots and the line up to date, once the bay that was `was` has obeyed a line.
fn Model.take_turns(edit self, was: ModelBay, line: Line) {
  edit bay = @bays[was.number - 1]
  is_later_reading = was.step == "discharge" and line is :rail(_) | :timer(_)
  if bay.step == "power_enable" or is_later_reading { bay.has_slot = false }
  if bay.waiting_for() == "turn" and not @queue.has(was.number) { @queue.push(was.number) }
  if line is :next {
    @queue = [was.number] + @queue.filter(number => number != was.number)
  }

  @queue = @queue.filter(number => @bays[number - 1].waiting_for() == "turn")
  @fill_slots()
}

fn Model.fill_slots(edit self) {
  while @queue.size > 0 and @bays.count(each => each.has_slot) != @limit {
    first = @queue.remove(0)
    @bays[first - 1].enter("precharge")
    @bays[first - 1].has_slot = true
  }
}

fn Model.say(edit self, index: Int, line: Line) {
  before = copy @bays
  was = before[index]
  refusal = @bays[index].obey(line)
  if refusal is none { @take_turns(was, line) }
  now = copy @bays[index]
  answer = if refusal is some(reason) { "ERR {reason}" } else { "OK {now.status(@queue, true)}" }
  started = @bays.filter(bay => bay != now and bay.order != before[bay.number - 1].order)
  own_order = if now.order == was.order { "" } else { now.order_line() }
  order = own_order + started.map(bay => bay.order_line()).join("")
  by = if line is :seat | :pull | :next { "ann" } else { "chassis" }
  if by == "ann" {
    expect send("ann", line.words(was)) == answer
    expect send("fw", "PING") == "{order}\nOK".trim_start()
  } else {
    expect send("fw", line.words(was)) == answer + order
  }

  @note_move(was, by)
  for bay in started { @note_move(before[bay.number - 1], "controller") }
  if refusal is some(reason) {
    @log.push(("warn: refused bay={now.number} reason=\"{reason}\" ", " by=\"{by}\""))
  } else if line is :next {
    @log.push(("info: put first in line bay={now.number} ", " by=\"ann\""))
  }
}

fn Model.ask_for_limit(edit self, limit: Int) {
  answer = send("ann", "LIMIT {limit}")
  before = copy @bays
  queue = copy @queue
  if @bays.count(bay => bay.has_slot) > limit {
    expect answer == "ERR slots_in_use"
    @log.push(("warn: refused limit={limit} reason=\"slots_in_use\" ", " by=\"ann\""))
  } else {
    expect answer == "OK limit={limit}"
    @log.push(("info: set limit={limit} ", " by=\"ann\""))
    @limit = limit
    @fill_slots()
  }

  started = queue.filter(number => not @queue.has(number))
  orders = started.map(number => @bays[number - 1].order_line()).join("")
  expect send("fw", "PING") == "{orders}\nOK".trim_start()
  for number in started { @note_move(before[number - 1], "controller") }
}

fn Model.expect_limit(self) {
  word = if @limit is some(limit) { "{limit}" } else { "none" }
  expect send("ann", "LIMIT") == "OK limit={word}"
}

fn Model.interrupt(edit self) {
  @queue = []
  for edit bay in @bays { bay.has_slot = false }
  for was in copy @bays {
    if was.step[..] is "released" | "shield_detect" { continue }
    goal = if was.step == "precharge" { "hold:precharge_interrupted" } else { was.goal[..] }
    @bays[was.number - 1].discharge(goal)
    @note_move(was, "controller")
  }
}

// The model has no clock, so no precharge may become overdue.
fn Model.arguments(self) -> List<Text> {
  var arguments = bench.arguments(@bays.size) + ["--precharge-time", "10m"]
  if @limit is some(limit) { arguments.append(["--max-precharging", "{limit}"]) }
  arguments
}

fn Model.restart(edit self) {
  close("ann")
  start(@arguments())
  sign_in("ann")
  @interrupt()
}

fn Model.expect_listing(self, has_link: Bool) {
  expect send("ann", "LIST")
    == "OK {@bays.size}\n" + @bays.map(bay => bay.status(@queue, has_link)).join("\n")
}

fn Model.begin_link(self) {
  @expect_listing(has_link: false)
  expect connect_firmware("fw") == "OK" + @bays.map(bay => bay.order_line()).join("")
}

type Index = Int where 0 <= it <= 1
type Count = Int where 1 <= it <= 5
type Outage = link | crash | power | stop
type Action = say(Index, Line) | advance(Index, Count) | outage(Outage)
type Actions = List<Action> where it.size <= 24

fn Model.act(edit self, action: Action) {
  match action {
    :say(index, line) => @say(index, line)
    :advance(index, count) => for _ in 0..count { @say(index, @bays[index].next_line()) }
    :outage(outage) => @suffer(outage)
  }

  @expect_listing(has_link: true)
}

fn Model.suffer(edit self, outage: Outage) {
  if outage is :crash { kill() }
  if outage is :power { power_loss() }
  close("fw")
  if outage is :link | :stop {
    wait(100ms)
    @interrupt()
  }

  if outage is :stop { send_sigterm() }
  if outage is not :link { @restart() }
  @begin_link()
}

// Runs `scene` on a new chassis and its model, and then compares the log.
fn with_model(bay_count: Int, limit: Int?, scene: fn(edit Model)) {
  var model = Model {
    bays: List.filled_by(bay_count, index => ModelBay { number: index + 1 }),
    limit,
  }

  settings = model.arguments() + bench.tokens()
  scenarios.run(main.main, settings: settings.map(word => word[..]), () => {
    since = checkpoint()
    sign_in("ann")
    model.begin_link()
    scene(edit model)

    logged = since.log_lines().filter(line => line.contains(" bay=") or line.contains(" limit="))
    expect logged.size == model.log.size
    for index, (beginning, end) in model.log {
      expect logged[index].starts_with(beginning) and logged[index].ends_with(end)
    }
  })
}

fn expect_agreement(actions: [Action]) {
  with_model(2, none, (edit model) => {
    for action in actions { model.act(action) }
  })
}

test "the controller agrees with a plain model" (actions: Actions) { expect_agreement(actions) }

test "every reading, in every step, does what the model says" {
  reading = each(Reading.all)
  line = each(Line.rail(reading), Line.timer(reading), Line.late_rail(reading))
  expect_agreement([:advance(1, each(1..=5)), :say(1, line), :advance(1, 1), :outage(:link)])
}

// Takes the bay onward, until it's in precharge or waiting for its turn.
fn Model.make_ready(edit self, index: Int) {
  while @bays[index].step[..] is not "precharge" | "power_enable" and not @queue.has(index + 1) {
    @say(index, @bays[index].next_line())
  }
}

type CrowdIndex = Int where 0 <= it <= 4
type Limit = Int where 1 <= it <= 3

// After a restart, the chassis has the outage's limit.
type CrowdAction =
  | say(CrowdIndex, Line)
  | advance(CrowdIndex)
  | make_ready(CrowdIndex)
  | say_to_a_slot(Line)
  | outage(Outage, Limit?)
  | ask_for_limit(Count)

type CrowdActions = List<CrowdAction> where it.size <= 24

test "bays that take turns agree with the model" (limit: Limit, actions: CrowdActions) {
  with_model(5, limit, (edit model) => {
    for index in [2, 4, 0, 3, 1] { model.make_ready(index) }
    for action in actions {
      match action {
        :say(index, line) => model.say(index, line)
        :advance(index) => model.say(index, model.bays[index].next_line())
        :make_ready(index) => model.make_ready(index)
        :say_to_a_slot(line) => if model.bays.find_where(bay => bay.has_slot) is some(index) {
          model.say(index, line)
        }
        :outage(outage, new_limit) => {
          if outage is not :link { model.limit = new_limit }
          model.suffer(outage)
          for index in [3, 0, 4] { model.make_ready(index) }
        }
        :ask_for_limit(count) => model.ask_for_limit(count)
      }

      model.expect_listing(has_link: true)
      model.expect_limit()
    }
  })
}

test "every line, to a bay with a slot or in line for one, does what the model says" {
  reading = each(Reading.zero, Reading.too_charged, Reading.window_low, Reading.above_window)
  line = each(
    Line.rail(reading),
    Line.timer(reading),
    Line.late_rail(reading),
    Line.shield(reading is :zero),
    Line.seat,
    Line.pull,
    Line.next,
  )
  with_model(3, 1, (edit model) => {
    for index in [2, 1, 0] { model.make_ready(index) }

    index = each(0..3)
    for said in [line, :rail(:zero)] {
      model.say(index, said)
      model.expect_listing(has_link: true)
    }
  })
}

test "every new limit, after each way that a precharge can end, does what the model says" {
  with_model(4, each<Int?>(none, 1, 3), (edit model) => {
    for index in [2, 0, 3] { model.make_ready(index) }
    model.say(2, each(Line.seat, Line.pull, Line.timer(:zero), Line.timer(:window_low)))
    model.ask_for_limit(each(1..=4))
    model.expect_limit()
    model.make_ready(1)
    model.say(2, :rail(:zero))
    model.expect_listing(has_link: true)
  })
}
