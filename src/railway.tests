// Runs the supervisor with a random signaler, trains and faulty equipment, while the inspector
// watches.
import random
import ./device { Timing }
import ./inspector { Inspector, Limits, Plan }
import ./layout
import ./messages
import ./outbox { Outbox }
import ./supervisor { Supervisor }

type Attempts = Int where 1 <= it <= 3

const signals = ["S1", "S2", "S3"]
const points = ["P1", "P2", "P3", "P4"]

// If the table has sections, each point is in the one with its number.
const sections = ["T1", "T2", "T3", "T4", "T5"]

// What can happen in one step, and how often compared with the rest. With sections there are many
// more replies to deliver, since each is checked.
table Step        | weight: Int | weight_with_sections: Int {
  request         | 3           | 3
  cancel          | 2           | 2
  retry_signal    | 1           | 1
  disturb_point   | 1           | 1
  disturb_signal  | 1           | 1
  wait            | 4           | 4
  deliver_some    | 8           | 8
  stall           | 1           | 1
  move_train      | 0           | 6
  retry_section   | 0           | 1
  disturb_section | 0           | 1
  deliver_all     | 0           | 7
}

// It stands in the first `length` sections of what's left of its path.
data Train { path: List<Text>, length: Size }

type Railway {
  rng: random.Rng,
  plans: List<Plan>,
  supervisor: Supervisor,
  inspector: Inspector,
  outbox: Outbox = Outbox.new(1),
  now: Duration = 0s,
  // How many in a hundred commands go wrong.
  fault_rate: Int,
  // What each device is really doing, and the replies that are still on their way.
  actual: Map<Text, Text> = Map(),
  replies: List<Text> = [],
  // The route that each signal was last reserved for.
  route_from: Map<Text, Text> = Map(),
  times_cleared: Int = 0,
  trains: List<Train> = [],
  // Whether a train's move has gone unreported.
  has_missed_train: Bool = false,
  // How many in a hundred replies from a signal are followed by a report that it has changed.
  spring_rate: Int = 0,
  signal_commands: Map<Text, Int> = Map(),
}

fn Railway.new(seed: u32, attempts: Attempts, has_sections: Bool) -> Railway {
  var rng = random.new(seed), plans = List<Plan>(), route_table = ""
  for index in 0..6 {
    var plan = Plan { name: "r{index}", signal: signals[index % 3], positions: Map() }
    for at, point in points {
      if at != index and rng.below(3) > 0 { continue }
      plan.positions[point] = if rng.below(2) == 0 { "normal" } else { "reverse" }
      if has_sections { plan.section_of[point] = sections[at] }
    }

    if has_sections {
      for section in sections {
        if plan.section_of.values().has(section) or rng.below(4) == 0 {
          plan.sections.push(section)
        }
      }

      rng.shuffle(edit plan.sections)
    }

    route_table.add("\n{table_line(plan)}")
    plans.push(plan)
  }

  timing = Timing { move_timeout: 3s, reply_timeout: 1s, check_every: 2s, attempts }
  junction = layout.parse(route_table) catch _ { panic("the table is valid") }
  fault_rate = [0, 5, 30][rng.below(3)]
  var railway = Railway {
    rng,
    plans,
    supervisor: Supervisor.new(junction, timing),
    inspector: Inspector.new(plans, Limits { move: 3s, reply: 1s, check_every: 2s, attempts }),
    fault_rate,
  }

  for section in sections { railway.actual[section] = "vacant" }
  railway.advance()
  railway
}

fn table_line(plan: Plan) -> Text {
  var line = "{plan.name} {plan.signal}{points_in(plan, none)}"
  for section in plan.sections { line.add(" [{section}]{points_in(plan, section)}") }
  line
}

fn points_in(plan: Plan, section: Text?) -> Text {
  var words = ""
  for point, position in plan.positions {
    if plan.section_of.get(point) == section { words.add(" {point}={position}") }
  }

  words
}

fn Railway.pick(edit self, choices: [Str]) -> Text { copy choices[@rng.below(choices.size)] }

fn Railway.is_faulty(edit self) -> Bool { @rng.below(100) < @fault_rate }

fn Railway.tell(edit self, line: Str) {
  @inspector.see_input(line, @now)
  input = messages.parse(line) else panic("not a message")
  @supervisor.handle(input, @now, edit @outbox) catch _ { return }  // It refuses some of them.
  @pass_on_output()
}

fn Railway.move_by_hand(edit self) {
  point = @pick(points)
  position = layout.Position.all[@rng.below(2)]
  var is_accepted = true
  @supervisor.handle(:move(point, position), @now, edit @outbox) catch _ { is_accepted = false }
  @inspector.see_move(point, position.name, is_accepted, @now)
  @pass_on_output()
}

fn Railway.advance(edit self) {
  @supervisor.advance(@now, is_caught_up: true, edit @outbox)
  @pass_on_output()
  @inspector.see_pause(@now)
}

// Lets the supervisor act in the middle of a backlog.
fn Railway.advance_behind(edit self) {
  @supervisor.advance(@now, is_caught_up: false, edit @outbox)
  @pass_on_output()
  @inspector.see_checks_sent(@now)
}

fn Railway.pass_on_output(edit self) {
  for line in @outbox.take_text().lines() {
    @inspector.see_output(line, @now)
    match line.words().list() {
      ["set", device, state, number] => {
        if signals.has(device) { @signal_commands.increment(device) }
        if not @is_faulty() { @obey(device, state) }
        @reply(device, number)
      }
      ["check", device, number] => @reply(device, number)
      ["route", name, "setting"] => {
        for plan in @plans.filter(plan => plan.name == name) { @route_from[plan.signal] = name }
      }
      ["route", _, "clear"] => @times_cleared += 1
      else => {}
    }
  }
}

fn Railway.obey(edit self, device: Str, state: Str) {
  // The harm itself: points never move under a signal that's really showing clear for them.
  for plan in @plans {
    if plan.positions.has(device) and @route_from.get(plan.signal) == plan.name {
      expect @actual.get(plan.signal) != "clear"
    }
  }

  // Nor do they move under a train, if every train has been reported.
  if points.find(device) is some(at) { expect @has_missed_train or not @has_train_in(sections[at]) }

  @actual[device] = state
}

fn Railway.has_train_in(self, section: Str) -> Bool {
  @trains.any(train => train.path[..train.length].has(section))
}

// Moves one end of a train, or lets a new one past a signal that's really clear.
fn Railway.move_train(edit self) {
  if @trains.is_empty() or @rng.below(3) == 0 {
    signal = @pick(signals)
    plan = @plans.first_where(plan => @route_from.get(signal) == plan.name) else return
    if @actual.get(signal) != "clear" or plan.sections.is_empty() { return }
    @trains.push(Train { path: plan.sections, length: 1 })
  } else {
    edit train = @trains[@rng.below(@trains.size)]
    if train.length < train.path.size and (train.length == 1 or @rng.below(4) == 0) {
      train.length += 1
    } else {
      _ = train.path.remove(0)
      train.length -= 1
    }

    @trains.retain(other => other.length > 0)
  }

  for section in sections {
    state = if @has_train_in(section) { "occupied" } else { "vacant" }
    if @actual[section] == state { continue }
    @actual[section] = state
    if @is_faulty() { @has_missed_train = true } else { @tell("report {section} {state}") }
  }
}

fn Railway.reply(edit self, device: Str, number: Str) {
  if @is_faulty() { return }
  @replies.push("report {device} {@actual.get(device) else "lost"} {number}")
}

// Delivers some of the replies, in any order. A faulty one stays behind to come again.
fn Railway.deliver(edit self, count: Int) {
  for _ in 0..min(count, @replies.size) {
    reply = @replies.remove(@rng.below(@replies.size))
    @tell(reply)
    if @spring_rate > 0 { @spring_after(reply) }
    if @is_faulty() { @replies.push(reply) }
    if @is_faulty() { @advance_behind() }
  }

  @advance()
}

fn Railway.spring_after(edit self, reply: Str) {
  [_, device, _, number] = reply.words().list() else panic("not a reply")
  if not signals.has(device) or @rng.below(100) >= @spring_rate { return }
  state = @pick(["clear", "lost", "danger", "occupied"])
  @tell("report {device} {state} {@pick(["", number])}")
}

// Lets time pass, and wakes the supervisor only when it has asked for that.
fn Railway.wait(edit self, time: Duration) {
  end = @now + time
  while @supervisor.due() is some(due) and due <= end {
    expect due > @now
    @now = due
    @advance()
  }

  @now = end
  @inspector.see_pause(@now)
}

// Lets time pass without waking the supervisor, which then reads the replies that have piled up.
fn Railway.stall(edit self, time: Duration) {
  @now += time
  @deliver(@replies.size)
}

fn Railway.pick_step(edit self) -> Step {
  has_sections = @plans.any(plan => not plan.sections.is_empty())
  steps = Step.all.flat_map(
    step => List.filled(if has_sections { step.weight_with_sections } else { step.weight }, step)
  )
  steps[@rng.below(steps.size)]
}

fn Railway.take_random_step(edit self) {
  // A move is read together with whatever comes next, which may rule it out.
  if @rng.below(6) == 0 { @move_by_hand() }
  match @pick_step() {
    :request => @tell("request r{@rng.below(6)}")
    :cancel => @tell("cancel r{@rng.below(6)}")
    :retry_signal => @tell("retry {@pick(signals)}")
    :disturb_point => if @is_faulty() {
      point = @pick(points)
      @actual[point] = @pick(["lost", "normal", "reverse"])
      if not @is_faulty() { @tell("report {point} {@actual[point]}") }
    }
    :disturb_signal => if @is_faulty() {
      @tell("report {@pick(signals)} {@pick(["lost", "clear", "danger"])}")
    }
    :wait => {
      @advance()
      @wait(250ms * @rng.below(5))
    }
    :deliver_some => @deliver(1 + @rng.below(4))
    :stall => if @is_faulty() { @stall(250ms * @rng.below(28)) }
    :move_train => @move_train()
    :retry_section => @tell("retry {@pick(sections)}")
    :disturb_section => if @is_faulty() {
      @tell("report {@pick(sections)} {@pick(["lost", "occupied", "vacant", "normal"])}")
    }
    :deliver_all => @deliver(@replies.size)
  }

  @advance()
}

fn Railway.run_without_faults(edit self, time: Duration) {
  @fault_rate = 0
  end = @now + time
  while @now < end {
    while not @replies.is_empty() { @deliver(1) }
    @wait(500ms)
  }
}

test "the rules hold whatever the equipment does, and a shutdown always ends" (
  seed: u32,
  attempts: Attempts,
) {
  var railway = Railway.new(seed, attempts, has_sections: each(false, true))
  for _ in 0..300 { railway.take_random_step() }
  railway.tell("shutdown")
  railway.advance()
  railway.deliver(railway.rng.below(8))
  railway.wait(1s * attempts)
  expect railway.supervisor.is_finished()
  for _, held in railway.inspector.reserved {
    is_held_for_train = held.sections.size > 1 and railway.inspector.shows(held.signal, "danger")
    expect railway.inspector.alarms.has(held.signal) or is_held_for_train
  }
}

test "left alone, signals that won't stay put get only so many commands, and a shutdown ends" (
  seed: u32,
  attempts: Attempts,
) {
  var railway = Railway.new(seed, attempts, has_sections: each(false, true))
  railway.spring_rate = [30, 70, 100][railway.rng.below(3)]
  for _ in 0..100 { railway.take_random_step() }
  for plan in copy railway.plans { railway.tell("cancel {plan.name}") }
  is_shutdown = railway.rng.below(2) == 0
  if is_shutdown { railway.tell("shutdown") }

  // The signaler says no more. There's time for a round that's under way, and one for each spring.
  railway.signal_commands.clear()
  most = attempts * (attempts + 1)
  for _ in 0..=2 * most {
    railway.deliver(railway.replies.size)
    railway.wait(500ms)
  }

  expect railway.signal_commands.all((_, count) => count <= most)
  expect railway.supervisor.is_finished() == is_shutdown
}

test "once the equipment is mended, every route can be set again" (seed: u32, attempts: Attempts) {
  var railway = Railway.new(seed, attempts, has_sections: each(false, true))
  for _ in 0..150 { railway.take_random_step() }
  railway.trains.clear()
  for section in sections { railway.actual[section] = "vacant" }
  railway.run_without_faults(10s)
  for signal in signals { railway.tell("retry {signal}") }
  for section in sections { railway.tell("retry {section}") }
  for plan in copy railway.plans { railway.tell("cancel {plan.name}") }
  railway.advance()
  railway.run_without_faults(2s)
  expect railway.inspector.reserved.is_empty() and railway.inspector.alarms.is_empty()

  // All are requested at once, and each is canceled in its turn.
  before = railway.times_cleared
  for plan in copy railway.plans { railway.tell("request {plan.name}") }
  railway.advance()
  for plan in copy railway.plans {
    railway.run_without_faults(3s)
    expect railway.actual[plan.signal] == "clear"
    expect plan.positions.all((point, position) => railway.actual[point] == position)
    railway.tell("cancel {plan.name}")
    railway.advance()
  }

  expect railway.times_cleared == before + 6
}
