// Checks the rules in README.md and NOTES.md from the outside. It sees only the lines that go in
// and out, and shares no code with the supervisor.
import ./detector { Detector }

pub data Plan {
  name: Text,
  signal: Text,
  positions: Map<Text, Text>,
  sections: List<Text> = [],
  section_of: Map<Text, Text> = Map(),
}

fn Plan.has(self, part: Str) -> Bool { @positions.has(part) or @sections.has(part) }
fn Plan.track(self) -> List<Text> { @positions.keys() + @sections }

pub data Limits { move: Duration, reply: Duration, check_every: Duration, attempts: Int }

data Command { number: Int, wanted: Text, deadline: Duration, is_spent: Bool = false }
data Confirmation { number: Int, state: Text, at: Duration, next_number: Int }
data HandMove { position: Text, number: Int?, deadline: Duration }

pub type Inspector {
  plans: List<Plan>,
  limits: Limits,
  last_number: Int = 0,
  latest: Map<Text, Command> = Map(),
  confirmed: Map<Text, Confirmation> = Map(),
  unanswered: Map<Text, Int> = Map(),
  waiting: List<Text> = [],
  // What each reserved route still holds, and the reason why each stopped one last stopped.
  pub readonly reserved: Map<Text, Plan> = Map(),
  stopped: Map<Text, Text> = Map(),
  detectors: Map<Text, Detector>,
  // The sections that have been occupied since they were last reserved.
  entered: Set<Text> = Set(),
  is_shutting_down: Bool = false,
  pub readonly alarms: Set<Text> = Set(),
  // The signals whose last round of attempts has ended in an alarm.
  given_up: Set<Text> = Set(),
  // How often each signal has left danger unbidden, and those that have just done so once too
  // often.
  springs: Map<Text, Int> = Map(),
  owed_alarms: Set<Text> = Set(),
  // Each point's move by hand, and the outcome that has yet to be told of one that has ended.
  moves: Map<Text, HandMove> = Map(),
  outcomes: Map<Text, Text> = Map(),
}

pub fn Inspector.new(plans: [Plan], limits: Limits) -> Inspector {
  detector = Detector.new(limits.check_every, limits.reply, limits.attempts)
  detectors = Map.of(plans.flat_map(plan => plan.sections), section => (section, detector))
  Inspector { plans: copy plans, limits, detectors }
}

fn Inspector.plan(self, name: Str) -> Plan {
  @plans.first_where(plan => plan.name == name) else panic("no such route")
}

fn compete(a: Plan, b: Plan) -> Bool { a.signal == b.signal or a.track().any(part => b.has(part)) }

fn Inspector.is_beyond(self, part: Str, signal: Str) -> Bool {
  @plans.any(plan => plan.signal == signal and plan.has(part))
}

fn Inspector.runs_beyond_alarm(self, plan: Plan) -> Bool {
  @alarms.any(signal => plan.track().any(part => @is_beyond(part, signal)))
}

pub fn Inspector.shows(self, device: Str, state: Str) -> Bool {
  @confirmed.get(device)?.state == state
}

fn Inspector.is_detected(self, plan: Plan) -> Bool {
  plan.positions.all((point, position) => @shows(point, position))
}

fn Inspector.is_vacant(self, sections: [Text], now: Duration) -> Bool {
  sections.all(section => @detectors[section].state(now) == "vacant")
}

// Whether the first section that a route still holds can go.
fn Inspector.may_pass(self, held: Plan, now: Duration) -> Bool {
  @stopped.get(held.name) == "train"
    and @shows(held.signal, "danger")
    and held.sections.size > 1
    and @is_vacant(held.sections[..1], now)
    and @entered.has(held.sections[1])
}

fn Inspector.may_release(self, held: Plan, now: Duration) -> Bool {
  reason = @stopped.get(held.name) else return false
  if not @shows(held.signal, "danger") { return false }
  if reason == "train" { return held.sections.size == 1 }
  earlier = held.sections.first_items(max(held.sections.size - 1, 0))
  first_check = if @is_shutting_down { 0 } else { @confirmed[held.signal].next_number }
  reason is "canceled" | "timeout" | "shutdown"
    and @is_vacant(earlier, now)
    and earlier.all(section => @detectors[section].is_vacated_since(first_check))
    and (@is_shutting_down or @are_checked_in_turn(earlier))
}

// Whether each section was found vacant by a check sent after each earlier one last turned vacant.
fn Inspector.are_checked_in_turn(self, sections: [Text]) -> Bool {
  for at, behind in sections {
    first_check = @detectors[behind].turned_vacant_after + 1
    if not sections[at + 1..].all(ahead => @detectors[ahead].is_vacated_since(first_check)) {
      return false
    }
  }

  true
}

fn Inspector.has_missed_check(self, plan: Plan, now: Duration) -> Bool {
  plan.positions.keys().any(point => {
    @unanswered.get(point) is some(count) and (count > 1 or now >= @latest[point].deadline)
  })
}

fn Inspector.longest_silence(self) -> Duration {
  @limits.check_every + @limits.reply * @limits.attempts
}

// Whatever was asked or heard of the device before no longer counts.
fn Inspector.forget(edit self, device: Str) {
  @confirmed.swap_remove(device)
  @latest.swap_remove(device)
  @unanswered.swap_remove(device)
  @given_up.swap_remove(device)
}

pub fn Inspector.see_input(edit self, line: Str, now: Duration) {
  expect @owed_alarms.is_empty()
  match line.words().list() {
    ["report", device, state] => @see_report(device, state, none, now)
    ["report", device, state, number] => @see_report(device, state, number.to_int(), now)
    // The signaler may give a signal another round of attempts, once its last has ended.
    ["retry", section] if @detectors.has(section) => @detectors[section].see_retry(now)
    ["retry", signal] => @allow_retry(signal)
    ["cancel", route] => if @reserved.has(route) { @allow_retry(@plan(route).signal) }
    ["shutdown"] => {
      for signal in @alarms.keys() { @allow_retry(signal) }
      for point in @moves.keys() { @end_move(point, "failed") }
      @is_shutting_down = true
    }
    else => {}
  }
}

// Whether the signal has been sent to danger, and hasn't confirmed it.
fn Inspector.is_unconfirmed(self, signal: Str) -> Bool {
  @latest.get(signal)?.wanted != "clear" and not @shows(signal, "danger")
}

fn Inspector.may_move(self, point: Str, now: Duration) -> Bool {
  plans = @plans.filter(plan => plan.positions.has(point))
  sections = plans.filter_map(plan => copy plan.section_of.get(point))
  not @is_shutting_down
    and not @reserved.any(
      (_, held) => held.has(point) or sections.any(section => held.has(section))
    )
    and @is_vacant(sections, now)
    and not plans.any(plan => @is_unconfirmed(plan.signal) or @alarms.has(plan.signal))
}

pub fn Inspector.see_move(edit self, point: Str, position: Str, is_accepted: Bool, now: Duration) {
  expect is_accepted == @may_move(point, now)
  if not is_accepted { return }
  @end_move(point, "failed")
  @moves[point] = HandMove { position, number: none, deadline: now + @limits.move }
}

fn Inspector.end_move(edit self, point: Str, outcome: Str) {
  if @moves.swap_remove(point) is not none { @outcomes[point] = outcome }
}

fn Inspector.see_outcome(edit self, point: Str, outcome: Str, now: Duration) {
  if not @outcomes.has(point) {
    move = @moves[point]
    expect now >= move.deadline or (move.number is none and not @may_move(point, now))
    @end_move(point, "failed")
  }

  expect @outcomes.swap_remove(point) == outcome
}

fn Inspector.allow_retry(edit self, signal: Str) {
  if @given_up.swap_remove(signal) { @unanswered.swap_remove(signal) }
}

fn Inspector.see_report(edit self, device: Str, state: Str, number: Int?, now: Duration) {
  if edit @detectors.get(device) is some(detector) {
    detector.see_report(state, number, @last_number, now)
    if detector.state(now) == "occupied" { @entered.add(device) }
  }

  if @moves.get(device) is some(move) and number is not none and number == move.number {
    if state == move.position and now < move.deadline { @end_move(device, state) }
  }

  edit command = @latest.get(device) else return
  if state != command.wanted {
    oldest_news = @confirmed.get(device)?.number else command.number
    if number is some(answered) and answered < oldest_news { return }
    command.is_spent = true
    if @confirmed.swap_remove(device)?.state == "danger" { @see_spring(device) }
  } else if number == command.number and now < command.deadline and not command.is_spent {
    command.is_spent = true
    @confirmed[device] = Confirmation {
      number: command.number,
      state,
      at: now,
      next_number: @last_number + 1,
    }

    @unanswered.swap_remove(device)
  }
}

fn Inspector.see_spring(edit self, signal: Str) {
  @springs.increment(signal)
  if @springs[signal] <= @limits.attempts { return }
  @owed_alarms.add(signal)
  @unanswered[signal] = @limits.attempts  // It's to get no more commands.
}

pub fn Inspector.see_output(edit self, line: Str, now: Duration) {
  match line.words().list() {
    ["set", signal, "danger", number] => @see_command(signal, "danger", number, now + @limits.reply)
    ["set", signal, "clear", number] => {
      expect @active().any(plan => {
        plan.signal == signal
          and @is_detected(plan)
          and @is_vacant(plan.sections, now)
          and not @has_missed_check(plan, now)
          and not @runs_beyond_alarm(plan)
      })

      @see_command(signal, "clear", number, now + @limits.reply)
    }
    ["set", point, position, number] if @moves.has(point) => {
      move = @moves[point]
      expect move.position == position and move.number is none and now < move.deadline
      @last_number += 1
      expect number == "{@last_number}" and @may_move(point, now)
      @moves[point] = HandMove { position, number: @last_number, deadline: now + @limits.move }
    }
    ["point", point, outcome] => @see_outcome(point, outcome, now)
    ["set", point, position, number] => {
      expect @active().any(plan => {
        plan.positions.get(point) == position
          and @latest[plan.signal].wanted == "danger"
          and @is_vacant(plan.sections, now)
      })

      expect not @alarms.any(signal => @is_beyond(point, signal))
      @see_command(point, position, number, now + @limits.move)
    }
    ["check", section, number] if @detectors.has(section) => {
      @last_number += 1
      expect number == "{@last_number}" and not @is_shutting_down
      @detectors[section].see_check(@last_number, now)
    }
    ["check", point, number] => {
      deadline = min(now + @limits.reply, @confirmed[point].at + @longest_silence())
      @see_command(point, copy @latest[point].wanted, number, deadline)
    }
    ["route", name, "stopping", "alarm", signal] => {
      expect @alarms.has(signal) and @active().any(plan => plan.name == name)
      expect @plan(name).track().any(part => @is_beyond(part, signal))
      @see_stop(@plan(name), "alarm", now)
    }
    ["route", name, "stopping", reason, section] if @detectors.has(section) => {
      expect @plan(name).has(section) and @detectors[section].state(now) == reason
      @see_stop(@plan(name), reason, now)
    }
    ["route", name, "stopping", reason, ..] => @see_stop(@plan(name), reason, now)
    ["route", name, "passed", section] => {
      expect @may_pass(@reserved[name], now)
      edit held = @reserved[name]
      expect held.sections.remove(0) == section
      held.positions.retain((point, _) => held.section_of[point] != section)
    }
    ["route", name, news] => @see_news(@plan(name), news, now)
    ["alarm", section, news] if @detectors.has(section) => {
      expect news == "over" or not @is_shutting_down
      @detectors[section].see_alarm(news, now)
    }
    ["alarm", signal, "raised"] => {
      expect @owed_alarms.swap_remove(signal) or now >= @latest[signal].deadline
      expect not @shows(signal, "danger")
      expect @unanswered[signal] == @limits.attempts
      @alarms.add(signal)
      @given_up.add(signal)
    }
    ["alarm", signal, "over"] => {
      expect @alarms.swap_remove(signal) and @shows(signal, "danger")
      @springs.swap_remove(signal)
    }
    else => panic("an unknown line: {line}")
  }
}

// The routes that are reserved and haven't been stopped.
fn Inspector.active(self) -> List<Plan> {
  @plans.filter(plan => @reserved.has(plan.name) and not @stopped.has(plan.name))
}

fn Inspector.see_command(edit self, device: Str, wanted: Str, number: Str, deadline: Duration) {
  @last_number += 1
  expect number == "{@last_number}"
  if @latest.get(device)?.wanted != wanted { @forget(device) }
  @latest[device] = Command { number: @last_number, wanted, deadline }
  @unanswered.increment(device)
  expect @unanswered[device] <= @limits.attempts
}

fn Inspector.see_stop(edit self, plan: Plan, reason: Str, now: Duration) {
  is_train = @latest.get(plan.signal)?.wanted == "clear"
    and plan.sections.first() is some(first)
    and @entered.has(first)
  expect (reason == "train") == is_train
  @stopped[plan.name] = reason
  @forget(plan.signal)
}

fn Inspector.see_news(edit self, plan: Plan, news: Str, now: Duration) {
  match news {
    "waiting" => @waiting.push(plan.name)
    "withdrawn" => @waiting.retain(name => name != plan.name)
    "setting" => {
      expect not @has_to_wait(plan, now)
      @waiting.retain(name => name != plan.name)
      @reserved[plan.name] = plan
      @springs.swap_remove(plan.signal)
      @entered.retain(section => not plan.has(section))
      for point, _ in plan.positions {
        @forget(point)
        @end_move(point, "failed")
      }
    }
    "clear" => expect @shows(plan.signal, "clear") and @is_detected(plan)
    "held" => expect @shows(plan.signal, "danger") and not @may_release(@reserved[plan.name], now)
    "released" => {
      expect @may_release(@reserved[plan.name], now)
      if @stopped.swap_remove(plan.name) != "train" and plan.sections.last() is some(last) {
        @detectors[last].see_release(now)
      }

      @reserved.swap_remove(plan.name)
    }
    else => panic("unknown news: {news}")
  }
}

fn Inspector.lets_others_by(self, plan: Plan, now: Duration) -> Bool {
  plan.sections.any(section => {
    @detectors[section].state(now) is "occupied" | "lost"
      and not @reserved.any((_, held) => held.has(section))
  })
}

fn Inspector.has_to_wait(self, plan: Plan, now: Duration) -> Bool {
  place = @waiting.find(plan.name) else panic("{plan.name} wasn't requested")
  if not @is_vacant(plan.sections, now) or @reserved.any((_, held) => compete(plan, held)) {
    return true
  }

  @plans.any(other => {
    is_ahead = @waiting[..place].has(other.name) and not @lets_others_by(other, now)
    compete(plan, other) and (is_ahead or @is_unconfirmed(other.signal))
  })
}

// Checks that no section or detected point is overdue for a check, which holds even in a backlog.
pub fn Inspector.see_checks_sent(self, now: Duration) {
  expect @is_shutting_down or not @detectors.any((_, detector) => detector.is_overdue(now))
  for plan in @active() {
    for point, _ in plan.positions {
      detection = @confirmed.get(point) else continue
      if @unanswered.has(point) {
        expect now < @latest[point].deadline
      } else {
        expect now < detection.at + @limits.check_every
      }
    }
  }
}

// Checks what has to be true whenever the supervisor has said all that it has to say.
pub fn Inspector.see_pause(self, now: Duration) {
  @see_checks_sent(now)
  expect @outcomes.is_empty() and @owed_alarms.is_empty()
  expect @moves.all((_, move) => move.number is not none and now < move.deadline)
  expect @waiting.all(name => @has_to_wait(@plan(name), now))
  expect @active().all(plan => @is_vacant(plan.sections, now))
  expect not @reserved.any((_, held) => @may_pass(held, now) or @may_release(held, now))
  expect not @active().any(plan => @runs_beyond_alarm(plan))
  for signal in @plans.map(plan => plan.signal) {
    command = @latest[signal]
    if command.wanted == "clear" {
      plan = @active().first_where(other => other.signal == signal) else panic("it has no route")
      expect @is_detected(plan)
      expect plan.positions.keys().all(point => now < @confirmed[point].at + @longest_silence())
    } else {
      expect @shows(signal, "danger") or now < command.deadline or @given_up.has(signal)
    }
  }
}
