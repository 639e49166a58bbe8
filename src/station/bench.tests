// Runs the supervisor with equipment that answers truly and at once, unless a test silences it.
// The other files in this folder use it, each for one subject.
import ../device { Attempts, Timing }
import ../layout
import ../messages
import ../outbox { Outbox }
import ../supervisor { Supervisor }
import ../tables

pub data Station {
  supervisor: Supervisor,
  outbox: Outbox = Outbox.new(1),
  now: Duration = 0s,
  // What each device would answer to a check. Sections start vacant.
  actual: Map<Text, Text> = Map(),
  silent: Set<Text>,
  // The number of each device's latest command.
  latest: Map<Text, Text> = Map(),
}

pub fn Station.new(route_table: Str, attempts: Attempts = 3, silent: [Text] = []) -> Station {
  timing = Timing { move_timeout: 5s, reply_timeout: 1s, check_every: 1s, attempts }
  var station = Station {
    supervisor: Supervisor.new(layout.parse(route_table), timing),
    silent: Set.of(silent),
  }

  _ = station.settle()
  station
}

pub fn Station.hand_over(edit self, line: Str) {
  @supervisor.handle(messages.parse(line) else panic("not a message"), @now, edit @outbox)
}

// Answers commands until there are no more. Returns the output, without checks or numbers.
fn Station.settle(edit self) -> List<Text> {
  var shown = List<Text>()
  loop {
    @supervisor.advance(@now, is_caught_up: true, edit @outbox)
    text = @outbox.take_text()
    if text.is_empty() { return shown }
    for line in text.lines() {
      match line.words().list() {
        ["set", device, state, number] => {
          shown.push("set {device} {state}")
          @actual[device] = state
          @answer(device, number)
        }
        ["check", device, number] => @answer(device, number)
        else => shown.push(line)
      }
    }
  }
}

fn Station.answer(edit self, device: Str, number: Str) {
  @latest[device] = number
  if @silent.has(device) { return }
  @hand_over("report {device} {@actual.get(device) else "vacant"} {number}")
}

// A report that a test gives without a number is true from then on.
pub fn Station.say(edit self, line: Str) -> List<Text> {
  if line.words().list() is ["report", device, state] { @actual[device] = state }
  @hand_over(line)
  @settle()
}

// Lets time pass, and wakes the supervisor only when it has asked for that.
pub fn Station.wait(edit self, time: Duration) -> List<Text> {
  end = @now + time
  var shown = List<Text>()
  while @supervisor.due() is some(due) and due <= end {
    expect due > @now
    @now = due
    shown += @settle()
  }

  @now = end
  shown
}

// The devices that have had a command since then.
pub fn Station.asked_since(self, earlier: Station) -> List<Text> {
  @latest.keys().filter(device => @latest[device] != earlier.latest[device])
}

// `up` and `down` meet in T2. T4 is beyond S1, though `spur` doesn't compete with `up`.
pub const plain_line = """
  up    S1 [T1] [T2]
  down  S2 [T3] [T2]
  aside S1 [T4]
  spur  S3 [T4]
  away  S4 [T3]
  """

pub const main_is_set: List<Text> = [
  "route main setting", "set P1 normal", "set P2 normal", "set S1 clear", "route main clear",
]

pub const bay_is_set: List<Text> = [
  "route bay setting", "set P1 reverse", "set S2 clear", "route bay clear",
]

pub fn main_is_held(reason: Str) -> List<Text> {
  ["route main stopping {reason}", "set S1 danger", "route main held"]
}

pub fn with_up_clear() -> Station {
  var station = Station.new(plain_line, attempts: 1)
  expect station.say("request up").last() == "route up clear"
  station
}

pub fn with_main_clear() -> Station {
  var station = Station.new(tables.station)
  expect station.say("request main")[1..] == main_is_set
  station
}

pub fn with_bay_waiting() -> Station {
  var station = with_main_clear()
  expect station.say("request bay") == ["route bay waiting"]
  station
}
