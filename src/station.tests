// Runs the supervisor over track sections, with equipment that answers truly and at once.
import ./device { Attempts, Timing }
import ./layout
import ./messages
import ./outbox { Outbox }
import ./supervisor { Supervisor }

type Station {
  supervisor: Supervisor,
  outbox: Outbox = Outbox.new(1),
  now: Duration = 0s,
  // What each device would answer to a check. Sections start vacant.
  actual: Map<Text, Text> = Map(),
  silent: Set<Text> = Set(),
}

fn Station.new(route_table: Str, attempts: Attempts = 3) -> Station {
  timing = Timing { move_timeout: 5s, reply_timeout: 1s, check_every: 1s, attempts }
  var station = Station { supervisor: Supervisor.new(layout.parse(route_table), timing) }
  _ = station.settle()
  station
}

fn Station.hand_over(edit self, line: Str) {
  @supervisor.handle(messages.parse(line) else panic("not a message"), @now, edit @outbox)
}

// Answers commands until there are no more. Returns the output, without checks or numbers.
fn Station.settle(edit self) -> List<Text> {
  var shown = List<Text>()
  loop {
    @supervisor.advance(@now, is_caught_up: true, edit @outbox)
    text = @outbox.take_text()
    if text.is_empty() { return shown }
    for line in text.lines() {
      match line.words().list() {
        ["set", device, state, number] => {
          shown.push("set {device} {state}")
          @actual[device] = state
          @answer(device, number)
        }
        ["check", device, number] => @answer(device, number)
        else => shown.push(line)
      }
    }
  }
}

fn Station.answer(edit self, device: Str, number: Str) {
  if @silent.has(device) { return }
  @hand_over("report {device} {@actual.get(device) else "vacant"} {number}")
}

// A report that a test gives without a number is true from then on.
fn Station.say(edit self, line: Str) -> List<Text> {
  if line.words().list() is ["report", device, state] { @actual[device] = state }
  @hand_over(line)
  @settle()
}

// Lets time pass, and wakes the supervisor only when it has asked for that.
fn Station.wait(edit self, time: Duration) -> List<Text> {
  end = @now + time
  var shown = List<Text>()
  while @supervisor.due() is some(due) and due <= end {
    expect due > @now
    @now = due
    shown += @settle()
  }

  @now = end
  shown
}

// `up` and `down` meet in T2. T4 is beyond S1, though `spur` doesn't compete with `up`.
const plain_line = """
  up    S1 [T1] [T2]
  down  S2 [T3] [T2]
  aside S1 [T4]
  spur  S3 [T4]
  """

fn with_up_clear() -> Station {
  var station = Station.new(plain_line, attempts: 1)
  expect station.say("request up").last() == "route up clear"
  station
}

test "opposing routes that share only a section take turns" {
  var station = with_up_clear()
  expect station.say("request down") == ["route down waiting"] and station.wait(1m) == []
  expect station.say("cancel up").last_items(4)
    == ["route up released", "route down setting", "set S2 clear", "route down clear"]
}

test "a waiting request keeps a later one off its sections" {
  var station = with_up_clear()
  expect station.say("request aside") == ["route aside waiting"]
  expect station.say("request spur") == ["route spur waiting"]
  expect station.say("cancel aside").last() == "route spur clear"
}

test "no section is reserved beyond a signal that hasn't confirmed danger" {
  var station = with_up_clear()
  station.silent.add("S1")
  expect station.say("cancel up") == ["route up stopping canceled", "set S1 danger"]
  expect station.say("request spur") == ["route spur waiting"]
  expect station.wait(1m) == ["alarm S1 raised"]
  station.silent.clear()
  expect station.say("retry S1").has("route spur clear")
}

test "an alarm stops a route over a section beyond its signal" {
  var station = with_up_clear()
  expect station.say("request spur").last() == "route spur clear"
  station.silent.add("S1")
  _ = station.say("cancel up")
  expect station.wait(1m)
    == ["alarm S1 raised", "route spur stopping alarm S1", "set S3 danger", "route spur held"]
}
