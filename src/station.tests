// Runs the supervisor over track sections, with equipment that answers truly and at once.
import ./device { Attempts, Timing }
import ./layout
import ./messages { Refusal }
import ./outbox { Outbox }
import ./supervisor { Supervisor }
import ./tables

type Station {
  supervisor: Supervisor,
  outbox: Outbox = Outbox.new(1),
  now: Duration = 0s,
  // What each device would answer to a check. Sections start vacant.
  actual: Map<Text, Text> = Map(),
  silent: Set<Text>,
  // The number of each device's latest command.
  latest: Map<Text, Text> = Map(),
}

fn Station.new(route_table: Str, attempts: Attempts = 3, silent: [Text] = []) -> Station {
  timing = Timing { move_timeout: 5s, reply_timeout: 1s, check_every: 1s, attempts }
  var station = Station {
    supervisor: Supervisor.new(layout.parse(route_table), timing),
    silent: Set.of(silent),
  }

  _ = station.settle()
  station
}

fn Station.hand_over(edit self, line: Str) {
  @supervisor.handle(messages.parse(line) else panic("not a message"), @now, edit @outbox)
}

// Answers commands until there are no more. Returns the output, without checks or numbers.
fn Station.settle(edit self) -> List<Text> {
  var shown = List<Text>()
  loop {
    @supervisor.advance(@now, is_caught_up: true, edit @outbox)
    text = @outbox.take_text()
    if text.is_empty() { return shown }
    for line in text.lines() {
      match line.words().list() {
        ["set", device, state, number] => {
          shown.push("set {device} {state}")
          @actual[device] = state
          @answer(device, number)
        }
        ["check", device, number] => @answer(device, number)
        else => shown.push(line)
      }
    }
  }
}

fn Station.answer(edit self, device: Str, number: Str) {
  @latest[device] = number
  if @silent.has(device) { return }
  @hand_over("report {device} {@actual.get(device) else "vacant"} {number}")
}

// A report that a test gives without a number is true from then on.
fn Station.say(edit self, line: Str) -> List<Text> {
  if line.words().list() is ["report", device, state] { @actual[device] = state }
  @hand_over(line)
  @settle()
}

// Lets time pass, and wakes the supervisor only when it has asked for that.
fn Station.wait(edit self, time: Duration) -> List<Text> {
  end = @now + time
  var shown = List<Text>()
  while @supervisor.due() is some(due) and due <= end {
    expect due > @now
    @now = due
    shown += @settle()
  }

  @now = end
  shown
}

// `up` and `down` meet in T2. T4 is beyond S1, though `spur` doesn't compete with `up`.
const plain_line = """
  up    S1 [T1] [T2]
  down  S2 [T3] [T2]
  aside S1 [T4]
  spur  S3 [T4]
  away  S4 [T3]
  """

fn with_up_clear() -> Station {
  var station = Station.new(plain_line, attempts: 1)
  expect station.say("request up").last() == "route up clear"
  station
}

test "opposing routes that share only a section take turns" {
  var station = with_up_clear()
  expect station.say("request down") == ["route down waiting"] and station.wait(1m) == []
  expect station.say("cancel up").last_items(4)
    == ["route up released", "route down setting", "set S2 clear", "route down clear"]
}

test "a waiting request keeps a later one off its sections" {
  var station = with_up_clear()
  expect station.say("request aside") == ["route aside waiting"]
  expect station.say("request spur") == ["route spur waiting"]
  expect station.say("cancel aside").last() == "route spur clear"
}

test "no section is reserved beyond a signal that hasn't confirmed danger" {
  var station = with_up_clear()
  station.silent.add("S1")
  expect station.say("cancel up") == ["route up stopping canceled", "set S1 danger"]
  expect station.say("request spur") == ["route spur waiting"]
  expect station.wait(1m) == ["alarm S1 raised"]
  station.silent.clear()
  expect station.say("retry S1").has("route spur clear")
}

test "an alarm stops a route over a section beyond its signal" {
  var station = with_up_clear()
  expect station.say("request spur").last() == "route spur clear"
  station.silent.add("S1")
  _ = station.say("cancel up")
  expect station.wait(1m)
    == ["alarm S1 raised", "route spur stopping alarm S1", "set S3 danger", "route spur held"]
}

const main_is_set: List<Text> = [
  "route main setting", "set P1 normal", "set P2 normal", "set S1 clear", "route main clear",
]

const bay_is_set: List<Text> = [
  "route bay setting", "set P1 reverse", "set S2 clear", "route bay clear",
]

fn with_main_clear() -> Station {
  var station = Station.new(tables.station)
  expect station.say("request main")[1..] == main_is_set
  station
}

fn with_bay_waiting() -> Station {
  var station = with_main_clear()
  expect station.say("request bay") == ["route bay waiting"]
  station
}

fn main_is_held(reason: Str) -> List<Text> {
  ["route main stopping {reason}", "set S1 danger", "route main held"]
}

test "a train that's standing in a request's way is given a way out" {
  var station = Station.new(tables.station)
  expect station.say(each("report T3 occupied", "report T3 lost")) == []
  expect station.say("request main") == ["route main waiting"]
  expect station.say("request back") == [
    "route back waiting",
    "route back setting",
    "set P2 normal",
    "set P1 normal",
    "set S3 clear",
    "route back clear",
  ]
  expect station.say("report T4 occupied")
    == ["route back stopping occupied T4", "set S3 danger", "route back held"]
  expect station.say("report T4 vacant") == [] and station.wait(1m) == []
}

test "a request that has let others by keeps its place" {
  var station = Station.new(tables.station)
  for line in ["report T3 occupied", "request main", "request bay", "request back"] {
    _ = station.say(line)
  }

  expect station.say("report T3 vacant") == []
  expect station.say("cancel bay").last_items(5) == main_is_set
}

test "a request lets nobody by for a train that another route holds" {
  var station = with_up_clear()
  _ = station.say("report T2 occupied")
  expect station.say("request down") == ["route down waiting"]
  expect station.say("request away") == ["route away waiting"]
}

test "a request lets nobody by for a section that has yet to answer, until that's lost" {
  var station = Station.new(tables.station, silent: ["T3"])
  expect station.say("request main") == ["route main waiting"]
  expect station.say("request bay") == ["route bay waiting"]
  expect station.say("report T3 vacant") == [] and station.wait(2999ms) == []
  expect station.wait(1ms) == ["alarm T3 raised"] + bay_is_set
}

test "a section that's occupied while its route is setting keeps the points still" {
  var station = Station.new(tables.station, silent: ["P2"])
  expect station.say("request main").last() == "set P2 normal"
  section = each("T1", "T2", "T3")
  expect station.say("report {section} occupied") == main_is_held("occupied {section}")
  expect station.say("report {section} vacant") == [] and station.wait(1m) == []
}

test "a state that doesn't fit its device stops the route as a loss does" {
  var station = with_bay_waiting()
  (device, state) =
    each(("T1", "lost"), ("T2", "normal"), ("T3", "clear"), ("P1", "occupied"), ("S1", "vacant"))
  expect station.say("report {device} {state}") == main_is_held("lost {device}")
}

test "a silent section keeps a signal clear for four seconds" {
  var station = with_main_clear()
  station.silent.add("T2")
  expect station.wait(3999ms) == []
  expect station.wait(1ms) == ["alarm T2 raised"] + main_is_held("lost T2")
}

test "a vacancy that has run out during a stall stops its route, and reserves no other" {
  var station = with_up_clear()
  station.now = 2s
  station.silent.add("T4")
  expect station.say("request spur")
    == ["route spur waiting", "route up stopping lost T1", "set S1 danger", "route up held"]
}

test "a cancel checks the sections at once, and then releases the route" {
  var station = with_bay_waiting()
  station.silent.add("T3")
  expect station.say("cancel main")
    == main_is_held("canceled") + ["route main released"] + bay_is_set
}

test "a cancel that comes just too late holds the route until the train has gone through" {
  var station = with_bay_waiting()
  station.actual["T1"] = "occupied"
  expect station.say("cancel main") == main_is_held("canceled")
  for line in ["report T2 occupied", "report T1 vacant", "cancel main", "report T3 occupied"] {
    expect station.say(line) == []
  }

  expect station.say("report T2 vacant") == ["route main released"] + bay_is_set
}

test "a route that times out is held for a train too" {
  var station = Station.new(tables.station, attempts: 1)
  station.silent.add("S1")
  expect station.wait(500ms) == [] and station.say("request main").last() == "set S1 clear"
  expect station.wait(999ms) == []
  station.silent.clear()
  station.actual["T2"] = "occupied"
  expect station.wait(1m) == main_is_held("timeout S1")
  expect station.say("report T2 vacant") == ["route main released"]
}

test "a check that went out before danger was confirmed releases nothing" {
  var station = Station.new(plain_line, attempts: each(1, 3))
  _ = station.say("request up")
  station.silent.add("T1")
  expect station.wait(1s) == []
  early = copy station.latest["T1"]
  expect station.say("cancel up").last() == "route up held"
  expect station.say("report T1 vacant {early}") == []
  expect station.say("report T1 vacant {station.latest["T1"]}") == ["route up released"]
}

test "a signal that wavers has to confirm danger again, and the sections are checked again" {
  var station = with_main_clear()
  station.actual["T2"] = "occupied"
  expect station.say("cancel main") == main_is_held("canceled")
  station.silent.add("S1")
  expect station.say("report S1 clear") == ["set S1 danger"]
    and station.say("report T2 vacant") == []
  station.actual["T1"] = "occupied"
  expect station.say("report S1 danger {station.latest["S1"]}") == ["route main held"]
  expect station.say("report T1 vacant") == ["route main released"]
}

test "a route with one section is released by the confirmation of danger" {
  var station = Station.new(plain_line)
  _ = station.say("request spur")
  expect station.say("cancel spur")
    == ["route spur stopping canceled", "set S3 danger", "route spur released"]
}

test "a shutdown releases a route by the vacancy that's already known" {
  var station = with_main_clear()
  station.silent.extend(["T1", "T2", "T3"])
  expect station.say("shutdown")
    == ["route main stopping shutdown", "set S1 danger", "route main released"]
  expect station.supervisor.is_finished()
}

test "a shutdown releases a canceled route that was only waiting for checks" {
  var station = with_main_clear()
  station.silent.add("T1")
  expect station.say("cancel main") == main_is_held("canceled")
  expect station.say("shutdown") == ["route main released"] and station.supervisor.is_finished()
}

test "a shutdown leaves a route held if a vacancy ends before danger is confirmed" {
  var station = with_main_clear()
  station.silent.extend(["S1", "T2"])
  expect station.wait(3500ms) == []
  expect station.say("shutdown") == ["route main stopping shutdown", "set S1 danger"]
  shown = if each(true, false) { station.wait(500ms) } else { station.say("report T1 occupied") }
  expect shown == []
    and station.say("report S1 danger {station.latest["S1"]}") == ["route main held"]
  expect station.supervisor.is_finished()
}

fn with_train_in_t1() -> Station {
  var station = with_bay_waiting()
  expect station.say("report T1 occupied") == main_is_held("train")
  station
}

fn with_train_in_t2() -> Station {
  var station = with_train_in_t1()
  expect station.say("report T2 occupied") == []
  expect station.say("report T1 vacant") == ["route main passed T1"] + bay_is_set
  station
}

test "a train releases its route behind it, a section at a time" {
  var station = with_train_in_t2()
  expect station.say("report T3 occupied") == []
  expect station.say("report T2 vacant") == ["route main passed T2", "route main released"]
}

test "a section that only flickers releases nothing, until the next is occupied" {
  var station = with_train_in_t1()
  for line in ["report T1 vacant", "report T2 lost", "report T2 occupied 1", "report T3 occupied"] {
    expect station.say(line) == [] and station.wait(1m) == []
  }

  expect station.say("report T2 occupied") == ["route main passed T1"] + bay_is_set
}

test "a signal that sticks behind a train keeps the whole route until it confirms" {
  var station = with_main_clear()
  station.silent.add("S1")
  expect station.say("report T1 occupied") == ["route main stopping train", "set S1 danger"]
  for line in ["report T2 occupied", "report T1 vacant", "report T3 occupied", "report T2 vacant"] {
    expect station.say(line) == []
  }

  expect station.wait(999ms) == [] and station.wait(1ms) == ["set S1 danger"]
  expect station.wait(1m) == ["set S1 danger", "alarm S1 raised"]
  station.silent.clear()
  expect station.say("retry S1") == [
    "set S1 danger",
    "alarm S1 over",
    "route main passed T1",
    "route main passed T2",
    "route main released",
  ]
}

test "a wagon that's left behind keeps the sections ahead of it" {
  var station = with_train_in_t1()
  for line in ["report T2 occupied", "report T3 occupied", "report T2 vacant", "report T1 lost"] {
    expect station.say(line) == []
  }

  expect station.say("report T1 vacant")
    == ["route main passed T1", "route main passed T2", "route main released"] + bay_is_set
}

test "a section and its point answer to their new route once they have been passed" {
  var station = with_train_in_t2()
  (line, reason) = each(("report T1 occupied", "train"), ("report P1 lost", "lost P1"))
  expect station.say(line) == ["route bay stopping {reason}", "set S2 danger", "route bay held"]
  expect station.say("report T3 occupied") == []
  expect station.say("report T2 vacant") == ["route main passed T2", "route main released"]
}

test "a cancel behind a train waits only for the sections that the route still holds" {
  var station = with_train_in_t2()
  _ = station.say("report T1 occupied")
  expect station.say("request main") fails Refusal.already_requested
  expect station.say("cancel main") == main_is_held("canceled")
  expect station.say("report T2 vacant") == ["route main released"]
}

test "a train that stands in the last section keeps its points still" {
  var station = Station.new("left S1 [T1] P1=normal\nright S1 [T1] P1=reverse")
  _ = station.say("request left")
  _ = station.say("request right")
  expect station.say("report T1 occupied")
    == ["route left stopping train", "set S1 danger", "route left released"]
  expect station.wait(1m) == [] and station.say("report T1 vacant").has("set P1 reverse")
}

test "a train that moves on between a cancel's checks is found by a new one" {
  var station = Station.new(tables.crossing)
  expect station.say("request main")[1..] == main_is_set
  expect station.say("request cross") == ["route cross waiting"]
  expect station.say("report T1 occupied") == main_is_held("train")
  expect station.say("cancel main") == main_is_held("canceled")
  station.actual["T2"] = "occupied"
  expect station.say("report T1 vacant") == [] and station.say("report T3 occupied") == []
  expect station.say("report T2 vacant") == [
    "route main released",
    "route cross setting",
    "set P2 reverse",
    "set S4 clear",
    "route cross clear",
  ]
}

const long_line = "main S1 [T1] [T2] [T3] [T4] [T5]"

// `main` has been canceled, and is held only because of what that section answers.
fn with_main_canceled(section: Str, state: Str, attempts: Attempts = 3) -> Station {
  var station = Station.new(long_line, attempts)
  _ = station.say("request main")
  station.actual[section] = state
  expect station.say("cancel main") == main_is_held("canceled")
  station
}

// The devices that have had a command since then.
fn Station.asked_since(self, earlier: Station) -> List<Text> {
  @latest.keys().filter(device => @latest[device] != earlier.latest[device])
}

test "a section that turns vacant has those ahead of it checked at once, but for the last" {
  was = with_main_canceled("T2", each("occupied", "lost"))
  var station = copy was
  station.silent.add("T4")
  expect station.say("report T2 vacant") == [] and station.asked_since(was) == ["T2", "T3", "T4"]
  expect station.say("report T4 vacant {station.latest["T4"]}") == ["route main released"]
  expect station.asked_since(was) == ["T2", "T3", "T4", "T5"]
}

test "a check that went out before an earlier section turned vacant releases nothing" {
  var station = with_main_canceled("T1", "occupied", attempts: each(1, 3))
  ahead = each("T2", "T4")
  station.silent.add(ahead)
  station.silent.add("T1")
  expect station.wait(1s) == []
  early = copy station.latest[ahead]
  expect station.say("report T1 vacant {station.latest["T1"]}") == []
  expect station.say("report {ahead} vacant {early}") == []
  expect station.say("report {ahead} vacant {station.latest[ahead]}") == ["route main released"]
}

test "a route that has timed out is checked again too" {
  var station = Station.new(tables.crossing, attempts: 1, silent: ["P1"])
  _ = station.say("request main")
  station.silent.add("S1")
  expect station.wait(5s) == ["route main stopping timeout P1", "set S1 danger"]
  station.actual["T1"] = "occupied"
  expect station.say("report S1 danger {station.latest["S1"]}") == ["route main held"]
  station.actual["T2"] = "occupied"
  expect station.say("report T1 vacant") == []
  expect station.say("report T2 vacant") == ["route main released"]
}

test "a section that the route has passed calls for no new checks" {
  var station = Station.new(long_line)
  for line in ["request main", "report T1 occupied", "report T2 occupied"] { _ = station.say(line) }
  expect station.say("report T1 vacant") == ["route main passed T1"]
  expect station.say("cancel main") == main_is_held("canceled")
  was = copy station
  expect station.say("report T1 occupied") == [] and station.say("report T1 vacant") == []
  expect station.asked_since(was) == ["T1"]
}

test "a shutdown doesn't wait for the sections ahead to be checked again" {
  var station = with_main_canceled("T1", "occupied")
  station.silent.add("T3")
  expect station.say("report T1 vacant") == []
  expect station.say("shutdown") == ["route main released"]
}

const p1_is_reversed: List<Text> = ["set P1 reverse", "point P1 reverse"]

test "a point is swung by hand, and sticks on the way back" {
  var station = Station.new(tables.crossing)
  expect station.say("move P1 reverse") == p1_is_reversed
  station.silent.add("P1")
  expect station.say("move P1 normal") == ["set P1 normal"]
  number = copy station.latest["P1"]
  expect station.wait(4999ms) == [] and station.wait(1ms) == ["point P1 failed"]
  expect station.say("report P1 normal {number}") == [] and station.wait(1m) == []
  expect station.latest["P1"] == number
}

test "a point can be moved by hand once its route has released it" {
  var station = Station.new(tables.crossing)
  expect station.say("request main")[1..] == main_is_set
  expect station.say("move P1 reverse") fails Refusal.point_reserved
  expect station.say("report T1 occupied") == main_is_held("train")
  expect station.say("report T2 occupied") == []
  expect station.say("report T1 vacant") == ["route main passed T1"]
  expect station.say("move P1 reverse") == p1_is_reversed
  expect station.say("move P2 reverse") fails Refusal.point_reserved
}

test "a route takes a point from a move by hand, whose answer isn't its detection" {
  var station = Station.new(tables.crossing, silent: ["P1"])
  position = each("normal", "reverse")
  expect station.say("move P1 {position}") == ["set P1 {position}"]
  first = copy station.latest["P1"]
  expect station.say("request main") == [
    "route main waiting", "route main setting", "point P1 failed", "set P1 normal", "set P2 normal",
  ]
  expect station.say("report P1 {position} {first}") == []
  expect station.say("report P1 normal {station.latest["P1"]}")
    == ["set S1 clear", "route main clear"]
}

test "a point isn't moved by hand unless its section is vacant" {
  cause = each("occupied", "lost", "unknown", "run out")
  var station =
    Station.new(tables.crossing, silent: if cause == "unknown" { ["T1"] } else { ["T2"] })
  if cause is "occupied" | "lost" { _ = station.say("report T1 {cause}") }
  if cause == "run out" { station.now = 4s }
  expect station.say("move P1 reverse") fails Refusal.not_vacant
}

test "a point isn't moved by hand in a section that a route holds" {
  var station = Station.new("up S1 [T1] [T2]\nbay S2 [T2] P1=reverse")
  _ = station.say("request up")
  expect station.say("move P1 reverse") fails Refusal.section_reserved
  _ = station.say("cancel up")
  expect station.say("move P1 reverse") == p1_is_reversed
}

test "a point is moved by hand beyond a clear signal, but not beyond one that owes danger" {
  var station = Station.new("up S1 P2=normal\nbay S2 P1=reverse\naside S1 P1=normal")
  expect station.say("request up").last() == "route up clear"
  expect station.say("move P1 reverse") == p1_is_reversed
  station.silent.add("S1")
  _ = station.say("cancel up")
  expect station.say("move P1 reverse") fails Refusal.unprotected
  expect station.wait(1m).last() == "alarm S1 raised"
  expect station.say("move P1 reverse") fails Refusal.unprotected
  station.silent.clear()
  _ = station.say("retry S1")
  expect station.say("move P1 reverse") == p1_is_reversed
}

test "a move by hand fails unsent if what's read with it rules it out" {
  var station = Station.new(tables.crossing)
  (line, shown) = each(
    ("report T1 occupied", "point P1 failed"),
    ("report S1 clear", "set S1 danger, point P1 failed"),
    ("shutdown", "point P1 failed"),
    ("move P1 normal", "point P1 failed, set P1 normal, point P1 normal"),
    (
      "request main",
      "route main waiting, route main setting, point P1 failed, {main_is_set[1..].join(", ")}",
    ),
  )
  station.hand_over("move P1 reverse")
  expect station.say(line).join(", ") == shown
}

test "a move that's refused leaves an earlier one under way" {
  var station = Station.new(tables.crossing, silent: ["P1"])
  expect station.say("move P1 reverse") == ["set P1 reverse"]
  expect station.say("report T1 occupied") == []
  expect station.say("move P1 normal") fails Refusal.not_vacant
  expect station.say("report P1 reverse {station.latest["P1"]}") == ["point P1 reverse"]
}

test "a shutdown fails a move by hand, and is the reason for refusing a reserved point" {
  var station = Station.new(tables.crossing, silent: ["P1"])
  for line in ["move P1 reverse", "request cross"] { _ = station.say(line) }
  station.silent.add("S4")
  expect station.say("shutdown")
    == ["point P1 failed", "route cross stopping shutdown", "set S4 danger"]
  expect station.say("move P2 normal") fails Refusal.shutting_down
}

test "a signal that keeps springing back raises its alarm, which stops a route beyond it" {
  var station = Station.new(tables.junction)
  expect station.say("request siding").last() == "route siding clear"
  for _ in 0..3 { expect station.say("report S1 clear") == ["set S1 danger"] }
  expect station.say("report S1 clear")
    == ["alarm S1 raised", "route siding stopping alarm S1", "set S2 danger", "route siding held"]
  expect station.say("retry S1") == ["set S1 danger", "alarm S1 over"]
  expect station.say("report S1 clear") == ["set S1 danger"]
}

// S1 has been sent back to danger as often as it may be, with `siding` clear beyond it.
fn with_s1_worn_out(main_lines: [Str]) -> Station {
  var station = Station.new(tables.junction)
  for line in main_lines { _ = station.say(line) }
  _ = station.say("request siding")
  for _ in 0..3 { expect station.say("report S1 lost")[0] == "set S1 danger" }
  station
}

const main_is_lost = ["request main", "report P1 lost"]

test "a signal's count of springs starts again when a route from it is reserved" {
  var station = with_s1_worn_out([])
  expect station.say("request main").last() == "route main clear"
  expect station.say("cancel main").last() == "route main released"
  for _ in 0..3 { expect station.say("report S1 clear") == ["set S1 danger"] }
  expect station.say("report S1 clear")[0] == "alarm S1 raised"
}

test "neither time, a cancel nor a shutdown starts that count again" {
  var station = with_s1_worn_out(main_is_lost)
  expect station.wait(1m) == []
  expect station.say(each("cancel main", "shutdown")).has("route main released")
  expect station.say("report S1 clear")[0] == "alarm S1 raised"
}

test "a spring that stops a route that's setting counts, and a fall from clear doesn't" {
  (silent, allowed) = each(("P1", 2), ("P3", 3))
  var station = Station.new(tables.junction, silent: [silent])
  _ = station.say("request main")
  expect station.say("report S1 lost") == main_is_held("lost S1")
  for _ in 0..allowed {
    expect station.say("report S1 lost") == ["set S1 danger", "route main held"]
  }

  expect station.say("report S1 lost") == ["alarm S1 raised"] and station.wait(1s) == []
}

test "the alarm for a spring comes before a line that's read with it" {
  var station = with_s1_worn_out(main_is_lost)
  station.hand_over("report S1 clear")
  shown = station.say(each("retry S1", "cancel main", "shutdown"))
  expect shown[..2] == ["alarm S1 raised", "route siding stopping alarm S1"]
  expect shown.has("set S1 danger") and shown.has("alarm S1 over")
}

const one_section = "main S1 [T1] P1=normal\nbay S2 [T1] P1=reverse"

const main_is_released: List<Text> = [
  "route main stopping canceled",
  "set S1 danger",
  "route main released",
]

fn with_bay_waiting_for_t1(attempts: Attempts = 3) -> Station {
  var station = Station.new(one_section, attempts)
  expect station.say("request main").last() == "route main clear"
  expect station.say("request bay") == ["route bay waiting"]
  station
}

test "a cancel finds an unreported train in the route's last section" {
  var station = with_bay_waiting_for_t1()
  station.actual["T1"] = "occupied"
  expect station.say("cancel main") == main_is_released
  expect station.say("move P1 reverse") fails Refusal.not_vacant
  expect station.say("report T1 vacant") == bay_is_set
}

test "with no train, the last section is used again as soon as it has answered" {
  var station = with_bay_waiting_for_t1()
  station.silent.add("T1")
  expect station.say("cancel main") == main_is_released
  expect station.say("report T1 vacant {station.latest["T1"]}") == bay_is_set
}

test "a check of the last section that went out before the release doesn't make it vacant" {
  var station = with_bay_waiting_for_t1(attempts: each(1, 3))
  station.silent.add("T1")
  expect station.wait(1s) == []
  early = copy station.latest["T1"]
  expect station.say("cancel main") == main_is_released
  expect station.say("report T1 vacant {early}") == []
  expect station.say("report T1 vacant {station.latest["T1"]}") == bay_is_set
}

test "the last section is checked after a timeout too, and after the checks that held a route" {
  var station = Station.new("main S1 [T1] P1=normal [T2]\nbay S2 [T2]", attempts: 1, silent: ["P1"])
  for line in ["request main", "request bay"] { _ = station.say(line) }
  station.silent.add("S1")
  expect station.wait(5s) == ["route main stopping timeout P1", "set S1 danger"]
  station.actual["T2"] = "occupied"
  expect station.say("report S1 danger {station.latest["S1"]}")
    == ["route main held", "route main released"]
  expect station.say("report T2 vacant").last() == "route bay clear"
}

test "a last section that awaits its check lets nobody by, unless its vacancy had run out" {
  var station = Station.new("main S1 [T1]\nbay S2 [T1] [T2]\nspur S3 [T2]")
  for line in ["request main", "request bay", "request spur"] { _ = station.say(line) }
  station.silent.extend(["S1", "T1"])
  expect station.wait(3500ms) == [] and station.say("cancel main").last() == "set S1 danger"
  has_run_out = each(false, true)
  if has_run_out { station.now = 4s }
  shown = station.say("report S1 danger {station.latest["S1"]}")
  expect shown[0] == "route main released" and shown.has("route spur clear") == has_run_out
}

test "a route that's released behind a train, or in a shutdown, calls for no check" {
  was = with_bay_waiting_for_t1()
  var station = copy was
  expect station.say(each("report T1 occupied", "shutdown")).last() == "route main released"
  expect station.asked_since(was) == ["S1"]
}

// What the message says that the name is, or isn't, has to fit its kind.
fn is_true_of(message: Str, kind: Str) -> Bool {
  if message.strip_prefix("no such ") is some(kinds) { return not kinds.words().has(kind) }
  if message.cut_text(" that ").1 is some(named) { return named == kind }
  message.starts_with("the {kind}") or not message.starts_with("the ")
}

test "no refusal is wrong about what kind of thing it was given" {
  var station = with_main_clear()
  if each(true, false) { _ = station.say("shutdown") }
  (name, kind) = each(
    ("main", "route"),
    ("bay", "route"),
    ("S1", "signal"),
    ("P1", "point"),
    ("T1", "section"),
    ("X", "nothing"),
  )
  line = each("request _", "cancel _", "retry _", "move _ normal", "report _ lost")
  station.hand_over(line.replace("_", name)) catch refusal {
    expect is_true_of(refusal.message, kind)
  }
}
