import ./wire { lines_from }

const timing = Timing { move_timeout: 5s, reply_timeout: 1s, check_every: 1h, attempts: 1 }

// `both` competes with `west` and `east`, which don't compete with each other. `bay` shares only
// its signal with `west`.
const route_table = """
  west S1 P1=normal
  east S2 P2=normal
  both S3 P1=normal P2=reverse
  bay  S1 P3=normal
  """

type Bench { supervisor: Supervisor, outbox: Outbox = Outbox.new(1), now: Duration = 0s }

// Hands it some lines at once, and returns the lines that it sends.
fn Bench.say(edit self, lines: [Str]) -> List<Text> {
  for line in lines {
    @supervisor.handle(messages.parse(line) else panic("not a message"), @now, edit @outbox)
  }

  @supervisor.advance(@now, is_caught_up: true, edit @outbox)
  lines_from(edit @outbox)
}

fn Bench.wait_until_due(edit self) -> List<Text> {
  @now = @supervisor.due() else panic("nothing is due")
  @say([])
}

fn starting() -> Bench {
  var bench = Bench { supervisor: Supervisor.new(layout.parse(route_table), timing) }
  expect bench.say([]) == ["set S1 danger 1", "set S2 danger 2", "set S3 danger 3"]
  bench
}

fn with_west_setting() -> Bench {
  var bench = starting()
  expect bench.say(["report S1 danger 1", "report S2 danger 2", "report S3 danger 3"]) == []
  expect bench.say(["request west"])
    == ["route west waiting", "route west setting", "set P1 normal 4"]
  bench
}

test "routes that share nothing are set at the same time" {
  var bench = with_west_setting()
  expect bench.say(["request east"])
    == ["route east waiting", "route east setting", "set P2 normal 5"]
  expect bench.say(["report P2 normal 5"]) == ["set S2 clear 6"]
  expect bench.say(["report P1 normal 4"]) == ["set S1 clear 7"]
}

test "a route waits for points, even in the same position, and no later request overtakes it" {
  var bench = with_west_setting()
  expect bench.say(["request both", "request east"]) == ["route both waiting", "route east waiting"]
  expect bench.say(["cancel west"]) == ["route west stopping canceled", "set S1 danger 5"]
  expect bench.say(["report S1 danger 5"])
    == ["route west released", "route both setting", "set P1 normal 6", "set P2 reverse 7"]

  // This answers west's command, so it does nothing for the new holder.
  expect bench.say(["report P1 normal 4", "report P2 reverse 7"]) == []
  expect bench.say(["report P1 normal 6"]) == ["set S3 clear 8"]
}

test "withdrawing a request lets those behind it go ahead" {
  var bench = with_west_setting()
  _ = bench.say(["request both", "request east"])
  expect bench.say(["cancel both"])
    == ["route both withdrawn", "route east setting", "set P2 normal 5"]
}

test "routes from one signal take turns" {
  var bench = with_west_setting()
  expect bench.say(["request bay"]) == ["route bay waiting"]
  expect bench.wait_until_due() == ["route west stopping timeout P1", "set S1 danger 5"]
  expect bench.say(["report S1 danger 5"])
    == ["route west released", "route bay setting", "set P3 normal 6"]
}

test "no point moves beyond a signal that isn't known to be at danger" {
  var bench = starting()
  _ = bench.say(["report S2 danger 2", "report S3 danger 3"])
  expect bench.wait_until_due() == ["alarm S1 raised"]
  expect bench.say(["request both"]) == ["route both waiting"]
  expect bench.say(["retry S1"]) == ["set S1 danger 4"]
  expect bench.say(["report S1 danger 4"])
    == ["alarm S1 over", "route both setting", "set P1 normal 5", "set P2 reverse 6"]
}

test "a loss that arrives with the last detection keeps the signal from clearing" {
  var bench = with_west_setting()
  expect bench.say(["report P1 normal 4", "report P1 lost"])
    == ["route west stopping lost P1", "set S1 danger 5"]
}

test "a loss stops the route that holds the point now, and no other" {
  var bench = with_west_setting()
  _ = bench.say(["request both", "request bay", "cancel west"])
  expect bench.say(["report S1 danger 5"]).last_items(3)
    == ["set P3 normal 6", "set P1 normal 7", "set P2 reverse 8"]
  expect bench.say(["report P3 normal 6", "report P1 normal 7", "report P2 reverse 8"])
    == ["set S1 clear 9", "set S3 clear 10"]
  expect bench.say(["report P1 lost"]) == ["route both stopping lost P1", "set S3 danger 11"]
}

test "a shutdown withdraws requests, and ends when each signal has confirmed or failed" {
  var bench = with_west_setting()
  _ = bench.say(["request east"])
  expect bench.say(["request both", "shutdown"]) == [
    "route both waiting",
    "route both withdrawn",
    "route west stopping shutdown",
    "route east stopping shutdown",
    "set S1 danger 6",
    "set S2 danger 7",
  ]
  expect bench.say(["request bay"]) fails Refusal.shutting_down
  expect bench.say(["report S2 danger 7"]) == ["route east released"]
  expect not bench.supervisor.is_finished()
  expect bench.wait_until_due() == ["alarm S1 raised"] and bench.say(["shutdown"]) == []
  expect bench.supervisor.is_finished()
  expect bench.supervisor.posts_not_at_danger().map(post => post.reservation?.route.name else "")
    == ["west"]
}

fn refusal_of(line: Str) -> Refusal? {
  var bench = with_west_setting()
  _ = bench.say(["request both", line]) catch refusal { return refusal }
  none
}

test refusal_of {
  "request north"  => :unknown_route
  "cancel north"   => :unknown_route
  "request west"   => :already_requested
  "request both"   => :already_requested
  "cancel bay"     => :not_requested
  "retry S1"       => :no_signal_alarm
  "retry P1"       => :no_point_alarm
  "retry P9"       => :unknown_device
  "move P1 normal" => :point_reserved
  "move P2 normal" => none
  "report P9 lost" => :unknown_device
  "report P3 lost" => none
}

// `shunt` takes the point that `bay` would, so it's beyond S1 but doesn't compete with `west`.
fn with_shunt() -> Bench {
  junction = layout.parse("{route_table}\nshunt S4 P3=reverse\nspur S5 P3=normal")
  var bench = Bench { supervisor: Supervisor.new(junction, timing) }
  _ = bench.say([])
  for number in 1..=5 { _ = bench.say(["report S{number} danger {number}"]) }
  expect bench.say(["request west"]).last() == "set P1 normal 6"
  bench
}

test "a request keeps its place beyond a signal that's sent to danger, whatever the reason" {
  var bench = with_shunt()
  cause = each("cancel west", "report S1 clear", "timeout")
  stopping = if cause == "timeout" { bench.wait_until_due() } else { bench.say([cause]) }
  expect stopping.last() == "set S1 danger 7"
  expect bench.say(["request shunt", "request spur", "request east"]) == [
    "route shunt waiting",
    "route spur waiting",
    "route east waiting",
    "route east setting",
    "set P2 normal 8",
  ]
  expect bench.say(["report S1 danger 7"])[1..] == ["route shunt setting", "set P3 reverse 9"]
}

test "a request waits if it comes just as a deadline sends that signal to danger" {
  var bench = with_shunt()
  bench.now = 5s
  expect bench.say(["request shunt"])
    == ["route shunt waiting", "route west stopping timeout P1", "set S1 danger 7"]
}

// P1 is beyond S2, and P2 is beyond S1. Each of `one`, `two` and `far` is setting.
fn with_chain() -> Bench {
  junction = layout.parse("""
    one    S1 P1=normal
    to_two S1 P2=reverse
    to_one S2 P1=reverse
    two    S3 P2=normal
    far    S4 P3=normal
    """)
  var bench = Bench { supervisor: Supervisor.new(junction, timing) }
  _ = bench.say([])
  for number in 1..=4 { _ = bench.say(["report S{number} danger {number}"]) }
  expect bench.say(["request one", "request two", "request far"]).last_items(3)
    == ["set P1 normal 5", "set P2 normal 6", "set P3 normal 7"]
  bench
}

test "an alarm spreads from signal to signal, and leaves other routes alone" {
  var bench = with_chain()
  expect bench.say(["report S2 lost"]) == ["set S2 danger 8"]
  expect bench.wait_until_due()
    == ["alarm S2 raised", "route one stopping alarm S2", "set S1 danger 9"]

  // Until the next alarm, `two` carries on.
  expect bench.say(["report P2 normal 6"]) == ["set S3 clear 10"]
  expect bench.say(["report S3 clear 10"]) == ["route two clear"]
  expect bench.wait_until_due()
    == ["alarm S1 raised", "route two stopping alarm S1", "set S3 danger 11"]
  expect bench.wait_until_due() == ["alarm S3 raised"]
  expect bench.say(["report P3 normal 7"]) == ["set S4 clear 12"]
}

test "an alarm leaves a route that has already been stopped as it is" {
  var bench = with_chain()
  expect bench.say(["report S2 lost"]) == ["set S2 danger 8"]
  bench.now = 500ms
  (cause, outcome) = each(("cancel one", "released"), ("report S1 lost", "held"))
  expect bench.say([cause]).last() == "set S1 danger 9"
  expect bench.wait_until_due() == ["alarm S2 raised"]
  expect bench.say(["report S1 danger 9"]) == ["route one {outcome}"]
}

test "a signal doesn't clear in the same step as an alarm, wherever it is in the table" {
  var bench = with_chain()
  expect bench.say(["report S2 lost"]) == ["set S2 danger 8"]
  bench.now = 1s
  expect bench.say(["report P1 normal 5"])
    == ["alarm S2 raised", "route one stopping alarm S2", "set S1 danger 9"]
}

test "an alarm stops a route even while there's input to read" {
  var bench = with_chain()
  expect bench.say(["report S2 lost"]) == ["set S2 danger 8"]
  bench.supervisor.advance(1s, is_caught_up: false, edit bench.outbox)
  expect bench.outbox.take_text()
    == "alarm S2 raised\nroute one stopping alarm S2\nset S1 danger 9\n"
}
