import ./wire { lines_from, report_from }

const timing = Timing { move_timeout: 5s, reply_timeout: 1s, check_every: 10s, attempts: 2 }

type Bench { post: Post, outbox: Outbox = Outbox.new(1), now: Duration = 0s }

// Each of these takes a step, and returns the lines that it causes.
fn Bench.sent(edit self) -> List<Text> {
  if @post.is_alarm_due(@now, timing) { @post.raise_alarm(edit @outbox) }
  @post.advance(@now, timing, is_caught_up: true, edit @outbox)
  lines_from(edit @outbox)
}

fn Bench.hear(edit self, words: Str) -> List<Text> {
  report = report_from(words)
  if report.device == "S1" {
    _ = @post.hear_signal(report, Map(), @now, timing, edit @outbox)
  } else {
    @post.hear_point(report, @now, timing, edit @outbox)
  }

  @sent()
}

fn Bench.cancel(edit self) -> List<Text> {
  @post.cancel(:canceled, edit @outbox)
  @sent()
}

fn Bench.ask_again(edit self, is_retry: Bool) -> List<Text> {
  if not is_retry { return @cancel() }
  @post.retry()
  @sent()
}

fn Bench.wait_until_due(edit self) -> List<Text> {
  @now = @post.due() else panic("nothing is due")
  @sent()
}

fn setting() -> Bench {
  var bench = Bench { post: Post.new("S1") }
  expect bench.sent() == ["set S1 danger 1"] and not bench.post.is_available()
  expect bench.hear("S1 danger 1") == []
  bench.post.reserve(layout.parse("main S1 P1=normal P2=reverse").routes["main"], edit bench.outbox)
  expect bench.sent() == ["route main setting", "set P1 normal 2", "set P2 reverse 3"]
  bench
}

fn clearing() -> Bench {
  var bench = setting()
  expect bench.hear("P2 reverse 3") == []
  expect bench.hear("P1 normal 2") == ["set S1 clear 4"]
  bench
}

fn clear() -> Bench {
  var bench = clearing()
  expect bench.hear("S1 clear 4") == ["route main clear"]
  bench
}

test "a canceled route is released only by a fresh confirmation of danger" {
  var bench = clear()
  expect bench.cancel() == ["route main stopping canceled", "set S1 danger 5"]
  expect bench.cancel() == []
  expect bench.hear(each("S1 danger 1", "S1 danger 4", "S1 danger", "S1 clear 4")) == []
  expect bench.post.holds("P1")
  expect bench.hear("S1 danger 5") == ["route main released"]
  expect bench.post.is_available() and not bench.post.holds("P1") and bench.post.due() is none
}

test "detections that come after a cancel don't clear the signal" {
  var bench = setting()
  expect bench.cancel() == ["route main stopping canceled", "set S1 danger 4"]
  expect bench.hear("P1 normal 2") == [] and bench.hear("P2 reverse 3") == []
}

test "a stuck point is retried alone, and then the route times out" {
  var bench = setting()
  expect bench.hear("P1 normal 2") == [] and bench.hear("P2 normal 3") == []
  expect bench.wait_until_due() == ["set P2 reverse 4"] and bench.now == 5s
  expect bench.wait_until_due() == ["route main stopping timeout P2", "set S1 danger 5"]
  expect bench.hear("S1 danger 5") == ["route main released"]
}

test "a signal that doesn't answer a clear is sent back to danger" {
  var bench = clearing()
  expect bench.wait_until_due() == ["set S1 clear 5"]
  expect bench.wait_until_due() == ["route main stopping timeout S1", "set S1 danger 6"]
}

test "a lost detection stops the route, which is held until it's canceled" {
  var bench = if each(true, false) { clear() } else { clearing() }
  expect bench.hear(each("P2 lost", "P2 normal", "P2 lost 3"))
    == ["route main stopping lost P2", "set S1 danger 5"]
  expect bench.hear("S1 danger 5") == ["route main held"]
  expect bench.hear("P2 reverse 3") == [] and bench.post.holds("P2") and bench.post.due() is none
  expect bench.cancel() == ["route main stopping canceled", "set S1 danger 6"]
  expect bench.hear("S1 danger 6") == ["route main released"]
}

test "a point that falls silent under a clear signal has lost its detection" {
  var bench = clear()
  expect bench.wait_until_due() == ["check P1 5", "check P2 6"] and bench.hear("P1 normal 5") == []
  expect bench.wait_until_due() == ["check P2 7"]
  expect bench.wait_until_due() == ["route main stopping lost P2", "set S1 danger 8"]
  expect bench.hear("S1 danger 8") == ["route main held"]
}

test "a signal that changes by itself stops its route" {
  var dropped = clear(), risen = setting()
  expect dropped.hear(each("S1 danger", "S1 lost"))
    == ["route main stopping lost S1", "set S1 danger 5"]
  expect risen.hear(each("S1 clear", "S1 lost"))
    == ["route main stopping lost S1", "set S1 danger 4"]
}

test "without a confirmation of danger, the points stay reserved under an alarm" {
  var bench = clear()
  _ = bench.cancel()
  expect bench.wait_until_due() == ["set S1 danger 6"]
  expect bench.wait_until_due() == ["alarm S1 raised"] and bench.post.due() is none
  expect bench.hear("S1 danger 6") == [] and bench.post.holds("P1")
  expect bench.cancel() == ["set S1 danger 7"]
  expect bench.hear("S1 danger 7") == ["alarm S1 over", "route main released"]
}

test "asking again in the middle of a round earns no more attempts" {
  var bench = clear()
  _ = bench.cancel()
  expect bench.wait_until_due() == ["set S1 danger 6"]
  expect bench.wait_until_due() == ["alarm S1 raised"]
  is_retry = each(true, false)
  expect bench.ask_again(is_retry) == ["set S1 danger 7"] and bench.ask_again(is_retry) == []
  expect bench.wait_until_due() == ["set S1 danger 8"] and bench.ask_again(is_retry) == []
  expect bench.wait_until_due() == ["alarm S1 raised"] and bench.post.due() is none
}

test "the signal doesn't clear while a detected point has a check overdue" {
  var bench = setting()
  expect bench.hear("P1 normal 2") == []
  bench.now = 9s
  expect bench.sent() == ["set P2 reverse 4"]
  expect bench.wait_until_due() == ["check P1 5"] and bench.wait_until_due() == ["check P1 6"]
  expect bench.hear("P2 reverse 4") == []
  expect bench.hear("P1 normal 6") == ["set S1 clear 7"]
}

test "each point of a long route is waited for, checked and missed" {
  var bench = Bench { post: Post.new("S1") }, line = "long S1"
  for at in 0..40 { line.add(" P{at}=normal") }
  _ = bench.sent()
  _ = bench.hear("S1 danger 1")
  bench.post.reserve(layout.parse(line).routes["long"], edit bench.outbox)
  expect bench.sent().size == 41

  // One point is detected first, and is the first to fall silent.
  first = each(0..40)
  expect bench.hear("P{first} normal {first + 2}") == []
  bench.now = 4s
  var sent = List<Text>()
  for at in 0..40 {
    if at == first { continue }
    expect sent == []
    sent = bench.hear("P{at} normal {at + 2}")
  }

  expect sent == ["set S1 clear 42"] and bench.hear("S1 clear 42") == ["route long clear"]
  expect bench.wait_until_due() == ["check P{first} 43"] and bench.now == 10s
  expect bench.wait_until_due() == ["check P{first} 44"]
  expect bench.wait_until_due() == ["route long stopping lost P{first}", "set S1 danger 45"]
}
