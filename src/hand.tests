import ./wire { lines_from, report_from }

const timing = Timing { move_timeout: 5s, reply_timeout: 1s, check_every: 1s, attempts: 3 }

type Bench { moves: HandMoves = HandMoves.new(), outbox: Outbox = Outbox.new(1) }

// Each of these takes a step, and returns the lines that it causes.
fn Bench.sent_at(edit self, now: Duration) -> List<Text> {
  @moves.expire(now, edit @outbox)
  for point in @moves.unsent() { @moves.send(point, now, timing, edit @outbox) }
  lines_from(edit @outbox)
}

fn Bench.hear(edit self, now: Duration, words: Str) -> List<Text> {
  @moves.hear(report_from(words), now, edit @outbox)
  @sent_at(now)
}

fn accepted() -> Bench {
  var bench = Bench {}
  bench.moves.accept("P1", :reverse, 0s, timing, edit bench.outbox)
  bench
}

fn moving() -> Bench {
  var bench = accepted()
  expect bench.sent_at(0s) == ["set P1 reverse 1"]
  bench
}

test "only the answer to its command, in its position, ends a move" {
  var bench = moving()
  other = each(
    "P1 reverse",
    "P1 reverse 0",
    "P1 reverse 2",
    "P1 normal 1",
    "P1 lost",
    "P1 lost 1",
    "P2 reverse 1",
  )
  expect bench.hear(1s, other) == []
  expect bench.hear(4999ms, "P1 reverse 1") == ["point P1 reverse"]
  expect bench.hear(4999ms, "P1 reverse 1") == [] and bench.moves.due() is none
}

test "a move that isn't answered in time fails, with no retry" {
  var bench = moving()
  expect bench.moves.due() == 5s and bench.sent_at(4999ms) == []
  shown = if each(true, false) { bench.sent_at(5s) } else { bench.hear(5s, "P1 reverse 1") }
  expect shown == ["point P1 failed"] and bench.moves.due() is none
}

test "a second move fails the first, and doesn't take its answer" {
  var bench = moving()
  bench.moves.accept("P1", :reverse, 1s, timing, edit bench.outbox)
  expect bench.hear(1s, each("P1 reverse", "P1 reverse 1"))
    == ["point P1 failed", "set P1 reverse 2"]
  expect bench.hear(2s, "P1 reverse 1") == []
  expect bench.hear(5s, "P1 reverse 2") == ["point P1 reverse"]
}

test "a command that goes out late has all its time, but doesn't wait for ever" {
  var late = accepted(), too_late = accepted()
  expect late.sent_at(4s) == ["set P1 reverse 1"] and late.moves.due() == 9s
  expect too_late.sent_at(5s) == ["point P1 failed"]
}

test "each point's move keeps its own time" {
  var bench = moving()
  bench.moves.accept("P2", :normal, 2s, timing, edit bench.outbox)
  expect bench.sent_at(2s) == ["set P2 normal 2"] and bench.moves.due() == 5s
  expect bench.sent_at(5s) == ["point P1 failed"] and bench.moves.due() == 7s
  expect bench.hear(6s, "P2 normal 2") == ["point P2 normal"]
}
