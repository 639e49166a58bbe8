import ./wire { lines_from, report_from }

const timing = Timing { move_timeout: 5s, reply_timeout: 1s, check_every: 10s, attempts: 2 }

type Bench { section: Section = Section.new("T1"), outbox: Outbox = Outbox.new(1) }

// Each of these takes a step, and returns the lines that it causes.
fn Bench.sent_at(edit self, now: Duration) -> List<Text> {
  _ = @section.expire(now, timing, edit @outbox)
  @section.send_check(now, timing, edit @outbox)
  lines_from(edit @outbox)
}

fn Bench.hear(edit self, now: Duration, words: Str) -> List<Text> {
  _ = @section.hear(report_from("T1 {words}"), now, timing, edit @outbox)
  @sent_at(now)
}

fn asked() -> Bench {
  var bench = Bench {}
  expect bench.sent_at(0s) == ["check T1 1"]
  bench
}

fn vacant() -> Bench {
  var bench = asked()
  expect bench.hear(0s, "vacant 1") == [] and bench.section.is_vacant(0s, timing)
  bench
}

test "a section is checked again after each timely answer, whatever that says" {
  var bench = asked()
  (word, occupancy) = each(
    ("vacant", Occupancy.vacant),
    ("occupied", Occupancy.occupied),
    ("lost", Occupancy.lost),
    ("normal", Occupancy.lost),
    ("clear", Occupancy.lost),
  )
  expect bench.hear(500ms, "{word} 1") == [] and bench.section.occupancy == occupancy
  expect bench.sent_at(10499ms) == [] and bench.sent_at(10500ms) == ["check T1 2"]
}

test "only a timely answer to the latest check makes it vacant" {
  var bench = asked()
  expect bench.hear(1s, "vacant 1") == ["check T1 2"]
  expect bench.hear(1s, each("vacant 1", "vacant 3", "vacant")) == []
  expect bench.section.occupancy is :unknown
  expect bench.hear(1999ms, "vacant 2") == [] and bench.section.occupancy is :vacant
}

test "an answer that bad news has overtaken is timely, but doesn't make it vacant" {
  var bench = asked()
  expect bench.hear(0s, each("occupied", "lost", "occupied 0")) == []
  expect bench.hear(0s, "vacant 1") == [] and bench.section.occupancy is :occupied | :lost
  expect bench.section.due == 10s
}

test "bad news counts unless it's older than the check that last made it vacant" {
  var bench = vacant()
  expect bench.sent_at(10s) == ["check T1 2"] and bench.hear(10s, "vacant 2") == []
  expect bench.hear(10s, "occupied 1") == [] and bench.section.occupancy is :vacant
  expect bench.hear(10s, each("lost", "lost 2", "lost 9")) == []
  expect bench.hear(10s, "vacant") == ["check T1 3"]
  expect bench.hear(10s, "occupied 1") == [] and bench.section.occupancy is :lost
  expect bench.hear(10s, "vacant 3") == [] and bench.section.occupancy is :vacant
}

test "an unnumbered vacant neither renews a vacancy nor hurries its check" {
  var bench = vacant()
  expect bench.hear(9s, "vacant") == [] and not bench.section.is_vacant(12s, timing)
}

test "a flickering section gets no more attempts, and its last check keeps its time" {
  var bench = asked()
  expect bench.hear(0s, "occupied") == [] and bench.hear(0s, "vacant") == ["check T1 2"]
  expect bench.hear(0s, "occupied") == [] and bench.hear(0s, "vacant") == []
  expect bench.hear(999ms, "vacant 2") == ["check T1 3"] and bench.section.occupancy is :occupied
}

test "an unnumbered vacant that overtakes an answer isn't forgotten" {
  var bench = asked()
  expect bench.hear(0s, "vacant") == [] and bench.hear(0s, "occupied 1") == ["check T1 2"]
  expect bench.hear(0s, "occupied 2") == []
}

test "a new check replaces one that's under way, unless that's the last of its round" {
  var bench = asked()
  bench.section.ask_again()
  expect bench.sent_at(0s) == ["check T1 2"]
  bench.section.ask_again()
  expect bench.sent_at(0s) == [] and bench.hear(0s, "vacant 2") == ["check T1 3"]
}

test "a vacancy runs out during a stall, without an alarm" {
  var bench = vacant()
  expect bench.sent_at(1h) == ["check T1 2"] and bench.section.occupancy is :lost
  expect bench.hear(1h, "vacant 2") == [] and bench.section.is_vacant(1h, timing)
}

test "a vacancy runs out on time even if its check goes out late" {
  var bench = vacant()
  expect bench.sent_at(11500ms) == ["check T1 2"] and bench.section.next_deadline(timing) == 12s
  (now, occupancy) = each((11999ms, Occupancy.vacant), (12s, Occupancy.lost))
  if each(true, false) { expect bench.sent_at(now) == [] }
  expect bench.hear(now, "vacant 2") == [] and bench.section.occupancy == occupancy
}

test "a silent section raises an alarm, and isn't checked until a retry" {
  var bench = asked()
  expect bench.sent_at(1s) == ["check T1 2"] and bench.sent_at(2s) == ["alarm T1 raised"]
  expect bench.hear(2s, each("vacant 2", "vacant")) == [] and bench.section.occupancy is :lost
  bench.section.ask_again()
  expect bench.sent_at(1m) == [] and bench.section.next_deadline(timing) is none
  bench.section.retry()
  expect bench.sent_at(1m) == ["check T1 3"]
  bench.section.retry()
  expect bench.sent_at(1m) == [] and bench.sent_at(61s) == ["check T1 4"]
  if each(true, false) {
    expect bench.hear(61s, each("vacant 4", "occupied 4", "lost 4")) == ["alarm T1 over"]
  } else {
    expect bench.sent_at(62s) == ["alarm T1 raised"]
  }
}
