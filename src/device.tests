import ./wire { report_from }

const timing = Timing { move_timeout: 5s, reply_timeout: 1s, check_every: 2s, attempts: 3 }

type Bench { device: Device, outbox: Outbox = Outbox.new(1) }

fn Bench.sent_at(edit self, now: Duration) -> Text {
  @device.advance(now, timing, edit @outbox)
  @outbox.take_text()
}

// Hands it a report, and returns whether it's then confirmed.
fn Bench.confirmed_after(edit self, now: Duration, words: Str) -> Bool {
  @device.hear(report_from(words), now, timing)
  @device.is_confirmed()
}

fn moving_point() -> Bench {
  var bench = Bench { device: Device.new("P1", :lies(:normal)) }
  expect bench.sent_at(0s) == "set P1 normal 1\n"
  bench
}

test "a silent point is commanded three times, and then given up" {
  var point = moving_point()
  expect point.sent_at(4999ms) == ""
  expect point.sent_at(5s) == "set P1 normal 2\n"
  expect point.sent_at(10s) == "set P1 normal 3\n"
  expect point.sent_at(14999ms) == "" and not point.device.has_given_up()
  expect point.sent_at(15s) == "" and point.device.has_given_up()
  expect not point.confirmed_after(15s, "P1 normal 3") and point.sent_at(1h) == ""
}

test "only a timely answer to the latest command confirms" {
  var point = moving_point()
  expect not point.confirmed_after(5s, "P1 normal 1")
  expect point.sent_at(5s) == "set P1 normal 2\n"
  expect not point.confirmed_after(6s, each("P1 normal 1", "P1 normal 3", "P1 normal", "P1 lost 1"))
  expect point.confirmed_after(9999ms, "P1 normal 2")
}

test "a reply that bad news has overtaken doesn't confirm" {
  var point = moving_point()
  expect not point.confirmed_after(1s, each("P1 lost", "P1 reverse 1", "P1 clear"))
  expect not point.confirmed_after(2s, "P1 normal 1")
  expect point.sent_at(2s) == "" and point.sent_at(5s) == "set P1 normal 2\n"
  expect point.confirmed_after(6s, "P1 normal 2")
}

test "a detected point is checked, and loses its detection if it falls silent" {
  var point = moving_point()
  expect point.confirmed_after(1s, "P1 normal 1")
  expect point.sent_at(2999ms) == ""
  expect point.sent_at(3s) == "check P1 2\n" and point.device.is_answering()
  expect point.sent_at(4s) == "check P1 3\n" and not point.device.is_answering()
  expect point.sent_at(5s) == "check P1 4\n" and point.device.is_confirmed()
  expect point.sent_at(6s) == "" and not point.device.is_confirmed()
}

test "a detection runs out on time even if its checks go out late" {
  var point = moving_point()
  expect point.confirmed_after(1s, "P1 normal 1")
  expect point.sent_at(5500ms) == "check P1 2\n" and point.device.due == 6s
  if each(true, false) {
    expect point.confirmed_after(5999ms, "P1 normal 2")
    expect point.sent_at(6s) == "" and point.device.is_confirmed()
  } else {
    _ = point.confirmed_after(6s, "P1 normal 2")
    expect point.sent_at(6s) == "" and not point.device.is_confirmed()
  }
}

test "late bad news counts, unless it's older than the detection" {
  var point = moving_point()
  expect point.sent_at(5s) == "set P1 normal 2\n" and point.confirmed_after(6s, "P1 normal 2")
  expect point.confirmed_after(7s, "P1 lost 1")
  expect point.sent_at(8s) == "check P1 3\n" and point.sent_at(9s) == "check P1 4\n"
  expect not point.confirmed_after(9s, each("P1 lost 2", "P1 reverse 3", "P1 lost 4", "P1 lost"))
}

test "a confirmed signal is left alone until it says otherwise" {
  var signal = Bench { device: Device.new("S1", :shows(:danger)) }
  expect signal.sent_at(0s) == "set S1 danger 1\n" and signal.sent_at(1s) == "set S1 danger 2\n"
  expect signal.confirmed_after(1s, "S1 danger 2") and signal.sent_at(1h) == ""
  expect not signal.confirmed_after(1h, "S1 clear") and signal.sent_at(1h) == "set S1 danger 3\n"
}
