// A signal's alarm, and a signal that springs back from danger.
import ../tables
import ./bench { Station, main_is_held, with_up_clear }

const main_is_lost = ["request main", "report P1 lost"]

// S1 has been sent back to danger as often as it may be, with `siding` clear beyond it.
fn with_s1_worn_out(main_lines: [Str]) -> Station {
  var station = Station.new(tables.junction)
  for line in main_lines { _ = station.say(line) }
  _ = station.say("request siding")
  for _ in 0..3 { expect station.say("report S1 lost")[0] == "set S1 danger" }
  station
}

test "an alarm stops a route over a section beyond its signal" {
  var station = with_up_clear()
  expect station.say("request spur").last() == "route spur clear"
  station.silent.add("S1")
  _ = station.say("cancel up")
  expect station.wait(1m)
    == ["alarm S1 raised", "route spur stopping alarm S1", "set S3 danger", "route spur held"]
}

test "a signal that keeps springing back raises its alarm, which stops a route beyond it" {
  var station = Station.new(tables.junction)
  expect station.say("request siding").last() == "route siding clear"
  for _ in 0..3 { expect station.say("report S1 clear") == ["set S1 danger"] }
  expect station.say("report S1 clear")
    == ["alarm S1 raised", "route siding stopping alarm S1", "set S2 danger", "route siding held"]
  expect station.say("retry S1") == ["set S1 danger", "alarm S1 over"]
  expect station.say("report S1 clear") == ["set S1 danger"]
}

test "a signal's count of springs starts again when a route from it is reserved" {
  var station = with_s1_worn_out([])
  expect station.say("request main").last() == "route main clear"
  expect station.say("cancel main").last() == "route main released"
  for _ in 0..3 { expect station.say("report S1 clear") == ["set S1 danger"] }
  expect station.say("report S1 clear")[0] == "alarm S1 raised"
}

test "neither time, a cancel nor a shutdown starts that count again" {
  var station = with_s1_worn_out(main_is_lost)
  expect station.wait(1m) == []
  expect station.say(each("cancel main", "shutdown")).has("route main released")
  expect station.say("report S1 clear")[0] == "alarm S1 raised"
}

test "a spring that stops a route that's setting counts, and a fall from clear doesn't" {
  (silent, allowed) = each(("P1", 2), ("P3", 3))
  var station = Station.new(tables.junction, silent: [silent])
  _ = station.say("request main")
  expect station.say("report S1 lost") == main_is_held("lost S1")
  for _ in 0..allowed {
    expect station.say("report S1 lost") == ["set S1 danger", "route main held"]
  }

  expect station.say("report S1 lost") == ["alarm S1 raised"] and station.wait(1s) == []
}

test "the alarm for a spring comes before a line that's read with it" {
  var station = with_s1_worn_out(main_is_lost)
  station.hand_over("report S1 clear")
  shown = station.say(each("retry S1", "cancel main", "shutdown"))
  expect shown[..2] == ["alarm S1 raised", "route siding stopping alarm S1"]
  expect shown.has("set S1 danger") and shown.has("alarm S1 over")
}
