// Moving a point by hand.
import ../messages { Refusal }
import ../tables
import ./bench { Station, main_is_held, main_is_set }

const p1_is_reversed: List<Text> = ["set P1 reverse", "point P1 reverse"]

test "a point is swung by hand, and sticks on the way back" {
  var station = Station.new(tables.crossing)
  expect station.say("move P1 reverse") == p1_is_reversed
  station.silent.add("P1")
  expect station.say("move P1 normal") == ["set P1 normal"]
  number = copy station.latest["P1"]
  expect station.wait(4999ms) == [] and station.wait(1ms) == ["point P1 failed"]
  expect station.say("report P1 normal {number}") == [] and station.wait(1m) == []
  expect station.latest["P1"] == number
}

test "a point can be moved by hand once its route has released it" {
  var station = Station.new(tables.crossing)
  expect station.say("request main")[1..] == main_is_set
  expect station.say("move P1 reverse") fails Refusal.point_reserved
  expect station.say("report T1 occupied") == main_is_held("train")
  expect station.say("report T2 occupied") == []
  expect station.say("report T1 vacant") == ["route main passed T1"]
  expect station.say("move P1 reverse") == p1_is_reversed
  expect station.say("move P2 reverse") fails Refusal.point_reserved
}

test "a route takes a point from a move by hand, whose answer isn't its detection" {
  var station = Station.new(tables.crossing, silent: ["P1"])
  position = each("normal", "reverse")
  expect station.say("move P1 {position}") == ["set P1 {position}"]
  first = copy station.latest["P1"]
  expect station.say("request main") == [
    "route main waiting", "route main setting", "point P1 failed", "set P1 normal", "set P2 normal",
  ]
  expect station.say("report P1 {position} {first}") == []
  expect station.say("report P1 normal {station.latest["P1"]}")
    == ["set S1 clear", "route main clear"]
}

test "a point isn't moved by hand unless its section is vacant" {
  cause = each("occupied", "lost", "unknown", "run out")
  var station =
    Station.new(tables.crossing, silent: if cause == "unknown" { ["T1"] } else { ["T2"] })
  if cause is "occupied" | "lost" { _ = station.say("report T1 {cause}") }
  if cause == "run out" { station.now = 4s }
  expect station.say("move P1 reverse") fails Refusal.not_vacant
}

test "a point isn't moved by hand in a section that a route holds" {
  var station = Station.new("up S1 [T1] [T2]\nbay S2 [T2] P1=reverse")
  _ = station.say("request up")
  expect station.say("move P1 reverse") fails Refusal.section_reserved
  _ = station.say("cancel up")
  expect station.say("move P1 reverse") == p1_is_reversed
}

test "a point is moved by hand beyond a clear signal, but not beyond one that owes danger" {
  var station = Station.new("up S1 P2=normal\nbay S2 P1=reverse\naside S1 P1=normal")
  expect station.say("request up").last() == "route up clear"
  expect station.say("move P1 reverse") == p1_is_reversed
  station.silent.add("S1")
  _ = station.say("cancel up")
  expect station.say("move P1 reverse") fails Refusal.unprotected
  expect station.wait(1m).last() == "alarm S1 raised"
  expect station.say("move P1 reverse") fails Refusal.unprotected
  station.silent.clear()
  _ = station.say("retry S1")
  expect station.say("move P1 reverse") == p1_is_reversed
}

test "a move by hand fails unsent if what's read with it rules it out" {
  var station = Station.new(tables.crossing)
  (line, shown) = each(
    ("report T1 occupied", "point P1 failed"),
    ("report S1 clear", "set S1 danger, point P1 failed"),
    ("shutdown", "point P1 failed"),
    ("move P1 normal", "point P1 failed, set P1 normal, point P1 normal"),
    (
      "request main",
      "route main waiting, route main setting, point P1 failed, {main_is_set[1..].join(", ")}",
    ),
  )
  station.hand_over("move P1 reverse")
  expect station.say(line).join(", ") == shown
}

test "a move that's refused leaves an earlier one under way" {
  var station = Station.new(tables.crossing, silent: ["P1"])
  expect station.say("move P1 reverse") == ["set P1 reverse"]
  expect station.say("report T1 occupied") == []
  expect station.say("move P1 normal") fails Refusal.not_vacant
  expect station.say("report P1 reverse {station.latest["P1"]}") == ["point P1 reverse"]
}

test "a shutdown fails a move by hand, and is the reason for refusing a reserved point" {
  var station = Station.new(tables.crossing, silent: ["P1"])
  for line in ["move P1 reverse", "request cross"] { _ = station.say(line) }
  station.silent.add("S4")
  expect station.say("shutdown")
    == ["point P1 failed", "route cross stopping shutdown", "set S4 danger"]
  expect station.say("move P2 normal") fails Refusal.shutting_down
}
