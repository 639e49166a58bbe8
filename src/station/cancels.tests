// Releasing a route after a cancel, a timeout or a shutdown.
import ../device { Attempts }
import ../tables
import ./bench {
  Station, bay_is_set, main_is_held, main_is_set, plain_line, with_bay_waiting, with_main_clear,
}

const long_line = "main S1 [T1] [T2] [T3] [T4] [T5]"

// `main` has been canceled, and is held only because of what that section answers.
fn with_main_canceled(section: Str, state: Str, attempts: Attempts = 3) -> Station {
  var station = Station.new(long_line, attempts)
  _ = station.say("request main")
  station.actual[section] = state
  expect station.say("cancel main") == main_is_held("canceled")
  station
}

test "a cancel checks the sections at once, and then releases the route" {
  var station = with_bay_waiting()
  station.silent.add("T3")
  expect station.say("cancel main")
    == main_is_held("canceled") + ["route main released"] + bay_is_set
}

test "a route with one section is released by the confirmation of danger" {
  var station = Station.new(plain_line)
  _ = station.say("request spur")
  expect station.say("cancel spur")
    == ["route spur stopping canceled", "set S3 danger", "route spur released"]
}

test "a cancel that comes just too late holds the route until the train has gone through" {
  var station = with_bay_waiting()
  station.actual["T1"] = "occupied"
  expect station.say("cancel main") == main_is_held("canceled")
  for line in ["report T2 occupied", "report T1 vacant", "cancel main", "report T3 occupied"] {
    expect station.say(line) == []
  }

  expect station.say("report T2 vacant") == ["route main released"] + bay_is_set
}

test "a route that times out is held for a train too" {
  var station = Station.new(tables.station, attempts: 1)
  station.silent.add("S1")
  expect station.wait(500ms) == [] and station.say("request main").last() == "set S1 clear"
  expect station.wait(999ms) == []
  station.silent.clear()
  station.actual["T2"] = "occupied"
  expect station.wait(1m) == main_is_held("timeout S1")
  expect station.say("report T2 vacant") == ["route main released"]
}

test "a check that went out before danger was confirmed releases nothing" {
  var station = Station.new(plain_line, attempts: each(1, 3))
  _ = station.say("request up")
  station.silent.add("T1")
  expect station.wait(1s) == []
  early = copy station.latest["T1"]
  expect station.say("cancel up").last() == "route up held"
  expect station.say("report T1 vacant {early}") == []
  expect station.say("report T1 vacant {station.latest["T1"]}") == ["route up released"]
}

test "a signal that wavers has to confirm danger again, and the sections are checked again" {
  var station = with_main_clear()
  station.actual["T2"] = "occupied"
  expect station.say("cancel main") == main_is_held("canceled")
  station.silent.add("S1")
  expect station.say("report S1 clear") == ["set S1 danger"]
    and station.say("report T2 vacant") == []
  station.actual["T1"] = "occupied"
  expect station.say("report S1 danger {station.latest["S1"]}") == ["route main held"]
  expect station.say("report T1 vacant") == ["route main released"]
}

test "a train that moves on between a cancel's checks is found by a new one" {
  var station = Station.new(tables.crossing)
  expect station.say("request main")[1..] == main_is_set
  expect station.say("request cross") == ["route cross waiting"]
  expect station.say("report T1 occupied") == main_is_held("train")
  expect station.say("cancel main") == main_is_held("canceled")
  station.actual["T2"] = "occupied"
  expect station.say("report T1 vacant") == [] and station.say("report T3 occupied") == []
  expect station.say("report T2 vacant") == [
    "route main released",
    "route cross setting",
    "set P2 reverse",
    "set S4 clear",
    "route cross clear",
  ]
}

test "a section that turns vacant has those ahead of it checked at once, but for the last" {
  was = with_main_canceled("T2", each("occupied", "lost"))
  var station = copy was
  station.silent.add("T4")
  expect station.say("report T2 vacant") == [] and station.asked_since(was) == ["T2", "T3", "T4"]
  expect station.say("report T4 vacant {station.latest["T4"]}") == ["route main released"]
  expect station.asked_since(was) == ["T2", "T3", "T4", "T5"]
}

test "a check that went out before an earlier section turned vacant releases nothing" {
  var station = with_main_canceled("T1", "occupied", attempts: each(1, 3))
  ahead = each("T2", "T4")
  station.silent.add(ahead)
  station.silent.add("T1")
  expect station.wait(1s) == []
  early = copy station.latest[ahead]
  expect station.say("report T1 vacant {station.latest["T1"]}") == []
  expect station.say("report {ahead} vacant {early}") == []
  expect station.say("report {ahead} vacant {station.latest[ahead]}") == ["route main released"]
}

test "a route that has timed out is checked again too" {
  var station = Station.new(tables.crossing, attempts: 1, silent: ["P1"])
  _ = station.say("request main")
  station.silent.add("S1")
  expect station.wait(5s) == ["route main stopping timeout P1", "set S1 danger"]
  station.actual["T1"] = "occupied"
  expect station.say("report S1 danger {station.latest["S1"]}") == ["route main held"]
  station.actual["T2"] = "occupied"
  expect station.say("report T1 vacant") == []
  expect station.say("report T2 vacant") == ["route main released"]
}

test "a section that the route has passed calls for no new checks" {
  var station = Station.new(long_line)
  for line in ["request main", "report T1 occupied", "report T2 occupied"] { _ = station.say(line) }
  expect station.say("report T1 vacant") == ["route main passed T1"]
  expect station.say("cancel main") == main_is_held("canceled")
  was = copy station
  expect station.say("report T1 occupied") == [] and station.say("report T1 vacant") == []
  expect station.asked_since(was) == ["T1"]
}

test "a shutdown releases a route by the vacancy that's already known" {
  var station = with_main_clear()
  station.silent.extend(["T1", "T2", "T3"])
  expect station.say("shutdown")
    == ["route main stopping shutdown", "set S1 danger", "route main released"]
  expect station.supervisor.is_finished()
}

test "a shutdown releases a canceled route that was only waiting for checks" {
  var station = with_main_clear()
  station.silent.add("T1")
  expect station.say("cancel main") == main_is_held("canceled")
  expect station.say("shutdown") == ["route main released"] and station.supervisor.is_finished()
}

test "a shutdown doesn't wait for the sections ahead to be checked again" {
  var station = with_main_canceled("T1", "occupied")
  station.silent.add("T3")
  expect station.say("report T1 vacant") == []
  expect station.say("shutdown") == ["route main released"]
}

test "a shutdown leaves a route held if a vacancy ends before danger is confirmed" {
  var station = with_main_clear()
  station.silent.extend(["S1", "T2"])
  expect station.wait(3500ms) == []
  expect station.say("shutdown") == ["route main stopping shutdown", "set S1 danger"]
  shown = if each(true, false) { station.wait(500ms) } else { station.say("report T1 occupied") }
  expect shown == []
    and station.say("report S1 danger {station.latest["S1"]}") == ["route main held"]
  expect station.supervisor.is_finished()
}
