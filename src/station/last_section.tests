// The check of a route's last section, once that route has been given up and released.
import ../device { Attempts }
import ../messages { Refusal }
import ./bench { Station, bay_is_set }

const one_section = "main S1 [T1] P1=normal\nbay S2 [T1] P1=reverse"

const main_is_released: List<Text> = [
  "route main stopping canceled",
  "set S1 danger",
  "route main released",
]

fn with_bay_waiting_for_t1(attempts: Attempts = 3) -> Station {
  var station = Station.new(one_section, attempts)
  expect station.say("request main").last() == "route main clear"
  expect station.say("request bay") == ["route bay waiting"]
  station
}

test "a cancel finds an unreported train in the route's last section" {
  var station = with_bay_waiting_for_t1()
  station.actual["T1"] = "occupied"
  expect station.say("cancel main") == main_is_released
  expect station.say("move P1 reverse") fails Refusal.not_vacant
  expect station.say("report T1 vacant") == bay_is_set
}

test "with no train, the last section is used again as soon as it has answered" {
  var station = with_bay_waiting_for_t1()
  station.silent.add("T1")
  expect station.say("cancel main") == main_is_released
  expect station.say("report T1 vacant {station.latest["T1"]}") == bay_is_set
}

test "a check of the last section that went out before the release doesn't make it vacant" {
  var station = with_bay_waiting_for_t1(attempts: each(1, 3))
  station.silent.add("T1")
  expect station.wait(1s) == []
  early = copy station.latest["T1"]
  expect station.say("cancel main") == main_is_released
  expect station.say("report T1 vacant {early}") == []
  expect station.say("report T1 vacant {station.latest["T1"]}") == bay_is_set
}

test "the last section is checked after a timeout too, and after the checks that held a route" {
  var station = Station.new("main S1 [T1] P1=normal [T2]\nbay S2 [T2]", attempts: 1, silent: ["P1"])
  for line in ["request main", "request bay"] { _ = station.say(line) }
  station.silent.add("S1")
  expect station.wait(5s) == ["route main stopping timeout P1", "set S1 danger"]
  station.actual["T2"] = "occupied"
  expect station.say("report S1 danger {station.latest["S1"]}")
    == ["route main held", "route main released"]
  expect station.say("report T2 vacant").last() == "route bay clear"
}

test "a last section that awaits its check lets nobody by, unless its vacancy had run out" {
  var station = Station.new("main S1 [T1]\nbay S2 [T1] [T2]\nspur S3 [T2]")
  for line in ["request main", "request bay", "request spur"] { _ = station.say(line) }
  station.silent.extend(["S1", "T1"])
  expect station.wait(3500ms) == [] and station.say("cancel main").last() == "set S1 danger"
  has_run_out = each(false, true)
  if has_run_out { station.now = 4s }
  shown = station.say("report S1 danger {station.latest["S1"]}")
  expect shown[0] == "route main released" and shown.has("route spur clear") == has_run_out
}

test "a route that's released behind a train, or in a shutdown, calls for no check" {
  was = with_bay_waiting_for_t1()
  var station = copy was
  expect station.say(each("report T1 occupied", "shutdown")).last() == "route main released"
  expect station.asked_since(was) == ["S1"]
}
