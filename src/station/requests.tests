// When a request for sections waits, and when it lets others by.
import ../tables
import ./bench { Station, bay_is_set, main_is_set, with_up_clear }

test "opposing routes that share only a section take turns" {
  var station = with_up_clear()
  expect station.say("request down") == ["route down waiting"] and station.wait(1m) == []
  expect station.say("cancel up").last_items(4)
    == ["route up released", "route down setting", "set S2 clear", "route down clear"]
}

test "a waiting request keeps a later one off its sections" {
  var station = with_up_clear()
  expect station.say("request aside") == ["route aside waiting"]
  expect station.say("request spur") == ["route spur waiting"]
  expect station.say("cancel aside").last() == "route spur clear"
}

test "no section is reserved beyond a signal that hasn't confirmed danger" {
  var station = with_up_clear()
  station.silent.add("S1")
  expect station.say("cancel up") == ["route up stopping canceled", "set S1 danger"]
  expect station.say("request spur") == ["route spur waiting"]
  expect station.wait(1m) == ["alarm S1 raised"]
  station.silent.clear()
  expect station.say("retry S1").has("route spur clear")
}

test "a train that's standing in a request's way is given a way out" {
  var station = Station.new(tables.station)
  expect station.say(each("report T3 occupied", "report T3 lost")) == []
  expect station.say("request main") == ["route main waiting"]
  expect station.say("request back") == [
    "route back waiting",
    "route back setting",
    "set P2 normal",
    "set P1 normal",
    "set S3 clear",
    "route back clear",
  ]
  expect station.say("report T4 occupied")
    == ["route back stopping occupied T4", "set S3 danger", "route back held"]
  expect station.say("report T4 vacant") == [] and station.wait(1m) == []
}

test "a request that has let others by keeps its place" {
  var station = Station.new(tables.station)
  for line in ["report T3 occupied", "request main", "request bay", "request back"] {
    _ = station.say(line)
  }

  expect station.say("report T3 vacant") == []
  expect station.say("cancel bay").last_items(5) == main_is_set
}

test "a request lets nobody by for a train that another route holds" {
  var station = with_up_clear()
  _ = station.say("report T2 occupied")
  expect station.say("request down") == ["route down waiting"]
  expect station.say("request away") == ["route away waiting"]
}

test "a request lets nobody by for a section that has yet to answer, until that's lost" {
  var station = Station.new(tables.station, silent: ["T3"])
  expect station.say("request main") == ["route main waiting"]
  expect station.say("request bay") == ["route bay waiting"]
  expect station.say("report T3 vacant") == [] and station.wait(2999ms) == []
  expect station.wait(1ms) == ["alarm T3 raised"] + bay_is_set
}
