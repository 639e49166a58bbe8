// Bad news from a section, which stops a route that's setting or clear.
import ../tables
import ./bench { Station, main_is_held, with_bay_waiting, with_main_clear, with_up_clear }

test "a section that's occupied while its route is setting keeps the points still" {
  var station = Station.new(tables.station, silent: ["P2"])
  expect station.say("request main").last() == "set P2 normal"
  section = each("T1", "T2", "T3")
  expect station.say("report {section} occupied") == main_is_held("occupied {section}")
  expect station.say("report {section} vacant") == [] and station.wait(1m) == []
}

test "a state that doesn't fit its device stops the route as a loss does" {
  var station = with_bay_waiting()
  (device, state) =
    each(("T1", "lost"), ("T2", "normal"), ("T3", "clear"), ("P1", "occupied"), ("S1", "vacant"))
  expect station.say("report {device} {state}") == main_is_held("lost {device}")
}

test "a silent section keeps a signal clear for four seconds" {
  var station = with_main_clear()
  station.silent.add("T2")
  expect station.wait(3999ms) == []
  expect station.wait(1ms) == ["alarm T2 raised"] + main_is_held("lost T2")
}

test "a vacancy that has run out during a stall stops its route, and reserves no other" {
  var station = with_up_clear()
  station.now = 2s
  station.silent.add("T4")
  expect station.say("request spur")
    == ["route spur waiting", "route up stopping lost T1", "set S1 danger", "route up held"]
}
