// Releasing a route behind a train.
import ../messages { Refusal }
import ./bench { Station, bay_is_set, main_is_held, with_bay_waiting, with_main_clear }

fn with_train_in_t1() -> Station {
  var station = with_bay_waiting()
  expect station.say("report T1 occupied") == main_is_held("train")
  station
}

fn with_train_in_t2() -> Station {
  var station = with_train_in_t1()
  expect station.say("report T2 occupied") == []
  expect station.say("report T1 vacant") == ["route main passed T1"] + bay_is_set
  station
}

test "a train releases its route behind it, a section at a time" {
  var station = with_train_in_t2()
  expect station.say("report T3 occupied") == []
  expect station.say("report T2 vacant") == ["route main passed T2", "route main released"]
}

test "a section that only flickers releases nothing, until the next is occupied" {
  var station = with_train_in_t1()
  for line in ["report T1 vacant", "report T2 lost", "report T2 occupied 1", "report T3 occupied"] {
    expect station.say(line) == [] and station.wait(1m) == []
  }

  expect station.say("report T2 occupied") == ["route main passed T1"] + bay_is_set
}

test "a signal that sticks behind a train keeps the whole route until it confirms" {
  var station = with_main_clear()
  station.silent.add("S1")
  expect station.say("report T1 occupied") == ["route main stopping train", "set S1 danger"]
  for line in ["report T2 occupied", "report T1 vacant", "report T3 occupied", "report T2 vacant"] {
    expect station.say(line) == []
  }

  expect station.wait(999ms) == [] and station.wait(1ms) == ["set S1 danger"]
  expect station.wait(1m) == ["set S1 danger", "alarm S1 raised"]
  station.silent.clear()
  expect station.say("retry S1") == [
    "set S1 danger",
    "alarm S1 over",
    "route main passed T1",
    "route main passed T2",
    "route main released",
  ]
}

test "a wagon that's left behind keeps the sections ahead of it" {
  var station = with_train_in_t1()
  for line in ["report T2 occupied", "report T3 occupied", "report T2 vacant", "report T1 lost"] {
    expect station.say(line) == []
  }

  expect station.say("report T1 vacant")
    == ["route main passed T1", "route main passed T2", "route main released"] + bay_is_set
}

test "a section and its point answer to their new route once they have been passed" {
  var station = with_train_in_t2()
  (line, reason) = each(("report T1 occupied", "train"), ("report P1 lost", "lost P1"))
  expect station.say(line) == ["route bay stopping {reason}", "set S2 danger", "route bay held"]
  expect station.say("report T3 occupied") == []
  expect station.say("report T2 vacant") == ["route main passed T2", "route main released"]
}

test "a cancel behind a train waits only for the sections that the route still holds" {
  var station = with_train_in_t2()
  _ = station.say("report T1 occupied")
  expect station.say("request main") fails Refusal.already_requested
  expect station.say("cancel main") == main_is_held("canceled")
  expect station.say("report T2 vacant") == ["route main released"]
}

test "a train that stands in the last section keeps its points still" {
  var station = Station.new("left S1 [T1] P1=normal\nright S1 [T1] P1=reverse")
  _ = station.say("request left")
  _ = station.say("request right")
  expect station.say("report T1 occupied")
    == ["route left stopping train", "set S1 danger", "route left released"]
  expect station.wait(1m) == [] and station.say("report T1 vacant").has("set P1 reverse")
}
