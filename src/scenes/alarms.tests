// A signal that hasn't confirmed danger, and the track beyond it.
import server/scenarios { CommandResult, run_command }
import ../main { run_scene }
import ./desk { Desk, at_junction, s1_is_named }

fn with_main_and_siding_clear() -> Desk {
  var desk = at_junction()
  desk.clear_main()
  expect desk.say("request siding")
    == ["route siding waiting", "route siding setting", "set P3 normal 6"]
  expect desk.say("report P3 normal 6") == ["set S2 clear 7"]
  expect desk.say("report S2 clear 7") == ["route siding clear"]
  desk
}

test "a request waits until the signal that leads to its points confirms danger" with scenarios {
  run_scene(() => {
    var desk = at_junction()
    desk.clear_main()
    expect desk.say("report P1 reverse") == ["route main stopping lost P1", "set S1 danger 6"]
    expect desk.say("request siding") == ["route siding waiting"]
    expect desk.only_after(950ms) == ["alarm S1 raised"]
    expect desk.say("retry S1") == ["set S1 danger 7"]
    expect desk.say("report S1 danger 7")
      == ["alarm S1 over", "route main held", "route siding setting", "set P3 normal 8"]
  })
}

test "a route beyond a signal that confirms danger in time stays clear" with scenarios {
  run_scene(() => {
    var desk = with_main_and_siding_clear()
    expect desk.say("report P1 reverse") == ["route main stopping lost P1", "set S1 danger 8"]
    expect desk.say("report S1 danger 8") == ["route main held"] and desk.after(1m) == []
  })
}

test "an alarm stops and holds a clear route beyond its signal" with scenarios {
  run_scene(() => {
    var desk = with_main_and_siding_clear()
    expect desk.say("report P1 reverse") == ["route main stopping lost P1", "set S1 danger 8"]
    expect desk.only_after(1s)
      == ["alarm S1 raised", "route siding stopping alarm S1", "set S2 danger 9"]
    expect desk.say("report S2 danger 9") == ["route siding held"]
    expect desk.say("retry S1") == ["set S1 danger 10"]
    expect desk.say("report S1 danger 10") == ["alarm S1 over", "route main held"]
    expect desk.after(1m) == []
  })
}

test "the alarm of a signal with no route closes the track beyond it too" with scenarios {
  run_scene(() => {
    var desk = at_junction()
    expect desk.say("request siding").last() == "set P3 normal 3"
    expect desk.say("report P3 normal 3") == ["set S2 clear 4"]
    expect desk.say("report S2 clear 4") == ["route siding clear"]
    expect desk.say("report S1 clear") == ["set S1 danger 5"]
    expect desk.only_after(1s)
      == ["alarm S1 raised", "route siding stopping alarm S1", "set S2 danger 6"]
    expect desk.say("report S2 danger 6") == ["route siding held"]
    expect desk.say("cancel siding") == ["route siding stopping canceled", "set S2 danger 7"]
    expect desk.say("report S2 danger 7") == ["route siding released"]
    expect desk.say("request siding") == ["route siding waiting"] and desk.after(1m) == []
  })
}

test "bad news from a signal counts unless it's older than the confirmation" with scenarios {
  run_scene(() => {
    reports = "report S1 danger 1\nreport S2 danger 2\nreport S2 clear 1\nreport S1 lost 1\n"
    expect run_command("junction --attempts 1", input: "{reports}shutdown\n") == CommandResult {
      exit_code: 1,
      stdout: "set S1 danger 1\nset S2 danger 2\nset S1 danger 3\nalarm S1 raised\n",
      stderr: s1_is_named,
    }
  })
}
