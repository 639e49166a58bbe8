// Asking for a shutdown, and what it does with routes, signals and sections.
import server/scenarios { CommandResult, run_command, start_command, write_file }
import ../main { run_scene, run_scene_with }
import ./desk { Desk, s1_is_named, station_opening, with_west_clear }

test "a shutdown waits for danger before it releases a route" with scenarios {
  run_scene(() => {
    var desk = with_west_clear()
    match each("term", "int", "hup", "message") {
      "term" => desk.process.signal(:term)
      "int" => desk.process.signal(:int)
      "hup" => desk.process.signal(:hup)
      else => desk.process.type_text("shutdown\n")
    }

    expect desk.after(50ms) == ["route west stopping shutdown", "set S1 danger 6"]
    desk.process.signal(:int)
    expect desk.after(1s) == ["set S1 danger 7"]
    expect desk.say("report S1 danger 6") == [] and desk.process.exit_code() is none
    expect desk.say("report S1 danger 7") == ["route west released"]
    expect desk.process.wait_for_exit(1s) == 0 and desk.process.stderr() == ""
  })
}

test "when the input ends, the signal is sent to danger and an alarm is raised" with scenarios {
  run_scene(() => {
    var desk = with_west_clear()
    desk.process.close_input()
    expect desk.after(4s) == [
      "route west stopping shutdown",
      "set S1 danger 6",
      "set S1 danger 7",
      "set S1 danger 8",
      "alarm S1 raised",
    ]
    expect desk.process.exit_code() == 1
    expect desk.process.stderr()
      == "routes: alarm: S1 isn't confirmed at danger, so route west stays reserved\n"
  })
}

test "a line and a request to stop that come together are both obeyed" with scenarios {
  run_scene(() => {
    var desk = with_west_clear()
    desk.process.type_text("request north\n")
    desk.process.signal(:term)
    expect desk.after(50ms).sorted()
      == ["refused line 7: no such route", "route west stopping shutdown", "set S1 danger 6"]
  })
}

test "a request to stop that comes during a stall is obeyed when it ends" with scenarios {
  run_scene_with(:slow_reader(1m), () => {
    var desk = with_west_clear()
    expect desk.say("stall") == [] and desk.after(56s) == []
    desk.process.signal(:term)
    expect desk.only_after(4s)
      == ["refused line 7: not a message", "route west stopping shutdown", "set S1 danger 6"]
    expect desk.say("report S1 danger 6") == ["route west released"]
    expect desk.process.wait_for_exit(1s) == 0
  })
}

test "a shutdown waits five seconds for a stalled reader" with scenarios {
  run_scene_with(:slow_reader(1h), () => {
    var desk = with_west_clear()
    if each(true, false) {
      expect desk.say("stall\nshutdown") == []
    } else {
      expect desk.say("stall") == []
      desk.process.signal(:term)
    }

    expect desk.process.wait_for_exit(4900ms) is none and desk.process.wait_for_exit(200ms) == 3
    expect desk.process.stderr().lines() == [
      "routes: alarm: S1 isn't confirmed at danger, so route west stays reserved",
      "routes: can't send commands: nobody is reading them",
    ]
  })
}

test "requests that are read together with a shutdown are answered, and set no route"
    with scenarios {
  run_scene(() => {
    input = """
      report S1 danger 1
      report S2 danger 2
      request main

      request main
      request north
      cancel siding
      request siding
      cancel main
      report P9 lost
      shutdown
      request branch
      """
    stdout = """
      set S1 danger 1
      set S2 danger 2
      route main waiting
      refused line 5: the route is already requested
      refused line 6: no such route
      refused line 7: the route isn't requested
      route siding waiting
      route main withdrawn
      refused line 10: no such point or signal
      route siding withdrawn
      refused line 12: shutting down
      """
    expect run_command("junction", input: "{input}\n")
      == CommandResult { exit_code: 0, stdout: "{stdout}\n" }
  })
}

test "in a shutdown, a request is refused but an alarm can still be retried" with scenarios {
  run_scene(() => {
    var desk = Desk { process: start_command("table --attempts 1 --check-every 1h") }
    _ = desk.after(50ms)
    _ = desk.say("report S1 danger 1\nreport S2 danger 2\nrequest west\nrequest east")
    expect desk.say("cancel west") == ["route west stopping canceled", "set S1 danger 6"]
    expect desk.after(500ms) == []
    expect desk.say("shutdown") == ["route east stopping shutdown", "set S2 danger 7"]
    expect desk.after(500ms) == ["alarm S1 raised"]
    expect desk.say("request west\nretry S1")
      == ["refused line 7: shutting down", "set S1 danger 8"]
    expect desk.say("report S1 danger 8\nreport S2 danger 7")
      == ["alarm S1 over", "route west released", "route east released"]
    expect desk.process.exit_code() == 0
  })
}

test "every signal that's left unconfirmed is named" with scenarios {
  run_scene(() => {
    result = run_command("table --attempts 1")
    expect result.exit_code == 1
      and result.stderr.lines() == [
        "routes: alarm: S1 isn't confirmed at danger",
        "routes: alarm: S2 isn't confirmed at danger",
      ]
  })
}

test "a shutdown ends in an alarm if a signal keeps springing back" with scenarios {
  run_scene(() => {
    state = each("clear", "lost")
    var desk = Desk { process: start_command("junction") }
    expect desk.after(50ms) == ["set S1 danger 1", "set S2 danger 2"]
    expect desk.say("report S2 danger 2") == [] and desk.say("shutdown") == []
    expect desk.say("report S1 danger 1\nreport S1 {state}") == ["set S1 danger 3"]
    expect desk.say("report S1 danger 3\nreport S1 {state}") == ["set S1 danger 4"]
    expect desk.say("report S1 danger 4\nreport S1 {state}") == ["set S1 danger 5"]
    expect desk.say("report S1 danger 5\nreport S1 {state}") == ["alarm S1 raised"]
    expect desk.process.exit_code() == 1 and desk.process.stderr() == s1_is_named
  })
}

test "a shutdown checks no section, and raises no alarm for one" with scenarios {
  run_scene(() => {
    input = "report S1 danger 1\nreport S2 danger 2\nshutdown\n"
    expect run_command("station --attempts 2", input: input) == CommandResult {
      exit_code: 1,
      stdout: "{station_opening}\nset S3 danger 8\nalarm S3 raised\n",
      stderr: "routes: alarm: S3 isn't confirmed at danger\n",
    }
  })
}

test "a shutdown waits for no train, and a route that ends held exits with 0" with scenarios {
  run_scene(() => {
    write_file("line", "up S1 [T1] [T2]\n")
    var desk = Desk { process: start_command("line --check-every 1h") }
    _ = desk.after(50ms)
    expect desk.say("report S1 danger 1\nreport T1 vacant 2\nreport T2 vacant 3\nrequest up")
      == ["route up waiting", "route up setting", "set S1 clear 4"]
    expect desk.say("cancel up") == ["route up stopping canceled", "set S1 danger 5"]
    expect desk.say("report S1 danger 5") == ["route up held", "check T1 6"]
    expect desk.say("report T1 occupied 6") == []
    if each(true, false) { desk.process.close_input() } else { desk.process.signal(:term) }
    expect desk.after(50ms) == [] and desk.process.exit_code() == 0 and desk.process.stderr() == ""
  })
}
