// Points and sections that are checked, stick or fall silent.
import server/scenarios { CommandResult, run_command, start_command, write_file }
import ../main { run_scene }
import ./desk { Desk, station_opening, with_west_clear, with_west_setting }

test "silent points send a clear signal back to danger" with scenarios {
  run_scene(() => {
    var desk = with_west_clear("--check-every 2s --reply-timeout 500ms --attempts 1")
    expect desk.after(2s) == ["check P1 6", "check P2 7"]
    expect desk.after(500ms) == ["route west stopping lost P1", "set S1 danger 8"]
    expect desk.say("report S1 danger 8") == ["route west held"]
  })
}

test "by default, silent points keep a signal clear for four seconds" with scenarios {
  run_scene(() => {
    var desk = with_west_clear("")
    expect desk.only_after(950ms) == ["check P1 6", "check P2 7"]
    expect desk.only_after(1s) == ["check P1 8", "check P2 9"]
    expect desk.only_after(1s) == ["check P1 10", "check P2 11"]
    expect desk.only_after(1s) == ["route west stopping lost P1", "set S1 danger 12"]
  })
}

test "a clear isn't sent again while a point has missed a check" with scenarios {
  run_scene(() => {
    var desk = with_west_setting("")
    expect desk.say("report P2 reverse 4\nreport P1 normal 3") == ["set S1 clear 5"]
    expect desk.only_after(1s) == ["check P1 6", "check P2 7", "set S1 clear 8"]
    expect desk.only_after(1s) == ["check P1 9", "check P2 10"]
    expect desk.only_after(1s) == ["route west stopping timeout S1", "set S1 danger 11"]
  })
}

test "a clear is sent again once the point that missed a check has answered" with scenarios {
  run_scene(() => {
    var desk = with_west_setting("--attempts 4")
    expect desk.say("report P2 reverse 4\nreport P1 normal 3") == ["set S1 clear 5"]
    expect desk.after(2s).last_items(2) == ["check P1 9", "check P2 10"]
    expect desk.say("report P1 normal 9\nreport P2 reverse 10\nreport S1 clear 8") == []
    expect desk.only_after(910ms) == ["set S1 clear 11"]
    expect desk.say("report S1 clear 11").has("route west clear")
  })
}

test "by default, stuck points get three attempts of five seconds" with scenarios {
  run_scene(() => {
    var desk = with_west_setting("")
    expect desk.only_after(5s) == ["set P1 normal 5", "set P2 reverse 6"]
    expect desk.only_after(5s) == ["set P1 normal 7", "set P2 reverse 8"]
    expect desk.only_after(5s) == ["route west stopping timeout P1", "set S1 danger 9"]
  })
}

test "one route is set while another's point is stuck" with scenarios {
  run_scene(() => {
    var desk = Desk {
      process: start_command("table --move-timeout 2s --attempts 2 --check-every 1h"),
    }

    _ = desk.after(50ms)
    _ = desk.say("report S1 danger 1\nreport S2 danger 2\nrequest west\nrequest east")
    expect desk.say("report P1 normal 3\nreport P3 normal 5") == ["set S2 clear 6"]
    expect desk.say("report S2 clear 6") == ["route east clear"]
    expect desk.after(2s) == ["set P2 reverse 7"]
    expect desk.after(2s) == ["route west stopping timeout P2", "set S1 danger 8"]
    expect desk.say("report S1 danger 8") == ["route west released"]
  })
}

test "every section is checked at the start, after the signals" with scenarios {
  run_scene(() => {
    input = """
      report S1 danger 1
      report S2 danger 2
      report S3 danger 3
      report T1 vacant 4
      report T2 vacant 5
      report T3 occupied 6
      report T4 vacant
      request main
      request bay
      shutdown
      """
    news = "route main waiting\nroute bay waiting\nroute main withdrawn\nroute bay withdrawn\n"
    expect run_command("station", input: "{input}\n")
      == CommandResult { exit_code: 0, stdout: "{station_opening}\n{news}" }
  })
}

test "a silent section's alarm can be retried, and doesn't change the exit code" with scenarios {
  run_scene(() => {
    write_file("spur", "spur S1 [T1]\n")
    var desk = Desk { process: start_command("spur --attempts 1") }
    expect desk.after(50ms) == ["set S1 danger 1", "check T1 2"]
    expect desk.say("report S1 danger 1\nretry T1")
      == ["refused line 2: there's no alarm for that section"]
    expect desk.only_after(950ms) == ["alarm T1 raised"] and desk.after(1m) == []
    expect desk.say("retry T1") == ["check T1 3"]
    expect desk.say("report T1 occupied 3") == ["alarm T1 over"]
    expect desk.only_after(1s) == ["check T1 4"] and desk.only_after(1s) == ["alarm T1 raised"]
    expect desk.say("retry T1\nshutdown") == []
    expect desk.process.exit_code() == 0 and desk.process.stderr() == ""
  })
}
