// Reading lines, and refusing those that make no sense.
import server/scenarios { CommandResult, run_command }
import ../main { run_scene }
import ./desk { with_west_clear }

test "a bad line is refused, and a line may come in pieces" with scenarios {
  run_scene(() => {
    var desk = with_west_clear()
    desk.process.type_bytes([0xff, '\n'])
    expect desk.say("\nhello\ncancel east") == [
      "refused line 7: not a message",
      "refused line 9: not a message",
      "refused line 10: the route isn't requested",
    ]
    desk.process.type_text("cancel w")
    expect desk.after(50ms) == []
    expect desk.say("est\r") == ["route west stopping canceled", "set S1 danger 6"]
  })
}

test "a line may end with CR LF, and the last needs no ending" with scenarios {
  run_scene(() => {
    expect run_command("junction", input: "report S1 danger 1\r\nreport S2 danger 2")
      == CommandResult { exit_code: 0, stdout: "set S1 danger 1\nset S2 danger 2\n" }
  })
}

test "a retry is refused for a point that has no alarm, as for a signal" with scenarios {
  run_scene(() => {
    retries = "retry P1\nretry S1\nretry P9\nretry main\n"
    stdout = """
      set S1 danger 1
      set S2 danger 2
      refused line 3: there's no alarm for that point
      refused line 4: there's no alarm for that signal
      refused line 5: no such point or signal
      refused line 6: no such point or signal
      """
    input = "report S1 danger 1\nreport S2 danger 2\n{retries}shutdown\n"
    expect run_command("junction", input: input)
      == CommandResult { exit_code: 0, stdout: "{stdout}\n" }
  })
}

test "a retry is refused for a section that has no alarm, in a shutdown too" with scenarios {
  run_scene(() => {
    retries = "retry T1\nretry P2\nretry T9\nshutdown\nretry T5\n"
    stdout = """
      set S1 danger 1
      set S4 danger 2
      check T1 3
      check T2 4
      check T3 5
      check T5 6
      refused line 3: there's no alarm for that section
      refused line 4: there's no alarm for that point
      refused line 5: no such point or signal
      refused line 7: there's no alarm for that section
      """
    expect run_command("crossing", input: "report S1 danger 1\nreport S4 danger 2\n{retries}")
      == CommandResult { exit_code: 0, stdout: "{stdout}\n" }
  })
}
