// Moving a point by hand.
import server/scenarios { CommandResult, run_command, write_file }
import ../main { run_scene }
import ./desk { at_junction, chatter, station_opening }

test "a move is refused if it's misspelled, names no point or comes in a shutdown" with scenarios {
  run_scene(() => {
    write_file("fork", "main S1 P1=normal P2=normal\nbranch S2 P2=reverse\n")
    (lines, first_line, reasons) = each(
      (
        "move P9 normal\nmove S1 normal\nmove main reverse\nshutdown\n",
        3,
        "no such point\n".repeat(3),
      ),
      (
        "move P1\nmove P1 lost\nmove S1 clear\nmove P1 normal 3\nshutdown\n",
        3,
        "not a message\n".repeat(4),
      ),
      ("shutdown\nmove P1 reverse\nmove P9 reverse\n", 4, "shutting down\nno such point\n"),
    )
    var stdout = "set S1 danger 1\nset S2 danger 2\n"
    for at, reason in reasons.lines() { stdout.add("refused line {first_line + at}: {reason}\n") }
    expect run_command("fork", input: "report S1 danger 1\nreport S2 danger 2\n{lines}")
      == CommandResult { exit_code: 0, stdout }
  })
}

test "a section can't be moved" with scenarios {
  run_scene(() => {
    input = """
      report S1 danger 1
      report S4 danger 2
      report T1 vacant 3
      report T2 vacant 4
      report T3 vacant 5
      report T5 vacant 6
      move T1 reverse
      shutdown
      """
    opening = "set S1 danger 1\nset S4 danger 2\ncheck T1 3\ncheck T2 4\ncheck T3 5\ncheck T5 6\n"
    expect run_command("crossing", input: "{input}\n")
      == CommandResult { exit_code: 0, stdout: "{opening}refused line 7: no such point\n" }
  })
}

test "a move needs its section vacant and its signals at danger, and each accepted one ends"
    with scenarios {
  run_scene(() => {
    input = """
      report S1 danger 1
      report S2 danger 2
      move P1 reverse
      report T1 vacant 4
      move P1 reverse
      report S3 danger 3
      move P1 reverse
      move P1 normal
      shutdown
      """
    answers = """
      refused line 3: the point's section isn't vacant
      refused line 5: the point is beyond a signal that hasn't confirmed danger
      point P1 failed
      point P1 failed
      """
    expect run_command("station", input: "{input}\n")
      == CommandResult { exit_code: 0, stdout: "{station_opening}\n{answers}\n" }
  })
}

test "by default, a move by hand has five seconds, and any shutdown fails it" with scenarios {
  run_scene(() => {
    var desk = at_junction("")
    expect desk.say("move P1 reverse") == ["set P1 reverse 3"]
    expect desk.say("report P1 reverse 3") == ["point P1 reverse"] and desk.after(1m) == []
    expect desk.say("move P1 reverse") == ["set P1 reverse 4"]
    expect desk.only_after(5s) == ["point P1 failed"] and desk.after(1m) == []
    expect desk.say("move P1 normal") == ["set P1 normal 5"]
    if each(true, false) { desk.process.close_input() } else { desk.process.signal(:term) }
    expect desk.after(50ms) == ["point P1 failed"]
    expect desk.process.exit_code() == 0 and desk.process.stderr() == ""
  })
}

test "a move by hand waits for a backlog to be read, and fails if bad news is in it"
    with scenarios {
  run_scene(() => {
    var desk = at_junction()
    expect desk.say("move P1 reverse\n{chatter()}") == ["set P1 reverse 3"]
    expect desk.say("move P2 reverse\n{chatter()}report S1 clear")
      == ["set S1 danger 4", "point P2 failed"]
    expect desk.say("move P2 reverse")
      == ["refused line 20007: the point is beyond a signal that hasn't confirmed danger"]
  })
}
