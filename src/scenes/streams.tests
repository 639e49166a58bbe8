// An output that stalls or closes, and an input that backs up or fails.
import sim
import server/scenarios { start_command }
import ../main { run_scene, run_scene_with }
import ./desk { Desk, at_junction, chatter, with_west_clear, with_west_setting }

test "a reply that's read after its deadline doesn't count, however early it was sent"
    with scenarios {
  run_scene_with(:slow_reader(6s), () => {
    var desk = with_west_setting("--check-every 1h")
    expect desk.say("stall") == [] and desk.say("report P1 normal 3\nreport P2 reverse 4") == []
    expect desk.after(6s)
      == ["refused line 4: not a message", "set P1 normal 5", "set P2 reverse 6"]
    expect desk.say("report P1 normal 5\nreport P2 reverse 6") == ["set S1 clear 7"]
  })
}

test "a confirmation of danger that's read after its deadline releases nothing" with scenarios {
  run_scene_with(:slow_reader(2s), () => {
    var desk = with_west_clear()
    expect desk.say("cancel west") == ["route west stopping canceled", "set S1 danger 6"]
    expect desk.say("stall") == [] and desk.say("report S1 danger 6") == []
    expect desk.after(2s) == ["refused line 8: not a message", "set S1 danger 7"]
  })
}

test "a loss that came during a stall is heard before the signal can clear" with scenarios {
  run_scene_with(:slow_reader(2s), () => {
    var desk = with_west_setting("--check-every 1h")
    expect desk.say("report P1 normal 3\nstall") == []
    expect desk.say("report P2 reverse 4") == []
    expect desk.say("report P3 lost\n".repeat(each(0, 1000)) + "report P1 lost") == []
    expect desk.after(2s)
      == ["refused line 5: not a message", "route west stopping lost P1", "set S1 danger 5"]
  })
}

test "a detection that has run out during a stall doesn't clear the signal" with scenarios {
  run_scene_with(:slow_reader(1m), () => {
    var desk = with_west_setting("--move-timeout 10m")
    expect desk.say("report P1 normal 3\nstall") == [] and desk.say("report P2 reverse 4") == []
    expect desk.after(1m)
      == ["refused line 5: not a message", "route west stopping lost P1", "set S1 danger 5"]
  })
}

test "input that came during a stall is read before an overdue deadline is acted on"
    with scenarios {
  run_scene_with(:slow_reader(2s), () => {
    var desk = with_west_clear("--check-every 1s")
    expect desk.say("stall") == [] and desk.say("report P2 lost") == []
    expect desk.after(2s)
      == ["refused line 7: not a message", "route west stopping lost P2", "set S1 danger 6"]
  })
}

test "a loss that's waiting to be read keeps the signal from clearing" with scenarios {
  (piece_size, between) = if each(true, false) { (18, "") } else { (65_536, chatter()) }
  run_scene_with(:narrow_input(piece_size), () => {
    var desk = with_west_setting("")
    expect desk.say("report P1 normal 3\nreport P2 reverse 4\n{between}report P1 lost")
      == ["route west stopping lost P1", "set S1 danger 5"]
  })
}

test "a signal's bad news that's waiting to be read keeps its points still" with scenarios {
  run_scene(() => {
    var desk = with_west_setting("")
    expect desk.say("request east\n{chatter()}report S2 clear")
      == ["route east waiting", "set S2 danger 5"]
  })
}

test "a clear goes out once a backlog has been read, wherever that ends" with scenarios {
  run_scene(() => {
    var desk = with_west_setting("--check-every 1h")
    replies = "report P1 normal 3\nreport P2 reverse 4"
    size = each(32_767, 32_768, 32_769, 65_536, 150_000)
    expect desk.say(replies.pad_end(size - 1)) == ["set S1 clear 5"]
  })
}

test "with nothing to do, it sleeps, even after a backlog" with scenarios {
  run_scene_with(:counted_input, () => {
    var desk = with_west_clear()
    expect desk.say(chatter()) == []
    reads = desk.process.stderr().lines().size
    expect reads > 0 and desk.after(1s) == [] and desk.process.stderr().lines().size == reads
  })
}

test "points are checked on time during a flood of input, so their route stays clear"
    with scenarios {
  sim.set_max_delay(0ms)  // Slower reads would let the backlog grow, and the replies fall behind.
  run_scene_with(:slow_input(50ms), () => {
    var desk = at_junction("")
    desk.clear_main()

    // This is a little more than a full read, and one is sent for each that's taken. The request
    // can't be served while input is waiting, so it would show any gap in the flood.
    flood = "report P3 normal\n".repeat(1940)
    desk.process.type_text("request siding\n{flood}")
    var checks = Map<Text, Int>(), others = List<Text>(), replies = ""
    for _ in 0..120 {
      for line in desk.say(flood + replace(edit replies, "")) {
        if line.words().list() is ["check", point, number] {
          checks.increment(point)
          replies.add("report {point} normal {number}\n")
        } else {
          others.push(line)
        }
      }
    }

    expect others == ["route siding waiting"]
    expect checks == Map.of_pairs([("P1", 5), ("P2", 5)])
  })
}

test "when the output is closed, the alarm goes to standard error" with scenarios {
  run_scene(() => {
    desk = with_west_clear()
    desk.process.close_output()
    desk.process.type_text("cancel west\n")
    expect desk.process.wait_for_exit(1s) == 3
    expect desk.process.stderr()
      .starts_with("routes: alarm: S1 isn't confirmed at danger, so route west stays reserved\n")
  })
}

test "when the output is closed, a signal that's left clear is named too" with scenarios {
  run_scene(() => {
    desk = with_west_clear()
    desk.process.close_output()
    desk.process.type_text("request east\n")
    expect desk.process.wait_for_exit(1s) == 3
    expect desk.process.stderr().lines() == [
      "routes: alarm: S1 isn't confirmed at danger, so route west stays reserved",
      "routes: can't send commands: \"standard output\": it's closed",
    ]
  })
}

test "when the input fails, the signal is sent to danger and the exit code is 3" with scenarios {
  run_scene_with(:brittle_input(:failed(:other)), () => {
    var desk = with_west_clear("--check-every 1h --attempts 1")
    expect desk.say("break") == ["route west stopping shutdown", "set S1 danger 6"]
    expect desk.only_after(1s) == ["alarm S1 raised"] and desk.process.exit_code() == 3
    expect desk.process.stderr().lines() == [
      "routes: alarm: S1 isn't confirmed at danger, so route west stays reserved",
      "routes: can't read the input: the system reported an error",
    ]
  })
}

test "a failed input exits with 3 even if every signal is at danger" with scenarios {
  run_scene_with(:brittle_input(each(:failed(:other), :malformed)), () => {
    var desk = Desk { process: start_command("table") }
    _ = desk.after(50ms)
    expect desk.say("report S1 danger 1\nreport S2 danger 2") == []

    // The line that the failure cut short isn't taken for a whole one.
    desk.process.type_text("request west")
    expect desk.after(50ms) == [] and desk.say("break") == [] and desk.process.exit_code() == 3
    expect desk.process.stderr().starts_with("routes: can't read the input: ")
  })
}
