// The input that's still waiting when a shutdown has otherwise finished.
import sim
import server/scenarios { CommandResult, run_command, start_command }
import ../main { run_scene, run_scene_with }
import ./desk { Desk, at_junction, chatter, s1_is_named }

const s1_is_given_up: List<Text> = [
  "set S1 danger 3", "set S1 danger 4", "set S1 danger 5", "alarm S1 raised",
]

const input_is_left = "routes: input was left unread\n"

fn full_reads(count: Int) -> Text { ("report P3 normal".pad_end(32_767) + "\n").repeat(count) }

// Leaves a shutdown with nothing to do but read, and a backlog that takes so many half seconds.
fn with_backlog_after_shutdown(half_seconds: Int, options: Str = "") -> Desk {
  sim.set_max_delay(0ms)  // These tests time the reads.
  desk = at_junction(options)
  desk.process.type_text("shutdown\n{full_reads(half_seconds + 1)}")
  desk
}

test "a shutdown reads bad news that's behind a backlog" with scenarios {
  run_scene(() => {
    backlog = "report P3 normal\n".repeat(each(1000, 2000))
    input = "report S1 danger 1\nreport S2 danger 2\nshutdown\n{backlog}report S1 clear\n"
    expect run_command("junction", input: input) == CommandResult {
      exit_code: 1,
      stdout: "set S1 danger 1\nset S2 danger 2\n{s1_is_given_up.join("\n")}\n",
      stderr: s1_is_named,
    }
  })
}

test "a request to stop doesn't overtake bad news that's behind a backlog" with scenarios {
  run_scene(() => {
    var desk = at_junction("")
    desk.process.type_text("{chatter()}report S1 clear\n")
    desk.process.signal(:term)
    expect desk.after(4s) == s1_is_given_up
    expect desk.process.exit_code() == 1 and desk.process.stderr() == s1_is_named
  })
}

test "a shutdown reads bad news that came while its output was stalled" with scenarios {
  run_scene_with(:slow_reader(2s), () => {
    var desk = Desk { process: start_command("table") }
    _ = desk.after(50ms)
    is_signal = each(true, false)
    _ = desk.say(
      "report S1 danger 1\nreport S2 danger 2\nstall{if is_signal { "" } else { "\nshutdown" }}"
    )
    expect desk.say("report S1 clear") == []
    if is_signal { desk.process.signal(:term) }
    expect desk.after(6s) == ["refused line 3: not a message"] + s1_is_given_up
    expect desk.process.exit_code() == 1 and desk.process.stderr() == s1_is_named
  })
}

test "a shutdown reads a flood for five seconds, and then says that it left input unread"
    with scenarios {
  run_scene_with(:slow_input(500ms), () => {
    desk = with_backlog_after_shutdown(20)

    // The read that has the shutdown in it takes half a second, and so does the last look.
    expect desk.process.wait_for_exit(5900ms) is none and desk.process.wait_for_exit(200ms) == 3
    expect desk.process.stderr() == input_is_left
  })
}

test "a backlog that's read just as the five seconds are up leaves nothing unread" with scenarios {
  run_scene_with(:slow_input(500ms), () => {
    sim.set_max_delay(0ms)
    desk = at_junction("")
    desk.process.type_text("shutdown".pad_end(32_767) + "\n" + full_reads(10))
    if each(true, false) { desk.process.close_input() }
    expect desk.process.wait_for_exit(5800ms) == 0 and desk.process.stderr() == ""
  })
}

test "the five seconds are in all, and leave out the wait for a signal" with scenarios {
  run_scene_with(:slow_input(500ms), () => {
    var desk = with_backlog_after_shutdown(6, "--attempts 1 --reply-timeout 1m")
    desk.process.type_text("report S1 clear\n")
    expect desk.after(10s) == ["set S1 danger 3"]
    is_flooded = each(true, false)
    desk.process.type_text("report S1 danger 3\n{full_reads(if is_flooded { 8 } else { 3 })}")
    expect desk.process.wait_for_exit(4s) == if is_flooded { 3 } else { 0 }
    expect desk.process.stderr() == if is_flooded { input_is_left } else { "" }
  })
}

test "a signal that's unconfirmed is named when input is left unread too" with scenarios {
  run_scene_with(:slow_input(500ms), () => {
    desk = with_backlog_after_shutdown(2)
    desk.process.type_text("report S1 clear\n{full_reads(40)}")
    expect desk.process.wait_for_exit(11s) == 3
    expect desk.process.stderr() == s1_is_named + input_is_left
  })
}

test "lines that keep coming during slow writes can't keep a shutdown running" with scenarios {
  run_scene_with(:slow_reader(1s), () => {
    var desk = Desk { process: start_command("table") }
    _ = desk.after(50ms)
    _ = desk.say("report S1 danger 1\nreport S2 danger 2\nshutdown\nstall")
    for _ in 0..140 {
      if desk.process.exit_code() is none { _ = desk.say("stall") }
    }

    expect desk.process.exit_code() == 3 and desk.process.stderr() == input_is_left
  })
}

test "after a backlog, a shutdown gives its writer a moment to go on, and no more" with scenarios {
  run_scene(() => {
    var desk = at_junction("")
    expect desk.say("shutdown\n{chatter()}") == [] and desk.after(100ms) == []
    if each(true, false) {
      expect desk.say("report S1 clear") == ["set S1 danger 3"]
    } else {
      expect desk.say("report P3 normal") == [] and desk.process.wait_for_exit(100ms) == 0
    }
  })
}
