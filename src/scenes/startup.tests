// The table, the options and the first command's number.
import server/scenarios { CommandResult, run_command, write_file }
import ../main { run_scene }

type AllowedStart = Int where 0 <= it <= 1_000_000_000_000_000_000

test "a table that can't be used is refused before any command is sent" with scenarios {
  run_scene(() => {
    write_file("bad", "main S1\nloop S1 P1=left\n")
    write_file("empty", "# Nothing yet\n")
    expect run_command("missing")
      == CommandResult { exit_code: 2, stderr: "routes: \"missing\": no such file or folder\n" }
    expect run_command("bad") == CommandResult {
      exit_code: 2,
      stderr: "routes: bad: line 2: expected POINT=normal or POINT=reverse\n",
    }

    expect run_command("empty")
      == CommandResult { exit_code: 2, stderr: "routes: empty has no routes\n" }
  })
}

test "comments and blank lines count toward a bad line's number, and aren't routes" with scenarios {
  run_scene(() => {
    write_file("bad", "# A point has to follow its section.\n\nmain S1 P1=normal [T1]\n")
    write_file("empty", "# Nothing yet\n\n")
    expect run_command("bad") == CommandResult {
      exit_code: 2,
      stderr: "routes: bad: line 3: a point comes before the route's first section\n",
    }

    expect run_command("empty")
      == CommandResult { exit_code: 2, stderr: "routes: empty has no routes\n" }
  })
}

test "a table that disagrees on a point's section is refused" with scenarios {
  run_scene(() => {
    main_line = "main S1 [T1] P1=normal [T2] P2=normal [T3]"
    (text, line_number) = each(
      ("{main_line}\nbay S2 [T4] P1=reverse [T5]\n", 2),
      ("siding S4 P3=normal\n{main_line}\nbay S2 P1=reverse\n", 3),
    )
    write_file("bad", text)
    mistake = "an earlier line disagrees on which section a point is in"
    expect run_command("bad")
      == CommandResult { exit_code: 2, stderr: "routes: bad: line {line_number}: {mistake}\n" }
  })
}

test "a table with a signal or a space left out is refused" with scenarios {
  run_scene(() => {
    (text, line_number) = each(
      ("bay S2 [T4] P1=reverse [T5]\nmain [T1] [T2] P2=normal [T3]\n", 2),
      ("main S1 [T1] P1=normal [T2]P2=normal [T3]\n", 1),
    )
    write_file("bad", text)
    mistake = "the name of a route, a signal or a point can't begin with ["
    expect run_command("bad")
      == CommandResult { exit_code: 2, stderr: "routes: bad: line {line_number}: {mistake}\n" }
  })
}

test "a bracket later in a name is part of the name" with scenarios {
  run_scene(() => {
    write_file(
      "joined",
      "# A bracket later in a name is part of the name.\n\nmain S1[T1] [T2]  # no points\n",
    )
    expect run_command("joined", input: "report S1[T1] danger 1\nreport T1 vacant\nshutdown\n")
      == CommandResult {
        exit_code: 0,
        stdout: "set S1[T1] danger 1\ncheck T2 2\nrefused line 2: no such point or signal\n",
      }
  })
}

test "a setting out of range is refused" with scenarios {
  run_scene(() => {
    option = each(
      "--attempts 0",
      "--reply-timeout 0s",
      "--check-every 0s",
      "--move-timeout 0.5ms",
      "--first-number -1",
    )
    result = run_command("table {option}")
    expect result.exit_code == 2 and result.stdout == ""
  })
}

test "an earlier run's replies don't count if the numbers start above them" with scenarios {
  run_scene(() => {
    input = "report S1 danger 1\nreport S2 danger 101"
    expect run_command("table --first-number 100 --attempts 1", input: input) == CommandResult {
      exit_code: 1,
      stdout: "set S1 danger 100\nset S2 danger 101\nalarm S1 raised\n",
      stderr: "routes: alarm: S1 isn't confirmed at danger\n",
    }
  })
}

test "the numbers can start from the clock in microseconds" with scenarios {
  run_scene(() => {
    command = "junction --first-number 1799226910000000"
    opening = "set S1 danger 1799226910000000\nset S2 danger 1799226910000001\n"
    rest = "report S2 danger 1799226910000001\nshutdown\n"
    expect run_command("{command} --attempts 3", input: "report S1 danger 1799226910000000\n{rest}")
      == CommandResult { exit_code: 0, stdout: opening }
    expect run_command("{command} --attempts 2", input: "report S1 danger 1\n{rest}")
      == CommandResult {
        exit_code: 1,
        stdout: "{opening}set S1 danger 1799226910000002\nalarm S1 raised\n",
        stderr: "routes: alarm: S1 isn't confirmed at danger\n",
      }
  })
}

test "the numbers count on from the highest start, and a higher one is refused" with scenarios {
  run_scene(() => {
    highest = "1000000000000000000"
    input = "report S1 danger {highest}\nreport S2 danger {highest}\nshutdown\n"
    expect run_command("junction --first-number {highest} --attempts 1", input: input)
      == CommandResult {
        exit_code: 1,
        stdout: "set S1 danger {highest}\nset S2 danger 1000000000000000001\nalarm S2 raised\n",
        stderr: "routes: alarm: S2 isn't confirmed at danger\n",
      }

    refused = run_command("junction --first-number 1000000000000000001 --attempts 1")
    expect refused.exit_code == 2 and refused.stdout == ""
    expect refused.stderr.contains("--first-number")
  })
}

test "from any allowed start, the numbers count on and only the exact one confirms" (
  first: AllowedStart,
) with scenarios {
  run_scene(() => {
    input = "report S1 danger {first}\nreport S2 danger {first}"
    expect run_command("table --first-number {first} --attempts 2", input: input).stdout.lines()
      == [
        "set S1 danger {first}",
        "set S2 danger {first + 1}",
        "set S2 danger {first + 2}",
        "alarm S2 raised",
      ]
  })
}
