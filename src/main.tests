// These tests run the real main on a simulated machine.
import server/scenarios { CommandResult, run_command, write_file }

fn with_tool(scene: fn()) { scenarios.run(main, autostart: false, scene) }

test "a table that can't be used is refused before any command is sent" with scenarios {
  with_tool(() => {
    write_file("bad", "main S1\nloop S1 P1=left\n")
    write_file("empty", "# Nothing yet\n")
    expect run_command("missing")
      == CommandResult { exit_code: 2, stderr: "routes: \"missing\": no such file or folder\n" }
    expect run_command("bad") == CommandResult {
      exit_code: 2,
      stderr: "routes: bad: line 2: expected POINT=normal or POINT=reverse\n",
    }

    expect run_command("empty")
      == CommandResult { exit_code: 2, stderr: "routes: empty has no routes\n" }
  })
}
