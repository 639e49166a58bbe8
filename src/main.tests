// These tests run the real main on a simulated machine, and play the signaler and the equipment.
import sim
import system
import tasks
import server/scenarios { CommandResult, HostProcess, run_command, start_command, wait, write_file }
import ./tables

const route_table = "west S1 P1=normal P2=reverse\neast S2 P3=normal\n"

// One way for the program's input or output to be odd. Each has its provider below.
type Quirk =
  | slow_reader(stall: Duration)
  | brittle_input(failure: Stdin.read)
  | narrow_input(piece_size: Int)
  | slow_input(read_time: Duration)
  | counted_input

fn run_scene(scene: fn()) { run_scene_with(none, scene) }

fn run_scene_with(quirk: Quirk?, scene: fn()) {
  scenarios.run(
    () => main_with(quirk),
    autostart: false,
    files: [
      ("table", route_table),
      ("junction", tables.junction),
      ("station", tables.station),
      ("crossing", tables.crossing),
    ],
    scene,
  )
}

fn main_with(quirk: Quirk?) -> u8 {
  match quirk {
    none => main()
    :slow_reader(stall) => with Stdout = SlowReader { stall } { main() }
    :brittle_input(failure) => with Stdin = BrittleInput { failure } { main() }
    :narrow_input(piece_size) => with Stdin = NarrowInput { piece_size } { main() }
    :slow_input(read_time) => with Stdin = SlowInput { read_time } { main() }
    :counted_input => with Stdin = CountedInput {} { main() }
  }
}

// A reader that's slow to take a refusal, so that a test can stall the output with a bad line.
type SlowReader { stall: Duration }

SlowReader is Stdout {
  forward write, flush

  fn write_unbuffered(self, data: [u8], more_ms: Int) -> Stdout.write_unbuffered {
    if data.contains("refused") and tasks.sleep(@stall) is not :woke { return :canceled }
    Stdout.write_unbuffered(data, more_ms)
  }
}

// An input whose read goes wrong when a test types "break".
type BrittleInput { failure: Stdin.read }

BrittleInput is Stdin {
  forward read_into, open_file, stat_file

  fn read(self, max_bytes: Int) -> Stdin.read {
    answer = Stdin.read(max_bytes)
    if answer is :ok(bytes) and bytes.contains("break") { @failure } else { answer }
  }
}

// An input that hands over only so much in each read, as a terminal does with a line at a time.
type NarrowInput { piece_size: Int }

NarrowInput is Stdin {
  forward read_into, open_file, stat_file

  fn read(self, max_bytes: Int) -> Stdin.read { Stdin.read(min(max_bytes, @piece_size)) }
}

// An input that takes time to hand over a full read, so that a backlog can last.
type SlowInput { read_time: Duration }

SlowInput is Stdin {
  forward read_into, open_file, stat_file

  fn read(self, max_bytes: Int) -> Stdin.read {
    answer = Stdin.read(max_bytes)
    if answer is :ok(bytes) and bytes.size == max_bytes {
      _ = as_cleanup(() => tasks.sleep(@read_time))
    }

    answer
  }
}

// An input that logs a line for each read, so that a test can count them.
type CountedInput {}

CountedInput is Stdin {
  forward read_into, open_file, stat_file

  fn read(self, max_bytes: Int) -> Stdin.read {
    Log.line("read")
    Stdin.read(max_bytes)
  }
}

type Desk { process: HostProcess, lines_seen: Size = 0 }

// Returns the lines that have been printed since the last look, once that time has passed.
fn Desk.after(edit self, time: Duration) -> List<Text> {
  wait(time)
  lines = @process.stdout().lines().map(line => copy line)
  seen = replace(edit @lines_seen, lines.size)
  copy lines[seen..]
}

fn Desk.say(edit self, lines: Str) -> List<Text> {
  @process.type_text("{lines}\n")
  @after(50ms)
}

// Expects silence until shortly before that time has passed, and returns the lines that come then.
fn Desk.only_after(edit self, time: Duration) -> List<Text> {
  expect @after(time - 100ms) == []
  @after(100ms)
}

fn with_west_setting(options: Str) -> Desk {
  var desk = Desk { process: start_command("table {options}") }
  expect desk.after(50ms) == ["set S1 danger 1", "set S2 danger 2"]
  expect desk.say("report S1 danger 1\nreport S2 danger 2\nrequest west")
    == ["route west waiting", "route west setting", "set P1 normal 3", "set P2 reverse 4"]
  desk
}

fn with_west_clear(options: Str = "--check-every 1h") -> Desk {
  var desk = with_west_setting(options)
  expect desk.say("report P2 reverse 4\nreport P1 normal 3") == ["set S1 clear 5"]
  expect desk.say("report S1 clear 5") == ["route west clear"]
  desk
}

test "a table that can't be used is refused before any command is sent" with scenarios {
  run_scene(() => {
    write_file("bad", "main S1\nloop S1 P1=left\n")
    write_file("empty", "# Nothing yet\n")
    expect run_command("missing")
      == CommandResult { exit_code: 2, stderr: "routes: \"missing\": no such file or folder\n" }
    expect run_command("bad") == CommandResult {
      exit_code: 2,
      stderr: "routes: bad: line 2: expected POINT=normal or POINT=reverse\n",
    }

    expect run_command("empty")
      == CommandResult { exit_code: 2, stderr: "routes: empty has no routes\n" }
  })
}

test "a setting out of range is refused" with scenarios {
  run_scene(() => {
    option = each(
      "--attempts 0",
      "--reply-timeout 0s",
      "--check-every 0s",
      "--move-timeout 0.5ms",
      "--first-number -1",
    )
    result = run_command("table {option}")
    expect result.exit_code == 2 and result.stdout == ""
  })
}

test "a shutdown waits for danger before it releases a route" with scenarios {
  run_scene(() => {
    var desk = with_west_clear()
    match each("term", "int", "hup", "message") {
      "term" => desk.process.signal(:term)
      "int" => desk.process.signal(:int)
      "hup" => desk.process.signal(:hup)
      else => desk.process.type_text("shutdown\n")
    }

    expect desk.after(50ms) == ["route west stopping shutdown", "set S1 danger 6"]
    desk.process.signal(:int)
    expect desk.after(1s) == ["set S1 danger 7"]
    expect desk.say("report S1 danger 6") == [] and desk.process.exit_code() is none
    expect desk.say("report S1 danger 7") == ["route west released"]
    expect desk.process.wait_for_exit(1s) == 0 and desk.process.stderr() == ""
  })
}

test "when the input ends, the signal is sent to danger and an alarm is raised" with scenarios {
  run_scene(() => {
    var desk = with_west_clear()
    desk.process.close_input()
    expect desk.after(4s) == [
      "route west stopping shutdown",
      "set S1 danger 6",
      "set S1 danger 7",
      "set S1 danger 8",
      "alarm S1 raised",
    ]
    expect desk.process.exit_code() == 1
    expect desk.process.stderr()
      == "routes: alarm: S1 isn't confirmed at danger, so route west stays reserved\n"
  })
}

test "when the output is closed, the alarm goes to standard error" with scenarios {
  run_scene(() => {
    desk = with_west_clear()
    desk.process.close_output()
    desk.process.type_text("cancel west\n")
    expect desk.process.wait_for_exit(1s) == 3
    expect desk.process.stderr()
      .starts_with("routes: alarm: S1 isn't confirmed at danger, so route west stays reserved\n")
  })
}

test "when the output is closed, a signal that's left clear is named too" with scenarios {
  run_scene(() => {
    desk = with_west_clear()
    desk.process.close_output()
    desk.process.type_text("request east\n")
    expect desk.process.wait_for_exit(1s) == 3
    expect desk.process.stderr().lines() == [
      "routes: alarm: S1 isn't confirmed at danger, so route west stays reserved",
      "routes: can't send commands: \"standard output\": it's closed",
    ]
  })
}

test "when the input fails, the signal is sent to danger and the exit code is 3" with scenarios {
  run_scene_with(:brittle_input(:failed(:other)), () => {
    var desk = with_west_clear("--check-every 1h --attempts 1")
    expect desk.say("break") == ["route west stopping shutdown", "set S1 danger 6"]
    expect desk.only_after(1s) == ["alarm S1 raised"] and desk.process.exit_code() == 3
    expect desk.process.stderr().lines() == [
      "routes: alarm: S1 isn't confirmed at danger, so route west stays reserved",
      "routes: can't read the input: the system reported an error",
    ]
  })
}

test "a failed input exits with 3 even if every signal is at danger" with scenarios {
  run_scene_with(:brittle_input(each(:failed(:other), :malformed)), () => {
    var desk = Desk { process: start_command("table") }
    _ = desk.after(50ms)
    expect desk.say("report S1 danger 1\nreport S2 danger 2") == []

    // The line that the failure cut short isn't taken for a whole one.
    desk.process.type_text("request west")
    expect desk.after(50ms) == [] and desk.say("break") == [] and desk.process.exit_code() == 3
    expect desk.process.stderr().starts_with("routes: can't read the input: ")
  })
}

test "silent points send a clear signal back to danger" with scenarios {
  run_scene(() => {
    var desk = with_west_clear("--check-every 2s --reply-timeout 500ms --attempts 1")
    expect desk.after(2s) == ["check P1 6", "check P2 7"]
    expect desk.after(500ms) == ["route west stopping lost P1", "set S1 danger 8"]
    expect desk.say("report S1 danger 8") == ["route west held"]
  })
}

test "by default, silent points keep a signal clear for four seconds" with scenarios {
  run_scene(() => {
    var desk = with_west_clear("")
    expect desk.only_after(950ms) == ["check P1 6", "check P2 7"]
    expect desk.only_after(1s) == ["check P1 8", "check P2 9"]
    expect desk.only_after(1s) == ["check P1 10", "check P2 11"]
    expect desk.only_after(1s) == ["route west stopping lost P1", "set S1 danger 12"]
  })
}

test "a clear isn't sent again while a point has missed a check" with scenarios {
  run_scene(() => {
    var desk = with_west_setting("")
    expect desk.say("report P2 reverse 4\nreport P1 normal 3") == ["set S1 clear 5"]
    expect desk.only_after(1s) == ["check P1 6", "check P2 7", "set S1 clear 8"]
    expect desk.only_after(1s) == ["check P1 9", "check P2 10"]
    expect desk.only_after(1s) == ["route west stopping timeout S1", "set S1 danger 11"]
  })
}

test "a clear is sent again once the point that missed a check has answered" with scenarios {
  run_scene(() => {
    var desk = with_west_setting("--attempts 4")
    expect desk.say("report P2 reverse 4\nreport P1 normal 3") == ["set S1 clear 5"]
    expect desk.after(2s).last_items(2) == ["check P1 9", "check P2 10"]
    expect desk.say("report P1 normal 9\nreport P2 reverse 10\nreport S1 clear 8") == []
    expect desk.only_after(910ms) == ["set S1 clear 11"]
    expect desk.say("report S1 clear 11").has("route west clear")
  })
}

test "by default, stuck points get three attempts of five seconds" with scenarios {
  run_scene(() => {
    var desk = with_west_setting("")
    expect desk.only_after(5s) == ["set P1 normal 5", "set P2 reverse 6"]
    expect desk.only_after(5s) == ["set P1 normal 7", "set P2 reverse 8"]
    expect desk.only_after(5s) == ["route west stopping timeout P1", "set S1 danger 9"]
  })
}

test "one route is set while another's point is stuck" with scenarios {
  run_scene(() => {
    var desk = Desk {
      process: start_command("table --move-timeout 2s --attempts 2 --check-every 1h"),
    }

    _ = desk.after(50ms)
    _ = desk.say("report S1 danger 1\nreport S2 danger 2\nrequest west\nrequest east")
    expect desk.say("report P1 normal 3\nreport P3 normal 5") == ["set S2 clear 6"]
    expect desk.say("report S2 clear 6") == ["route east clear"]
    expect desk.after(2s) == ["set P2 reverse 7"]
    expect desk.after(2s) == ["route west stopping timeout P2", "set S1 danger 8"]
    expect desk.say("report S1 danger 8") == ["route west released"]
  })
}

test "a bad line is refused, and a line may come in pieces" with scenarios {
  run_scene(() => {
    var desk = with_west_clear()
    desk.process.type_bytes([0xff, '\n'])
    expect desk.say("\nhello\ncancel east") == [
      "refused line 7: not a message",
      "refused line 9: not a message",
      "refused line 10: the route isn't requested",
    ]
    desk.process.type_text("cancel w")
    expect desk.after(50ms) == []
    expect desk.say("est\r") == ["route west stopping canceled", "set S1 danger 6"]
  })
}

test "an earlier run's replies don't count if the numbers start above them" with scenarios {
  run_scene(() => {
    input = "report S1 danger 1\nreport S2 danger 101"
    expect run_command("table --first-number 100 --attempts 1", input: input) == CommandResult {
      exit_code: 1,
      stdout: "set S1 danger 100\nset S2 danger 101\nalarm S1 raised\n",
      stderr: "routes: alarm: S1 isn't confirmed at danger\n",
    }
  })
}

test "the numbers can start from the clock in microseconds" with scenarios {
  run_scene(() => {
    command = "junction --first-number 1799226910000000"
    opening = "set S1 danger 1799226910000000\nset S2 danger 1799226910000001\n"
    rest = "report S2 danger 1799226910000001\nshutdown\n"
    expect run_command("{command} --attempts 3", input: "report S1 danger 1799226910000000\n{rest}")
      == CommandResult { exit_code: 0, stdout: opening }
    expect run_command("{command} --attempts 2", input: "report S1 danger 1\n{rest}")
      == CommandResult {
        exit_code: 1,
        stdout: "{opening}set S1 danger 1799226910000002\nalarm S1 raised\n",
        stderr: "routes: alarm: S1 isn't confirmed at danger\n",
      }
  })
}

test "the numbers count on from the highest start, and a higher one is refused" with scenarios {
  run_scene(() => {
    highest = "1000000000000000000"
    input = "report S1 danger {highest}\nreport S2 danger {highest}\nshutdown\n"
    expect run_command("junction --first-number {highest} --attempts 1", input: input)
      == CommandResult {
        exit_code: 1,
        stdout: "set S1 danger {highest}\nset S2 danger 1000000000000000001\nalarm S2 raised\n",
        stderr: "routes: alarm: S2 isn't confirmed at danger\n",
      }

    refused = run_command("junction --first-number 1000000000000000001 --attempts 1")
    expect refused.exit_code == 2 and refused.stdout == ""
    expect refused.stderr.contains("--first-number")
  })
}

type AllowedStart = Int where 0 <= it <= 1_000_000_000_000_000_000

test "from any allowed start, the numbers count on and only the exact one confirms" (
  first: AllowedStart,
) with scenarios {
  run_scene(() => {
    input = "report S1 danger {first}\nreport S2 danger {first}"
    expect run_command("table --first-number {first} --attempts 2", input: input).stdout.lines()
      == [
        "set S1 danger {first}",
        "set S2 danger {first + 1}",
        "set S2 danger {first + 2}",
        "alarm S2 raised",
      ]
  })
}

test "a reply that's read after its deadline doesn't count, however early it was sent"
    with scenarios {
  run_scene_with(:slow_reader(6s), () => {
    var desk = with_west_setting("--check-every 1h")
    expect desk.say("stall") == [] and desk.say("report P1 normal 3\nreport P2 reverse 4") == []
    expect desk.after(6s)
      == ["refused line 4: not a message", "set P1 normal 5", "set P2 reverse 6"]
    expect desk.say("report P1 normal 5\nreport P2 reverse 6") == ["set S1 clear 7"]
  })
}

test "a confirmation of danger that's read after its deadline releases nothing" with scenarios {
  run_scene_with(:slow_reader(2s), () => {
    var desk = with_west_clear()
    expect desk.say("cancel west") == ["route west stopping canceled", "set S1 danger 6"]
    expect desk.say("stall") == [] and desk.say("report S1 danger 6") == []
    expect desk.after(2s) == ["refused line 8: not a message", "set S1 danger 7"]
  })
}

test "a loss that came during a stall is heard before the signal can clear" with scenarios {
  run_scene_with(:slow_reader(2s), () => {
    var desk = with_west_setting("--check-every 1h")
    expect desk.say("report P1 normal 3\nstall") == []
    expect desk.say("report P2 reverse 4") == []
    expect desk.say("report P3 lost\n".repeat(each(0, 1000)) + "report P1 lost") == []
    expect desk.after(2s)
      == ["refused line 5: not a message", "route west stopping lost P1", "set S1 danger 5"]
  })
}

// Reports that change nothing, and are more than one read can take.
fn chatter() -> Text { "report P3 lost\n".repeat(10_000) }

test "a loss that's waiting to be read keeps the signal from clearing" with scenarios {
  (piece_size, between) = if each(true, false) { (18, "") } else { (65_536, chatter()) }
  run_scene_with(:narrow_input(piece_size), () => {
    var desk = with_west_setting("")
    expect desk.say("report P1 normal 3\nreport P2 reverse 4\n{between}report P1 lost")
      == ["route west stopping lost P1", "set S1 danger 5"]
  })
}

test "a signal's bad news that's waiting to be read keeps its points still" with scenarios {
  run_scene(() => {
    var desk = with_west_setting("")
    expect desk.say("request east\n{chatter()}report S2 clear")
      == ["route east waiting", "set S2 danger 5"]
  })
}

test "a clear goes out once a backlog has been read, wherever that ends" with scenarios {
  run_scene(() => {
    var desk = with_west_setting("--check-every 1h")
    replies = "report P1 normal 3\nreport P2 reverse 4"
    size = each(32_767, 32_768, 32_769, 65_536, 150_000)
    expect desk.say(replies.pad_end(size - 1)) == ["set S1 clear 5"]
  })
}

test "with nothing to do, it sleeps, even after a backlog" with scenarios {
  run_scene_with(:counted_input, () => {
    var desk = with_west_clear()
    expect desk.say(chatter()) == []
    reads = desk.process.stderr().lines().size
    expect reads > 0 and desk.after(1s) == [] and desk.process.stderr().lines().size == reads
  })
}

test "a request to stop that comes during a stall is obeyed when it ends" with scenarios {
  run_scene_with(:slow_reader(1m), () => {
    var desk = with_west_clear()
    expect desk.say("stall") == [] and desk.after(56s) == []
    desk.process.signal(:term)
    expect desk.only_after(4s)
      == ["refused line 7: not a message", "route west stopping shutdown", "set S1 danger 6"]
    expect desk.say("report S1 danger 6") == ["route west released"]
    expect desk.process.wait_for_exit(1s) == 0
  })
}

test "a shutdown waits five seconds for a stalled reader" with scenarios {
  run_scene_with(:slow_reader(1h), () => {
    var desk = with_west_clear()
    if each(true, false) {
      expect desk.say("stall\nshutdown") == []
    } else {
      expect desk.say("stall") == []
      desk.process.signal(:term)
    }

    expect desk.process.wait_for_exit(4900ms) is none and desk.process.wait_for_exit(200ms) == 3
    expect desk.process.stderr().lines() == [
      "routes: alarm: S1 isn't confirmed at danger, so route west stays reserved",
      "routes: can't send commands: nobody is reading them",
    ]
  })
}

test "a detection that has run out during a stall doesn't clear the signal" with scenarios {
  run_scene_with(:slow_reader(1m), () => {
    var desk = with_west_setting("--move-timeout 10m")
    expect desk.say("report P1 normal 3\nstall") == [] and desk.say("report P2 reverse 4") == []
    expect desk.after(1m)
      == ["refused line 5: not a message", "route west stopping lost P1", "set S1 danger 5"]
  })
}

test "input that came during a stall is read before an overdue deadline is acted on"
    with scenarios {
  run_scene_with(:slow_reader(2s), () => {
    var desk = with_west_clear("--check-every 1s")
    expect desk.say("stall") == [] and desk.say("report P2 lost") == []
    expect desk.after(2s)
      == ["refused line 7: not a message", "route west stopping lost P2", "set S1 danger 6"]
  })
}

test "a line and a request to stop that come together are both obeyed" with scenarios {
  run_scene(() => {
    var desk = with_west_clear()
    desk.process.type_text("request north\n")
    desk.process.signal(:term)
    expect desk.after(50ms).sorted()
      == ["refused line 7: no such route", "route west stopping shutdown", "set S1 danger 6"]
  })
}

test "every signal that's left unconfirmed is named" with scenarios {
  run_scene(() => {
    result = run_command("table --attempts 1")
    expect result.exit_code == 1
      and result.stderr.lines() == [
        "routes: alarm: S1 isn't confirmed at danger",
        "routes: alarm: S2 isn't confirmed at danger",
      ]
  })
}

test "in a shutdown, a request is refused but an alarm can still be retried" with scenarios {
  run_scene(() => {
    var desk = Desk { process: start_command("table --attempts 1 --check-every 1h") }
    _ = desk.after(50ms)
    _ = desk.say("report S1 danger 1\nreport S2 danger 2\nrequest west\nrequest east")
    expect desk.say("cancel west") == ["route west stopping canceled", "set S1 danger 6"]
    expect desk.after(500ms) == []
    expect desk.say("shutdown") == ["route east stopping shutdown", "set S2 danger 7"]
    expect desk.after(500ms) == ["alarm S1 raised"]
    expect desk.say("request west\nretry S1")
      == ["refused line 7: shutting down", "set S1 danger 8"]
    expect desk.say("report S1 danger 8\nreport S2 danger 7")
      == ["alarm S1 over", "route west released", "route east released"]
    expect desk.process.exit_code() == 0
  })
}

fn at_junction(options: Str = "--attempts 1 --check-every 1h") -> Desk {
  var desk = Desk { process: start_command("junction {options}") }
  expect desk.after(50ms) == ["set S1 danger 1", "set S2 danger 2"]
  expect desk.say("report S1 danger 1\nreport S2 danger 2") == []
  desk
}

fn Desk.clear_main(edit self) {
  expect @say("request main")
    == ["route main waiting", "route main setting", "set P1 normal 3", "set P2 normal 4"]
  expect @say("report P1 normal 3\nreport P2 normal 4") == ["set S1 clear 5"]
  expect @say("report S1 clear 5") == ["route main clear"]
}

test "a request waits until the signal that leads to its points confirms danger" with scenarios {
  run_scene(() => {
    var desk = at_junction()
    desk.clear_main()
    expect desk.say("report P1 reverse") == ["route main stopping lost P1", "set S1 danger 6"]
    expect desk.say("request siding") == ["route siding waiting"]
    expect desk.only_after(950ms) == ["alarm S1 raised"]
    expect desk.say("retry S1") == ["set S1 danger 7"]
    expect desk.say("report S1 danger 7")
      == ["alarm S1 over", "route main held", "route siding setting", "set P3 normal 8"]
  })
}

fn with_main_and_siding_clear() -> Desk {
  var desk = at_junction()
  desk.clear_main()
  expect desk.say("request siding")
    == ["route siding waiting", "route siding setting", "set P3 normal 6"]
  expect desk.say("report P3 normal 6") == ["set S2 clear 7"]
  expect desk.say("report S2 clear 7") == ["route siding clear"]
  desk
}

test "an alarm stops and holds a clear route beyond its signal" with scenarios {
  run_scene(() => {
    var desk = with_main_and_siding_clear()
    expect desk.say("report P1 reverse") == ["route main stopping lost P1", "set S1 danger 8"]
    expect desk.only_after(1s)
      == ["alarm S1 raised", "route siding stopping alarm S1", "set S2 danger 9"]
    expect desk.say("report S2 danger 9") == ["route siding held"]
    expect desk.say("retry S1") == ["set S1 danger 10"]
    expect desk.say("report S1 danger 10") == ["alarm S1 over", "route main held"]
    expect desk.after(1m) == []
  })
}

test "a route beyond a signal that confirms danger in time stays clear" with scenarios {
  run_scene(() => {
    var desk = with_main_and_siding_clear()
    expect desk.say("report P1 reverse") == ["route main stopping lost P1", "set S1 danger 8"]
    expect desk.say("report S1 danger 8") == ["route main held"] and desk.after(1m) == []
  })
}

test "the alarm of a signal with no route closes the track beyond it too" with scenarios {
  run_scene(() => {
    var desk = at_junction()
    expect desk.say("request siding").last() == "set P3 normal 3"
    expect desk.say("report P3 normal 3") == ["set S2 clear 4"]
    expect desk.say("report S2 clear 4") == ["route siding clear"]
    expect desk.say("report S1 clear") == ["set S1 danger 5"]
    expect desk.only_after(1s)
      == ["alarm S1 raised", "route siding stopping alarm S1", "set S2 danger 6"]
    expect desk.say("report S2 danger 6") == ["route siding held"]
    expect desk.say("cancel siding") == ["route siding stopping canceled", "set S2 danger 7"]
    expect desk.say("report S2 danger 7") == ["route siding released"]
    expect desk.say("request siding") == ["route siding waiting"] and desk.after(1m) == []
  })
}

test "points are checked on time during a flood of input, so their route stays clear"
    with scenarios {
  sim.set_max_delay(0ms)  // Slower reads would let the backlog grow, and the replies fall behind.
  run_scene_with(:slow_input(50ms), () => {
    var desk = at_junction("")
    desk.clear_main()

    // This is a little more than a full read, and one is sent for each that's taken. The request
    // can't be served while input is waiting, so it would show any gap in the flood.
    flood = "report P3 normal\n".repeat(1940)
    desk.process.type_text("request siding\n{flood}")
    var checks = Map<Text, Int>(), others = List<Text>(), replies = ""
    for _ in 0..120 {
      for line in desk.say(flood + replace(edit replies, "")) {
        if line.words().list() is ["check", point, number] {
          checks.increment(point)
          replies.add("report {point} normal {number}\n")
        } else {
          others.push(line)
        }
      }
    }

    expect others == ["route siding waiting"]
    expect checks == Map.of_pairs([("P1", 5), ("P2", 5)])
  })
}

test "a table that disagrees on a point's section is refused" with scenarios {
  run_scene(() => {
    main_line = "main S1 [T1] P1=normal [T2] P2=normal [T3]"
    (text, line_number) = each(
      ("{main_line}\nbay S2 [T4] P1=reverse [T5]\n", 2),
      ("siding S4 P3=normal\n{main_line}\nbay S2 P1=reverse\n", 3),
    )
    write_file("bad", text)
    mistake = "an earlier line disagrees on which section a point is in"
    expect run_command("bad")
      == CommandResult { exit_code: 2, stderr: "routes: bad: line {line_number}: {mistake}\n" }
  })
}

const station_opening = """
  set S1 danger 1
  set S2 danger 2
  set S3 danger 3
  check T1 4
  check T2 5
  check T3 6
  check T4 7
  """

test "every section is checked at the start, after the signals" with scenarios {
  run_scene(() => {
    input = """
      report S1 danger 1
      report S2 danger 2
      report S3 danger 3
      report T1 vacant 4
      report T2 vacant 5
      report T3 occupied 6
      report T4 vacant
      request main
      request bay
      shutdown
      """
    news = "route main waiting\nroute bay waiting\nroute main withdrawn\nroute bay withdrawn\n"
    expect run_command("station", input: "{input}\n")
      == CommandResult { exit_code: 0, stdout: "{station_opening}\n{news}" }
  })
}

test "a shutdown checks no section, and raises no alarm for one" with scenarios {
  run_scene(() => {
    input = "report S1 danger 1\nreport S2 danger 2\nshutdown\n"
    expect run_command("station --attempts 2", input: input) == CommandResult {
      exit_code: 1,
      stdout: "{station_opening}\nset S3 danger 8\nalarm S3 raised\n",
      stderr: "routes: alarm: S3 isn't confirmed at danger\n",
    }
  })
}

test "a silent section's alarm can be retried, and doesn't change the exit code" with scenarios {
  run_scene(() => {
    write_file("spur", "spur S1 [T1]\n")
    var desk = Desk { process: start_command("spur --attempts 1") }
    expect desk.after(50ms) == ["set S1 danger 1", "check T1 2"]
    expect desk.say("report S1 danger 1\nretry T1")
      == ["refused line 2: there's no alarm for that section"]
    expect desk.only_after(950ms) == ["alarm T1 raised"] and desk.after(1m) == []
    expect desk.say("retry T1") == ["check T1 3"]
    expect desk.say("report T1 occupied 3") == ["alarm T1 over"]
    expect desk.only_after(1s) == ["check T1 4"] and desk.only_after(1s) == ["alarm T1 raised"]
    expect desk.say("retry T1\nshutdown") == []
    expect desk.process.exit_code() == 0 and desk.process.stderr() == ""
  })
}

test "a shutdown waits for no train, and a route that ends held exits with 0" with scenarios {
  run_scene(() => {
    write_file("line", "up S1 [T1] [T2]\n")
    var desk = Desk { process: start_command("line --check-every 1h") }
    _ = desk.after(50ms)
    expect desk.say("report S1 danger 1\nreport T1 vacant 2\nreport T2 vacant 3\nrequest up")
      == ["route up waiting", "route up setting", "set S1 clear 4"]
    expect desk.say("cancel up") == ["route up stopping canceled", "set S1 danger 5"]
    expect desk.say("report S1 danger 5") == ["route up held", "check T1 6"]
    expect desk.say("report T1 occupied 6") == []
    if each(true, false) { desk.process.close_input() } else { desk.process.signal(:term) }
    expect desk.after(50ms) == [] and desk.process.exit_code() == 0 and desk.process.stderr() == ""
  })
}

test "a move is refused if it's misspelled, names no point or comes in a shutdown" with scenarios {
  run_scene(() => {
    write_file("fork", "main S1 P1=normal P2=normal\nbranch S2 P2=reverse\n")
    (lines, first_line, reasons) = each(
      (
        "move P9 normal\nmove S1 normal\nmove main reverse\nshutdown\n",
        3,
        "no such point\n".repeat(3),
      ),
      (
        "move P1\nmove P1 lost\nmove S1 clear\nmove P1 normal 3\nshutdown\n",
        3,
        "not a message\n".repeat(4),
      ),
      ("shutdown\nmove P1 reverse\nmove P9 reverse\n", 4, "shutting down\nno such point\n"),
    )
    var stdout = "set S1 danger 1\nset S2 danger 2\n"
    for at, reason in reasons.lines() { stdout.add("refused line {first_line + at}: {reason}\n") }
    expect run_command("fork", input: "report S1 danger 1\nreport S2 danger 2\n{lines}")
      == CommandResult { exit_code: 0, stdout }
  })
}

test "a section can't be moved" with scenarios {
  run_scene(() => {
    input = """
      report S1 danger 1
      report S4 danger 2
      report T1 vacant 3
      report T2 vacant 4
      report T3 vacant 5
      report T5 vacant 6
      move T1 reverse
      shutdown
      """
    opening = "set S1 danger 1\nset S4 danger 2\ncheck T1 3\ncheck T2 4\ncheck T3 5\ncheck T5 6\n"
    expect run_command("crossing", input: "{input}\n")
      == CommandResult { exit_code: 0, stdout: "{opening}refused line 7: no such point\n" }
  })
}

test "by default, a move by hand has five seconds, and any shutdown fails it" with scenarios {
  run_scene(() => {
    var desk = at_junction("")
    expect desk.say("move P1 reverse") == ["set P1 reverse 3"]
    expect desk.say("report P1 reverse 3") == ["point P1 reverse"] and desk.after(1m) == []
    expect desk.say("move P1 reverse") == ["set P1 reverse 4"]
    expect desk.only_after(5s) == ["point P1 failed"] and desk.after(1m) == []
    expect desk.say("move P1 normal") == ["set P1 normal 5"]
    if each(true, false) { desk.process.close_input() } else { desk.process.signal(:term) }
    expect desk.after(50ms) == ["point P1 failed"]
    expect desk.process.exit_code() == 0 and desk.process.stderr() == ""
  })
}

test "a move by hand waits for a backlog to be read, and fails if bad news is in it"
    with scenarios {
  run_scene(() => {
    var desk = at_junction()
    expect desk.say("move P1 reverse\n{chatter()}") == ["set P1 reverse 3"]
    expect desk.say("move P2 reverse\n{chatter()}report S1 clear")
      == ["set S1 danger 4", "point P2 failed"]
    expect desk.say("move P2 reverse")
      == ["refused line 20007: the point is beyond a signal that hasn't confirmed danger"]
  })
}

test "a shutdown ends in an alarm if a signal keeps springing back" with scenarios {
  run_scene(() => {
    state = each("clear", "lost")
    var desk = Desk { process: start_command("junction") }
    expect desk.after(50ms) == ["set S1 danger 1", "set S2 danger 2"]
    expect desk.say("report S2 danger 2") == [] and desk.say("shutdown") == []
    expect desk.say("report S1 danger 1\nreport S1 {state}") == ["set S1 danger 3"]
    expect desk.say("report S1 danger 3\nreport S1 {state}") == ["set S1 danger 4"]
    expect desk.say("report S1 danger 4\nreport S1 {state}") == ["set S1 danger 5"]
    expect desk.say("report S1 danger 5\nreport S1 {state}") == ["alarm S1 raised"]
    expect desk.process.exit_code() == 1 and desk.process.stderr() == s1_is_named
  })
}

const s1_is_given_up: List<Text> = [
  "set S1 danger 3", "set S1 danger 4", "set S1 danger 5", "alarm S1 raised",
]

const s1_is_named = "routes: alarm: S1 isn't confirmed at danger\n"

test "a shutdown reads bad news that's behind a backlog" with scenarios {
  run_scene(() => {
    backlog = "report P3 normal\n".repeat(each(1000, 2000))
    input = "report S1 danger 1\nreport S2 danger 2\nshutdown\n{backlog}report S1 clear\n"
    expect run_command("junction", input: input) == CommandResult {
      exit_code: 1,
      stdout: "set S1 danger 1\nset S2 danger 2\n{s1_is_given_up.join("\n")}\n",
      stderr: s1_is_named,
    }
  })
}

test "a request to stop doesn't overtake bad news that's behind a backlog" with scenarios {
  run_scene(() => {
    var desk = at_junction("")
    desk.process.type_text("{chatter()}report S1 clear\n")
    desk.process.signal(:term)
    expect desk.after(4s) == s1_is_given_up
    expect desk.process.exit_code() == 1 and desk.process.stderr() == s1_is_named
  })
}

test "a shutdown reads bad news that came while its output was stalled" with scenarios {
  run_scene_with(:slow_reader(2s), () => {
    var desk = Desk { process: start_command("table") }
    _ = desk.after(50ms)
    is_signal = each(true, false)
    _ = desk.say(
      "report S1 danger 1\nreport S2 danger 2\nstall{if is_signal { "" } else { "\nshutdown" }}"
    )
    expect desk.say("report S1 clear") == []
    if is_signal { desk.process.signal(:term) }
    expect desk.after(6s) == ["refused line 3: not a message"] + s1_is_given_up
    expect desk.process.exit_code() == 1 and desk.process.stderr() == s1_is_named
  })
}

// Leaves a shutdown with nothing to do but read, and a backlog that takes so many half seconds.
fn with_backlog_after_shutdown(half_seconds: Int, options: Str = "") -> Desk {
  sim.set_max_delay(0ms)  // These tests time the reads.
  desk = at_junction(options)
  desk.process.type_text("shutdown\n{full_reads(half_seconds + 1)}")
  desk
}

fn full_reads(count: Int) -> Text { ("report P3 normal".pad_end(32_767) + "\n").repeat(count) }

const input_is_left = "routes: input was left unread\n"

test "a shutdown reads a flood for five seconds, and then says that it left input unread"
    with scenarios {
  run_scene_with(:slow_input(500ms), () => {
    desk = with_backlog_after_shutdown(20)

    // The read that has the shutdown in it takes half a second, and so does the last look.
    expect desk.process.wait_for_exit(5900ms) is none and desk.process.wait_for_exit(200ms) == 3
    expect desk.process.stderr() == input_is_left
  })
}

test "a backlog that's read just as the five seconds are up leaves nothing unread" with scenarios {
  run_scene_with(:slow_input(500ms), () => {
    sim.set_max_delay(0ms)
    desk = at_junction("")
    desk.process.type_text("shutdown".pad_end(32_767) + "\n" + full_reads(10))
    if each(true, false) { desk.process.close_input() }
    expect desk.process.wait_for_exit(5800ms) == 0 and desk.process.stderr() == ""
  })
}

test "the five seconds are in all, and leave out the wait for a signal" with scenarios {
  run_scene_with(:slow_input(500ms), () => {
    var desk = with_backlog_after_shutdown(6, "--attempts 1 --reply-timeout 1m")
    desk.process.type_text("report S1 clear\n")
    expect desk.after(10s) == ["set S1 danger 3"]
    is_flooded = each(true, false)
    desk.process.type_text("report S1 danger 3\n{full_reads(if is_flooded { 8 } else { 3 })}")
    expect desk.process.wait_for_exit(4s) == if is_flooded { 3 } else { 0 }
    expect desk.process.stderr() == if is_flooded { input_is_left } else { "" }
  })
}

test "a signal that's unconfirmed is named when input is left unread too" with scenarios {
  run_scene_with(:slow_input(500ms), () => {
    desk = with_backlog_after_shutdown(2)
    desk.process.type_text("report S1 clear\n{full_reads(40)}")
    expect desk.process.wait_for_exit(11s) == 3
    expect desk.process.stderr() == s1_is_named + input_is_left
  })
}

test "lines that keep coming during slow writes can't keep a shutdown running" with scenarios {
  run_scene_with(:slow_reader(1s), () => {
    var desk = Desk { process: start_command("table") }
    _ = desk.after(50ms)
    _ = desk.say("report S1 danger 1\nreport S2 danger 2\nshutdown\nstall")
    for _ in 0..140 {
      if desk.process.exit_code() is none { _ = desk.say("stall") }
    }

    expect desk.process.exit_code() == 3 and desk.process.stderr() == input_is_left
  })
}

test "after a backlog, a shutdown gives its writer a moment to go on, and no more" with scenarios {
  run_scene(() => {
    var desk = at_junction("")
    expect desk.say("shutdown\n{chatter()}") == [] and desk.after(100ms) == []
    if each(true, false) {
      expect desk.say("report S1 clear") == ["set S1 danger 3"]
    } else {
      expect desk.say("report P3 normal") == [] and desk.process.wait_for_exit(100ms) == 0
    }
  })
}

test "a table with a signal or a space left out is refused" with scenarios {
  run_scene(() => {
    (text, line_number) = each(
      ("bay S2 [T4] P1=reverse [T5]\nmain [T1] [T2] P2=normal [T3]\n", 2),
      ("main S1 [T1] P1=normal [T2]P2=normal [T3]\n", 1),
    )
    write_file("bad", text)
    mistake = "the name of a route, a signal or a point can't begin with ["
    expect run_command("bad")
      == CommandResult { exit_code: 2, stderr: "routes: bad: line {line_number}: {mistake}\n" }
  })
}

test "a retry is refused for a point that has no alarm, as for a signal" with scenarios {
  run_scene(() => {
    retries = "retry P1\nretry S1\nretry P9\nretry main\n"
    stdout = """
      set S1 danger 1
      set S2 danger 2
      refused line 3: there's no alarm for that point
      refused line 4: there's no alarm for that signal
      refused line 5: no such point or signal
      refused line 6: no such point or signal
      """
    input = "report S1 danger 1\nreport S2 danger 2\n{retries}shutdown\n"
    expect run_command("junction", input: input)
      == CommandResult { exit_code: 0, stdout: "{stdout}\n" }
  })
}

test "a retry is refused for a section that has no alarm, in a shutdown too" with scenarios {
  run_scene(() => {
    retries = "retry T1\nretry P2\nretry T9\nshutdown\nretry T5\n"
    stdout = """
      set S1 danger 1
      set S4 danger 2
      check T1 3
      check T2 4
      check T3 5
      check T5 6
      refused line 3: there's no alarm for that section
      refused line 4: there's no alarm for that point
      refused line 5: no such point or signal
      refused line 7: there's no alarm for that section
      """
    expect run_command("crossing", input: "report S1 danger 1\nreport S4 danger 2\n{retries}")
      == CommandResult { exit_code: 0, stdout: "{stdout}\n" }
  })
}

test "requests that are read together with a shutdown are answered, and set no route"
    with scenarios {
  run_scene(() => {
    input = """
      report S1 danger 1
      report S2 danger 2
      request main

      request main
      request north
      cancel siding
      request siding
      cancel main
      report P9 lost
      shutdown
      request branch
      """
    stdout = """
      set S1 danger 1
      set S2 danger 2
      route main waiting
      refused line 5: the route is already requested
      refused line 6: no such route
      refused line 7: the route isn't requested
      route siding waiting
      route main withdrawn
      refused line 10: no such point or signal
      route siding withdrawn
      refused line 12: shutting down
      """
    expect run_command("junction", input: "{input}\n")
      == CommandResult { exit_code: 0, stdout: "{stdout}\n" }
  })
}

test "bad news from a signal counts unless it's older than the confirmation" with scenarios {
  run_scene(() => {
    reports = "report S1 danger 1\nreport S2 danger 2\nreport S2 clear 1\nreport S1 lost 1\n"
    expect run_command("junction --attempts 1", input: "{reports}shutdown\n") == CommandResult {
      exit_code: 1,
      stdout: "set S1 danger 1\nset S2 danger 2\nset S1 danger 3\nalarm S1 raised\n",
      stderr: s1_is_named,
    }
  })
}

test "a move needs its section vacant and its signals at danger, and each accepted one ends"
    with scenarios {
  run_scene(() => {
    input = """
      report S1 danger 1
      report S2 danger 2
      move P1 reverse
      report T1 vacant 4
      move P1 reverse
      report S3 danger 3
      move P1 reverse
      move P1 normal
      shutdown
      """
    answers = """
      refused line 3: the point's section isn't vacant
      refused line 5: the point is beyond a signal that hasn't confirmed danger
      point P1 failed
      point P1 failed
      """
    expect run_command("station", input: "{input}\n")
      == CommandResult { exit_code: 0, stdout: "{station_opening}\n{answers}\n" }
  })
}

test "a line may end with CR LF, and the last needs no ending" with scenarios {
  run_scene(() => {
    expect run_command("junction", input: "report S1 danger 1\r\nreport S2 danger 2")
      == CommandResult { exit_code: 0, stdout: "set S1 danger 1\nset S2 danger 2\n" }
  })
}

test "a bracket later in a name is part of the name" with scenarios {
  run_scene(() => {
    write_file(
      "joined",
      "# A bracket later in a name is part of the name.\n\nmain S1[T1] [T2]  # no points\n",
    )
    expect run_command("joined", input: "report S1[T1] danger 1\nreport T1 vacant\nshutdown\n")
      == CommandResult {
        exit_code: 0,
        stdout: "set S1[T1] danger 1\ncheck T2 2\nrefused line 2: no such point or signal\n",
      }
  })
}

test "comments and blank lines count toward a bad line's number, and aren't routes" with scenarios {
  run_scene(() => {
    write_file("bad", "# A point has to follow its section.\n\nmain S1 P1=normal [T1]\n")
    write_file("empty", "# Nothing yet\n\n")
    expect run_command("bad") == CommandResult {
      exit_code: 2,
      stderr: "routes: bad: line 3: a point comes before the route's first section\n",
    }

    expect run_command("empty")
      == CommandResult { exit_code: 2, stderr: "routes: empty has no routes\n" }
  })
}
