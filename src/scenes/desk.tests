// Plays the signaler and the equipment for the whole program, and has what several scenes share.
import server/scenarios { HostProcess, start_command, wait }

pub type Desk { pub process: HostProcess, pub lines_seen: Size = 0 }

// Returns the lines that have been printed since the last look, once that time has passed.
pub fn Desk.after(edit self, time: Duration) -> List<Text> {
  wait(time)
  lines = @process.stdout().lines().map(line => copy line)
  seen = replace(edit @lines_seen, lines.size)
  copy lines[seen..]
}

pub fn Desk.say(edit self, lines: Str) -> List<Text> {
  @process.type_text("{lines}\n")
  @after(50ms)
}

// Expects silence until shortly before that time has passed, and returns the lines that come then.
pub fn Desk.only_after(edit self, time: Duration) -> List<Text> {
  expect @after(time - 100ms) == []
  @after(100ms)
}

pub fn with_west_setting(options: Str) -> Desk {
  var desk = Desk { process: start_command("table {options}") }
  expect desk.after(50ms) == ["set S1 danger 1", "set S2 danger 2"]
  expect desk.say("report S1 danger 1\nreport S2 danger 2\nrequest west")
    == ["route west waiting", "route west setting", "set P1 normal 3", "set P2 reverse 4"]
  desk
}

pub fn with_west_clear(options: Str = "--check-every 1h") -> Desk {
  var desk = with_west_setting(options)
  expect desk.say("report P2 reverse 4\nreport P1 normal 3") == ["set S1 clear 5"]
  expect desk.say("report S1 clear 5") == ["route west clear"]
  desk
}

pub fn at_junction(options: Str = "--attempts 1 --check-every 1h") -> Desk {
  var desk = Desk { process: start_command("junction {options}") }
  expect desk.after(50ms) == ["set S1 danger 1", "set S2 danger 2"]
  expect desk.say("report S1 danger 1\nreport S2 danger 2") == []
  desk
}

pub fn Desk.clear_main(edit self) {
  expect @say("request main")
    == ["route main waiting", "route main setting", "set P1 normal 3", "set P2 normal 4"]
  expect @say("report P1 normal 3\nreport P2 normal 4") == ["set S1 clear 5"]
  expect @say("report S1 clear 5") == ["route main clear"]
}

// Reports that change nothing, and are more than one read can take.
pub fn chatter() -> Text { "report P3 lost\n".repeat(10_000) }

pub const station_opening = """
  set S1 danger 1
  set S2 danger 2
  set S3 danger 3
  check T1 4
  check T2 5
  check T3 6
  check T4 7
  """

pub const s1_is_named = "routes: alarm: S1 isn't confirmed at danger\n"
