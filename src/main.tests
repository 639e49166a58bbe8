// Runs the real main on a simulated machine. The tests that do so are in scenes/, by subject.
import system
import tasks
import server/scenarios
import ./tables

const route_table = "west S1 P1=normal P2=reverse\neast S2 P3=normal\n"

// One way for the program's input or output to be odd. Each has its provider below.
pub type Quirk =
  | slow_reader(stall: Duration)
  | brittle_input(failure: Stdin.read)
  | narrow_input(piece_size: Int)
  | slow_input(read_time: Duration)
  | counted_input

pub fn run_scene(scene: fn()) { run_scene_with(none, scene) }

pub fn run_scene_with(quirk: Quirk?, scene: fn()) {
  scenarios.run(
    () => main_with(quirk),
    autostart: false,
    files: [
      ("table", route_table),
      ("junction", tables.junction),
      ("station", tables.station),
      ("crossing", tables.crossing),
    ],
    scene,
  )
}

fn main_with(quirk: Quirk?) -> u8 {
  match quirk {
    none => main()
    :slow_reader(stall) => with Stdout = SlowReader { stall } { main() }
    :brittle_input(failure) => with Stdin = BrittleInput { failure } { main() }
    :narrow_input(piece_size) => with Stdin = NarrowInput { piece_size } { main() }
    :slow_input(read_time) => with Stdin = SlowInput { read_time } { main() }
    :counted_input => with Stdin = CountedInput {} { main() }
  }
}

// A reader that's slow to take a refusal, so that a test can stall the output with a bad line.
type SlowReader { stall: Duration }

SlowReader is Stdout {
  forward write, flush

  fn write_unbuffered(self, data: [u8], more_ms: Int) -> Stdout.write_unbuffered {
    if data.contains("refused") and tasks.sleep(@stall) is not :woke { return :canceled }
    Stdout.write_unbuffered(data, more_ms)
  }
}

// An input whose read goes wrong when a test types "break".
type BrittleInput { failure: Stdin.read }

BrittleInput is Stdin {
  forward read_into, open_file, stat_file

  fn read(self, max_bytes: Int) -> Stdin.read {
    answer = Stdin.read(max_bytes)
    if answer is :ok(bytes) and bytes.contains("break") { @failure } else { answer }
  }
}

// An input that hands over only so much in each read, as a terminal does with a line at a time.
type NarrowInput { piece_size: Int }

NarrowInput is Stdin {
  forward read_into, open_file, stat_file

  fn read(self, max_bytes: Int) -> Stdin.read { Stdin.read(min(max_bytes, @piece_size)) }
}

// An input that takes time to hand over a full read, so that a backlog can last.
type SlowInput { read_time: Duration }

SlowInput is Stdin {
  forward read_into, open_file, stat_file

  fn read(self, max_bytes: Int) -> Stdin.read {
    answer = Stdin.read(max_bytes)
    if answer is :ok(bytes) and bytes.size == max_bytes {
      _ = as_cleanup(() => tasks.sleep(@read_time))
    }

    answer
  }
}

// An input that logs a line for each read, so that a test can count them.
type CountedInput {}

CountedInput is Stdin {
  forward read_into, open_file, stat_file

  fn read(self, max_bytes: Int) -> Stdin.read {
    Log.line("read")
    Stdin.read(max_bytes)
  }
}
