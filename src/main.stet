// routes TABLE [OPTIONS]
//
// Supervises the routes in TABLE. Requests and the equipment's reports come on standard input, and
// commands and news go to standard output.
import cli
import exec
import io
import net
import sockets
import tasks
import ./device { Attempts, Interval, Timing }
import ./ending { max_stalled_write }
import ./layout
import ./outbox
import ./session { Session }
import ./supervisor { Supervisor, is_all_at_danger }

type FirstNumber = Int where 0 <= it <= 1_000_000_000_000_000_000

// Sets routes through a junction, and clears their signals once every point is detected.
data Options {
  table: cli.File,                // the route table
  move_timeout: Interval = 5s,    // how long a point has to move and answer
  reply_timeout: Interval = 1s,   // how long any other command has to be answered
  check_every: Interval = 1s,     // how soon a section or a detected point is asked again
  attempts: Attempts = 3,         // how many times a command is sent, in all
  first_number: FirstNumber = 1,  // the number of the first command
}

Options is cli.Cli { table as "TABLE" }

// Apart from the help, all that's printed has passed the rule on `take_lines`.
claim before io.write_stdout(data) { last session.take_lines returned text and data == text.bytes }
claim never uses Stdout except [io.write_stdout, cli.read, cli.report]
claim before Exec.standard_stream(stream) { stream is :error }
claim never uses outbox.Outbox.take_text except [session.take_lines]

// All that has been decided is written before the next input is read.
claim before Stdin.read(_) {
  last session.take_lines returned text
    and (text.is_empty() or (last io.write_stdout(data) returned _ and data == text.bytes))
}

// A signal is told to clear, or a point to move, only once a read has found nothing more waiting.
claim before session.take_lines(_, _, decided) {
  outbox.is_harmless(decided.unsent) or session.has_read_everything()
}

// These two wait for their reader without limit, and could keep a shutdown from ending. So once it
// has begun to supervise, they're used only if there's no other way to reach standard error.
claim before Log.line(_) { Session.run never called }

claim before Stderr.write(_) {
  Session.run never called or last Exec.standard_stream returned :failed(_)
}

fn main() -> u8 {
  // An exit with 0 says that all is safe, so no report may be left waiting that says otherwise.
  claim result != 0
    or (Session.run never called)
    or (Stdin.read returned :closed)
    or session.has_read_everything()

  options = cli.read<Options>("routes") catch e { return cli.report(e) }
  text = io.read_text(options.table.path()) catch e { return io.report(2, "routes: {e}") }
  junction = layout.parse(text) catch e {
    return io.report(2, "routes: {options.table}: line {e.line_number}: {e.mistake.message}")
  }

  if junction.routes.is_empty() { return io.report(2, "routes: {options.table} has no routes") }

  timing = Timing {
    move_timeout: options.move_timeout,
    reply_timeout: options.reply_timeout,
    check_every: options.check_every,
    attempts: options.attempts,
  }

  prove io.write_stdout never called
  var running = Session.new(Supervisor.new(junction, timing), options.first_number)
  sockets.receive_signals([:int, :term, :hup], signals => running.run(signals)) catch e {
    reason: LogLine = if e.reason is :canceled { "nobody is reading them" } else { "{e}" }
    return finish(running.supervisor, "can't send commands: {reason}")
  }

  prove Session.run returned _
  finish(running.supervisor, running.input_error)
}

// Says on standard error what's being left unsafe and what failed, and returns the exit code.
fn finish(supervisor: Supervisor, failure: LogLine?) -> u8 {
  claim if result == 0 { failure is none and is_all_at_danger(supervisor) }

  posts = supervisor.posts_not_at_danger()
  var lines = List<Text>()
  for post in posts {
    consequence = if post.reservation is some(reserved) {
      ", so route {reserved.route.name} stays reserved"
    } else {
      ""
    }

    lines.push("routes: alarm: {post.signal.name} isn't confirmed at danger{consequence}")
  }

  if failure is some(reason) { lines.push("routes: {reason}") }
  if not lines.is_empty() { print_last_words(lines.join("\n")) }
  if failure is not none { 3 } else if posts.is_empty() { 0 } else { 1 }
}

// Prints to standard error, and gives up if nobody reads it. The exit code still tells the outcome.
fn print_last_words(text: Str) {
  match Exec.standard_stream(:error) {
    :ok(stream) =>
      _ = tasks.idle_write_timeout(max_stalled_write, () => Net.write(stream, "{text}\n"))
    :failed(_) => io.print_error(text)
  }
}
