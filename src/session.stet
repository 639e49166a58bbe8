// The event loop. It waits for input, the next deadline and a request to stop, all at once.
import io
import sockets { SignalQueue }
import streams
import system
import tasks
import ./messages { Refusal }
import ./outbox { Outbox, is_harmless }
import ./supervisor { Supervisor, is_safe_to_leave, may_send, orders_danger, owes_nothing }

// How long a shutdown waits for a reader that has stopped taking the output.
const patience = 5s

pub type Session {
  pub readonly supervisor: Supervisor,
  outbox: Outbox,
  started: MonotonicTime,
  lines: streams.LineReader,
  has_input_ended: Bool = false,
  // Why the input ended, if that was a failure.
  pub readonly input_error: LogLine? = none,
}
  // No clear or move waits in the outbox, where a report could make it wrong.
  claim is_harmless(@outbox.unsent)

pub fn Session.new(take supervisor: Supervisor, first_number: Int) -> Session {
  Session {
    supervisor,
    outbox: Outbox.new(first_number),
    started: Clock.monotonic(),
    lines: streams.LineReader.new(system.no_limit),
  }
}

// Runs until a shutdown has finished. It fails if the output can't be written, since then no
// command can reach the equipment.
pub fn Session.run(edit self, stop_requests: SignalQueue) {
  claim if succeeds { is_safe_to_leave(@supervisor) }

  loop {
    text = @decide()
    is_stop_requested = @send(text, stop_requests)
    if @supervisor.is_finished() { return }
    if is_stop_requested { @supervisor.shut_down(edit @outbox) } else { @receive(stop_requests) }
  }
}

fn Session.now(self) -> Duration { Clock.monotonic() - @started }

// Acts on what has been heard and on the time, and returns the lines to send.
fn Session.decide(edit self) -> Text {
  claim @outbox.unsent.is_empty() and owes_nothing(@supervisor)
  claim before take_lines(_, now, outbox) {
    is_current(now, old @started) and orders_danger(old @supervisor, outbox.unsent, now)
  }

  claim last take_lines returned text and text == result

  now = @now()
  @supervisor.advance(now, edit @outbox)
  take_lines(@supervisor, now, edit @outbox)
}

// Whether the time was read from the clock during this call.
spec fn is_current(now: Duration, started: MonotonicTime) -> Bool {
  any Clock.monotonic returned time { now == time - started }
}

// The only way out of the outbox, as main.stet claims. So this rule holds whatever filled it.
fn take_lines(supervisor: Supervisor, now: Duration, edit outbox: Outbox) -> Text {
  proved require every output in outbox.unsent { may_send(supervisor, output, now) }
  claim result.bytes == (old outbox.unsent).flat_map(output => "{output.line()}\n".bytes)

  outbox.take_text()
}

// Writes the text, and returns whether a request to stop came meanwhile. It waits for a slow reader
// for as long as it takes, except in a shutdown.
fn Session.send(self, text: Str, stop_requests: SignalQueue) -> Bool {
  claim if succeeds {
    text.is_empty() or (last io.write_stdout(data) returned _ and data == text.bytes)
  }

  if text.is_empty() { return false }
  is_shutting_down = @supervisor.is_shutting_down
  (error, is_stop_requested) = tasks.race(
    () => write(text),
    () => {
      is_requested = not is_shutting_down and stop_requests.next() is not none
      _ = tasks.sleep(patience)
      is_requested
    },
  )

  if error is some(e) { fail e }
  is_stop_requested
}

fn write(text: Str) -> io.Error? {
  io.write_stdout(text) catch e { return e }
  none
}

// Waits for the next event, and hands it to the supervisor.
fn Session.receive(edit self, stop_requests: SignalQueue) {
  // It never waits with a command for danger still to send.
  proved require @outbox.unsent.is_empty() and owes_nothing(@supervisor)

  // A request to stop is obeyed, whatever came with it.
  claim if SignalQueue.next returned some(_) { @supervisor.is_shutting_down }

  // Even an overdue deadline waits a moment, so that input that's already there is read first.
  wait = if @supervisor.due() is some(due) { max(due - @now(), 1ms) } else { forever }
  has_input_ended = @has_input_ended
  (input, stop_request) =
    tasks.race(() => read_input(has_input_ended), () => stop_requests.next(wait))
  match input {
    :ok(bytes) => @handle_lines(bytes)
    :timed_out | :canceled => {}
    :closed => @end_input(none)
    :failed(e) => @end_input("{e}")
    :malformed => @end_input("the read broke")
  }

  if stop_request is not none { @supervisor.shut_down(edit @outbox) }
}

fn read_input(has_ended: Bool) -> Stdin.read {
  if not has_ended { return Stdin.read(65_536) }
  _ = tasks.sleep(forever)
  :canceled
}

// No confirmation can come now, but the signals are still sent to danger, with all their attempts.
fn Session.end_input(edit self, error: LogLine?) {
  @has_input_ended = true
  @input_error = error
  if error is none { @handle_lines([]) }
  @supervisor.shut_down(edit @outbox)
}

fn Session.handle_lines(edit self, take bytes: List<u8>) {
  // A reply is judged by when it's read, so one that has waited past its deadline is late.
  claim before Supervisor.handle(_, _, now, _) { is_current(now, old @started) }

  var unread = bytes
  now = @now()
  while @next_line(edit unread) {
    handle_line(edit @supervisor, @lines.line(), now, edit @outbox) catch refusal {
      @outbox.refuse(@lines.number, refusal)
    }
  }
}

fn Session.next_line(edit self, edit unread: List<u8>) -> Bool {
  @lines.next_from_buffer(edit unread, @has_input_ended) catch _ { panic("lines have no limit") }
}

fn handle_line(edit supervisor: Supervisor, line: [u8], now: Duration, edit outbox: Outbox) {
  text = line.utf8() else fail Refusal.unreadable
  if text.is_blank() { return }
  supervisor.handle(messages.parse(text) else fail Refusal.unreadable, now, edit outbox)
}
