// The event loop. It waits for input, the next deadline and a request to stop, all at once.
import io
import sockets { SignalQueue }
import streams
import system
import tasks
import ./messages { Refusal }
import ./outbox { Outbox, is_harmless }
import ./supervisor {
  Supervisor, closes_track, is_safe_to_leave, keeps_numbers_apart, may_send, orders_danger,
  owes_nothing, protects_trains,
}

// How long a shutdown waits for a reader that has stopped taking the output.
pub const patience = 5s

// How long, in all, a shutdown that's otherwise finished goes on reading the input that's waiting.
const max_overtime = 5s

// How much is read before it's acted on. That's less than a pipe holds, so a full pipe whose writer
// has more to say isn't taken for all there is.
const batch_size = 32_768

// A backlog can fill a pipe and block its writer, which on a busy machine may need this long to go
// on. Until then, an empty pipe doesn't end a shutdown.
const refill_time = 250ms

pub type Session {
  pub readonly supervisor: Supervisor,
  outbox: Outbox,
  started: MonotonicTime,
  lines: streams.LineReader,
  // When the writer of the latest full batch has had its `refill_time`.
  refilled_by: Duration = 0s,
  has_input_ended: Bool = false,
  // Why the input wasn't read to its end, if it failed or was given up.
  pub readonly input_error: LogLine? = none,
}
  // No clear or move waits in the outbox, where a report could make it wrong.
  claim is_harmless(@outbox.unsent)
  claim keeps_numbers_apart(@supervisor, @outbox)

pub fn Session.new(take supervisor: Supervisor, first_number: Int) -> Session {
  proved require every outbox: Outbox { keeps_numbers_apart(supervisor, outbox) }

  Session {
    supervisor,
    outbox: Outbox.new(first_number),
    started: Clock.monotonic(),
    lines: streams.LineReader.new(system.no_limit),
  }
}

// Runs until a shutdown has finished, and the input that's waiting has been read or given up. It
// fails if the output can't be written, since then no command can reach the equipment.
pub fn Session.run(edit self, stop_requests: SignalQueue) {
  proved require not @has_input_ended
  claim if succeeds { is_safe_to_leave(@supervisor) }
  claim if succeeds {
    @input_error is not none or (Stdin.read returned :closed) or has_read_everything()
  }

  var is_caught_up = false, overtime = 0s, finished_at: Duration? = none
  loop {
    invariant if is_caught_up { has_read_everything() }
    invariant not @has_input_ended or @input_error is not none or (Stdin.read returned :closed)

    text = @decide(is_caught_up)
    prove if is_caught_up { has_read_everything() }
    is_stop_requested = @send(text, stop_requests)
    if finished_at is some(earlier) { overtime += @now() - earlier }
    is_finished = @supervisor.is_finished()
    finished_at = if is_finished { @now() } else { none }

    // A write can stall, so more input may have come during one.
    is_drained = is_caught_up and text.is_empty() and @now() >= @refilled_by
    if is_finished and (@has_input_ended or is_drained) { return }
    if is_stop_requested {
      @supervisor.shut_down(@now(), edit @outbox)
      is_caught_up = false
    } else {
      is_out_of_time = is_finished and overtime >= max_overtime
      is_caught_up = @receive(@time_to_wait(is_caught_up), is_out_of_time, stop_requests)
    }
  }
}

// Whether the latest read found nothing waiting. No write has come since, as a write can stall.
pub spec fn has_read_everything() -> Bool {
  (last Stdin.read returned :timed_out | :canceled)
    and after io.write_stdout(_) returned _ { Stdin.read called }
}

fn Session.now(self) -> Duration { Clock.monotonic() - @started }

// Acts on what has been heard and on the time, and returns the lines to send.
fn Session.decide(edit self, is_caught_up: Bool) -> Text {
  claim @outbox.unsent.is_empty() and owes_nothing(@supervisor)
  claim before take_lines(_, now, outbox) {
    is_current(now, old @started) and orders_danger(old @supervisor, outbox.unsent, now)
  }

  claim before take_lines(decided, now, outbox) {
    closes_track(old @supervisor, decided, outbox.unsent)
      and protects_trains(old @supervisor, decided, outbox.unsent, now)
  }

  claim before take_lines(_, _, outbox) { is_caught_up or is_harmless(outbox.unsent) }
  claim last take_lines returned text and text == result

  now = @now()
  @supervisor.advance(now, is_caught_up, edit @outbox)
  take_lines(@supervisor, now, edit @outbox)
}

// Whether the time was read from the clock during this call.
spec fn is_current(now: Duration, started: MonotonicTime) -> Bool {
  any Clock.monotonic returned time { now == time - started }
}

// The only way out of the outbox, as main.stet claims. So this rule holds whatever filled it.
fn take_lines(supervisor: Supervisor, now: Duration, edit outbox: Outbox) -> Text {
  proved require every output in outbox.unsent { may_send(supervisor, output, now) }
  claim result.bytes == (old outbox.unsent).flat_map(output => "{output.line()}\n".bytes)

  outbox.take_text()
}

// Writes the text, and returns whether a request to stop came meanwhile. It waits for a slow reader
// for as long as it takes, except in a shutdown.
fn Session.send(self, text: Str, stop_requests: SignalQueue) -> Bool {
  claim if succeeds {
    text.is_empty() or (last io.write_stdout(data) returned _ and data == text.bytes)
  }

  claim if text.is_empty() { io.write_stdout never called }

  if text.is_empty() { return false }
  is_shutting_down = @supervisor.is_shutting_down
  (error, is_stop_requested) = tasks.race(
    () => write(text),
    () => {
      is_requested = not is_shutting_down and stop_requests.next() is not none
      _ = tasks.sleep(patience)
      is_requested
    },
  )

  if error is some(e) { fail e }
  is_stop_requested
}

fn write(text: Str) -> io.Error? {
  io.write_stdout(text) catch e { return e }
  none
}

fn Session.time_to_wait(self, is_caught_up: Bool) -> Duration {
  // Work that was held back for unread input goes ahead as soon as there turns out to be no more.
  if not is_caught_up and not @supervisor.is_shutting_down { return 1ms }

  // Even an overdue deadline waits a moment, so that input that's already there is read first.
  if @supervisor.due() is some(due) { return max(due - @now(), 1ms) }

  // A shutdown with no deadline left needs only the input that's already there.
  if @supervisor.is_shutting_down { 1ms } else { forever }
}

// Waits for the next event, and hands the supervisor a batch of what has come. Returns whether a
// read then found nothing more waiting. Once it's out of time, it gives up any input that it finds.
fn Session.receive(
  edit self,
  wait: Duration,
  is_out_of_time: Bool,
  stop_requests: SignalQueue,
) -> Bool {
  // It never waits with a command for danger still to send.
  proved require @outbox.unsent.is_empty() and owes_nothing(@supervisor)

  claim if result { last Stdin.read returned :timed_out | :canceled }

  // The input ends only when a read says so, or with an error that stays.
  claim if old @has_input_ended { @input_error == old @input_error }
  claim old @has_input_ended
    or not @has_input_ended
    or @input_error is not none
    or (last Stdin.read returned :closed)

  // A request to stop is obeyed, whatever came with it.
  claim if SignalQueue.next returned some(_) { @supervisor.is_shutting_down }

  if @has_input_ended {
    if stop_requests.next(wait) is not none { @supervisor.shut_down(@now(), edit @outbox) }
    return false
  }

  (first, stop_request) = tasks.race(() => Stdin.read(batch_size), () => stop_requests.next(wait))
  (bytes, last_read) = read_batch(first)
  if is_out_of_time and not bytes.is_empty() {
    @end_input("input was left unread")
    return false
  }

  @handle_lines(bytes)
  match last_read {
    :ok(_) => @refilled_by = @now() + refill_time
    :timed_out | :canceled => {}
    :closed => @end_input(none)
    :failed(e) => @end_input("can't read the input: {e}")
    :malformed => @end_input("can't read the input: the read broke")
  }

  if stop_request is not none { @supervisor.shut_down(@now(), edit @outbox) }
  last_read is :timed_out | :canceled
}

// Goes on from a first read until nothing is waiting or the batch is full. Returns all the bytes,
// and the answer to the last read.
fn read_batch(take first: Stdin.read) -> (List<u8>, Stdin.read) {
  // Input may have come since a wait was canceled, as when the process was suspended.
  var answer = if first is :timed_out | :canceled { read_waiting() } else { first }
  var bytes = List<u8>()
  while answer is :ok(piece) {
    bytes.extend(piece)
    if bytes.size >= batch_size { break }
    answer = read_waiting()
  }

  (bytes, answer)
}

// Reads what has already come. It's :canceled if that's nothing.
fn read_waiting() -> Stdin.read {
  tasks.race(() => Stdin.read(batch_size), () => tasks.sleep(0s)).0
}

// No confirmation can come now, but the signals are still sent to danger, with all their attempts.
fn Session.end_input(edit self, error: LogLine?) {
  @has_input_ended = true
  @input_error = error
  if error is none { @handle_lines([]) }
  @supervisor.shut_down(@now(), edit @outbox)
}

fn Session.handle_lines(edit self, take bytes: List<u8>) {
  // A reply is judged by when it's read, so one that has waited past its deadline is late.
  claim before Supervisor.handle(_, _, now, _) { is_current(now, old @started) }

  var unread = bytes
  now = @now()
  while @next_line(edit unread) {
    handle_line(edit @supervisor, @lines.line(), now, edit @outbox) catch refusal {
      @outbox.refuse(@lines.number, refusal)
    }
  }
}

fn Session.next_line(edit self, edit unread: List<u8>) -> Bool {
  @lines.next_from_buffer(edit unread, @has_input_ended) catch _ { panic("lines have no limit") }
}

fn handle_line(edit supervisor: Supervisor, line: [u8], now: Duration, edit outbox: Outbox) {
  text = line.utf8() else fail Refusal.unreadable
  if text.is_blank() { return }
  supervisor.handle(messages.parse(text) else fail Refusal.unreadable, now, edit outbox)
}
