// The event loop. It waits for input, the next deadline and a request to stop, all at once.
import io
import sockets { SignalQueue }
import streams
import system
import tasks
import ./ending { Ending, max_stalled_write }
import ./messages { Refusal }
import ./outbox { Outbox, is_harmless }
import ./supervisor {
  Supervisor, closes_track, is_safe_to_leave, keeps_numbers_apart, may_send, orders_danger,
  owes_nothing, protects_trains,
}

// How much is read before it's acted on. That's less than a pipe holds, so a full pipe whose writer
// has more to say isn't taken for all there is.
const batch_size = 32_768

// The shortest wait, which is enough to read the input that's already there.
const moment = 1ms

// The input that was read in one go, and the answer to the last of those reads.
data Batch { bytes: List<u8>, last_read: Stdin.read }

pub type Session {
  pub readonly supervisor: Supervisor,
  outbox: Outbox,
  started: MonotonicTime,
  lines: streams.LineReader,
  ending: Ending = Ending.new(),
  has_input_ended: Bool = false,
  // Why the input wasn't read to its end, if it failed or was given up.
  pub readonly input_error: LogLine? = none,
}
  // No clear or move waits in the outbox, where a report could make it wrong.
  claim is_harmless(@outbox.unsent)
  claim keeps_numbers_apart(@supervisor, @outbox)

pub fn Session.new(take supervisor: Supervisor, first_number: Int) -> Session {
  proved require every outbox: Outbox { keeps_numbers_apart(supervisor, outbox) }

  Session {
    supervisor,
    outbox: Outbox.new(first_number),
    started: Clock.monotonic(),
    lines: streams.LineReader.new(system.no_limit),
  }
}

// Runs until a shutdown has finished, and the input that's waiting has been read or given up. It
// fails if the output can't be written, since then no command can reach the equipment.
pub fn Session.run(edit self, stop_requests: SignalQueue) {
  proved require not @has_input_ended
  claim if succeeds { is_safe_to_leave(@supervisor) }
  claim if succeeds {
    @input_error is not none or (Stdin.read returned :closed) or has_read_everything()
  }

  var is_caught_up = false
  loop {
    invariant if is_caught_up { has_read_everything() }
    invariant not @has_input_ended or @input_error is not none or (Stdin.read returned :closed)

    text = @decide(is_caught_up)
    is_stop_requested = @send(text, stop_requests)
    if is_stop_requested {
      @shut_down()
      is_caught_up = false
      continue
    }

    // A write can stall, so more input may have come during one.
    is_all_read = is_caught_up and text.is_empty()
    match @ending.next_step(@supervisor.is_finished(), @has_input_ended, is_all_read, @now()) {
      :supervise => is_caught_up = @receive(@time_to_wait(is_caught_up), stop_requests)
      :read_on => is_caught_up = @receive(moment, stop_requests)
      :last_look => is_caught_up = @take_last_look(stop_requests)
      :exit => return
    }
  }
}

// Whether the latest read found nothing waiting. No write has come since, as a write can stall.
pub spec fn has_read_everything() -> Bool {
  (last Stdin.read returned :timed_out | :canceled)
    and after io.write_stdout(_) returned _ { Stdin.read called }
}

fn Session.now(self) -> Duration { Clock.monotonic() - @started }

fn Session.shut_down(edit self) { @supervisor.shut_down(@now(), edit @outbox) }

// Acts on what has been heard and on the time, and returns the lines to send.
fn Session.decide(edit self, is_caught_up: Bool) -> Text {
  claim @outbox.unsent.is_empty() and owes_nothing(@supervisor)
  claim before take_lines(_, now, outbox) {
    is_current(now, old @started) and orders_danger(old @supervisor, outbox.unsent, now)
  }

  claim before take_lines(decided, now, outbox) {
    closes_track(old @supervisor, decided, outbox.unsent)
      and protects_trains(old @supervisor, decided, outbox.unsent, now)
  }

  claim before take_lines(_, _, outbox) { is_caught_up or is_harmless(outbox.unsent) }
  claim last take_lines returned text and text == result

  now = @now()
  @supervisor.advance(now, is_caught_up, edit @outbox)
  take_lines(@supervisor, now, edit @outbox)
}

// Whether the time was read from the clock during this call.
spec fn is_current(now: Duration, started: MonotonicTime) -> Bool {
  any Clock.monotonic returned time { now == time - started }
}

// The only way out of the outbox, as main.stet claims. So this rule holds whatever filled it.
fn take_lines(supervisor: Supervisor, now: Duration, edit outbox: Outbox) -> Text {
  proved require every output in outbox.unsent { may_send(supervisor, output, now) }
  claim result.bytes == (old outbox.unsent).flat_map(output => "{output.line()}\n".bytes)

  outbox.take_text()
}

// Writes the text, and returns whether a request to stop came meanwhile. It waits for a slow reader
// for as long as it takes, except in a shutdown.
fn Session.send(self, text: Str, stop_requests: SignalQueue) -> Bool {
  claim if succeeds {
    text.is_empty() or (last io.write_stdout(data) returned _ and data == text.bytes)
  }

  claim if text.is_empty() { io.write_stdout never called }

  if text.is_empty() { return false }
  is_shutting_down = @supervisor.is_shutting_down
  (error, is_stop_requested) = tasks.race(
    () => write(text),
    () => {
      is_requested = not is_shutting_down and stop_requests.next() is not none
      _ = tasks.sleep(max_stalled_write)
      is_requested
    },
  )

  if error is some(e) { fail e }
  is_stop_requested
}

fn write(text: Str) -> io.Error? {
  io.write_stdout(text) catch e { return e }
  none
}

fn Session.time_to_wait(self, is_caught_up: Bool) -> Duration {
  // Work that was held back for unread input goes ahead as soon as there turns out to be no more.
  if not is_caught_up and not @supervisor.is_shutting_down { return moment }

  // Even an overdue deadline waits a moment, so that input that's already there is read first.
  if @supervisor.due() is some(due) { max(due - @now(), moment) } else { forever }
}

// Waits for the next event, and hands it to the supervisor. Returns whether a read then found
// nothing more waiting.
fn Session.receive(edit self, wait: Duration, stop_requests: SignalQueue) -> Bool {
  // It never waits with a command for danger still to send.
  proved require @outbox.unsent.is_empty() and owes_nothing(@supervisor)

  claim if result { last Stdin.read returned :timed_out | :canceled }
  claim ends_input_truly(old self, self)

  // A request to stop is obeyed, whatever came with it.
  claim if SignalQueue.next returned some(_) { @supervisor.is_shutting_down }

  if @has_input_ended {
    if stop_requests.next(wait) is not none { @shut_down() }
    return false
  }

  (batch, is_stop_requested) = wait_for_input(wait, stop_requests)
  is_caught_up = @handle_batch(batch)
  if is_stop_requested { @shut_down() }
  is_caught_up
}

// Gives up the input, unless none is waiting. Returns whether a read found nothing waiting.
fn Session.take_last_look(edit self, stop_requests: SignalQueue) -> Bool {
  proved require @outbox.unsent.is_empty() and owes_nothing(@supervisor)
  proved require @supervisor.is_shutting_down and not @has_input_ended
  claim if result { last Stdin.read returned :timed_out | :canceled }
  claim ends_input_truly(old self, self)
  claim @supervisor.is_shutting_down

  (batch, _) = wait_for_input(moment, stop_requests)
  if batch.bytes.is_empty() { return @handle_batch(batch) }
  @end_input("input was left unread")
  false
}

// The input ends only when a read says so, or with an error that stays.
spec fn ends_input_truly(was: Session, session: Session) -> Bool {
  if was.has_input_ended {
    session.input_error == was.input_error
  } else {
    not session.has_input_ended
      or session.input_error is not none
      or (last Stdin.read returned :closed)
  }
}

// Returns the input that has come by then, and whether a request to stop has come.
fn wait_for_input(wait: Duration, stop_requests: SignalQueue) -> (Batch, Bool) {
  claim if result.0.last_read is :timed_out | :canceled {
    last Stdin.read returned :timed_out | :canceled
  }

  claim if result.0.last_read is :closed { last Stdin.read returned :closed }
  claim if SignalQueue.next returned some(_) { result.1 }

  (first, stop_request) = tasks.race(() => Stdin.read(batch_size), () => stop_requests.next(wait))
  (read_batch(first), stop_request is not none)
}

// Goes on from a first read until nothing is waiting or the batch is full.
fn read_batch(take first: Stdin.read) -> Batch {
  // Input may have come since a wait was canceled, as when the process was suspended.
  var answer = if first is :timed_out | :canceled { read_waiting() } else { first }
  var bytes = List<u8>()
  while answer is :ok(piece) {
    bytes.extend(piece)
    if bytes.size >= batch_size { break }
    answer = read_waiting()
  }

  Batch { bytes, last_read: answer }
}

// Reads what has already come. It's :canceled if that's nothing.
fn read_waiting() -> Stdin.read {
  tasks.race(() => Stdin.read(batch_size), () => tasks.sleep(0s)).0
}

// Hands the supervisor its lines, and returns whether its last read found nothing more waiting.
fn Session.handle_batch(edit self, take batch: Batch) -> Bool {
  proved require not @has_input_ended
  claim result == (batch.last_read is :timed_out | :canceled)
  claim not @has_input_ended or @input_error is not none or batch.last_read is :closed
  claim if old @supervisor.is_shutting_down { @supervisor.is_shutting_down }

  Batch { bytes, last_read } = take batch
  @handle_lines(bytes)
  match last_read {
    :ok(_) => @ending.note_backlog(@now())
    :timed_out | :canceled => {}
    :closed => @end_input(none)
    :failed(e) => @end_input("can't read the input: {e}")
    :malformed => @end_input("can't read the input: the read broke")
  }

  last_read is :timed_out | :canceled
}

// No confirmation can come now, but the signals are still sent to danger, with all their attempts.
fn Session.end_input(edit self, error: LogLine?) {
  @has_input_ended = true
  @input_error = error
  if error is none { @handle_lines([]) }
  @shut_down()
}

fn Session.handle_lines(edit self, take bytes: List<u8>) {
  // A reply is judged by when it's read, so one that has waited past its deadline is late.
  claim before Supervisor.handle(_, _, now, _) { is_current(now, old @started) }

  var unread = bytes
  now = @now()
  while @next_line(edit unread) {
    handle_line(edit @supervisor, @lines.line(), now, edit @outbox) catch refusal {
      @outbox.refuse(@lines.number, refusal)
    }
  }
}

fn Session.next_line(edit self, edit unread: List<u8>) -> Bool {
  @lines.next_from_buffer(edit unread, @has_input_ended) catch _ { panic("lines have no limit") }
}

fn handle_line(edit supervisor: Supervisor, line: [u8], now: Duration, edit outbox: Outbox) {
  text = line.utf8() else fail Refusal.unreadable
  if text.is_blank() { return }
  supervisor.handle(messages.parse(text) else fail Refusal.unreadable, now, edit outbox)
}
