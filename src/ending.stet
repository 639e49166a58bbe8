// When a shutdown ends. Once the supervisor has finished, the input that's waiting is still read,
// since there may be bad news in it. Times are measured from the start of the run.

// How long a shutdown waits for one write, whose reader may have stopped taking the output.
pub const max_stalled_write = 5s

// How long, in all, a shutdown that's otherwise finished goes on reading the input that's waiting.
const max_final_reading = 5s

// A backlog can fill a pipe and block its writer, which on a busy machine may need this long to go
// on. Until then, an empty pipe doesn't end a shutdown.
const refill_time = 250ms

pub type Step =
  | supervise  // There's no shutdown, or it has a signal to wait for.
  | read_on    // Only the input that's already there is left to act on.
  | last_look  // The time for that is up, so any input that's still there is left unread.
  | exit

pub type Ending {
  // What has been used of `max_final_reading`. Bad news can give the supervisor a signal to wait
  // for again, and that wait doesn't count.
  time_spent: Duration = 0s,
  // When the latest step began, if the supervisor had finished by then.
  finished_at: Duration? = none,
  // When the writer of the latest backlog has had its `refill_time`.
  refilled_by: Duration = 0s,
}

pub fn Ending.new() -> Ending { Ending {} }

pub fn Ending.note_backlog(edit self, now: Duration) { @refilled_by = now + refill_time }

// Counts the time that the latest step took, and chooses the next.
pub fn Ending.next_step(
  edit self,
  is_finished: Bool,
  has_input_ended: Bool,
  is_all_read: Bool,
  now: Duration,
) -> Step {
  if @finished_at is some(earlier) { @time_spent += now - earlier }
  @finished_at = if is_finished { now } else { none }
  if not is_finished { return :supervise }
  if has_input_ended or (is_all_read and now >= @refilled_by) { return :exit }
  if @time_spent >= max_final_reading { :last_look } else { :read_on }
}
