// Knowing whether one track section is vacant: checking it, and judging its reports.
import ./device { Timing, earlier }
import ./messages { Report }
import ./outbox { Outbox, is_harmless }

pub type Occupancy = unknown | vacant | occupied | lost

pub type Section {
  pub readonly name: Text,
  // A vacancy may have run out since this was set. `is_vacant` allows for that.
  pub readonly occupancy: Occupancy = :unknown,
  // The check that last made it vacant, even if it isn't now, and when the answer was read.
  pub readonly vacated_by: Int? = none,
  pub readonly vacated_at: Duration = 0s,
  // Whether it has counted as occupied since a route last reserved it.
  pub readonly was_entered: Bool = false,
  // Its latest check, until that's answered.
  pub readonly awaited: Int? = none,
  // Whether it has counted as occupied or lost since its latest check went out.
  pub readonly is_overtaken: Bool = false,
  // How many checks have been sent since the last timely answer.
  pub readonly attempts: Int = 0,
  // When it next has to send a check or give up. That's also the deadline for the awaited answer.
  pub readonly due: Duration? = 0s,
  pub readonly has_alarm: Bool = false,
  // The two reasons to bring its next check forward.
  is_said_to_be_vacant: Bool = false,
  needs_new_check: Bool = false,
}
  claim every method { @name == old @name }

pub fn Section.new(name: Str) -> Section { Section { name } }

fn Section.expiry(self, timing: Timing) -> Duration? {
  if @occupancy is :vacant { timing.expiry(@vacated_at) } else { none }
}

fn Section.has_run_out(self, now: Duration, timing: Timing) -> Bool {
  @expiry(timing) is some(expiry) and expiry <= now
}

pub fn Section.is_vacant(self, now: Duration, timing: Timing) -> Bool {
  @occupancy is :vacant and not @has_run_out(now, timing)
}

fn Section.is_due(self, now: Duration) -> Bool { @due is some(due) and due <= now }

// When `expire` or `send_check` next has something to do.
pub fn Section.next_deadline(self, timing: Timing) -> Duration? { earlier(@due, @expiry(timing)) }

// Handles one of its own reports.
pub fn Section.hear(edit self, report: Report, now: Duration, timing: Timing, edit outbox: Outbox) {
  claim if is_harmless(old outbox.unsent) { is_harmless(outbox.unsent) }

  if report.number is some(number) and @vacated_by is some(check) and number < check { return }

  is_answer = @awaited is not none and report.number == @awaited and not @is_due(now)
  if report.state != :vacant {
    @occupancy = if report.state == :occupied { :occupied } else { :lost }
    if @occupancy is :occupied { @was_entered = true }
    @is_overtaken = true
  } else if is_answer and not @is_overtaken and not @has_run_out(now, timing) {
    @occupancy = :vacant
    @vacated_by = @awaited
    @vacated_at = now
    @is_said_to_be_vacant = false
  } else if report.number is none and not @is_vacant(now, timing) {
    @is_said_to_be_vacant = true
  }

  if not is_answer { return }
  @awaited = none
  @attempts = 0
  @due = now + timing.check_every
  if @has_alarm { outbox.end_alarm(@name) }
  @has_alarm = false
}

// Makes it lost if its vacancy has run out or its last check has gone unanswered, and returns
// whether it did.
pub fn Section.expire(edit self, now: Duration, timing: Timing, edit outbox: Outbox) -> Bool {
  claim if is_harmless(old outbox.unsent) { is_harmless(outbox.unsent) }

  is_exhausted = @is_due(now) and @attempts >= timing.attempts
  if not is_exhausted and not @has_run_out(now, timing) { return false }
  @occupancy = :lost
  @is_overtaken = true
  if is_exhausted {
    @awaited = none
    @due = none
    @has_alarm = true
    outbox.raise_alarm(@name)
  }

  true
}

pub fn Section.forget_trains(edit self) { @was_entered = false }

// Starts its checks again, if they have stopped.
pub fn Section.retry(edit self) {
  if @due is not none { return }
  @attempts = 0
  @due = 0s
}

// Brings its next check forward, since no earlier one will do.
pub fn Section.ask_again(edit self) { @needs_new_check = true }

// A check that could still make it vacant isn't replaced, or a section that keeps saying `vacant`
// would never get to answer one.
fn Section.is_hurried(self) -> Bool {
  @needs_new_check or (@is_said_to_be_vacant and (@awaited is none or @is_overtaken))
}

// Sends the check that's due or has been brought forward, if any.
pub fn Section.send_check(edit self, now: Duration, timing: Timing, edit outbox: Outbox) {
  if @due is none or @attempts >= timing.attempts { return }
  if not @is_due(now) and not @is_hurried() { return }
  @awaited = outbox.check(@name)
  @attempts += 1
  @due = now + timing.reply_timeout
  @is_overtaken = false
  @is_said_to_be_vacant = false
  @needs_new_check = false
}
