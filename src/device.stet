// Getting one point or signal into one state: commanding it, retrying, and judging its replies.
// Times are measured from the start of the run.
import ./messages { Report, State }
import ./outbox { Outbox }

pub type Attempts = Int where it >= 1, "has to be at least 1"
pub type Interval = Duration where it >= 1ms, "has to be at least 1ms"

pub data Timing {
  move_timeout: Interval,
  reply_timeout: Interval,
  check_every: Interval,
  attempts: Attempts,
}

// When a point's detection or a section's vacancy runs out, if its last answer was read then.
pub fn Timing.expiry(self, read_at: Duration) -> Duration {
  read_at + @check_every + @reply_timeout * @attempts
}

// What's wanted of a Device never changes. Asking for another state takes a new Device, so no reply
// to an earlier command can be taken for it.
pub type Device {
  pub readonly name: Text,
  pub readonly wanted: State,
  // The command whose reply last showed the wanted state, if nothing has put that in doubt since.
  pub readonly confirmed_by: Int? = none,
  // When that reply was read.
  pub readonly confirmed_at: Duration = 0s,
  // The only command whose reply can confirm it now.
  pub readonly awaited: Int? = none,
  // How many commands have been sent since the last one that was answered as wanted.
  pub readonly attempts: Int = 0,
  // When it next has to send a command or give up. That's also the deadline for the awaited reply.
  pub readonly due: Duration? = 0s,
}
  // A signal that has confirmed has no deadline, so time alone never puts it in doubt.
  claim if @wanted is :shows(_) and @confirmed_by is not none { @due is none }
  claim every method { @name == old @name and @wanted == old @wanted }

pub fn Device.new(name: Str, wanted: State) -> Device { Device { name, wanted } }

pub fn Device.is_confirmed(self) -> Bool { @confirmed_by is not none }

pub fn Device.is_due(self, now: Duration) -> Bool { @due is some(due) and due <= now }

// When a point's detection runs out, unless a check renews it. It runs out even if the checks
// couldn't be sent, as when the output is stalled.
fn Device.expiry(self, timing: Timing) -> Duration? {
  if @wanted is not :lies(_) or not @is_confirmed() { return none }
  timing.expiry(@confirmed_at)
}

// Whether the time for its last attempt is up, or its detection has run out.
pub fn Device.is_exhausted(self, now: Duration, timing: Timing) -> Bool {
  (@is_due(now) and @attempts >= timing.attempts)
    or (@expiry(timing) is some(expiry) and expiry <= now)
}

pub fn Device.has_given_up(self) -> Bool { @due is none and not @is_confirmed() }

// Whether it's confirmed, and hasn't let a check go unanswered since.
pub fn Device.is_answering(self) -> Bool { @is_confirmed() and @attempts <= 1 }

pub fn Device.is_confirmed_by(self, report: Report, now: Duration) -> Bool {
  report.device == @name
    and report.state == @wanted
    and report.number is some(number)
    and @awaited == number
    and @due is some(deadline)
    and now < deadline
}

// Bad news counts even if it's late, unless it answers a command from before the one that we're
// relying on.
pub fn Device.is_contradicted_by(self, report: Report) -> Bool {
  relied_on = @confirmed_by else @awaited else return false
  report.device == @name and report.state != @wanted and (report.number else relied_on) >= relied_on
}

// Whether the report takes away a confirmation that it has.
pub fn Device.is_lost_by(self, report: Report) -> Bool {
  @is_confirmed() and @is_contradicted_by(report)
}

// The wanted state, from this device, with the number of its latest command, before the deadline.
pub spec fn is_fresh_answer(device: Device, report: Report, now: Duration) -> Bool {
  report.device == device.name
    and report.state is some(state)
    and state == device.wanted
    and device.awaited is not none
    and report.number == device.awaited
    and device.due is some(deadline)
    and now < deadline
}

// Anything but the wanted state, from a confirmed device, that's no older than its confirmation.
pub spec fn is_bad_news(device: Device, report: Report) -> Bool {
  report.device == device.name
    and report.state != device.wanted
    and device.confirmed_by is some(confirmation)
    and not (report.number is some(number) and number < confirmation)
}

// A point's detection that's no longer recent, as README.md defines that.
pub spec fn is_too_old(device: Device, now: Duration, timing: Timing) -> Bool {
  device.wanted is :lies(_)
    and device.confirmed_by is not none
    and now >= device.confirmed_at + timing.check_every + timing.reply_timeout * timing.attempts
}

// A detected point that has had to be asked a second time.
pub spec fn has_missed_check(device: Device) -> Bool {
  device.confirmed_by is not none and device.attempts >= 2
}

pub fn Device.hear(edit self, report: Report, now: Duration, timing: Timing) {
  // The answer that it's waiting for confirms it. No other report does, or earns more attempts.
  claim if is_fresh_answer(old self, report, now) {
    @is_confirmed() and @confirmed_by == report.number and @confirmed_at == now and @awaited is none
  } else {
    (@confirmed_by is none or @confirmed_by == old @confirmed_by)
      and @confirmed_at == old @confirmed_at
      and @attempts == old @attempts
  }

  // A stale reply that agrees changes nothing at all.
  claim if report.state == @wanted and not is_fresh_answer(old self, report, now) {
    identical(self, old self)
  }

  claim if is_bad_news(old self, report) { not @is_confirmed() }
  claim @awaited is none or @awaited == old @awaited

  if @is_confirmed_by(report, now) {
    @confirmed_by = @awaited
    @confirmed_at = now
    @awaited = none
    @attempts = 0
    @due = if @wanted is :lies(_) { now + timing.check_every } else { none }
  } else if @is_contradicted_by(report) {
    // This report may have overtaken the awaited reply, so that can't be trusted when it comes.
    if @is_confirmed() { @due = now }
    @confirmed_by = none
    @awaited = none
  }
}

// Sends the command that's due, if any, or gives up.
pub fn Device.advance(edit self, now: Duration, timing: Timing, edit outbox: Outbox) {
  // It sends one command when that's due and within the limit, and otherwise none. The command has
  // a new number, and from then on no earlier one is awaited.
  claim if (old @due) is some(due)
      and due <= now
      and old @attempts < timing.attempts
      and not is_too_old(old self, now, timing) {
    @attempts == old @attempts + 1
      and @awaited == old outbox.next_number
      and outbox.next_number == old outbox.next_number + 1
      and outbox.unsent
        == old outbox.unsent + [
          if @is_confirmed() {
            :check(@name, old outbox.next_number)
          } else {
            :set(@name, @wanted, old outbox.next_number)
          },
        ]
  } else {
    identical(outbox, old outbox)
      and @attempts == old @attempts
      and (@awaited is none or @awaited == old @awaited)
  }

  // Time alone confirms nothing.
  claim @confirmed_by is none or @confirmed_by == old @confirmed_by
  claim @confirmed_at == old @confirmed_at

  if @is_exhausted(now, timing) {
    @give_up()
  } else if @is_due(now) {
    is_move = @wanted is :lies(_) and not @is_confirmed()
    @awaited = if @is_confirmed() { outbox.check(@name) } else { outbox.set(@name, @wanted) }
    @attempts += 1
    timeout = if is_move { timing.move_timeout } else { timing.reply_timeout }
    @due = earlier(now + timeout, @expiry(timing))
  }
}

// It sends no more commands, and no reply can confirm it.
pub fn Device.give_up(edit self) {
  @confirmed_by = none
  @awaited = none
  @due = none
}

// Spends a signal's attempt that's due without sending it, as if the command had been lost.
pub fn Device.skip_attempt(edit self, now: Duration, timing: Timing) {
  if not @is_due(now) { return }
  @awaited = none
  @attempts += 1
  @due = now + timing.reply_timeout
}

// The earlier of two due times, where none is never.
pub fn earlier(a: Duration?, b: Duration?) -> Duration? {
  if a is some(first) and b is some(second) { min(first, second) } else { a else b }
}

// Whether waking at that time misses no deadline, where none is never.
pub spec fn is_in_time_for(wake: Duration?, due: Duration?) -> Bool {
  if due is some(deadline) { wake is some(time) and time <= deadline } else { true }
}
