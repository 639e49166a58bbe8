// Knowing whether one track section is vacant: checking it, and judging its reports.
import ./device { Timing, earlier, is_in_time_for }
import ./messages { Report }
import ./outbox { Outbox, is_harmless }

pub type Occupancy = unknown | vacant | occupied | lost

pub type Section {
  pub readonly name: Text,
  // A vacancy may have run out since this was set. `is_vacant` allows for that.
  pub readonly occupancy: Occupancy = :unknown,
  // The check that last made it vacant, even if it isn't now, and when the answer was read.
  pub readonly vacated_by: Int? = none,
  pub readonly vacated_at: Duration = 0s,
  // Commands from this number on were sent after it last turned from not vacant to vacant.
  pub readonly vacant_from: Int = 0,
  // Whether it has counted as occupied since a route last reserved it.
  pub readonly was_entered: Bool = false,
  // Its latest check, until that's answered.
  pub readonly awaited: Int? = none,
  // Whether it has counted as occupied or lost, or had its vacancy withdrawn, since its latest
  // check went out.
  pub readonly is_overtaken: Bool = false,
  // How many checks have been sent since the last timely answer.
  pub readonly attempts: Int = 0,
  // When it next has to send a check or give up. That's also the deadline for the awaited answer.
  pub readonly due: Duration? = 0s,
  pub readonly has_alarm: Bool = false,
  // The two reasons to bring its next check forward.
  is_said_to_be_vacant: Bool = false,
  needs_new_check: Bool = false,
}
  claim every method { @name == old @name }
  // It never stops being checked without an alarm, and isn't vacant under one.
  claim if @due is none { @has_alarm and @awaited is none }
  claim if @has_alarm { @occupancy is not :vacant }
  // Only a report can make it vacant or renew that.
  claim every method except [hear] { gains_no_vacancy(old self, self) }
  // Only a new check can outrank bad news.
  claim every method except [send_check] { @is_overtaken or not old @is_overtaken }

// It's vacant by an answer that's recent, as README.md defines that.
pub spec fn counts_as_vacant(section: Section, now: Duration, timing: Timing) -> Bool {
  section.occupancy is :vacant
    and now < section.vacated_at + timing.check_every + timing.reply_timeout * timing.attempts
}

pub spec fn gains_no_vacancy(was: Section, section: Section) -> Bool {
  (was.occupancy is :vacant or section.occupancy is not :vacant)
    and section.vacated_by == was.vacated_by
    and section.vacated_at == was.vacated_at
    and section.vacant_from == was.vacant_from
}

// What a good answer leaves. A section that wasn't vacant has turned so, unless a release withdrew
// that at once, and `vacant_from` has become the next command's number.
pub spec fn records_turning_vacant(was: Section, section: Section, next_number: Int) -> Bool {
  if was.occupancy is :vacant { return section.vacant_from == was.vacant_from }
  section.vacant_from == next_number and (section.occupancy is :vacant or awaits_new_check(section))
}

// A timely `vacant` that answers its latest check, with no bad news since that went out.
pub spec fn shows_vacancy(section: Section, report: Report, now: Duration) -> Bool {
  report.state == :vacant
    and report.number is not none
    and report.number == section.awaited
    and section.due is some(deadline)
    and now < deadline
    and not section.is_overtaken
}

// It isn't vacant, and no check that has been sent so far can make it so.
pub spec fn awaits_new_check(section: Section) -> Bool {
  section.occupancy is not :vacant and section.is_overtaken
}

// At most, its next check has been brought forward.
pub spec fn is_same_but_for_hurry(was: Section, section: Section) -> Bool {
  identical(section, Section { ..was, needs_new_check: section.needs_new_check })
}

// Anything but `vacant`, unless it's numbered before the check that last made the section vacant.
pub spec fn ends_vacancy(section: Section, report: Report) -> Bool {
  report.state != :vacant
    and not (report.number is some(number) and section.vacated_by is some(check) and number < check)
}

pub fn Section.new(name: Str) -> Section { Section { name } }

fn Section.expiry(self, timing: Timing) -> Duration? {
  if @occupancy is :vacant { timing.expiry(@vacated_at) } else { none }
}

fn Section.has_run_out(self, now: Duration, timing: Timing) -> Bool {
  @expiry(timing) is some(expiry) and expiry <= now
}

pub fn Section.is_vacant(self, now: Duration, timing: Timing) -> Bool {
  @occupancy is :vacant and not @has_run_out(now, timing)
}

fn Section.is_due(self, now: Duration) -> Bool { @due is some(due) and due <= now }

// When `expire` or `send_check` next has something to do.
pub fn Section.next_deadline(self, timing: Timing) -> Duration? {
  claim is_in_time_for(result, @due)
  claim if @occupancy is :vacant {
    is_in_time_for(
      result,
      @vacated_at + timing.check_every + timing.reply_timeout * timing.attempts,
    )
  }

  earlier(@due, @expiry(timing))
}

// Handles one of its own reports, and returns whether that has turned it vacant.
pub fn Section.hear(
  edit self,
  report: Report,
  now: Duration,
  timing: Timing,
  edit outbox: Outbox,
) -> Bool {
  claim result == (old @occupancy is not :vacant and @occupancy is :vacant)
  claim if shows_vacancy(old self, report, now) {
    records_turning_vacant(old self, self, old outbox.next_number)
  } else {
    gains_no_vacancy(old self, self)
  }

  claim if shows_vacancy(old self, report, now) and not (old self).has_run_out(now, timing) {
    @occupancy is :vacant and @vacated_by == report.number and @vacated_at == now
  }

  // A vacancy that has run out isn't renewed, so it can't come back without that record.
  claim if (old self).has_run_out(now, timing) { gains_no_vacancy(old self, self) }

  claim if ends_vacancy(old self, report) {
    @occupancy is :occupied | :lost and @is_overtaken
  } else {
    @occupancy == old @occupancy or @occupancy is :vacant
  }

  claim @was_entered
    == (old @was_entered or (ends_vacancy(old self, report) and report.state == :occupied))
  claim if is_harmless(old outbox.unsent) { is_harmless(outbox.unsent) }

  is_stale = report.number is some(number) and @vacated_by is some(check) and number < check
  is_answer = @awaited is not none and report.number == @awaited and not @is_due(now)
  var has_turned_vacant = false
  if report.state != :vacant {
    if is_stale { return false }
    @occupancy = if report.state == :occupied { :occupied } else { :lost }
    if @occupancy is :occupied { @was_entered = true }
    @is_overtaken = true
  } else if is_answer and not @is_overtaken and not @has_run_out(now, timing) {
    has_turned_vacant = @occupancy is not :vacant
    if has_turned_vacant { @vacant_from = outbox.next_number }
    @occupancy = :vacant
    @vacated_by = @awaited
    @vacated_at = now
    @is_said_to_be_vacant = false
  } else if report.number is none and not @is_vacant(now, timing) {
    @is_said_to_be_vacant = true
  }

  if not is_answer { return false }
  @awaited = none
  @attempts = 0
  @due = now + timing.check_every
  if @has_alarm { outbox.end_alarm(@name) }
  @has_alarm = false
  has_turned_vacant
}

// Makes it lost if its vacancy has run out or its last check has gone unanswered, and returns
// whether it did.
pub fn Section.expire(edit self, now: Duration, timing: Timing, edit outbox: Outbox) -> Bool {
  claim if result { @occupancy is :lost } else { identical(self, old self) }
  claim if @occupancy is :vacant { counts_as_vacant(self, now, timing) }
  claim if @due is none and old @due is not none { outbox.unsent.has(:alarm(@name)) }
  claim if is_harmless(old outbox.unsent) { is_harmless(outbox.unsent) }

  is_exhausted = @is_due(now) and @attempts >= timing.attempts
  if not is_exhausted and not @has_run_out(now, timing) { return false }
  @occupancy = :lost
  @is_overtaken = true
  if is_exhausted {
    @awaited = none
    @due = none
    @has_alarm = true
    outbox.raise_alarm(@name)
  }

  true
}

pub fn Section.forget_trains(edit self) { @was_entered = false }

// Starts its checks again, if they have stopped.
pub fn Section.retry(edit self) {
  if @due is not none { return }
  @attempts = 0
  @due = 0s
}

// Brings its next check forward, since no earlier one will do.
pub fn Section.ask_again(edit self) { @needs_new_check = true }

// Takes any vacancy away until a check that has yet to be sent, and brings that forward.
pub fn Section.withdraw_vacancy(edit self, now: Duration, timing: Timing) {
  if @has_run_out(now, timing) { @occupancy = :lost }
  if @occupancy is :vacant { @occupancy = :unknown }
  @is_overtaken = true
  @ask_again()
}

// A check that could still make it vacant isn't replaced, or a section that keeps saying `vacant`
// would never get to answer one.
fn Section.is_hurried(self) -> Bool {
  @needs_new_check or (@is_said_to_be_vacant and (@awaited is none or @is_overtaken))
}

// Sends the check that's due or has been brought forward, if any.
pub fn Section.send_check(edit self, now: Duration, timing: Timing, edit outbox: Outbox) {
  // However it's hurried, a check stays within the limit, and is then the only one that's awaited.
  claim (identical(self, old self) and identical(outbox, old outbox))
    or (@attempts == old @attempts + 1 <= timing.attempts
      and @awaited == old outbox.next_number
      and outbox.unsent == old outbox.unsent + [:check(@name, old outbox.next_number)])

  if @due is none or @attempts >= timing.attempts { return }
  if not @is_due(now) and not @is_hurried() { return }
  @awaited = outbox.check(@name)
  @attempts += 1
  @due = now + timing.reply_timeout
  @is_overtaken = false
  @is_said_to_be_vacant = false
  @needs_new_check = false
}
