// A signal post: one signal, and the route that's reserved from it, if any.
part post/rules

import ./device {
  Device, Timing, has_missed_check, is_bad_news, is_fresh_answer, is_in_time_for, is_too_old,
}
import ./layout { Route }
import ./messages { Output, Reason, Report }
import ./outbox { Outbox, asks, is_harmless, needs_permission, orders }
import ./section { Section, counts_as_vacant }

pub type Stage =
  | setting    // The points are moving, and the signal is confirmed at danger.
  | cleared    // The signal has been told to clear.
  | passing    // The signal has been sent back to danger, and the sections go behind a train.
  | holding    // The signal has been sent back to danger, and the points stay until a cancel.
  | releasing  // The signal has been sent back to danger, and the route goes once that's safe.

// A route that's reserved, and how far it has got.
pub type Reservation {
  pub readonly route: Route,
  pub readonly points: List<Device>,
  pub readonly stage: Stage = :setting,
  // How many of the route's sections have been released behind a train.
  pub readonly passed: Size = 0,
}
  claim are_points_of(@route, @points)
  // Nothing of a route is released before it has been stopped.
  claim if @stage is :setting | :cleared | :holding { @passed == 0 }
  // Its last section goes only with the whole route.
  claim @passed == 0 or @passed < @route.sections.size

// What a report has done at a post that matters beyond it. The supervisor's `follow_up` acts on it.
pub type Outcome =
  | nothing
  | alarm_raised                  // Its signal has sprung back once too often.
  | held_for_sections             // Danger is confirmed, but that hasn't released the route.
  | turned_vacant(section: Text)  // A section has turned vacant, and that hasn't released it.
  | released(last_section: Text)  // A route that was given up has gone.

pub type Post {
  pub readonly signal: Device,
  pub readonly reservation: Reservation? = none,
  pub readonly has_alarm: Bool = false,
  // How often the signal has left a confirmed danger unbidden, since a route from it was reserved
  // or its alarm was over.
  pub readonly springs: Int = 0,
  // Commands from this number on were sent after the signal last confirmed danger for its route.
  pub readonly first_fresh_check: Int = 0,
  pub readonly is_shutting_down: Bool = false,
}
  // The signal is wanted clear only while every point that the route needs is detected in place.
  claim @signal.wanted == :shows(if @stage() is :cleared { :clear } else { :danger })
  claim if @stage() is :cleared {
    every point in @points() { point.is_confirmed() }
  }
  // Points are moved only behind a signal that's confirmed at danger.
  claim if @stage() is :setting { @signal.is_confirmed() }
  claim every method {
    if waits_only_for_sections(old self) { waits_only_for_sections(self) }
  }
  // A route that has been stopped never starts again, so its old detections can't clear the signal.
  claim every method {
    if (old self).stage() is :passing { @stage() is :passing | :releasing | none }
  }
  claim every method {
    if (old self).stage() is :holding { @stage() is :holding | :releasing }
  }
  claim every method {
    if (old self).stage() is :releasing { @stage() is :releasing | none }
  }
  claim every method {
    @signal.name == old @signal.name and keeps_count(old self, self)
  }
  claim if @stage() is :setting { @springs == 0 }
  claim every method { counts_springs(old self, self) }
  claim every method except [advance] { awaits_only(old self, self, 0, 0) }
  // It never stops commanding an unconfirmed signal without an alarm.
  claim if @signal.has_given_up() { @has_alarm and @stage() is not :cleared }
  // An alarm lasts until the signal confirms danger, and no longer.
  claim if @has_alarm { @stage() is not :cleared and not @signal.is_confirmed() }
  claim every method {
    if old @has_alarm and not @has_alarm { @is_at_danger() }
  }

// Nothing is known of a signal at first, so it's sent to danger.
pub fn Post.new(signal: Str) -> Post { Post { signal: Device.new(signal, :shows(:danger)) } }

pub fn Post.has_route(self, name: Str) -> Bool {
  @reservation is some(reserved) and reserved.route.name == name
}

pub fn Post.holds(self, part: Str) -> Bool {
  reserved = @reservation else return false
  reserved.route.sections[reserved.passed..].has(part)
    or reserved.route.needs.any(need => need.point == part and need.section_at >= reserved.passed)
}

pub fn Post.is_at_danger(self) -> Bool {
  @signal.wanted == :shows(:danger) and @signal.is_confirmed()
}

pub fn Post.is_available(self) -> Bool { @reservation is none and @is_at_danger() }

// Whether the route is setting or clear. Only then are its points moved and checked, and only then
// can bad news from them, from a section or from an alarm stop it.
fn Reservation.is_active(self) -> Bool { @stage is :setting | :cleared }

fn Post.has_active_route(self) -> Bool { @reservation is some(reserved) and reserved.is_active() }

// Whether its signal has yet to confirm a command for danger, counting one that a deadline is about
// to call for. A train could then be heading for any track beyond it.
pub fn Post.is_in_doubt(self, now: Duration, timing: Timing) -> Bool {
  if @reservation is some(reserved) and reserved.is_active() {
    @signal.is_exhausted(now, timing)
      or reserved.points.any(point => point.is_exhausted(now, timing))
  } else {
    not @is_at_danger()
  }
}

// When `advance` next has something to do.
pub fn Post.due(self) -> Duration? {
  claim is_in_time_for(result, @signal.due)
  claim if @is_setting_or_clear() {
    every point in @points() { is_in_time_for(result, point.due) }
  }

  var earliest = @signal.due
  if @reservation is some(reserved) and reserved.is_active() {
    for point in reserved.points { earliest = device.earlier(earliest, point.due) }
  }

  earliest
}

pub fn Post.reserve(edit self, route: Route, edit outbox: Outbox) {
  require @is_available()
  claim @route() == route
  claim if is_harmless(old outbox.unsent) { is_harmless(outbox.unsent) }

  // No detection is left over from an earlier route.
  claim every point in @points() { point.confirmed_by is none and point.awaited is none }
  claim every point in @points() { point.attempts == 0 }

  points = route.needs.map(need => Device.new(need.point, :lies(need.position)))
  @reservation = Reservation { route, points }
  @springs = 0
  outbox.tell(route.name, :setting)
}

// Gives up the route, if there is one, and tries again if the signal has failed to go to danger.
pub fn Post.cancel(edit self, reason: Reason, edit outbox: Outbox) {
  claim keeps_track(old self, self) and @stage() is none | :releasing
  claim if is_harmless(old outbox.unsent) { is_harmless(outbox.unsent) }

  if edit @reservation is some(reserved) and reserved.stage is not :releasing {
    reserved.stop(:releasing, reason, edit @signal, edit outbox)
  } else {
    @retry()
  }
}

// Cancels the route, and from now on goes by the vacancy that's known. That may release a route
// that was only waiting for checks.
pub fn Post.shut_down(
  edit self,
  sections: Map<Text, Section>,
  now: Duration,
  timing: Timing,
  edit outbox: Outbox,
) {
  claim @stage() is none | :releasing
  claim keeps_track(old self, self) or (@route() is none and is_being_released(old self))
  claim releases_safely(old self, self, sections, now, timing)
  claim if owes_danger(old self) { owes_danger(self) }
  claim @has_alarm == old @has_alarm
  claim if is_harmless(old outbox.unsent) { is_harmless(outbox.unsent) }

  @is_shutting_down = true
  @cancel(:shutdown, edit outbox)

  // No route or move can follow, so the last section needs no new check.
  _ = @release(sections, now, timing, edit outbox)
}

// Gives a signal that has failed to go to danger another round of attempts.
pub fn Post.retry(edit self) {
  claim keeps_track(old self, self)

  // A round that has ended is started again, and one that's under way is left alone.
  claim if (old @signal).has_given_up() {
    identical(@signal, Device.new(old @signal.name, :shows(:danger)))
  } else {
    identical(self, old self)
  }

  if @signal.has_given_up() { @signal = Device.new(@signal.name, :shows(:danger)) }
}

// Handles a report from one of its route's points, and ignores that of any other point.
pub fn Post.hear_point(
  edit self,
  report: Report,
  now: Duration,
  timing: Timing,
  edit outbox: Outbox,
) {
  claim keeps_track(old self, self) and @has_alarm == old @has_alarm and @springs == old @springs
  claim @signal.has_given_up() == (old @signal).has_given_up()
  claim trusts_only_fresh(old self, self, report, now)

  // A lost detection stops the route, and the next `advance` sends the signal to danger.
  claim if loses_detection(old self, report) {
    @stage() is :holding and identical(@signal, Device.new(old @signal.name, :shows(:danger)))
  }

  claim if is_harmless(old outbox.unsent) { is_harmless(outbox.unsent) }

  edit reserved = @reservation else return
  if not reserved.is_active() { return }
  if reserved.points.any(point => point.is_lost_by(report)) {
    reserved.stop(:holding, :lost(report.device), edit @signal, edit outbox)
  } else {
    for edit point in reserved.points { point.hear(report, now, timing) }
  }
}

// Handles a report from its signal.
pub fn Post.hear_signal(
  edit self,
  report: Report,
  sections: Map<Text, Section>,
  now: Duration,
  timing: Timing,
  edit outbox: Outbox,
) -> Outcome {
  claim is_told_by(old self, self, result)

  // Only a confirmation of danger releases the route. It does if the route was given up or taken by
  // a train, and has no section to wait for.
  claim if (old self).stage() is :passing | :releasing and confirms_danger(old self, report, now) {
    @route() is none
      or (@route() == (old self).route()
        and @passed() >= (old self).passed()
        and @route() is some(route)
        and route.sections.size > @passed() + 1)
  } else {
    keeps_track(old self, self)
  }

  claim if confirms_danger(old self, report, now) and (old self).stage() is not :setting {
    @is_at_danger()
  }

  claim releases_safely(old self, self, sections, now, timing)

  // No check that has been sent so far is fresh enough for the route to go.
  claim if (old self).stage() is :releasing and confirms_danger(old self, report, now) {
    @first_fresh_check >= old outbox.next_number
  }

  claim trusts_only_fresh(old self, self, report, now)

  // It gives up on a signal that springs back once too often, and no report undoes that.
  claim @signal.has_given_up()
    == ((old @signal).has_given_up()
      or ((old self).is_at_danger()
        and is_bad_news(old @signal, report)
        and old @springs >= timing.attempts))

  claim if is_harmless(old outbox.unsent) { is_harmless(outbox.unsent) }

  if @signal.is_confirmed_by(report, now) {
    @hear_confirmation(report, sections, now, timing, edit outbox)
  } else if @is_at_danger() and @signal.is_lost_by(report) {
    @hear_spring(report, now, timing, edit outbox)
  } else {
    hear_other_news(report, edit @signal, edit @reservation, now, timing, edit outbox)
    :nothing
  }
}

// The signal has confirmed its latest command. That ends any alarm, and with it the count of
// springs.
fn Post.hear_confirmation(
  edit self,
  report: Report,
  sections: Map<Text, Section>,
  now: Duration,
  timing: Timing,
  edit outbox: Outbox,
) -> Outcome {
  proved require @signal.is_confirmed_by(report, now)

  @signal.hear(report, now, timing)
  if @has_alarm {
    outbox.end_alarm(@signal.name)
    @has_alarm = false
    @springs = 0
  }

  reserved = @reservation else return :nothing
  match reserved.stage {
    :setting => {}
    :cleared => outbox.tell(reserved.route.name, :clear)
    :holding => outbox.tell(reserved.route.name, :held)
    :passing | :releasing => {
      @first_fresh_check = outbox.next_number
      outcome = @release(sections, now, timing, edit outbox)
      left = @reservation else return outcome
      outbox.tell(left.route.name, :held)
      return :held_for_sections
    }
  }

  :nothing
}

// The signal has left a confirmed danger unbidden. It's sent back, unless that's once too often.
fn Post.hear_spring(
  edit self,
  report: Report,
  now: Duration,
  timing: Timing,
  edit outbox: Outbox,
) -> Outcome {
  proved require @is_at_danger() and @signal.is_lost_by(report)

  hear_other_news(report, edit @signal, edit @reservation, now, timing, edit outbox)
  @springs += 1
  if @springs <= timing.attempts { return :nothing }
  @raise_alarm(edit outbox)
  :alarm_raised
}

// Handles a signal's report that confirms nothing. If it takes a confirmation away, that stops a
// route that's setting or clear.
fn hear_other_news(
  report: Report,
  edit signal: Device,
  edit reservation: Reservation?,
  now: Duration,
  timing: Timing,
  edit outbox: Outbox,
) {
  if edit reservation is some(reserved) and reserved.is_active() and signal.is_lost_by(report) {
    reserved.stop(:holding, :lost(signal.name), edit signal, edit outbox)
  } else {
    signal.hear(report, now, timing)
  }
}

// Acts on a section that has just had a report, and that a route from here reserved last.
pub fn Post.hear_section(
  edit self,
  name: Str,
  has_turned_vacant: Bool,
  sections: Map<Text, Section>,
  now: Duration,
  timing: Timing,
  edit outbox: Outbox,
) -> Outcome {
  claim is_told_by(old self, self, result) and @has_alarm == old @has_alarm
  claim releases_safely(old self, self, sections, now, timing)

  // It stops a route that's obstructed, and otherwise at most releases one that has been stopped.
  claim if sections[name].occupancy is not :vacant and is_obstructed(old self, sections) {
    has_just_stopped(old self, self)
  } else if is_being_released(old self) {
    only_releases(old self, self)
  } else {
    identical(self, old self)
  }

  claim if is_harmless(old outbox.unsent) { is_harmless(outbox.unsent) }

  if sections[name].occupancy is not :vacant { @stop_unless_vacant(sections, edit outbox) }
  outcome = @release(sections, now, timing, edit outbox)
  if outcome is :nothing and has_turned_vacant { :turned_vacant(name) } else { outcome }
}

// The sections that have to be vacant before a route that has been given up can go. A train may
// stand in the last.
pub fn Post.sections_to_vacate(self) -> [Text] {
  reserved = @reservation else return []
  if reserved.stage is not :releasing { return [] }
  reserved.route.sections[reserved.passed..max(reserved.route.sections.size - 1, 0)]
}

// Those of them that a train could have run on to from this section.
pub fn Post.sections_to_vacate_after(self, section: Str) -> [Text] {
  names = @sections_to_vacate()
  at = names.find(section) else return []
  names[at + 1..]
}

// Releases as much of a stopped route as its signal and its sections allow.
fn Post.release(
  edit self,
  sections: Map<Text, Section>,
  now: Duration,
  timing: Timing,
  edit outbox: Outbox,
) -> Outcome {
  claim is_told_by(old self, self, result) and result is :nothing | :released(_)
  claim releases_safely(old self, self, sections, now, timing)
  claim waits_only_for_sections(self)
  claim is_being_released(old self) or identical(self, old self)
  claim only_releases(old self, self)
  claim if is_harmless(old outbox.unsent) { is_harmless(outbox.unsent) }

  if not @is_at_danger() { return :nothing }
  if edit @reservation is some(reserved) and reserved.stage is :passing {
    reserved.pass_sections(sections, now, timing, edit outbox)
  }

  reserved = @reservation else return :nothing
  may_go = match reserved.stage {
    :setting | :cleared | :holding => false
    :passing => reserved.route.sections.size <= reserved.passed + 1
    :releasing => @is_known_vacant(sections, now, timing)
  }

  if not may_go { return :nothing }
  outbox.tell(reserved.route.name, :released)
  outcome = reserved.outcome_of_release()
  @reservation = none
  outcome
}

fn Reservation.outcome_of_release(self) -> Outcome {
  if @stage is :releasing and @route.sections.last() is some(last) {
    :released(last)
  } else {
    :nothing
  }
}

// Releases each section that the train has left for the next.
fn Reservation.pass_sections(
  edit self,
  sections: Map<Text, Section>,
  now: Duration,
  timing: Timing,
  edit outbox: Outbox,
) {
  proved require @stage is :passing

  while @route.sections.get(@passed + 1) is some(next) {
    name = @route.sections[@passed]
    if not sections[name].is_vacant(now, timing) or not sections[next].was_entered { return }
    outbox.tell(@route.name, :passed(name))
    @passed += 1
  }
}

// Whether each section to vacate is vacant. A train may have passed the signal just before it went
// to danger, or have come from an earlier section just before that turned vacant, so an older check
// won't do. But a shutdown sends no new ones.
fn Post.is_known_vacant(self, sections: Map<Text, Section>, now: Duration, timing: Timing) -> Bool {
  claim if result and @stage() is :releasing and @route() is some(route) {
    every at in @passed()..route.sections.size - 1 {
      sections.get(route.sections[at]) is some(section)
        and counts_as_vacant(section, now, timing)
        and (@is_shutting_down or is_freshly_checked(self, route, @passed(), at, sections))
    }
  }

  var first_fresh = @first_fresh_check
  for done, name in @sections_to_vacate() {
    invariant first_fresh >= @first_fresh_check
    invariant if @route() is some(route) {
      every at in @passed()..@passed() + done {
        sections.get(route.sections[at]) is some(behind)
          and first_fresh >= behind.vacant_from
          and (@is_shutting_down or is_freshly_checked(self, route, @passed(), at, sections))
      }
    }

    section = sections[name]
    is_fresh = section.vacated_by is some(check) and (check >= first_fresh or @is_shutting_down)
    if not is_fresh or not section.is_vacant(now, timing) { return false }
    first_fresh = max(first_fresh, section.vacant_from)
  }

  true
}

// Stops a route that's setting or clear, unless all its sections are vacant.
pub fn Post.stop_unless_vacant(edit self, sections: Map<Text, Section>, edit outbox: Outbox) {
  claim if is_obstructed(old self, sections) {
    has_just_stopped(old self, self)
  } else {
    identical(self, old self)
  }

  // The route is held, unless a train has entered it past a signal that was told to clear.
  claim if @stage() is :passing and (old self).stage() is not :passing {
    (old self).stage() is :cleared
      and @route() is some(reserved)
      and reserved.sections.first() is some(first)
      and sections.get(first)?.occupancy == :occupied
  }

  claim if is_harmless(old outbox.unsent) { is_harmless(outbox.unsent) }

  edit reserved = @reservation else return
  if not reserved.is_active() { return }
  at = reserved.route.sections.find_where(name => sections[name].occupancy is not :vacant)
    else return
  section = sections[reserved.route.sections[at]]
  if section.occupancy is not :occupied {
    reserved.stop(:holding, :lost(section.name), edit @signal, edit outbox)
  } else if at == 0 and reserved.stage is :cleared {
    reserved.stop(:passing, :train, edit @signal, edit outbox)
  } else {
    reserved.stop(:holding, :occupied(section.name), edit @signal, edit outbox)
  }
}

// Whether its signal's last attempt to go to danger has run out.
pub fn Post.is_alarm_due(self, now: Duration, timing: Timing) -> Bool {
  not @has_active_route() and @signal.is_exhausted(now, timing)
}

// Gives up on the signal, and says so.
pub fn Post.raise_alarm(edit self, edit outbox: Outbox) {
  proved require not @is_setting_or_clear() and not @signal.is_confirmed()
  claim @has_alarm and @signal.has_given_up()
  claim every now: Duration {
    every timing: Timing { not @is_alarm_due(now, timing) }
  }

  claim outbox.unsent == old outbox.unsent + [:alarm(@signal.name)]

  @has_alarm = true
  outbox.raise_alarm(@signal.name)
  @signal.give_up()
}

// Stops and holds a route that's setting or clear over any of these points and sections. Each comes
// with the signal under an alarm that it's beyond.
pub fn Post.stop_if_over(edit self, closed: Map<Text, Text>, edit outbox: Outbox) {
  claim keeps_track(old self, self)
  claim if is_set_over(old self, closed) {
    @stage() is :holding and has_just_stopped(old self, self)
  } else {
    identical(self, old self)
  }

  claim if is_harmless(old outbox.unsent) { is_harmless(outbox.unsent) }

  edit reserved = @reservation else return
  if not reserved.is_active() { return }
  if reserved.route.needs.find_where(need => closed.has(need.point)) is some(at) {
    reserved.stop(
      :holding,
      :alarm(closed[reserved.route.needs[at].point]),
      edit @signal,
      edit outbox,
    )
  } else if reserved.route.sections.find_where(section => closed.has(section)) is some(at) {
    reserved.stop(:holding, :alarm(closed[reserved.route.sections[at]]), edit @signal, edit outbox)
  }
}

// Acts on the route's deadlines, and sends every command that's due. Nothing else sends one, so all
// the reports that have been read are heard before a signal is told to clear. While others may be
// waiting to be read, a move or a clear stays due.
pub fn Post.advance(
  edit self,
  now: Duration,
  timing: Timing,
  is_caught_up: Bool,
  edit outbox: Outbox,
) {
  proved require not @is_alarm_due(now, timing)
  claim keeps_track(old self, self)

  // It only adds messages. A clear is for its own signal, with every point detected, and a move is
  // for one of its own points, behind a signal that's at danger.
  claim outbox.unsent.starts_with(old outbox.unsent)
  claim every at in (old outbox.unsent).size..outbox.unsent.size {
    if needs_permission(outbox.unsent[at]) { is_caught_up and calls_for(self, outbox.unsent[at]) }
  }

  claim outbox.next_number >= old outbox.next_number
  claim awaits_only(old self, self, old outbox.next_number, outbox.next_number)

  // Each check that's due goes out, whether or not input is waiting, unless the route is stopped.
  claim if @is_setting_or_clear() {
    every point in (old self).points() {
      if point.is_confirmed() and point.is_due(now) { asks(outbox.unsent, point.name) }
    }
  }

  // The signal isn't cleared, or left clear, on a detection that has run out.
  claim not has_silent_point(self, now, timing)
  claim if now >= 0s and has_silent_point(old self, now, timing) {
    orders(outbox.unsent, @signal.name, :danger)
  }

  // A signal that has just been sent back to danger gets its command now.
  claim if now >= 0s { not owes_danger(self) }
  claim if (old self).stage() is :passing | :holding | :releasing
      and old @signal.is_due(now)
      and old @signal.attempts == 0
      and not (old @signal).is_confirmed() {
    outbox.unsent
      == old outbox.unsent + [:set(@signal.name, :shows(:danger), old outbox.next_number)]
  }

  // Only a signal that was already in doubt is left waiting to confirm danger.
  claim (old self).is_in_doubt(now, timing) or @stage() is :cleared or @is_at_danger()

  // It never gives up on the signal. That's for `raise_alarm`, which says so.
  claim @signal.has_given_up() == (old @signal).has_given_up()
  claim keeps_round(old self, self)

  @stop_if_exhausted(now, timing, edit outbox)
  if edit @reservation is some(reserved) and reserved.is_active() {
    advance_points(edit reserved.points, now, timing, is_caught_up, edit outbox)
  }

  // A point that has just been told to move isn't detected, so the signal can't clear in this step.
  prove every at in (old outbox.unsent).size..outbox.unsent.size {
    if needs_permission(outbox.unsent[at]) {
      is_caught_up
        and calls_for(self, outbox.unsent[at])
        and @stage() is :setting
        and any point in @points() { not point.is_confirmed() }
    }
  }

  if edit @reservation is some(reserved) and reserved.is_active() {
    if not is_caught_up { return }
    may_clear = reserved.points.all(point => point.is_answering())
    if reserved.stage is :setting and may_clear {
      reserved.stage = :cleared
      @signal = Device.new(@signal.name, :shows(:clear))
    } else if reserved.stage is :cleared and not may_clear {
      @signal.skip_attempt(now, timing)
      return
    }
  }

  @signal.advance(now, timing, edit outbox)
}

// Sends the checks that are due, and the moves too unless input may be waiting.
fn advance_points(
  edit points: List<Device>,
  now: Duration,
  timing: Timing,
  is_caught_up: Bool,
  edit outbox: Outbox,
) {
  proved require every point in points {
    point.wanted is :lies(_) and not point.is_exhausted(now, timing)
  }

  claim outbox.unsent.starts_with(old outbox.unsent)
    and outbox.next_number >= old outbox.next_number
  claim points.size == old points.size
  claim every at, point in points {
    was = (old points)[at]
    point.name == was.name
      and point.wanted == was.wanted
      and point.confirmed_by == was.confirmed_by
      and point.confirmed_at == was.confirmed_at
      and (point.awaited == was.awaited
        or (point.awaited is some(number)
          and old outbox.next_number <= number < outbox.next_number))
  }

  claim every point in old points {
    if point.is_confirmed() and point.is_due(now) { asks(outbox.unsent, point.name) }
  }

  claim every at in (old outbox.unsent).size..outbox.unsent.size {
    if needs_permission(outbox.unsent[at]) {
      is_caught_up and moves_undetected(old points, outbox.unsent[at])
    }
  }

  for edit point in points {
    if is_caught_up or point.is_confirmed() { point.advance(now, timing, edit outbox) }
  }
}

fn Post.stop_if_exhausted(edit self, now: Duration, timing: Timing, edit outbox: Outbox) {
  edit reserved = @reservation else return
  if not reserved.is_active() { return }
  silent =
    reserved.points.find_where(point => point.is_confirmed() and point.is_exhausted(now, timing))
  if silent is some(at) {
    reserved.stop(:holding, :lost(reserved.points[at].name), edit @signal, edit outbox)
  } else if reserved.points.find_where(point => point.is_exhausted(now, timing)) is some(at) {
    reserved.stop(:releasing, :timeout(reserved.points[at].name), edit @signal, edit outbox)
  } else if @signal.is_exhausted(now, timing) {
    reserved.stop(:releasing, :timeout(@signal.name), edit @signal, edit outbox)
  }
}

// Sends the route's signal to danger. Even if it was there already, it has to confirm that afresh.
fn Reservation.stop(
  edit self,
  next: Stage,
  reason: Reason,
  edit signal: Device,
  edit outbox: Outbox,
) {
  proved require @stage is not :releasing and next is :passing | :holding | :releasing
  proved require next is :releasing or @is_active()

  @stage = next
  signal = Device.new(signal.name, :shows(:danger))
  outbox.tell(@route.name, :stopping(reason))
}
