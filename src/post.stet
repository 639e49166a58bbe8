// A signal post: one signal, and the route that's reserved from it, if any.
import ./device { Device, Timing }
import ./layout { Route }
import ./messages { Progress, Reason, Report }
import ./outbox { Outbox }

pub type Stage =
  | free       // There's no route.
  | setting    // The points are moving, and the signal is confirmed at danger.
  | cleared    // The signal has been told to clear.
  | holding    // The signal has been sent back to danger, and the points stay until a cancel.
  | releasing  // The signal has been sent back to danger, and the points go when it confirms.

pub type Post {
  pub readonly signal: Device,
  pub readonly stage: Stage = :free,
  pub readonly route: Text? = none,
  pub readonly points: List<Device> = [],
  pub readonly has_alarm: Bool = false,
}

// Nothing is known of a signal at first, so it's sent to danger.
pub fn Post.new(signal: Str) -> Post { Post { signal: Device.new(signal, :shows(:danger)) } }

pub fn Post.holds(self, point: Str) -> Bool { @points.any(held => held.name == point) }

pub fn Post.is_at_danger(self) -> Bool {
  @signal.wanted == :shows(:danger) and @signal.is_confirmed()
}

pub fn Post.is_available(self) -> Bool { @stage is :free and @is_at_danger() }

// Whether its points are being moved and checked.
fn Post.is_working_points(self) -> Bool { @stage is :setting | :cleared }

// When `advance` next has something to do.
pub fn Post.due(self) -> Duration? {
  if not @is_working_points() { return @signal.due }
  var earliest = @signal.due
  for point in @points { earliest = device.earlier(earliest, point.due) }
  earliest
}

pub fn Post.reserve(edit self, route: Route, edit outbox: Outbox) {
  require @is_available()

  @stage = :setting
  @route = route.name
  @points = route.needs.map(need => Device.new(need.point, :lies(need.position)))
  @tell(:setting, edit outbox)
}

// Gives up the route, if there is one, and tries again if the signal has failed to go to danger.
pub fn Post.cancel(edit self, reason: Reason, edit outbox: Outbox) {
  if @stage is :free | :releasing { @retry() } else { @stop(:releasing, reason, edit outbox) }
}

// Gives a signal that has failed to go to danger another round of attempts.
pub fn Post.retry(edit self) {
  if @signal.has_given_up() { @signal = Device.new(@signal.name, :shows(:danger)) }
}

// Handles a report from its signal or one of its points, and ignores any other.
pub fn Post.hear(edit self, report: Report, now: Duration, timing: Timing, edit outbox: Outbox) {
  if report.device == @signal.name {
    @hear_signal(report, now, timing, edit outbox)
  } else if @is_working_points() {
    at = @points.find_where(point => point.name == report.device) else return
    if @points[at].is_lost_by(report) {
      @stop(:holding, :lost(report.device), edit outbox)
    } else {
      @points[at].hear(report, now, timing)
    }
  }
}

fn Post.hear_signal(edit self, report: Report, now: Duration, timing: Timing, edit outbox: Outbox) {
  if @is_working_points() and @signal.is_lost_by(report) {
    @stop(:holding, :lost(report.device), edit outbox)
    return
  }

  is_confirmation = @signal.is_confirmed_by(report, now)
  @signal.hear(report, now, timing)
  if not is_confirmation { return }
  if @has_alarm { outbox.end_alarm(@signal.name) }
  @has_alarm = false
  match @stage {
    :free | :setting => {}
    :cleared => @tell(:clear, edit outbox)
    :holding => @tell(:held, edit outbox)
    :releasing => {
      @tell(:released, edit outbox)
      @stage = :free
      @route = none
      @points = []
    }
  }
}

// Acts on the deadlines that have passed, and sends every command that's due. Nothing else sends
// one, so all the reports that have been read are heard before a signal is told to clear.
pub fn Post.advance(edit self, now: Duration, timing: Timing, edit outbox: Outbox) {
  if @is_working_points() { @stop_if_exhausted(now, timing, edit outbox) }
  if @is_working_points() {
    for edit point in @points { point.advance(now, timing, edit outbox) }
  }

  if @stage is :setting and @points.all(point => point.is_answering()) {
    @stage = :cleared
    @signal = Device.new(@signal.name, :shows(:clear))
  }

  if @signal.is_exhausted(now, timing) {
    @has_alarm = true
    outbox.raise_alarm(@signal.name)
  }

  @signal.advance(now, timing, edit outbox)
}

fn Post.stop_if_exhausted(edit self, now: Duration, timing: Timing, edit outbox: Outbox) {
  silent = @points.find_where(point => point.is_confirmed() and point.is_exhausted(now, timing))
  if silent is some(at) {
    @stop(:holding, :lost(@points[at].name), edit outbox)
  } else if @points.find_where(point => point.is_exhausted(now, timing)) is some(at) {
    @stop(:releasing, :timeout(@points[at].name), edit outbox)
  } else if @signal.is_exhausted(now, timing) {
    @stop(:releasing, :timeout(@signal.name), edit outbox)
  }
}

// Sends the signal to danger. Even if it was there already, it has to confirm that afresh.
fn Post.stop(edit self, next: Stage, reason: Reason, edit outbox: Outbox) {
  @stage = next
  @signal = Device.new(@signal.name, :shows(:danger))
  @tell(:stopping(reason), edit outbox)
}

fn Post.tell(self, progress: Progress, edit outbox: Outbox) {
  outbox.tell(@route else panic("only a free post has no route"), progress)
}
