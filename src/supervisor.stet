// The whole junction: which route holds which track, and the requests that wait for it.
// It uses no ports. Its caller hands it each input, calls `advance`, and sends what's in the
// outbox.
import ./device { Timing, has_missed_check, is_fresh_answer, is_in_time_for, is_too_old }
import ./hand { HandMoves }
import ./layout { Layout, Position, Route, is_beyond, runs_beyond, runs_over }
import ./messages { Input, Output, Refusal, Report }
import ./outbox { Outbox, is_harmless, needs_permission, orders }
import ./post {
  Outcome, Post, awaits_only, calls_for, confirms_danger, has_just_stopped, has_silent_point,
  is_being_released, is_obstructed, is_route_vacant, is_set_over, keeps_count, keeps_round,
  keeps_track, loses_detection, owes_danger, releases_safely, trusts_only_fresh,
  waits_only_for_sections,
}
import ./section {
  Section, awaits_new_check, counts_as_vacant, ends_vacancy, gains_no_vacancy,
  records_turning_vacant, shows_vacancy,
}

pub type Supervisor {
  layout: Layout,
  timing: Timing,
  // Each signal's post, by the signal's name.
  posts: Map<Text, Post>,
  sections: Map<Text, Section>,
  // For each point and section, the signal whose post reserved it last. That post may have released
  // it since.
  last_holder: Map<Text, Text> = Map(),
  // The routes that are requested and not yet reserved, oldest first.
  waiting: Set<Text> = Set(),
  moves: HandMoves = HandMoves.new(),
  pub readonly is_shutting_down: Bool = false,
}
  // Each of the table's signals has a post, and a post's route is as the table gives it.
  claim every signal in @layout.signals { @posts.has(signal) }
  claim every signal, post in @posts { post.signal.name == signal and @layout.signals.has(signal) }
  claim every _, post in @posts {
    if post.route() is some(route) { @layout.routes.get(route.name) == route }
  }
  claim every name, section in @sections { section.name == name and @layout.sections.has(name) }
  // A route is only ever at its own signal's post, so two can't hold one signal.
  claim every signal, post in @posts {
    if post.route() is some(route) { route.signal == signal }
  }
  claim every signal, post in @posts {
    if post.route() is some(route) {
      every need in route.needs {
        need.section_at < post.passed() or @last_holder.get(need.point) == signal
      }
    }
  }
  claim every signal, post in @posts {
    if post.route() is some(route) {
      every at, section in route.sections {
        at < post.passed() or @last_holder.get(section) == signal
      }
    }
  }
  // No move by hand is under way for a point that a route holds, or in a shutdown.
  claim every point, _ in @moves.by_point {
    @layout.points.has(point) and not is_held(@posts, point)
  }
  claim if @is_shutting_down { @moves.by_point.is_empty() }
  // A signal that has sprung back from danger more than `attempts` times is under an alarm.
  claim every _, post in @posts { post.springs <= @timing.attempts or post.has_alarm }
  // No route is setting or clear over track beyond a signal that's under an alarm.
  claim every _, post in @posts {
    if post.is_setting_or_clear() { not runs_beyond_alarm(@layout, @posts, post.route()) }
  }
  // Nor is one over a section that's occupied, lost or yet to answer.
  claim every _, post in @posts { not is_obstructed(post, @sections) }
  // Only its sections can keep a route that has been given up past the confirmation of danger.
  claim every _, post in @posts { waits_only_for_sections(post) }
  // In a shutdown, every route has been given up, and no other can follow.
  claim if @is_shutting_down {
    @waiting.is_empty() and every _, post in @posts { post.stage() is none | :releasing }
  }
  claim @is_shutting_down or every _, post in @posts { not post.is_shutting_down }
  // Only a report makes a section vacant, or changes the record of when it turned so.
  claim every method except [handle, hear, hear_section] {
    every name, was in old @sections {
      @sections.get(name) is some(section) and gains_no_vacancy(was, section)
    }
  }
  // No post is dropped, or swapped for a new one to give its signal more attempts.
  claim every method {
    every signal, was in old @posts { @posts.get(signal) is some(post) and keeps_count(was, post) }
  }
  claim every method except [advance, advance_posts] {
    every signal, post in @posts { awaits_only((old @posts)[signal], post, 0, 0) }
  }
  // Whatever else is heard first, a command for danger stays owed until `advance` sends it.
  claim every method except [advance, advance_posts] {
    every signal, was in old @posts {
      if owes_danger(was) { owes_danger(@posts[signal]) }
    }
  }
  // One is owed as soon as a route is stopped, whatever stops it.
  claim every method except [advance, advance_posts] {
    every signal, was in old @posts {
      if was.is_setting_or_clear() and @posts[signal].stage() != was.stage() {
        owes_danger(@posts[signal])
      }
    }
  }
  // No route is reserved beyond a signal that has been sent to danger and hasn't confirmed it, even
  // if it's sent there later in the same step.
  claim every method {
    every signal, was in old @posts {
      if route_from(self, signal) is some(route) and was.route() != route {
        is_protected(self, route)
      }
    }
  }

// Two routes never hold the same point together.
pub proof fn points_are_never_shared(supervisor: Supervisor, first: Text, second: Text) {
  claim if first != second
      and route_from(supervisor, first) is some(one)
      and route_from(supervisor, second) is some(other) {
    every mine in one.needs {
      every theirs in other.needs {
        mine.point != theirs.point
          or mine.section_at < supervisor.posts[first].passed()
          or theirs.section_at < supervisor.posts[second].passed()
      }
    }
  }
}

// Nor do they hold the same section.
pub proof fn sections_are_never_shared(supervisor: Supervisor, first: Text, second: Text) {
  claim if first != second
      and route_from(supervisor, first) is some(one)
      and route_from(supervisor, second) is some(other) {
    every mine in supervisor.posts[first].passed()..one.sections.size {
      every theirs in supervisor.posts[second].passed()..other.sections.size {
        one.sections[mine] != other.sections[theirs]
      }
    }
  }
}

// No route's point awaits the number of a move by hand, and neither has one that's yet to be used.
pub spec fn keeps_numbers_apart(supervisor: Supervisor, outbox: Outbox) -> Bool {
  opaque
  (every number in supervisor.moves.numbers { number < outbox.next_number })
    and every _, post in supervisor.posts {
      every point in post.points() {
        if point.awaited is some(number) {
          number < outbox.next_number and not supervisor.moves.numbers.has(number)
        }
      }
    }
}

// So the answer to a move by hand, however late, is never one that gives a route a detection.
pub proof fn moves_give_no_detection(
  supervisor: Supervisor,
  outbox: Outbox,
  report: Report,
  now: Duration,
) {
  require keeps_numbers_apart(supervisor, outbox)
  require report.number is some(number) and supervisor.moves.numbers.has(number)
  claim every _, post in supervisor.posts {
    every point in post.points() { not is_fresh_answer(point, report, now) }
  }
}

// The rule for what goes out.
pub spec fn may_send(supervisor: Supervisor, output: Output, now: Duration) -> Bool {
  may_send_for_routes(supervisor, output, now) or may_send_by_hand(supervisor, output, now)
}

// A move by hand that's under way calls for it, and its point is free to move.
spec fn may_send_by_hand(supervisor: Supervisor, output: Output, now: Duration) -> Bool {
  output is :set(point, :lies(position), number)
    and supervisor.moves.numbers.has(number)
    and supervisor.moves.by_point.get(point) is some(move)
    and move.position == position
    and is_free_to_move(supervisor, point, now)
}

// No route holds the point or its section, that section is vacant, and each signal that leads to
// the point is either wanted clear, for a route of its own, or confirmed at danger.
spec fn is_free_to_move(supervisor: Supervisor, point: Text, now: Duration) -> Bool {
  not is_held(supervisor.posts, point)
    and not is_beyond_alarm(supervisor.layout, supervisor.posts, point)
    and (every signal, post in supervisor.posts {
      if is_beyond(supervisor.layout, point, signal) {
        post.stage() is :cleared or shows_danger(post)
      }
    })
    and if supervisor.layout.section_of.get(point) is some(name) {
      not is_held(supervisor.posts, name)
        and supervisor.sections.get(name) is some(section)
        and counts_as_vacant(section, now, supervisor.timing)
    }
}

// Whether any route holds this point or section.
spec fn is_held(posts: Map<Text, Post>, part: Text) -> Bool {
  any _, post in posts {
    post.route() is some(route)
      and ((any need in route.needs { need.point == part and need.section_at >= post.passed() })
        or any at, section in route.sections { section == part and at >= post.passed() })
  }
}

// A signal is told to clear only while every point that the table gives for its route is detected
// in place, recently, and has missed no check since. A point is told to move only for a route that
// holds it, to where that route needs it, and while that route's signal is confirmed at danger.
// Neither is sent for a route that has been stopped, whose points still have the detections from
// before, or for track beyond a signal that's under an alarm, or unless every section of the route
// is vacant.
spec fn may_send_for_routes(supervisor: Supervisor, output: Output, now: Duration) -> Bool {
  match output {
    :set(signal, :shows(:clear), _) => {
      is_fully_detected(supervisor, signal, now)
        and is_route_vacant(supervisor.posts[signal], supervisor.sections, now, supervisor.timing)
        and not runs_beyond_alarm(
          supervisor.layout,
          supervisor.posts,
          supervisor.posts[signal].route(),
        )
    }
    :set(point, :lies(position), _) => any _, post in supervisor.posts {
      post.stage() is :setting
        and not is_beyond_alarm(supervisor.layout, supervisor.posts, point)
        and shows_danger(post)
        and is_route_vacant(post, supervisor.sections, now, supervisor.timing)
        and post.route() is some(route)
        and any need in route.needs { need.point == point and need.position == position }
    }
    else => true
  }
}

spec fn is_beyond_alarm(junction: Layout, posts: Map<Text, Post>, part: Text) -> Bool {
  any signal, post in posts { post.has_alarm and is_beyond(junction, part, signal) }
}

spec fn runs_beyond_alarm(junction: Layout, posts: Map<Text, Post>, reserved: Route?) -> Bool {
  reserved is some(route)
    and any signal, post in posts { post.has_alarm and runs_beyond(junction, route, signal) }
}

spec fn is_fully_detected(supervisor: Supervisor, signal: Text, now: Duration) -> Bool {
  supervisor.posts.get(signal) is some(post)
    and post.stage() is :cleared
    and post.route() is some(route)
    and route.signal == signal
    and supervisor.layout.routes.get(route.name) == route
    and post.points().size == route.needs.size
    and every at, need in route.needs {
      post.points()[at].name == need.point
        and post.points()[at].wanted == :lies(need.position)
        and post.points()[at].confirmed_by is not none
        and not has_missed_check(post.points()[at])
        and not is_too_old(post.points()[at], now, supervisor.timing)
    }
}

// Whether the messages send to danger each signal that's owed that, and each that's clear on a
// detection that has run out.
pub spec fn orders_danger(supervisor: Supervisor, outputs: [Output], now: Duration) -> Bool {
  every signal, post in supervisor.posts {
    if owes_danger(post) or has_silent_point(post, now, supervisor.timing) {
      orders(outputs, signal, :danger)
    }
  }
}

// Whether the messages send to danger the signal of each route that an alarm has just stopped.
pub spec fn closes_track(was: Supervisor, after: Supervisor, outputs: [Output]) -> Bool {
  every signal, post in was.posts {
    if post.is_setting_or_clear() and runs_beyond_alarm(after.layout, after.posts, post.route()) {
      orders(outputs, signal, :danger)
    }
  }
}

// Whether the messages send to danger the signal of each route that was setting or clear, unless
// all its sections are still vacant.
pub spec fn protects_trains(
  was: Supervisor,
  after: Supervisor,
  outputs: [Output],
  now: Duration,
) -> Bool {
  every signal, post in was.posts {
    if post.is_setting_or_clear() {
      is_route_vacant(post, after.sections, now, after.timing) or orders(outputs, signal, :danger)
    }
  }
}

spec fn are_set_routes_vacant(supervisor: Supervisor, now: Duration) -> Bool {
  every _, post in supervisor.posts {
    if post.is_setting_or_clear() {
      is_route_vacant(post, supervisor.sections, now, supervisor.timing)
    }
  }
}

pub spec fn owes_nothing(supervisor: Supervisor) -> Bool {
  every _, post in supervisor.posts { not owes_danger(post) }
}

// Each signal that leads to any of the route's track is either wanted clear, for a route of its
// own, or confirmed at danger.
spec fn is_protected(supervisor: Supervisor, route: Route) -> Bool {
  every signal, post in supervisor.posts {
    if runs_beyond(supervisor.layout, route, signal) {
      post.stage() is :cleared or shows_danger(post)
    }
  }
}

// The route is protected, and no deadline that has passed is about to change that.
spec fn is_out_of_doubt(supervisor: Supervisor, route: Route, now: Duration) -> Bool {
  every signal, post in supervisor.posts {
    if runs_beyond(supervisor.layout, route, signal) {
      not post.is_in_doubt(now, supervisor.timing)
    }
  }
}

// Whether the report takes a section's vacancy from a route that's setting or clear.
spec fn loses_vacancy(supervisor: Supervisor, post: Post, report: Report) -> Bool {
  post.is_setting_or_clear()
    and post.route() is some(route)
    and route.sections.has(report.device)
    and supervisor.sections.get(report.device) is some(section)
    and ends_vacancy(section, report)
}

// No section has become vacant or stopped being so.
spec fn keeps_vacancies(was: Supervisor, after: Supervisor) -> Bool {
  every name, before in was.sections {
    after.sections.get(name) is some(section)
      and section.occupancy == before.occupancy
      and section.vacated_at == before.vacated_at
  }
}

spec fn route_from(supervisor: Supervisor, signal: Text) -> Route? {
  if supervisor.posts.get(signal) is some(post) { post.route() } else { none }
}

spec fn keeps_routes(was: Supervisor, after: Supervisor) -> Bool {
  every signal, post in was.posts {
    post.route() is none
      or (route_from(after, signal) == post.route()
        and after.posts[signal].passed() == post.passed())
  }
}

spec fn keeps_rule_for_releasing(was: Supervisor, after: Supervisor, now: Duration) -> Bool {
  every signal, before in was.posts {
    after.posts.get(signal) is some(post)
      and releases_safely(before, post, after.sections, now, after.timing)
  }
}

// Each route that was given up and has now been released leaves its last section to a new check.
spec fn withdraws_last_vacancies(was: Supervisor, after: Supervisor) -> Bool {
  every signal, post in was.posts {
    if post.stage() is :releasing
        and route_from(after, signal) != post.route()
        and post.route() is some(route)
        and route.sections.last() is some(name) {
      after.sections.get(name) is some(section) and awaits_new_check(section)
    }
  }
}

// All that a report may do, and all that it has to. The prover takes one function at a time, so
// each function that a report passes through claims this.
spec fn keeps_rules_for_report(
  was: Supervisor,
  after: Supervisor,
  report: Report,
  now: Duration,
  next_number: Int,
) -> Bool {
  keeps_rule_for_releasing(was, after, now)
    and withdraws_last_vacancies(was, after)
    and releases_on_confirmation(was, after, report, now)
    and ignores_stale_detections(was, after, report, now)
    and stops_on_loss(was, after, report)
    and vacates_only_by_answer(was, after, report, now, next_number)
}

// No route is released before its own signal's confirmation of danger. That confirmation does reach
// a route that has been given up, and releases it unless it has sections to wait for.
spec fn releases_on_confirmation(
  was: Supervisor,
  after: Supervisor,
  report: Report,
  now: Duration,
) -> Bool {
  every signal, post in was.posts {
    if not confirms_danger(post, report, now) {
      route_from(after, signal) == post.route() or is_being_released(post)
    } else if post.stage() is :releasing {
      route_from(after, signal) is none or is_being_released(after.posts[signal])
    }
  }
}

// A stale report gives no route a detection, and renews none.
spec fn ignores_stale_detections(
  was: Supervisor,
  after: Supervisor,
  report: Report,
  now: Duration,
) -> Bool {
  every signal, post in was.posts { trusts_only_fresh(post, after.posts[signal], report, now) }
}

// A point's or a section's report reaches the route that holds it, so a loss always stops that
// route.
spec fn stops_on_loss(was: Supervisor, after: Supervisor, report: Report) -> Bool {
  (every signal, post in was.posts {
    if loses_detection(post, report) {
      after.posts[signal].stage() is :holding and owes_danger(after.posts[signal])
    }
  })
    and every signal, post in was.posts {
      if loses_vacancy(was, post, report) { owes_danger(after.posts[signal]) }
    }
}

// Nothing but a section's own good answer makes it vacant, or renews that.
spec fn vacates_only_by_answer(
  was: Supervisor,
  after: Supervisor,
  report: Report,
  now: Duration,
  next_number: Int,
) -> Bool {
  every name, section in was.sections {
    if report.device == name and shows_vacancy(section, report, now) {
      records_turning_vacant(section, after.sections[name], next_number)
    } else {
      gains_no_vacancy(section, after.sections[name])
    }
  }
}

// No route has gone, unless it was stopped and its signal had already confirmed danger.
spec fn releases_only_confirmed(was: Supervisor, after: Supervisor) -> Bool {
  every signal, post in was.posts {
    route_from(after, signal) == post.route() or is_being_released(post)
  }
}

// Whether the table has a signal, a section or a point of that name.
spec fn is_device(supervisor: Supervisor, name: Text) -> Bool {
  supervisor.posts.has(name) or supervisor.sections.has(name) or supervisor.layout.points.has(name)
}

// Only a post that has no route, and is confirmed at danger, may have changed.
spec fn keeps_busy_posts(was: Supervisor, after: Supervisor) -> Bool {
  every signal, before in was.posts {
    after.posts.get(signal) is some(post) and (before.is_available() or identical(post, before))
  }
}

pub fn Supervisor.new(take junction: Layout, timing: Timing) -> Supervisor {
  claim every outbox: Outbox { keeps_numbers_apart(result, outbox) }

  var posts = Map<Text, Post>()
  for signal in junction.signals { posts[signal] = Post.new(signal) }
  var sections = Map<Text, Section>()
  for name in junction.sections { sections[name] = Section.new(name) }
  Supervisor { layout: junction, timing, posts, sections }
}

// Fails with a Refusal, and changes nothing, if the input makes no sense now.
pub fn Supervisor.handle(edit self, input: Input, now: Duration, edit outbox: Outbox) {
  // No device's report is refused, and only a report can confirm danger or make a section vacant.
  claim if input is :report(report) {
    keeps_rules_for_report(old self, self, report, now, old outbox.next_number)
      and (succeeds or not is_device(self, report.device))
  } else {
    keeps_rule_for_releasing(old self, self, now)
      and releases_only_confirmed(old self, self)
      and every name, was in old @sections { gains_no_vacancy(was, @sections[name]) }
  }

  // A train may be in the last section unreported. That can't matter once a shutdown has begun.
  claim @is_shutting_down or withdraws_last_vacancies(old self, self)

  claim if keeps_numbers_apart(old self, old outbox) { keeps_numbers_apart(self, outbox) }

  // No input clears a signal or moves a point before `advance` has looked at them all.
  claim if is_harmless(old outbox.unsent) { is_harmless(outbox.unsent) }

  match input {
    :request(route) => @request(route, edit outbox)
    :cancel(route) => @cancel(route, edit outbox)
    :retry(name) => @retry(name)
    :move(point, position) => @move(point, position, now, edit outbox)
    :shutdown => @shut_down(now, edit outbox)
    :report(report) => @hear(report, now, edit outbox)
  }
}

fn Supervisor.request(edit self, name: Str, edit outbox: Outbox) {
  route = @layout.routes.get(name) else fail Refusal.unknown_route
  if @is_shutting_down { fail Refusal.shutting_down }
  if @waiting.has(name) or @posts[route.signal].has_route(name) { fail Refusal.already_requested }
  @waiting.add(name)
  outbox.tell(name, :waiting)
}

fn Supervisor.cancel(edit self, name: Str, edit outbox: Outbox) {
  route = @layout.routes.get(name) else fail Refusal.unknown_route
  if @waiting.has(name) {
    @waiting.retain(other => other != name)
    outbox.tell(name, :withdrawn)
  } else if @posts[route.signal].has_route(name) {
    @posts[route.signal].cancel(:canceled, edit outbox)
  } else {
    fail Refusal.not_requested
  }
}

fn Supervisor.retry(edit self, name: Str) {
  if edit @sections.get(name) is some(section) {
    if not section.has_alarm { fail Refusal.no_section_alarm }
    section.retry()
    return
  }

  if @layout.points.has(name) { fail Refusal.no_point_alarm }
  edit post = @posts.get(name) else fail Refusal.unknown_device
  if not post.has_alarm { fail Refusal.no_signal_alarm }
  post.retry()
}

fn Supervisor.move(edit self, point: Str, position: Position, now: Duration, edit outbox: Outbox) {
  if @refusal_to_move(point, now) is some(refusal) { fail refusal }
  @moves.accept(point, position, now, @timing, edit outbox)
}

// The first reason why the point can't be moved by hand now, if there is one.
fn Supervisor.refusal_to_move(self, point: Str, now: Duration) -> Refusal? {
  claim if result is none { is_free_to_move(self, point, now) }

  if not @layout.points.has(point) { return :unknown_point }
  if @is_shutting_down { return :shutting_down }
  if @is_reserved(point) { return :point_reserved }
  if @layout.section_of.get(point) is some(section) {
    if @is_reserved(section) { return :section_reserved }
    if not @sections[section].is_vacant(now, @timing) { return :not_vacant }
  }

  signals = @layout.signals_before[point]
  if signals.any(signal => @posts[signal].is_in_doubt(now, @timing)) { return :unprotected }
  none
}

// Withdraws every request, fails every move by hand, and cancels every route. Asking again changes
// nothing, so it can't put off the end.
pub fn Supervisor.shut_down(edit self, now: Duration, edit outbox: Outbox) {
  claim @is_shutting_down
  claim if keeps_numbers_apart(old self, old outbox) { keeps_numbers_apart(self, outbox) }
  claim keeps_rule_for_releasing(old self, self, now)
  claim releases_only_confirmed(old self, self)
  claim if is_harmless(old outbox.unsent) { is_harmless(outbox.unsent) }

  if @is_shutting_down { return }
  @is_shutting_down = true
  for name in @waiting { outbox.tell(name, :withdrawn) }
  @waiting.clear()
  @moves.abandon_all(edit outbox)
  for _, edit post in @posts { post.shut_down(@sections, now, @timing, edit outbox) }
}

fn Supervisor.hear(edit self, report: Report, now: Duration, edit outbox: Outbox) {
  claim keeps_rules_for_report(old self, self, report, now, old outbox.next_number)
  claim succeeds or not is_device(self, report.device)
  claim if is_harmless(old outbox.unsent) { is_harmless(outbox.unsent) }

  if @posts.has(report.device) {
    @hear_signal(report, now, edit outbox)
  } else if @sections.has(report.device) {
    @hear_section(report, now, edit outbox)
  } else if @moves.by_point.has(report.device) {
    @moves.hear(report, now, edit outbox)
  } else if @last_holder.get(report.device) is some(signal) {
    @posts[signal].hear_point(report, now, @timing, edit outbox)
  } else if not @layout.points.has(report.device) {
    fail Refusal.unknown_device
  }
}

fn Supervisor.hear_signal(edit self, report: Report, now: Duration, edit outbox: Outbox) {
  claim keeps_rules_for_report(old self, self, report, now, old outbox.next_number)
  claim every signal, was in old @posts {
    route_from(self, signal) == was.route() or confirms_danger(was, report, now)
  }

  claim if is_harmless(old outbox.unsent) { is_harmless(outbox.unsent) }

  outcome = @posts[report.device].hear_signal(report, @sections, now, @timing, edit outbox)
  follow_up(report.device, outcome, @layout, edit @posts, edit @sections, now, @timing, edit outbox)
}

fn Supervisor.hear_section(edit self, report: Report, now: Duration, edit outbox: Outbox) {
  claim keeps_rules_for_report(old self, self, report, now, old outbox.next_number)
  claim releases_only_confirmed(old self, self)
  claim if is_harmless(old outbox.unsent) { is_harmless(outbox.unsent) }

  has_turned_vacant = @sections[report.device].hear(report, now, @timing, edit outbox)
  signal = @last_holder.get(report.device) else return
  edit post = @posts[signal]
  if @sections[report.device].occupancy is not :vacant {
    post.stop_unless_vacant(@sections, edit outbox)
  }

  var outcome = post.release(@sections, now, @timing, edit outbox)
  if outcome is :nothing and has_turned_vacant { outcome = :turned_vacant(report.device) }
  follow_up(signal, outcome, @layout, edit @posts, edit @sections, now, @timing, edit outbox)
}

// All that a report's outcome at one signal's post entails for the rest of the junction. It takes
// the supervisor's fields, since the supervisor's claims may not hold until it's done.
fn follow_up(
  signal: Str,
  outcome: Outcome,
  junction: Layout,
  edit posts: Map<Text, Post>,
  edit sections: Map<Text, Section>,
  now: Duration,
  timing: Timing,
  edit outbox: Outbox,
) {
  match outcome {
    :nothing => {}

    // A train could pass the signal, and run on to any track beyond it.
    :alarm_raised => stop_routes_beyond(Set.of([signal]), junction, edit posts, edit outbox)

    // A train may have passed the signal just before it went to danger.
    :held_for_sections => for name in posts[signal].sections_to_vacate() {
      sections[name].ask_again()
    }

    // A train may have moved on from that section, into one that has already answered.
    :turned_vacant(section) => for name in posts[signal].sections_to_vacate_after(section) {
      sections[name].ask_again()
    }

    // The release didn't wait for the last section, so a train may be there unreported.
    :released(last_section) => sections[last_section].withdraw_vacancy(now, timing)
  }
}

// Stops and holds each route that's setting or clear beyond these signals, whose alarms have just
// been raised.
fn stop_routes_beyond(
  raised: Set<Text>,
  junction: Layout,
  edit posts: Map<Text, Post>,
  edit outbox: Outbox,
) {
  claim every name, post in posts {
    (old posts).get(name) is some(was)
      and (identical(post, was) or (post.stage() is :holding and has_just_stopped(was, post)))
  }

  claim every _, post in posts {
    if post.is_setting_or_clear() and post.route() is some(route) {
      every signal in raised { not runs_beyond(junction, route, signal) }
    }
  }

  claim if is_harmless(old outbox.unsent) { is_harmless(outbox.unsent) }

  closed = junction.track_beyond(raised)
  for _, edit post in posts {
    invariant every name, other in posts {
      identical(other, (old posts)[name])
        or (other.stage() is :holding and has_just_stopped((old posts)[name], other))
    }

    invariant every name, other in posts { _rest.has(name) or not is_set_over(other, closed) }

    post.stop_if_over(closed, edit outbox)
  }
}

// Raises alarms, reserves the waiting routes that can go ahead, and sends every command that's due.
// Unless the caller is caught up with its input, reservations, moves and clears are left for a
// later call.
pub fn Supervisor.advance(edit self, now: Duration, is_caught_up: Bool, edit outbox: Outbox) {
  require now >= 0s

  // No deadline releases a route, and nor does another route's request.
  claim keeps_routes(old self, self)

  claim if keeps_numbers_apart(old self, old outbox) { keeps_numbers_apart(self, outbox) }

  // Each route that has been stopped, or has a silent point, has its signal sent to danger now.
  claim owes_nothing(self)
  claim orders_danger(old self, outbox.unsent, now)
  claim closes_track(old self, self, outbox.unsent)
  claim protects_trains(old self, self, outbox.unsent, now)

  claim if is_harmless(old outbox.unsent) {
    (is_caught_up or is_harmless(outbox.unsent))
      and every output in outbox.unsent { may_send(self, output, now) }
  }

  @raise_alarms(now, edit outbox)
  if not @is_shutting_down { @expire_sections(now, edit outbox) }
  if is_caught_up and not @waiting.is_empty() { @reserve_waiting(now, edit outbox) }
  prove every signal, was in old @posts {
    was.is_available() or is_same_but_for_stop_or_alarm(was, @posts[signal])
  }

  prove every signal, was in old @posts {
    if was.is_setting_or_clear() and runs_beyond_alarm(@layout, @posts, was.route()) {
      owes_danger(@posts[signal])
    }
  }

  prove every signal, was in old @posts {
    if route_from(self, signal) is some(route) and was.route() != route {
      is_out_of_doubt(self, route, now)
    }
  }

  prove every signal, was in old @posts {
    if was.is_setting_or_clear() {
      is_route_vacant(was, @sections, now, @timing) or owes_danger(@posts[signal])
    }
  }

  @advance_posts(now, is_caught_up, edit outbox)
  spec for_routes = outbox.unsent
  prove protects_trains(old self, self, for_routes, now)
  prove closes_track(old self, self, for_routes)
  if not @is_shutting_down { @check_sections(now, edit outbox) }
  prove protects_trains(old self, self, for_routes, now)
  @advance_moves(now, is_caught_up, edit outbox)
  prove outbox.unsent.starts_with(for_routes)
  prove every signal, was in old @posts { keeps_count(was, @posts[signal]) }
}

// Acts on the sections' deadlines, and stops the routes over those that are lost.
fn Supervisor.expire_sections(edit self, now: Duration, edit outbox: Outbox) {
  claim if keeps_numbers_apart(old self, old outbox) { keeps_numbers_apart(self, outbox) }
  claim are_set_routes_vacant(self, now)
  claim every signal, was in old @posts {
    identical(@posts[signal], was)
      or (@posts[signal].stage() is :holding and has_just_stopped(was, @posts[signal]))
  }

  claim if is_harmless(old outbox.unsent) { is_harmless(outbox.unsent) }

  var is_any_lost = false
  for _, edit section in @sections {
    if section.expire(now, @timing, edit outbox) { is_any_lost = true }
  }

  if not is_any_lost { return }
  prove every name, section in @sections {
    section.occupancy is :lost or section.occupancy == (old @sections)[name].occupancy
  }

  for _, edit post in @posts { post.stop_unless_vacant(@sections, edit outbox) }
}

fn Supervisor.check_sections(edit self, now: Duration, edit outbox: Outbox) {
  claim if keeps_numbers_apart(old self, old outbox) { keeps_numbers_apart(self, outbox) }
  claim keeps_vacancies(old self, self)

  // It only adds checks.
  claim outbox.unsent.starts_with(old outbox.unsent)
  claim every at in (old outbox.unsent).size..outbox.unsent.size {
    outbox.unsent[at] is :check(_, _)
  }

  for _, edit section in @sections { section.send_check(now, @timing, edit outbox) }
}

// What has been read since a move was accepted may rule it out, so it's judged again.
fn Supervisor.advance_moves(edit self, now: Duration, is_caught_up: Bool, edit outbox: Outbox) {
  claim outbox.unsent.starts_with(old outbox.unsent)
  claim if keeps_numbers_apart(old self, old outbox) { keeps_numbers_apart(self, outbox) }

  // Even where a route could send the same command, it commands only a point that's free.
  claim every at in (old outbox.unsent).size..outbox.unsent.size {
    if needs_permission(outbox.unsent[at]) {
      is_caught_up and may_send_by_hand(self, outbox.unsent[at], now)
    }
  }

  @moves.expire(now, edit outbox)
  if not is_caught_up { return }
  for point in @moves.unsent() {
    invariant outbox.unsent.starts_with(old outbox.unsent)
    invariant every at in (old outbox.unsent).size..outbox.unsent.size {
      if needs_permission(outbox.unsent[at]) {
        outbox.unsent[at] is :set(sent, _, _)
          and @refusal_to_move(sent, now) is none
          and may_send_by_hand(self, outbox.unsent[at], now)
      }
    }

    if @refusal_to_move(point, now) is none {
      @moves.send(point, now, @timing, edit outbox)
    } else {
      @moves.abandon(point, edit outbox)
    }
  }
}

// Raises each alarm that's due, and stops the routes beyond its signal. This comes before any
// command, so that no move or clear for those routes goes out together with the alarm.
fn Supervisor.raise_alarms(edit self, now: Duration, edit outbox: Outbox) {
  claim is_no_alarm_due(self, now)
  claim if keeps_numbers_apart(old self, old outbox) { keeps_numbers_apart(self, outbox) }
  claim every signal, was in old @posts { is_same_but_for_stop_or_alarm(was, @posts[signal]) }
  claim if is_harmless(old outbox.unsent) { is_harmless(outbox.unsent) }

  var raised = Set<Text>()
  for signal, edit post in @posts {
    invariant every name, other in @posts {
      _rest.has(name) or not other.is_alarm_due(now, @timing)
    }

    invariant every name, other in @posts {
      identical(other, (old @posts)[name])
        or (raised.has(name) and (old @posts)[name].is_alarm_due(now, @timing))
    }

    if not post.is_alarm_due(now, @timing) { continue }
    post.raise_alarm(edit outbox)
    raised.add(signal)
  }

  if raised.is_empty() { return }
  stop_routes_beyond(raised, @layout, edit @posts, edit outbox)
  prove every name, other in @posts {
    if other.has_alarm { raised.has(name) or (old @posts)[name].has_alarm }
  }

  prove every name, other in @posts {
    if other.is_setting_or_clear() { identical(other, (old @posts)[name]) }
  }

  prove every _, other in @posts {
    if other.is_setting_or_clear() and other.route() is some(route) {
      every signal in raised { not runs_beyond(@layout, route, signal) }
    }
  }
}

// The post is as it was, or has given up on its signal, or has had its route stopped and held, as
// by an alarm or a lost section.
spec fn is_same_but_for_stop_or_alarm(was: Post, post: Post) -> Bool {
  keeps_track(was, post)
    and (identical(post, was)
      or if was.is_setting_or_clear() {
        post.stage() is :holding and owes_danger(post)
      } else {
        post.stage() == was.stage()
          and post.signal.attempts == was.signal.attempts > 0
          and post.signal.has_given_up()
      })
}

spec fn is_no_alarm_due(supervisor: Supervisor, now: Duration) -> Bool {
  every _, post in supervisor.posts { not post.is_alarm_due(now, supervisor.timing) }
}

fn Supervisor.advance_posts(edit self, now: Duration, is_caught_up: Bool, edit outbox: Outbox) {
  proved require now >= 0s and is_no_alarm_due(self, now) and are_set_routes_vacant(self, now)
  claim owes_nothing(self)
  claim every signal, was in old @posts { keeps_track(was, @posts[signal]) }
  claim every signal, was in old @posts { keeps_round(was, @posts[signal]) }
  claim if keeps_numbers_apart(old self, old outbox) { keeps_numbers_apart(self, outbox) }
  claim orders_danger(old self, outbox.unsent, now)
  claim every signal, was in old @posts {
    was.is_in_doubt(now, @timing)
      or @posts[signal].stage() is :cleared
      or shows_danger(@posts[signal])
  }

  claim if is_harmless(old outbox.unsent) {
    (is_caught_up or is_harmless(outbox.unsent))
      and every output in outbox.unsent { may_send_for_routes(self, output, now) }
  }

  for _, edit post in @posts {
    invariant if is_harmless(old outbox.unsent) {
      every output in outbox.unsent {
        if needs_permission(output) {
          is_caught_up
            and any signal, sender in @posts { not _rest.has(signal) and calls_for(sender, output) }
        }
      }
    }

    invariant every signal, sender in @posts {
      _rest.has(signal) or not has_silent_point(sender, now, @timing)
    }

    invariant every signal, was in old @posts {
      if not _rest.has(signal) and (owes_danger(was) or has_silent_point(was, now, @timing)) {
        orders(outbox.unsent, signal, :danger)
      }
    }

    invariant every signal, sender in @posts { _rest.has(signal) or not owes_danger(sender) }

    invariant every signal, was in old @posts {
      keeps_count(was, @posts[signal]) and keeps_round(was, @posts[signal])
    }

    invariant outbox.next_number >= old outbox.next_number
    invariant every signal, sender in @posts {
      awaits_only((old @posts)[signal], sender, old outbox.next_number, outbox.next_number)
    }

    post.advance(now, @timing, is_caught_up, edit outbox)
  }
}

// A request that has to wait keeps later ones off its signal and track, so that it isn't starved.
// But a train that's in its way may need one of them to get out.
fn Supervisor.reserve_waiting(edit self, now: Duration, edit outbox: Outbox) {
  proved require not @is_shutting_down and are_set_routes_vacant(self, now)
  claim are_set_routes_vacant(self, now) and keeps_vacancies(old self, self)
  claim if keeps_numbers_apart(old self, old outbox) { keeps_numbers_apart(self, outbox) }
  claim keeps_busy_posts(old self, self)
  claim if is_harmless(old outbox.unsent) { is_harmless(outbox.unsent) }

  // No deadline that has passed is about to leave a new route unprotected.
  claim every signal, was in old @posts {
    if route_from(self, signal) is some(route) and was.route() != route {
      is_out_of_doubt(self, route, now)
    }
  }

  in_doubt = @signals_in_doubt(now)
  unprotected = @layout.track_beyond(in_doubt)
  var blocked = Set<Text>(), still_waiting = Set<Text>()
  for name in @waiting.keys() {
    invariant are_set_routes_vacant(self, now) and keeps_vacancies(old self, self)
    invariant if is_harmless(old outbox.unsent) { is_harmless(outbox.unsent) }
    invariant every signal, post in @posts {
      if post.is_in_doubt(now, @timing) { in_doubt.has(signal) }
    }

    invariant every signal, was in old @posts {
      if route_from(self, signal) is some(reserved) and was.route() != reserved {
        every doubted in in_doubt { not runs_beyond(@layout, reserved, doubted) }
      }
    }

    route = copy @layout.routes[name]
    is_blocked = blocked.has(route.signal)
      or route.needs.any(need => blocked.has(need.point) or unprotected.has(need.point))
      or route.sections.any(section => blocked.has(section) or unprotected.has(section))
      or not route.sections.all(section => @sections[section].is_vacant(now, @timing))
    if is_blocked or not @try_reserve(route, edit outbox) {
      still_waiting.add(name)
      if route.sections.any(section => @may_have_standing_train(section)) { continue }
      blocked.add(route.signal)
      for need in route.needs { blocked.add(need.point) }
      blocked.extend(route.sections)
    }
  }

  @waiting = still_waiting
}

fn Supervisor.may_have_standing_train(self, section: Str) -> Bool {
  @sections[section].occupancy is :occupied | :lost and not @is_reserved(section)
}

fn Supervisor.signals_in_doubt(self, now: Duration) -> Set<Text> {
  claim every signal, post in @posts {
    if post.is_in_doubt(now, @timing) { result.has(signal) }
  }

  var signals = Set<Text>()
  for signal, post in @posts {
    if post.is_in_doubt(now, @timing) { signals.add(signal) }
  }

  signals
}

// Reserves the signal and all the points and sections, or else nothing.
fn Supervisor.try_reserve(edit self, route: Route, edit outbox: Outbox) -> Bool {
  proved require not @is_shutting_down and @layout.routes.get(route.name) == route
  proved require is_protected(self, route)
  proved require every name in route.sections {
    @sections.get(name) is some(section) and section.occupancy is :vacant
  }

  claim keeps_vacancies(old self, self)

  // It changes no other post, and puts no signal in doubt.
  claim every signal, post in @posts {
    identical(post, (old @posts)[signal])
      or (post.route() == route
        and post.stage() is :setting
        and every point in post.points() { point.attempts == 0 and point.confirmed_by is none })
  }

  claim keeps_busy_posts(old self, self)
  claim if is_harmless(old outbox.unsent) { is_harmless(outbox.unsent) }

  if not @posts[route.signal].is_available() { return false }
  if route.needs.any(need => @is_reserved(need.point)) { return false }
  if route.sections.any(section => @is_reserved(section)) { return false }
  prove every _, post in @posts {
    if post.route() is some(other) {
      every need in other.needs {
        need.section_at < post.passed() or not runs_over(route, need.point)
      }
    }
  }

  record_holder(route, edit @last_holder)
  for section in route.sections { @sections[section].forget_trains() }
  @posts[route.signal].reserve(route, edit outbox)
  @moves.give_way(route, edit outbox)
  true
}

fn record_holder(route: Route, edit holders: Map<Text, Text>) {
  claim every need in route.needs { holders.get(need.point) == route.signal }
  claim every section in route.sections { holders.get(section) == route.signal }
  claim every part, signal in old holders { runs_over(route, part) or holders.get(part) == signal }

  for need in route.needs { holders[need.point] = route.signal }
  for section in route.sections { holders[section] = route.signal }
}

fn Supervisor.is_reserved(self, part: Str) -> Bool {
  @last_holder.get(part) is some(signal) and @posts[signal].holds(part)
}

// When `advance` next has something to do, unless an input comes first.
pub fn Supervisor.due(self) -> Duration? {
  claim every _, post in @posts { is_in_time_for(result, post.signal.due) }
  claim every _, post in @posts {
    if post.is_setting_or_clear() {
      every point in post.points() { is_in_time_for(result, point.due) }
    }
  }

  claim every _, move in @moves.by_point { is_in_time_for(result, move.deadline) }
  claim @is_shutting_down
    or every _, section in @sections { is_in_time_for(result, section.next_deadline(@timing)) }

  var earliest = @moves.due()
  for _, post in @posts { earliest = device.earlier(earliest, post.due()) }
  if @is_shutting_down { return earliest }
  for _, section in @sections {
    earliest = device.earlier(earliest, section.next_deadline(@timing))
  }

  earliest
}

// Whether it has shut down, and every signal has either confirmed danger or raised its alarm.
pub fn Supervisor.is_finished(self) -> Bool {
  claim if result { is_safe_to_leave(self) }

  @is_shutting_down and @due() is none
}

// Every signal is either under an alarm, or confirmed at danger with its route released or waiting
// only for its sections.
pub spec fn is_safe_to_leave(supervisor: Supervisor) -> Bool {
  every _, post in supervisor.posts {
    post.has_alarm
      or (shows_danger(post)
        and post.stage() is none | :releasing
        and waits_only_for_sections(post))
  }
}

pub spec fn is_all_at_danger(supervisor: Supervisor) -> Bool {
  every _, post in supervisor.posts { shows_danger(post) }
}

spec fn shows_danger(post: Post) -> Bool {
  post.signal.wanted == :shows(:danger) and post.signal.confirmed_by is not none
}

pub fn Supervisor.posts_not_at_danger(self) -> List<Post> {
  claim every _, post in @posts { shows_danger(post) or result.has(post) }
  claim every post in result { not shows_danger(post) }

  @posts.values().filter(post => not post.is_at_danger())
}
