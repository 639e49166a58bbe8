// The whole junction: which route holds which track, and the requests that wait for it.
// It uses no ports. Its caller hands it each input, calls `advance`, and sends what's in the
// outbox.
//
// This file has the state, what's always true of it, and the signaler's inputs. Its parts are:
// - reports: handing each report to its device, and all that follows from it
// - advance: acting on the time, and sending commands
// - reserving: serving the requests that wait
// - rules: the safety rules that the claims name
// - proof_steps: terms that only carry a proof from one function to the next
part supervisor/reports, supervisor/advance, supervisor/reserving
part supervisor/rules, supervisor/proof_steps

import ./device { Timing, has_missed_check, is_fresh_answer, is_in_time_for, is_too_old }
import ./hand { HandMoves }
import ./layout { Layout, Position, Route, is_beyond, runs_beyond, runs_over }
import ./messages { Input, Output, Refusal, Report }
import ./outbox { Outbox, is_harmless, needs_permission, orders }
import ./post {
  Outcome, Post, awaits_only, calls_for, confirms_danger, has_just_stopped, has_silent_point,
  is_being_released, is_obstructed, is_route_vacant, is_set_over, keeps_count, keeps_round,
  keeps_track, loses_detection, owes_danger, releases_safely, trusts_only_fresh,
  waits_only_for_sections,
}
import ./section {
  Section, awaits_new_check, counts_as_vacant, ends_vacancy, gains_no_vacancy,
  is_same_but_for_hurry, records_turning_vacant, shows_vacancy,
}

pub type Supervisor {
  layout: Layout,
  timing: Timing,
  // Each signal's post, by the signal's name.
  posts: Map<Text, Post>,
  sections: Map<Text, Section>,
  // For each point and section, the signal whose post reserved it last. That post may have released
  // it since.
  last_holder: Map<Text, Text> = Map(),
  // The routes that are requested and not yet reserved, oldest first.
  waiting: Set<Text> = Set(),
  moves: HandMoves = HandMoves.new(),
  pub readonly is_shutting_down: Bool = false,
}
  // Each of the table's signals has a post, and a post's route is as the table gives it.
  claim every signal in @layout.signals { @posts.has(signal) }
  claim every signal, post in @posts { post.signal.name == signal and @layout.signals.has(signal) }
  claim every _, post in @posts {
    if post.route() is some(route) { @layout.routes.get(route.name) == route }
  }
  claim every name, section in @sections { section.name == name and @layout.sections.has(name) }
  // A route is only ever at its own signal's post, so two can't hold one signal.
  claim every signal, post in @posts {
    if post.route() is some(route) { route.signal == signal }
  }
  claim every signal, post in @posts {
    if post.route() is some(route) {
      every need in route.needs {
        need.section_at < post.passed() or @last_holder.get(need.point) == signal
      }
    }
  }
  claim every signal, post in @posts {
    if post.route() is some(route) {
      every at, section in route.sections {
        at < post.passed() or @last_holder.get(section) == signal
      }
    }
  }
  // No move by hand is under way for a point that a route holds, or in a shutdown.
  claim every point, _ in @moves.by_point {
    @layout.points.has(point) and not is_held(@posts, point)
  }
  claim if @is_shutting_down { @moves.by_point.is_empty() }
  // A signal that has sprung back from danger more than `attempts` times is under an alarm.
  claim every _, post in @posts { post.springs <= @timing.attempts or post.has_alarm }
  // No route is setting or clear over track beyond a signal that's under an alarm.
  claim every _, post in @posts {
    if post.is_setting_or_clear() { not runs_beyond_alarm(@layout, @posts, post.route()) }
  }
  // Nor is one over a section that's occupied, lost or yet to answer.
  claim every _, post in @posts { not is_obstructed(post, @sections) }
  // Only its sections can keep a route that has been given up past the confirmation of danger.
  claim every _, post in @posts { waits_only_for_sections(post) }
  // In a shutdown, every route has been given up, and no other can follow.
  claim if @is_shutting_down {
    @waiting.is_empty() and every _, post in @posts { post.stage() is none | :releasing }
  }
  claim @is_shutting_down or every _, post in @posts { not post.is_shutting_down }
  // Only a report makes a section vacant, or changes the record of when it turned so.
  claim every method except [handle, hear, hear_section] {
    every name, was in old @sections {
      @sections.get(name) is some(section) and gains_no_vacancy(was, section)
    }
  }
  // No post is dropped, or swapped for a new one to give its signal more attempts.
  claim every method {
    every signal, was in old @posts { @posts.get(signal) is some(post) and keeps_count(was, post) }
  }
  claim every method except [advance, advance_posts] {
    every signal, post in @posts { awaits_only((old @posts)[signal], post, 0, 0) }
  }
  // Whatever else is heard first, a command for danger stays owed until `advance` sends it.
  claim every method except [advance, advance_posts] {
    every signal, was in old @posts {
      if owes_danger(was) { owes_danger(@posts[signal]) }
    }
  }
  // One is owed as soon as a route is stopped, whatever stops it.
  claim every method except [advance, advance_posts] {
    every signal, was in old @posts {
      if was.is_setting_or_clear() and @posts[signal].stage() != was.stage() {
        owes_danger(@posts[signal])
      }
    }
  }
  // No route is reserved beyond a signal that has been sent to danger and hasn't confirmed it, even
  // if it's sent there later in the same step.
  claim every method {
    every signal, was in old @posts {
      if route_from(self, signal) is some(route) and was.route() != route {
        is_protected(self, route)
      }
    }
  }

pub fn Supervisor.new(take junction: Layout, timing: Timing) -> Supervisor {
  claim every outbox: Outbox { keeps_numbers_apart(result, outbox) }

  var posts = Map<Text, Post>()
  for signal in junction.signals { posts[signal] = Post.new(signal) }
  var sections = Map<Text, Section>()
  for name in junction.sections { sections[name] = Section.new(name) }
  Supervisor { layout: junction, timing, posts, sections }
}

// Fails with a Refusal, and changes nothing, if the input makes no sense now.
pub fn Supervisor.handle(edit self, input: Input, now: Duration, edit outbox: Outbox) {
  // No device's report is refused, and only a report can confirm danger or make a section vacant.
  claim if input is :report(report) {
    keeps_rules_for_report(old self, self, report, now, old outbox.next_number)
      and (succeeds or not is_device(self, report.device))
  } else {
    keeps_rule_for_releasing(old self, self, now)
      and releases_only_confirmed(old self, self)
      and every name, was in old @sections { gains_no_vacancy(was, @sections[name]) }
  }

  // A train may be in the last section unreported. That can't matter once a shutdown has begun.
  claim @is_shutting_down or withdraws_last_vacancies(old self, self)

  claim if keeps_numbers_apart(old self, old outbox) { keeps_numbers_apart(self, outbox) }

  // No input undoes a shutdown.
  claim if old @is_shutting_down { @is_shutting_down }

  // No input clears a signal or moves a point before `advance` has looked at them all.
  claim if is_harmless(old outbox.unsent) { is_harmless(outbox.unsent) }

  match input {
    :request(route) => @request(route, edit outbox)
    :cancel(route) => @cancel(route, edit outbox)
    :retry(name) => @retry(name)
    :move(point, position) => @move(point, position, now, edit outbox)
    :shutdown => @shut_down(now, edit outbox)
    :report(report) => @hear(report, now, edit outbox)
  }
}

fn Supervisor.request(edit self, name: Str, edit outbox: Outbox) {
  route = @layout.routes.get(name) else fail Refusal.unknown_route
  if @is_shutting_down { fail Refusal.shutting_down }
  if @waiting.has(name) or @posts[route.signal].has_route(name) { fail Refusal.already_requested }
  @waiting.add(name)
  outbox.tell(name, :waiting)
}

fn Supervisor.cancel(edit self, name: Str, edit outbox: Outbox) {
  route = @layout.routes.get(name) else fail Refusal.unknown_route
  if @waiting.has(name) {
    @waiting.retain(other => other != name)
    outbox.tell(name, :withdrawn)
  } else if @posts[route.signal].has_route(name) {
    @posts[route.signal].cancel(:canceled, edit outbox)
  } else {
    fail Refusal.not_requested
  }
}

fn Supervisor.retry(edit self, name: Str) {
  if edit @sections.get(name) is some(section) {
    if not section.has_alarm { fail Refusal.no_section_alarm }
    section.retry()
    return
  }

  if @layout.points.has(name) { fail Refusal.no_point_alarm }
  edit post = @posts.get(name) else fail Refusal.unknown_device
  if not post.has_alarm { fail Refusal.no_signal_alarm }
  post.retry()
}

fn Supervisor.move(edit self, point: Str, position: Position, now: Duration, edit outbox: Outbox) {
  if @refusal_to_move(point, now) is some(refusal) { fail refusal }
  @moves.accept(point, position, now, @timing, edit outbox)
}

// The first reason why the point can't be moved by hand now, if there is one.
fn Supervisor.refusal_to_move(self, point: Str, now: Duration) -> Refusal? {
  claim if result is none { is_free_to_move(self, point, now) }

  if not @layout.points.has(point) { return :unknown_point }
  if @is_shutting_down { return :shutting_down }
  if @is_reserved(point) { return :point_reserved }
  if @layout.section_of.get(point) is some(section) {
    if @is_reserved(section) { return :section_reserved }
    if not @sections[section].is_vacant(now, @timing) { return :not_vacant }
  }

  signals = @layout.signals_before[point]
  if signals.any(signal => @posts[signal].is_in_doubt(now, @timing)) { return :unprotected }
  none
}

fn Supervisor.is_reserved(self, part: Str) -> Bool {
  @last_holder.get(part) is some(signal) and @posts[signal].holds(part)
}

// Withdraws every request, fails every move by hand, and cancels every route. Asking again changes
// nothing, so it can't put off the end.
pub fn Supervisor.shut_down(edit self, now: Duration, edit outbox: Outbox) {
  claim @is_shutting_down
  claim if keeps_numbers_apart(old self, old outbox) { keeps_numbers_apart(self, outbox) }
  claim keeps_rule_for_releasing(old self, self, now)
  claim releases_only_confirmed(old self, self)
  claim if is_harmless(old outbox.unsent) { is_harmless(outbox.unsent) }

  if @is_shutting_down { return }
  @is_shutting_down = true
  for name in @waiting { outbox.tell(name, :withdrawn) }
  @waiting.clear()
  @moves.abandon_all(edit outbox)
  for _, edit post in @posts { post.shut_down(@sections, now, @timing, edit outbox) }
}

// Whether it has shut down, and every signal has either confirmed danger or raised its alarm.
pub fn Supervisor.is_finished(self) -> Bool {
  claim if result { is_safe_to_leave(self) }

  @is_shutting_down and @due() is none
}

pub fn Supervisor.posts_not_at_danger(self) -> List<Post> {
  claim every _, post in @posts { shows_danger(post) or result.has(post) }
  claim every post in result { not shows_danger(post) }

  @posts.values().filter(post => not post.is_at_danger())
}
