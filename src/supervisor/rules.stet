// The safety rules that the supervisor's claims name. None of this runs. A rule about a change
// compares the supervisor as it `was` with the one `after`.
part of supervisor

// ---- What may be sent ----

// The rule for what goes out.
pub spec fn may_send(supervisor: Supervisor, output: Output, now: Duration) -> Bool {
  may_send_for_routes(supervisor, output, now) or may_send_by_hand(supervisor, output, now)
}

// A signal is told to clear only while every point that the table gives for its route is detected
// in place, recently, and has missed no check since. A point is told to move only for a route that
// holds it, to where that route needs it, and while that route's signal is confirmed at danger.
// Neither is sent for a route that has been stopped, whose points still have the detections from
// before, or for track beyond a signal that's under an alarm, or unless every section of the route
// is vacant.
spec fn may_send_for_routes(supervisor: Supervisor, output: Output, now: Duration) -> Bool {
  match output {
    :set(signal, :shows(:clear), _) => {
      is_fully_detected(supervisor, signal, now)
        and is_route_vacant(supervisor.posts[signal], supervisor.sections, now, supervisor.timing)
        and not runs_beyond_alarm(
          supervisor.layout,
          supervisor.posts,
          supervisor.posts[signal].route(),
        )
    }
    :set(point, :lies(position), _) => any _, post in supervisor.posts {
      post.stage() is :setting
        and not is_beyond_alarm(supervisor.layout, supervisor.posts, point)
        and shows_danger(post)
        and is_route_vacant(post, supervisor.sections, now, supervisor.timing)
        and post.route() is some(route)
        and any need in route.needs { need.point == point and need.position == position }
    }
    else => true
  }
}

spec fn is_fully_detected(supervisor: Supervisor, signal: Text, now: Duration) -> Bool {
  supervisor.posts.get(signal) is some(post)
    and post.stage() is :cleared
    and post.route() is some(route)
    and route.signal == signal
    and supervisor.layout.routes.get(route.name) == route
    and post.points().size == route.needs.size
    and every at, need in route.needs {
      post.points()[at].name == need.point
        and post.points()[at].wanted == :lies(need.position)
        and post.points()[at].confirmed_by is not none
        and not has_missed_check(post.points()[at])
        and not is_too_old(post.points()[at], now, supervisor.timing)
    }
}

// A move by hand that's under way calls for it, and its point is free to move.
spec fn may_send_by_hand(supervisor: Supervisor, output: Output, now: Duration) -> Bool {
  output is :set(point, :lies(position), number)
    and supervisor.moves.numbers.has(number)
    and supervisor.moves.by_point.get(point) is some(move)
    and move.position == position
    and is_free_to_move(supervisor, point, now)
}

// No route holds the point or its section, that section is vacant, and each signal that leads to
// the point is either wanted clear, for a route of its own, or confirmed at danger.
spec fn is_free_to_move(supervisor: Supervisor, point: Text, now: Duration) -> Bool {
  not is_held(supervisor.posts, point)
    and not is_beyond_alarm(supervisor.layout, supervisor.posts, point)
    and (every signal, post in supervisor.posts {
      if is_beyond(supervisor.layout, point, signal) {
        post.stage() is :cleared or shows_danger(post)
      }
    })
    and if supervisor.layout.section_of.get(point) is some(name) {
      not is_held(supervisor.posts, name)
        and supervisor.sections.get(name) is some(section)
        and counts_as_vacant(section, now, supervisor.timing)
    }
}

// ---- When danger has to be sent ----

// No route has been stopped without the command for danger going out.
pub spec fn owes_nothing(supervisor: Supervisor) -> Bool {
  every _, post in supervisor.posts { not owes_danger(post) }
}

// Whether the messages send to danger each signal that's owed that, and each that's clear on a
// detection that has run out.
pub spec fn orders_danger(supervisor: Supervisor, outputs: [Output], now: Duration) -> Bool {
  every signal, post in supervisor.posts {
    if owes_danger(post) or has_silent_point(post, now, supervisor.timing) {
      orders(outputs, signal, :danger)
    }
  }
}

// Whether the messages send to danger the signal of each route that an alarm has just stopped.
pub spec fn closes_track(was: Supervisor, after: Supervisor, outputs: [Output]) -> Bool {
  every signal, post in was.posts {
    if post.is_setting_or_clear() and runs_beyond_alarm(after.layout, after.posts, post.route()) {
      orders(outputs, signal, :danger)
    }
  }
}

// Whether the messages send to danger the signal of each route that was setting or clear, unless
// all its sections are still vacant.
pub spec fn protects_trains(
  was: Supervisor,
  after: Supervisor,
  outputs: [Output],
  now: Duration,
) -> Bool {
  every signal, post in was.posts {
    if post.is_setting_or_clear() {
      is_route_vacant(post, after.sections, now, after.timing) or orders(outputs, signal, :danger)
    }
  }
}

// ---- Reserving ----

// Two routes never hold the same point together.
pub proof fn points_are_never_shared(supervisor: Supervisor, first: Text, second: Text) {
  claim if first != second
      and route_from(supervisor, first) is some(one)
      and route_from(supervisor, second) is some(other) {
    every mine in one.needs {
      every theirs in other.needs {
        mine.point != theirs.point
          or mine.section_at < supervisor.posts[first].passed()
          or theirs.section_at < supervisor.posts[second].passed()
      }
    }
  }
}

// Nor do they hold the same section.
pub proof fn sections_are_never_shared(supervisor: Supervisor, first: Text, second: Text) {
  claim if first != second
      and route_from(supervisor, first) is some(one)
      and route_from(supervisor, second) is some(other) {
    every mine in supervisor.posts[first].passed()..one.sections.size {
      every theirs in supervisor.posts[second].passed()..other.sections.size {
        one.sections[mine] != other.sections[theirs]
      }
    }
  }
}

// Each signal that leads to any of the route's track is either wanted clear, for a route of its
// own, or confirmed at danger.
spec fn is_protected(supervisor: Supervisor, route: Route) -> Bool {
  every signal, post in supervisor.posts {
    if runs_beyond(supervisor.layout, route, signal) {
      post.stage() is :cleared or shows_danger(post)
    }
  }
}

// ---- Releasing ----

// Each post has released only what `releases_safely` allows.
spec fn keeps_rule_for_releasing(was: Supervisor, after: Supervisor, now: Duration) -> Bool {
  every signal, before in was.posts {
    after.posts.get(signal) is some(post)
      and releases_safely(before, post, after.sections, now, after.timing)
  }
}

// No route has gone, unless it was stopped and its signal had already confirmed danger.
spec fn releases_only_confirmed(was: Supervisor, after: Supervisor) -> Bool {
  every signal, post in was.posts {
    route_from(after, signal) == post.route() or is_being_released(post)
  }
}

// Each route that was given up and has now been released leaves its last section to a new check.
spec fn withdraws_last_vacancies(was: Supervisor, after: Supervisor) -> Bool {
  every signal, post in was.posts {
    if post.stage() is :releasing
        and route_from(after, signal) != post.route()
        and post.route() is some(route)
        and route.sections.last() is some(name) {
      after.sections.get(name) is some(section) and awaits_new_check(section)
    }
  }
}

// Every route still holds all that it held.
spec fn keeps_routes(was: Supervisor, after: Supervisor) -> Bool {
  every signal, post in was.posts {
    post.route() is none
      or (route_from(after, signal) == post.route()
        and after.posts[signal].passed() == post.passed())
  }
}

// ---- Reports ----

// All that a report may do, and all that it has to. The prover takes one function at a time, so
// each function that a report passes through claims this.
spec fn keeps_rules_for_report(
  was: Supervisor,
  after: Supervisor,
  report: Report,
  now: Duration,
  next_number: Int,
) -> Bool {
  keeps_rule_for_releasing(was, after, now)
    and withdraws_last_vacancies(was, after)
    and releases_on_confirmation(was, after, report, now)
    and ignores_stale_detections(was, after, report, now)
    and stops_on_loss(was, after, report)
    and vacates_only_by_answer(was, after, report, now, next_number)
}

// No route is released before its own signal's confirmation of danger. That confirmation does reach
// a route that has been given up, and releases it unless it has sections to wait for.
spec fn releases_on_confirmation(
  was: Supervisor,
  after: Supervisor,
  report: Report,
  now: Duration,
) -> Bool {
  every signal, post in was.posts {
    if not confirms_danger(post, report, now) {
      route_from(after, signal) == post.route() or is_being_released(post)
    } else if post.stage() is :releasing {
      route_from(after, signal) is none or is_being_released(after.posts[signal])
    }
  }
}

// A stale report gives no route a detection, and renews none.
spec fn ignores_stale_detections(
  was: Supervisor,
  after: Supervisor,
  report: Report,
  now: Duration,
) -> Bool {
  every signal, post in was.posts { trusts_only_fresh(post, after.posts[signal], report, now) }
}

// A point's or a section's report reaches the route that holds it, so a loss always stops that
// route.
spec fn stops_on_loss(was: Supervisor, after: Supervisor, report: Report) -> Bool {
  (every signal, post in was.posts {
    if loses_detection(post, report) {
      after.posts[signal].stage() is :holding and owes_danger(after.posts[signal])
    }
  })
    and every signal, post in was.posts {
      if loses_vacancy(was, post, report) { owes_danger(after.posts[signal]) }
    }
}

// Whether the report takes a section's vacancy from a route that's setting or clear.
spec fn loses_vacancy(supervisor: Supervisor, post: Post, report: Report) -> Bool {
  post.is_setting_or_clear()
    and post.route() is some(route)
    and route.sections.has(report.device)
    and supervisor.sections.get(report.device) is some(section)
    and ends_vacancy(section, report)
}

// Nothing but a section's own good answer makes it vacant, or renews that.
spec fn vacates_only_by_answer(
  was: Supervisor,
  after: Supervisor,
  report: Report,
  now: Duration,
  next_number: Int,
) -> Bool {
  every name, section in was.sections {
    if report.device == name and shows_vacancy(section, report, now) {
      records_turning_vacant(section, after.sections[name], next_number)
    } else {
      gains_no_vacancy(section, after.sections[name])
    }
  }
}

// No route's point awaits the number of a move by hand, and neither has one that's yet to be used.
pub spec fn keeps_numbers_apart(supervisor: Supervisor, outbox: Outbox) -> Bool {
  opaque
  (every number in supervisor.moves.numbers { number < outbox.next_number })
    and every _, post in supervisor.posts {
      every point in post.points() {
        if point.awaited is some(number) {
          number < outbox.next_number and not supervisor.moves.numbers.has(number)
        }
      }
    }
}

// So the answer to a move by hand, however late, is never one that gives a route a detection.
pub proof fn moves_give_no_detection(
  supervisor: Supervisor,
  outbox: Outbox,
  report: Report,
  now: Duration,
) {
  require keeps_numbers_apart(supervisor, outbox)
  require report.number is some(number) and supervisor.moves.numbers.has(number)
  claim every _, post in supervisor.posts {
    every point in post.points() { not is_fresh_answer(point, report, now) }
  }
}

// ---- Exiting ----

// Every signal is either under an alarm, or confirmed at danger with its route released or waiting
// only for its sections.
pub spec fn is_safe_to_leave(supervisor: Supervisor) -> Bool {
  every _, post in supervisor.posts {
    post.has_alarm
      or (shows_danger(post)
        and post.stage() is none | :releasing
        and waits_only_for_sections(post))
  }
}

pub spec fn is_all_at_danger(supervisor: Supervisor) -> Bool {
  every _, post in supervisor.posts { shows_danger(post) }
}

// ---- Terms that the rules share ----

spec fn route_from(supervisor: Supervisor, signal: Text) -> Route? {
  if supervisor.posts.get(signal) is some(post) { post.route() } else { none }
}

spec fn shows_danger(post: Post) -> Bool {
  post.signal.wanted == :shows(:danger) and post.signal.confirmed_by is not none
}

// Whether the table has a signal, a section or a point of that name.
spec fn is_device(supervisor: Supervisor, name: Text) -> Bool {
  supervisor.posts.has(name) or supervisor.sections.has(name) or supervisor.layout.points.has(name)
}

// Whether any route holds this point or section.
spec fn is_held(posts: Map<Text, Post>, part: Text) -> Bool {
  any _, post in posts {
    post.route() is some(route)
      and ((any need in route.needs { need.point == part and need.section_at >= post.passed() })
        or any at, section in route.sections { section == part and at >= post.passed() })
  }
}

spec fn is_beyond_alarm(junction: Layout, posts: Map<Text, Post>, part: Text) -> Bool {
  any signal, post in posts { post.has_alarm and is_beyond(junction, part, signal) }
}

spec fn runs_beyond_alarm(junction: Layout, posts: Map<Text, Post>, reserved: Route?) -> Bool {
  reserved is some(route)
    and any signal, post in posts { post.has_alarm and runs_beyond(junction, route, signal) }
}
