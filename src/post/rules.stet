// The rules and terms that claims about a post name. None of this runs. A rule about a change
// compares the post as it `was` with the `post` afterward.
part of post

// ---- Its route ----

// These let a claim speak of a post's reservation, whether or not it has one.
pub spec fn Post.stage(self) -> Stage? { @reservation?.stage }
pub spec fn Post.route(self) -> Route? { @reservation?.route }

pub spec fn Post.passed(self) -> Int {
  if @reservation is some(reserved) { reserved.passed } else { 0 }
}

pub spec fn Post.points(self) -> [Device] {
  if @reservation is some(reserved) { reserved.points } else { [] }
}

pub spec fn Post.is_setting_or_clear(self) -> Bool { @stage() is :setting | :cleared }

spec fn are_points_of(route: Route, points: [Device]) -> Bool {
  points.size == route.needs.size and every at, need in route.needs {
    points[at].name == need.point and points[at].wanted == :lies(need.position)
  }
}

// Whether every section of its route is vacant now.
pub spec fn is_route_vacant(
  post: Post,
  sections: Map<Text, Section>,
  now: Duration,
  timing: Timing,
) -> Bool {
  post.route() is some(route) and every name in route.sections {
    sections.get(name) is some(section) and counts_as_vacant(section, now, timing)
  }
}

// Whether the post calls for this clear, or this move of a point.
pub spec fn calls_for(post: Post, output: Output) -> Bool {
  match output {
    :set(signal, :shows(:clear), _) => {
      post.stage() is :cleared
        and signal == post.signal.name
        and every point in post.points() { not has_missed_check(point) }
    }
    :set(name, :lies(position), _) => {
      post.stage() is :setting
        and any point in post.points() { point.name == name and point.wanted == :lies(position) }
    }
    else => false
  }
}

// Whether it's the move for one of these points that isn't detected.
spec fn moves_undetected(points: [Device], output: Output) -> Bool {
  output is :set(name, state, _) and any point in points {
    point.name == name and point.wanted == state and point.confirmed_by is none
  }
}

// ---- Stopping ----

// Whether the report takes a detection from a route that's setting or clear.
pub spec fn loses_detection(post: Post, report: Report) -> Bool {
  post.is_setting_or_clear() and any point in post.points() { is_bad_news(point, report) }
}

// Whether its signal has been told to clear, on a detection that has since run out.
pub spec fn has_silent_point(post: Post, now: Duration, timing: Timing) -> Bool {
  post.stage() is :cleared and any point in post.points() { is_too_old(point, now, timing) }
}

// Whether its route is setting or clear over a section that wasn't last found vacant.
pub spec fn is_obstructed(post: Post, sections: Map<Text, Section>) -> Bool {
  post.is_setting_or_clear() and post.route() is some(route) and any name in route.sections {
    not (sections.get(name) is some(section) and section.occupancy is :vacant)
  }
}

// Whether its route is setting or clear over any of these points and sections.
pub spec fn is_set_over(post: Post, parts: Map<Text, Text>) -> Bool {
  post.is_setting_or_clear()
    and post.route() is some(route)
    and ((any need in route.needs { parts.has(need.point) })
      or any section in route.sections { parts.has(section) })
}

// Whether its route has been stopped, and the command for danger has yet to be sent.
pub spec fn owes_danger(post: Post) -> Bool {
  post.stage() is :passing | :holding | :releasing
    and post.signal.due == 0s
    and post.signal.attempts == 0
    and post.signal.awaited is none
    and post.signal.confirmed_by is none
}

// Whether its route was setting or clear, and has been stopped with nothing released.
pub spec fn has_just_stopped(was: Post, post: Post) -> Bool {
  was.is_setting_or_clear()
    and post.stage() is :passing | :holding
    and owes_danger(post)
    and keeps_track(was, post)
    and identical(post.points(), was.points())
    and post.has_alarm == was.has_alarm
    and post.springs == was.springs
    and post.signal.name == was.signal.name
    and post.is_shutting_down == was.is_shutting_down
}

// ---- Releasing ----

// The rule for releasing. Track goes only from the start of a route, and behind a signal that's
// confirmed at danger. Each section that goes is vacant, apart from the route's last.
pub spec fn releases_safely(
  was: Post,
  post: Post,
  sections: Map<Text, Section>,
  now: Duration,
  timing: Timing,
) -> Bool {
  if keeps_track(was, post) { return true }
  route = was.route() else return false
  end = if post.route() is none { route.sections.size - 1 } else { post.passed() }
  post.signal.wanted == :shows(:danger)
    and post.signal.confirmed_by is not none
    and was.stage() is :passing | :releasing
    and (post.route() is none
      or (was.stage() is :passing
        and post.route() == route
        and was.passed() < post.passed() < route.sections.size))
    and every at in was.passed()..end {
      sections.get(route.sections[at]) is some(section)
        and counts_as_vacant(section, now, timing)
        and if was.stage() is :passing {
          sections.get(route.sections[at + 1]) is some(next) and next.was_entered
        } else {
          post.is_shutting_down or is_freshly_checked(post, route, was.passed(), at, sections)
        }
    }
}

// The check that found that section of the route vacant was sent after danger was confirmed, and
// after each earlier section that's still held last turned vacant.
spec fn is_freshly_checked(
  post: Post,
  route: Route,
  passed: Int,
  at: Int,
  sections: Map<Text, Section>,
) -> Bool {
  sections.get(route.sections[at]) is some(section)
    and section.vacated_by is some(check)
    and check >= post.first_fresh_check
    and every earlier in passed..at {
      sections.get(route.sections[earlier]) is some(behind) and check >= behind.vacant_from
    }
}

// At most, its route has gone, or has passed some more sections behind a train.
pub spec fn only_releases(was: Post, post: Post) -> Bool {
  identical(post, Post { ..was, reservation: post.reservation })
    and if post.reservation is some(left) {
      was.reservation is some(reserved)
        and identical(left, Reservation { ..reserved, passed: left.passed })
        and left.passed >= reserved.passed
        and (reserved.stage is :passing or left.passed == reserved.passed)
    }
}

// Nothing has been reserved or released.
pub spec fn keeps_track(was: Post, post: Post) -> Bool {
  post.route() == was.route() and post.passed() == was.passed()
}

// Whether its route has been given up or taken by a train, and its signal is confirmed at danger.
pub spec fn is_being_released(post: Post) -> Bool {
  post.stage() is :passing | :releasing and post.signal.confirmed_by is not none
}

// Such a route outlasts the confirmation of danger only if it holds a section before its last.
pub spec fn waits_only_for_sections(post: Post) -> Bool {
  not is_being_released(post)
    or (post.route() is some(route) and route.sections.size > post.passed() + 1)
}

// ---- Reports ----

// Whether the report is a fresh answer to a command that sent the post's signal to danger.
pub spec fn confirms_danger(post: Post, report: Report, now: Duration) -> Bool {
  report.state == :shows(:danger) and is_fresh_answer(post.signal, report, now)
}

// Each detection that the post has is one that it had before, unless this report was a fresh
// answer.
pub spec fn trusts_only_fresh(was: Post, post: Post, report: Report, now: Duration) -> Bool {
  post.points().size <= was.points().size and every at, point in post.points() {
    point.confirmed_by is none
      or (point.confirmed_by == was.points()[at].confirmed_by
        and point.confirmed_at == was.points()[at].confirmed_at)
      or (is_fresh_answer(was.points()[at], report, now) and point.confirmed_at == now)
  }
}

// Each command whose answer a point awaits was awaited before, or has a number in `from..to`.
pub spec fn awaits_only(was: Post, post: Post, from: Int, to: Int) -> Bool {
  every at, point in post.points() {
    if point.awaited is some(number) {
      from <= number < to or (at < was.points().size and was.points()[at].awaited == number)
    }
  }
}

// The outcome tells of each new alarm, and of each release of a route that was given up and has
// sections. It tells of neither otherwise.
spec fn is_told_by(was: Post, post: Post, outcome: Outcome) -> Bool {
  is_new_alarm = post.has_alarm and not was.has_alarm
  if (outcome is :alarm_raised) != is_new_alarm { return false }
  is_released = was.stage() is :releasing and post.reservation is none
  if is_released and was.route() is some(route) and route.sections.last() is some(last) {
    outcome is :released(name) and name == last
  } else {
    outcome is not :released(_)
  }
}

// ---- Attempts and alarms ----

// A round of attempts at the signal runs to its end. Its count starts again only with a
// confirmation, at a new stage, or after the round has ended in an alarm.
pub spec fn keeps_count(was: Post, post: Post) -> Bool {
  post.signal.attempts >= was.signal.attempts
    or was.signal.confirmed_by is not none
    or post.signal.confirmed_by is not none
    or post.stage() != was.stage()
    or was.signal.has_given_up()
}

// No alarm has begun or ended, and a round of attempts at danger has only gone forward.
pub spec fn keeps_round(was: Post, post: Post) -> Bool {
  post.has_alarm == was.has_alarm
    and (was.is_setting_or_clear()
      or (post.stage() == was.stage() and post.signal.attempts >= was.signal.attempts))
}

// Each time the signal leaves a confirmed danger with no new stage to call for that, it's counted.
// The count starts again only when a route is reserved or an alarm is over.
spec fn counts_springs(was: Post, post: Post) -> Bool {
  has_sprung =
    was.is_at_danger() and post.signal.confirmed_by is none and post.stage() == was.stage()
  post.springs >= was.springs + (if has_sprung { 1 } else { 0 })
    or (was.reservation is none and post.stage() is :setting)
    or (was.has_alarm and not post.has_alarm)
}
