// Acting on the time and sending commands, in the order that `advance` does it.
part of supervisor

// Raises alarms, reserves the waiting routes that can go ahead, and sends every command that's due.
// Unless the caller is caught up with its input, reservations, moves and clears are left for a
// later call.
pub fn Supervisor.advance(edit self, now: Duration, is_caught_up: Bool, edit outbox: Outbox) {
  require now >= 0s

  // No deadline releases a route, and nor does another route's request.
  claim keeps_routes(old self, self)

  claim if keeps_numbers_apart(old self, old outbox) { keeps_numbers_apart(self, outbox) }

  // Each route that has been stopped, or has a silent point, has its signal sent to danger now.
  claim owes_nothing(self)
  claim orders_danger(old self, outbox.unsent, now)
  claim closes_track(old self, self, outbox.unsent)
  claim protects_trains(old self, self, outbox.unsent, now)

  claim if is_harmless(old outbox.unsent) {
    (is_caught_up or is_harmless(outbox.unsent))
      and every output in outbox.unsent { may_send(self, output, now) }
  }

  @raise_alarms(now, edit outbox)
  if not @is_shutting_down { @expire_sections(now, edit outbox) }
  if is_caught_up and not @waiting.is_empty() { @reserve_waiting(now, edit outbox) }
  prove every signal, was in old @posts {
    was.is_available() or is_same_but_for_stop_or_alarm(was, @posts[signal])
  }

  prove every signal, was in old @posts {
    if was.is_setting_or_clear() and runs_beyond_alarm(@layout, @posts, was.route()) {
      owes_danger(@posts[signal])
    }
  }

  prove every signal, was in old @posts {
    if route_from(self, signal) is some(route) and was.route() != route {
      is_out_of_doubt(self, route, now)
    }
  }

  prove every signal, was in old @posts {
    if was.is_setting_or_clear() {
      is_route_vacant(was, @sections, now, @timing) or owes_danger(@posts[signal])
    }
  }

  @advance_posts(now, is_caught_up, edit outbox)
  spec for_routes = outbox.unsent
  prove protects_trains(old self, self, for_routes, now)
  prove closes_track(old self, self, for_routes)
  if not @is_shutting_down { @check_sections(now, edit outbox) }
  prove protects_trains(old self, self, for_routes, now)
  @advance_moves(now, is_caught_up, edit outbox)
  prove outbox.unsent.starts_with(for_routes)
  prove every signal, was in old @posts { keeps_count(was, @posts[signal]) }
}

// Raises each alarm that's due, and stops the routes beyond its signal. This comes before any
// command, so that no move or clear for those routes goes out together with the alarm.
fn Supervisor.raise_alarms(edit self, now: Duration, edit outbox: Outbox) {
  claim is_no_alarm_due(self, now)
  claim if keeps_numbers_apart(old self, old outbox) { keeps_numbers_apart(self, outbox) }
  claim every signal, was in old @posts { is_same_but_for_stop_or_alarm(was, @posts[signal]) }
  claim if is_harmless(old outbox.unsent) { is_harmless(outbox.unsent) }

  var raised = Set<Text>()
  for signal, edit post in @posts {
    invariant every name, other in @posts {
      _rest.has(name) or not other.is_alarm_due(now, @timing)
    }

    invariant every name, other in @posts {
      identical(other, (old @posts)[name])
        or (raised.has(name) and (old @posts)[name].is_alarm_due(now, @timing))
    }

    if not post.is_alarm_due(now, @timing) { continue }
    post.raise_alarm(edit outbox)
    raised.add(signal)
  }

  if raised.is_empty() { return }
  stop_routes_beyond(raised, @layout, edit @posts, edit outbox)
  prove every name, other in @posts {
    if other.has_alarm { raised.has(name) or (old @posts)[name].has_alarm }
  }

  prove every name, other in @posts {
    if other.is_setting_or_clear() { identical(other, (old @posts)[name]) }
  }

  prove every _, other in @posts {
    if other.is_setting_or_clear() and other.route() is some(route) {
      every signal in raised { not runs_beyond(@layout, route, signal) }
    }
  }
}

// Acts on the sections' deadlines, and stops the routes over those that are lost.
fn Supervisor.expire_sections(edit self, now: Duration, edit outbox: Outbox) {
  claim if keeps_numbers_apart(old self, old outbox) { keeps_numbers_apart(self, outbox) }
  claim are_set_routes_vacant(self, now)
  claim every signal, was in old @posts {
    identical(@posts[signal], was)
      or (@posts[signal].stage() is :holding and has_just_stopped(was, @posts[signal]))
  }

  claim if is_harmless(old outbox.unsent) { is_harmless(outbox.unsent) }

  var is_any_lost = false
  for _, edit section in @sections {
    if section.expire(now, @timing, edit outbox) { is_any_lost = true }
  }

  if not is_any_lost { return }
  prove every name, section in @sections {
    section.occupancy is :lost or section.occupancy == (old @sections)[name].occupancy
  }

  for _, edit post in @posts { post.stop_unless_vacant(@sections, edit outbox) }
}

fn Supervisor.advance_posts(edit self, now: Duration, is_caught_up: Bool, edit outbox: Outbox) {
  proved require now >= 0s and is_no_alarm_due(self, now) and are_set_routes_vacant(self, now)
  claim owes_nothing(self)
  claim every signal, was in old @posts { keeps_track(was, @posts[signal]) }
  claim every signal, was in old @posts { keeps_round(was, @posts[signal]) }
  claim if keeps_numbers_apart(old self, old outbox) { keeps_numbers_apart(self, outbox) }
  claim orders_danger(old self, outbox.unsent, now)
  claim every signal, was in old @posts {
    was.is_in_doubt(now, @timing)
      or @posts[signal].stage() is :cleared
      or shows_danger(@posts[signal])
  }

  claim if is_harmless(old outbox.unsent) {
    (is_caught_up or is_harmless(outbox.unsent))
      and every output in outbox.unsent { may_send_for_routes(self, output, now) }
  }

  for _, edit post in @posts {
    invariant if is_harmless(old outbox.unsent) {
      every output in outbox.unsent {
        if needs_permission(output) {
          is_caught_up
            and any signal, sender in @posts { not _rest.has(signal) and calls_for(sender, output) }
        }
      }
    }

    invariant every signal, sender in @posts {
      _rest.has(signal) or not has_silent_point(sender, now, @timing)
    }

    invariant every signal, was in old @posts {
      if not _rest.has(signal) and (owes_danger(was) or has_silent_point(was, now, @timing)) {
        orders(outbox.unsent, signal, :danger)
      }
    }

    invariant every signal, sender in @posts { _rest.has(signal) or not owes_danger(sender) }

    invariant every signal, was in old @posts {
      keeps_count(was, @posts[signal]) and keeps_round(was, @posts[signal])
    }

    invariant outbox.next_number >= old outbox.next_number
    invariant every signal, sender in @posts {
      awaits_only((old @posts)[signal], sender, old outbox.next_number, outbox.next_number)
    }

    post.advance(now, @timing, is_caught_up, edit outbox)
  }
}

fn Supervisor.check_sections(edit self, now: Duration, edit outbox: Outbox) {
  claim if keeps_numbers_apart(old self, old outbox) { keeps_numbers_apart(self, outbox) }
  claim keeps_vacancies(old self, self)

  // It only adds checks.
  claim outbox.unsent.starts_with(old outbox.unsent)
  claim every at in (old outbox.unsent).size..outbox.unsent.size {
    outbox.unsent[at] is :check(_, _)
  }

  for _, edit section in @sections { section.send_check(now, @timing, edit outbox) }
}

// What has been read since a move was accepted may rule it out, so it's judged again.
fn Supervisor.advance_moves(edit self, now: Duration, is_caught_up: Bool, edit outbox: Outbox) {
  claim outbox.unsent.starts_with(old outbox.unsent)
  claim if keeps_numbers_apart(old self, old outbox) { keeps_numbers_apart(self, outbox) }

  // Even where a route could send the same command, it commands only a point that's free.
  claim every at in (old outbox.unsent).size..outbox.unsent.size {
    if needs_permission(outbox.unsent[at]) {
      is_caught_up and may_send_by_hand(self, outbox.unsent[at], now)
    }
  }

  @moves.expire(now, edit outbox)
  if not is_caught_up { return }
  for point in @moves.unsent() {
    invariant outbox.unsent.starts_with(old outbox.unsent)
    invariant every at in (old outbox.unsent).size..outbox.unsent.size {
      if needs_permission(outbox.unsent[at]) {
        outbox.unsent[at] is :set(sent, _, _)
          and @refusal_to_move(sent, now) is none
          and may_send_by_hand(self, outbox.unsent[at], now)
      }
    }

    if @refusal_to_move(point, now) is none {
      @moves.send(point, now, @timing, edit outbox)
    } else {
      @moves.abandon(point, edit outbox)
    }
  }
}

// When `advance` next has something to do, unless an input comes first.
pub fn Supervisor.due(self) -> Duration? {
  claim every _, post in @posts { is_in_time_for(result, post.signal.due) }
  claim every _, post in @posts {
    if post.is_setting_or_clear() {
      every point in post.points() { is_in_time_for(result, point.due) }
    }
  }

  claim every _, move in @moves.by_point { is_in_time_for(result, move.deadline) }
  claim @is_shutting_down
    or every _, section in @sections { is_in_time_for(result, section.next_deadline(@timing)) }

  var earliest = @moves.due()
  for _, post in @posts { earliest = device.earlier(earliest, post.due()) }
  if @is_shutting_down { return earliest }
  for _, section in @sections {
    earliest = device.earlier(earliest, section.next_deadline(@timing))
  }

  earliest
}
