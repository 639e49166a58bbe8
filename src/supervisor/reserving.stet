// Serving the requests that wait for a route.
part of supervisor

// A request that has to wait keeps later ones off its signal and track, so that it isn't starved.
// But a train that's in its way may need one of them to get out.
fn Supervisor.reserve_waiting(edit self, now: Duration, edit outbox: Outbox) {
  proved require not @is_shutting_down and are_set_routes_vacant(self, now)
  claim are_set_routes_vacant(self, now) and keeps_vacancies(old self, self)
  claim if keeps_numbers_apart(old self, old outbox) { keeps_numbers_apart(self, outbox) }
  claim keeps_busy_posts(old self, self)
  claim if is_harmless(old outbox.unsent) { is_harmless(outbox.unsent) }

  // No deadline that has passed is about to leave a new route unprotected.
  claim every signal, was in old @posts {
    if route_from(self, signal) is some(route) and was.route() != route {
      is_out_of_doubt(self, route, now)
    }
  }

  in_doubt = @signals_in_doubt(now)
  unprotected = @layout.track_beyond(in_doubt)
  var blocked = Set<Text>(), still_waiting = Set<Text>()
  for name in @waiting.keys() {
    invariant are_set_routes_vacant(self, now) and keeps_vacancies(old self, self)
    invariant if is_harmless(old outbox.unsent) { is_harmless(outbox.unsent) }
    invariant every signal, post in @posts {
      if post.is_in_doubt(now, @timing) { in_doubt.has(signal) }
    }

    invariant every signal, was in old @posts {
      if route_from(self, signal) is some(reserved) and was.route() != reserved {
        every doubted in in_doubt { not runs_beyond(@layout, reserved, doubted) }
      }
    }

    route = copy @layout.routes[name]
    is_blocked = blocked.has(route.signal)
      or route.needs.any(need => blocked.has(need.point) or unprotected.has(need.point))
      or route.sections.any(section => blocked.has(section) or unprotected.has(section))
      or not route.sections.all(section => @sections[section].is_vacant(now, @timing))
    if is_blocked or not @try_reserve(route, edit outbox) {
      still_waiting.add(name)
      if route.sections.any(section => @may_have_standing_train(section)) { continue }
      blocked.add(route.signal)
      for need in route.needs { blocked.add(need.point) }
      blocked.extend(route.sections)
    }
  }

  @waiting = still_waiting
}

fn Supervisor.may_have_standing_train(self, section: Str) -> Bool {
  @sections[section].occupancy is :occupied | :lost and not @is_reserved(section)
}

fn Supervisor.signals_in_doubt(self, now: Duration) -> Set<Text> {
  claim every signal, post in @posts {
    if post.is_in_doubt(now, @timing) { result.has(signal) }
  }

  var signals = Set<Text>()
  for signal, post in @posts {
    if post.is_in_doubt(now, @timing) { signals.add(signal) }
  }

  signals
}

// Reserves the signal and all the points and sections, or else nothing.
fn Supervisor.try_reserve(edit self, route: Route, edit outbox: Outbox) -> Bool {
  proved require not @is_shutting_down and @layout.routes.get(route.name) == route
  proved require is_protected(self, route)
  proved require every name in route.sections {
    @sections.get(name) is some(section) and section.occupancy is :vacant
  }

  claim keeps_vacancies(old self, self)

  // It changes no other post, and puts no signal in doubt.
  claim every signal, post in @posts {
    identical(post, (old @posts)[signal])
      or (post.route() == route
        and post.stage() is :setting
        and every point in post.points() { point.attempts == 0 and point.confirmed_by is none })
  }

  claim keeps_busy_posts(old self, self)
  claim if is_harmless(old outbox.unsent) { is_harmless(outbox.unsent) }

  if not @posts[route.signal].is_available() { return false }
  if route.needs.any(need => @is_reserved(need.point)) { return false }
  if route.sections.any(section => @is_reserved(section)) { return false }
  prove every _, post in @posts {
    if post.route() is some(other) {
      every need in other.needs {
        need.section_at < post.passed() or not runs_over(route, need.point)
      }
    }
  }

  record_holder(route, edit @last_holder)
  for section in route.sections { @sections[section].forget_trains() }
  @posts[route.signal].reserve(route, edit outbox)
  @moves.give_way(route, edit outbox)
  true
}

fn record_holder(route: Route, edit holders: Map<Text, Text>) {
  claim every need in route.needs { holders.get(need.point) == route.signal }
  claim every section in route.sections { holders.get(section) == route.signal }
  claim every part, signal in old holders { runs_over(route, part) or holders.get(part) == signal }

  for need in route.needs { holders[need.point] = route.signal }
  for section in route.sections { holders[section] = route.signal }
}
