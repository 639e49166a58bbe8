// What one step of `advance` leaves for the proof of the next. These promise a user nothing, so
// they can change with the code.
part of supervisor

spec fn is_no_alarm_due(supervisor: Supervisor, now: Duration) -> Bool {
  every _, post in supervisor.posts { not post.is_alarm_due(now, supervisor.timing) }
}

// The post is as it was, or has given up on its signal, or has had its route stopped and held, as
// by an alarm or a lost section.
spec fn is_same_but_for_stop_or_alarm(was: Post, post: Post) -> Bool {
  keeps_track(was, post)
    and (identical(post, was)
      or if was.is_setting_or_clear() {
        post.stage() is :holding and owes_danger(post)
      } else {
        post.stage() == was.stage()
          and post.signal.attempts == was.signal.attempts > 0
          and post.signal.has_given_up()
      })
}

spec fn are_set_routes_vacant(supervisor: Supervisor, now: Duration) -> Bool {
  every _, post in supervisor.posts {
    if post.is_setting_or_clear() {
      is_route_vacant(post, supervisor.sections, now, supervisor.timing)
    }
  }
}

// No section has become vacant or stopped being so.
spec fn keeps_vacancies(was: Supervisor, after: Supervisor) -> Bool {
  every name, before in was.sections {
    after.sections.get(name) is some(section)
      and section.occupancy == before.occupancy
      and section.vacated_at == before.vacated_at
  }
}

// Only a post that has no route, and is confirmed at danger, may have changed.
spec fn keeps_busy_posts(was: Supervisor, after: Supervisor) -> Bool {
  every signal, before in was.posts {
    after.posts.get(signal) is some(post) and (before.is_available() or identical(post, before))
  }
}

// The route is protected, and no deadline that has passed is about to change that.
spec fn is_out_of_doubt(supervisor: Supervisor, route: Route, now: Duration) -> Bool {
  every signal, post in supervisor.posts {
    if runs_beyond(supervisor.layout, route, signal) {
      not post.is_in_doubt(now, supervisor.timing)
    }
  }
}
