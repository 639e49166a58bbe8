// Handing each report to its device, and all that follows from it for the rest of the junction.
part of supervisor

fn Supervisor.hear(edit self, report: Report, now: Duration, edit outbox: Outbox) {
  claim keeps_rules_for_report(old self, self, report, now, old outbox.next_number)
  claim succeeds or not is_device(self, report.device)
  claim if is_harmless(old outbox.unsent) { is_harmless(outbox.unsent) }

  if @posts.has(report.device) {
    @hear_signal(report, now, edit outbox)
  } else if @sections.has(report.device) {
    @hear_section(report, now, edit outbox)
  } else if @moves.by_point.has(report.device) {
    @moves.hear(report, now, edit outbox)
  } else if @last_holder.get(report.device) is some(signal) {
    @posts[signal].hear_point(report, now, @timing, edit outbox)
  } else if not @layout.points.has(report.device) {
    fail Refusal.unknown_device
  }
}

fn Supervisor.hear_signal(edit self, report: Report, now: Duration, edit outbox: Outbox) {
  claim keeps_rules_for_report(old self, self, report, now, old outbox.next_number)
  claim every signal, was in old @posts {
    route_from(self, signal) == was.route() or confirms_danger(was, report, now)
  }

  claim if is_harmless(old outbox.unsent) { is_harmless(outbox.unsent) }

  outcome = @posts[report.device].hear_signal(report, @sections, now, @timing, edit outbox)
  follow_up(report.device, outcome, @layout, edit @posts, edit @sections, now, @timing, edit outbox)
}

fn Supervisor.hear_section(edit self, report: Report, now: Duration, edit outbox: Outbox) {
  claim keeps_rules_for_report(old self, self, report, now, old outbox.next_number)
  claim releases_only_confirmed(old self, self)
  claim if is_harmless(old outbox.unsent) { is_harmless(outbox.unsent) }

  has_turned_vacant = @sections[report.device].hear(report, now, @timing, edit outbox)
  signal = @last_holder.get(report.device) else return
  prove every holder, was in old @posts {
    if loses_vacancy(old self, was, report) {
      holder == signal
        and is_obstructed(was, @sections)
        and @sections[report.device].occupancy is not :vacant
    }
  }

  outcome = @posts[signal].hear_section(
    report.device,
    has_turned_vacant,
    @sections,
    now,
    @timing,
    edit outbox,
  )
  prove keeps_rule_for_releasing(old self, self, now)
  follow_up(signal, outcome, @layout, edit @posts, edit @sections, now, @timing, edit outbox)
  prove withdraws_last_vacancies(old self, self)
  prove stops_on_loss(old self, self, report)
  prove keeps_rule_for_releasing(old self, self, now)
}

// All that a report's outcome at one signal's post entails for the rest of the junction. It takes
// the supervisor's fields, since the supervisor's claims may not hold until it's done.
fn follow_up(
  signal: Str,
  outcome: Outcome,
  junction: Layout,
  edit posts: Map<Text, Post>,
  edit sections: Map<Text, Section>,
  now: Duration,
  timing: Timing,
  edit outbox: Outbox,
) {
  match outcome {
    :nothing => {}

    // A train could pass the signal, and run on to any track beyond it.
    :alarm_raised => stop_routes_beyond(Set.of([signal]), junction, edit posts, edit outbox)

    // A train may have passed the signal just before it went to danger.
    :held_for_sections => ask_again(posts[signal].sections_to_vacate(), edit sections)

    // A train may have moved on from that section, into one that has already answered.
    :turned_vacant(section) =>
      ask_again(posts[signal].sections_to_vacate_after(section), edit sections)

    // The release didn't wait for the last section, so a train may be there unreported.
    :released(last_section) => sections[last_section].withdraw_vacancy(now, timing)
  }
}

fn ask_again(names: [Text], edit sections: Map<Text, Section>) {
  claim every name, was in old sections {
    sections.get(name) is some(section) and is_same_but_for_hurry(was, section)
  }

  claim every name, _ in sections { (old sections).has(name) }

  for name in names { sections[name].ask_again() }
}

// Stops and holds each route that's setting or clear beyond these signals, whose alarms have just
// been raised. That's all that an alarm entails, whether a report or a deadline raised it.
fn stop_routes_beyond(
  raised: Set<Text>,
  junction: Layout,
  edit posts: Map<Text, Post>,
  edit outbox: Outbox,
) {
  claim every name, post in posts {
    (old posts).get(name) is some(was)
      and (identical(post, was) or (post.stage() is :holding and has_just_stopped(was, post)))
  }

  claim every _, post in posts {
    if post.is_setting_or_clear() and post.route() is some(route) {
      every signal in raised { not runs_beyond(junction, route, signal) }
    }
  }

  claim if is_harmless(old outbox.unsent) { is_harmless(outbox.unsent) }

  closed = junction.track_beyond(raised)
  for _, edit post in posts {
    invariant every name, other in posts {
      identical(other, (old posts)[name])
        or (other.stage() is :holding and has_just_stopped((old posts)[name], other))
    }

    invariant every name, other in posts { _rest.has(name) or not is_set_over(other, closed) }

    post.stop_if_over(closed, edit outbox)
  }
}
