fn Ending.step_in_flood(edit self, is_finished: Bool, now: Duration) -> Step {
  @next_step(is_finished, has_input_ended: false, is_all_read: false, now)
}

test "a flood is read for five seconds in all, not counting the wait for a signal" {
  var ending = Ending.new()
  expect ending.step_in_flood(is_finished: true, 1s) is :read_on
  expect ending.step_in_flood(is_finished: false, 3s) is :supervise
  expect ending.step_in_flood(is_finished: true, 60s) is :read_on
  expect ending.step_in_flood(is_finished: true, 62_999ms) is :read_on
  expect ending.step_in_flood(is_finished: true, 63s) is :last_look
}

test "after a backlog, it exits at the end of the input or once the writer has had its time" {
  var ending = Ending.new()
  ending.note_backlog(1s)
  (has_input_ended, now, step) =
    each((false, 1249ms, Step.read_on), (false, 1250ms, Step.exit), (true, 1s, Step.exit))
  expect ending.next_step(is_finished: true, has_input_ended, is_all_read: true, now) == step
}
