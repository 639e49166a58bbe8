# Notes

## Rules that must always hold
1. A signal is told to clear, and left clear, only while every point of its route is detected where
   the route needs it. Losing a detection sends it back to danger.
2. A stale reply never counts: only an answer to a device's latest command, in time, confirms it.
3. No point is released until its route's signal is confirmed at danger. Without that confirmation
   the points stay reserved, and an alarm is raised.
4. Two routes never hold the same point, section or signal together.
5. An unanswered command is sent only a limited number of times. Whatever the equipment reports, no
   signal is commanded without limit, and a shutdown ends.
6. Competing requests are served in the order they came, and a request waits only while something
   that it needs is reserved, not vacant, wanted by an earlier request, or beyond an unconfirmed
   signal, or while there's input to read first. A request lets later ones by only while one of its
   sections, which no route holds, is occupied or lost.
7. No route is reserved over a point or section beyond a signal that has been sent to danger, for
   any reason, and hasn't confirmed it. Nor is such a point moved by hand. Those beyond a signal are
   all those of every route from it.
8. While a signal is under an alarm, no point beyond it is told to move, and no signal is told to
   clear, or left clear, over a point or section beyond it.
9. No point is told to move, and no signal is told to clear or left clear, unless every section of
   its route is vacant. A move by hand has no route, and needs the point's own section to be vacant.
10. No section, or point in one, is released while an earlier section that its route holds isn't
    vacant, or while its signal isn't confirmed at danger.
11. A move by hand never commands a point that a route holds.
12. The answer to a move by hand never counts as a route's detection.
13. After a cancel or a timeout, and outside a shutdown, a section's vacancy counts toward the
    release only by a check sent after each earlier held section last turned vacant.
14. After a cancel or a timeout, no point in the route's last section is told to move, and no signal
    is told to clear over it, until a check sent after the release finds it vacant.
15. The program exits with 0 only if every signal is confirmed at danger, and it has found the input
    ended or no more waiting.

## Other rules
- Routes compete if they share a signal, a section or any point, even in the same position. A route
  reserves all that it needs at once, or nothing. A waiting request has no timeout.
- No signal is taken to be at danger at the start until it confirms that, since an earlier run may
  have left it clear.
- A request that's held up by a signal that hasn't confirmed danger keeps its place, and goes ahead
  after the confirmation. It also waits if a deadline sends that signal to danger at the same
  moment.
- Routes that already hold track beyond such a signal carry on until its alarm is raised, whether
  or not it has a route. Then each that's setting or clear is stopped and held, as after a loss, and
  doesn't clear again when the alarm is over. If its own signal doesn't confirm, that signal's alarm
  does the same in turn. A route that has already been stopped is left alone.
- Alarms that fall due together are all raised first, before any other deadline or command. A route
  that's beyond several of them is stopped once, and names one.
- A lost detection doesn't release the route, since a train may be on the points. They stay reserved
  until the signaler cancels, and the signal never clears again by itself.
- A detection that's lost while the route is still setting stops and holds it too. So does a signal
  that reports a state other than the one it had confirmed. If that signal has no route, it's just
  sent to danger.
- A signal that leaves a confirmed danger unbidden is sent back `--attempts` times at most. The next
  time it gets no command, and its alarm is raised before the next line of input is acted on. That
  count starts again only when a route from it is reserved, or its alarm is over.
- A late reply that disagrees, and is no older than the confirmation that it contradicts, takes that
  confirmation away.
- A timely reply to a move needs no further check before the signal clears. It may have been on its
  way, or waiting out a stall, for up to `--move-timeout`.
- Silence is a loss. Detected points are checked at intervals, and one that falls silent keeps its
  detection for at most `--check-every` plus `--attempts` times `--reply-timeout`, from when its
  last reply was read.
- That time runs even while the supervisor is held up, as by unread output. So a check that goes out
  late has only what's left of it. After a longer stall the route is stopped and held, even though
  the point was never asked.
- A signal isn't told to clear while one of its points has missed a check. A retry that falls due
  then is skipped, and counts as an attempt.
- A report that disagrees with an unanswered command spends that attempt. The retry goes out at the
  timeout, so a moving point should say nothing until it arrives or gives up.
- Giving up a route always takes a new confirmation of danger, even if its signal never cleared.
- A signal's alarm ends only by a new round of attempts, which `retry`, a `cancel` of its route or
  the start of a shutdown begins. Reservations aren't saved, so a new run begins by confirming every
  signal.
- A route can't be requested again until it's released or withdrawn. A route may have no points.
- A second request to shut down changes nothing. After the input ends no confirmation can come, so
  any route that's still reserved ends in an alarm, unless it was given up and only waits for its
  sections.
- A shutdown that's otherwise finished reads the input that's waiting, and acts on it. The five
  seconds that it has for that include writing its answers, but not the wait for a signal that the
  input has put in doubt. A write that's under way when they're up is finished first.
- Within 250 ms of reading a backlog, an input with nothing waiting doesn't end a shutdown, since
  its writer may have been blocked with more to say.
- While more input is waiting to be read, no route is reserved, no point is moved and no signal is
  cleared, since a loss may be among it. Checks and commands for danger still go out.
- While its output is unread, the supervisor waits and reads nothing. A clear that's being written
  can't be recalled, so danger follows it.
- In a shutdown, it gives up on a write that hasn't finished after 5 to 7 seconds, even if the
  reader is only slow. Commands for danger may then go unsent, and their signals are named on
  standard error.
- Its last words on standard error are dropped if nobody reads them for 5 seconds.

### Detecting trains
- Every section is checked at the start, in table order after the signals' commands, and again
  `--check-every` after each timely answer, whatever that says. Until its first report or its alarm
  it's neither vacant, occupied nor lost, so a request for it waits and lets nobody by.
- Only a timely `vacant` that answers its latest check makes it vacant, and not if `occupied` or
  `lost` has counted since that check went out. Those count at once, unless they're numbered before
  the check that last made it vacant.
- A state that doesn't fit its device counts as `lost`. That goes for `vacant` or `occupied` from a
  point or a signal too, in any table.
- Vacancy runs out as a point's detection does, and the section then counts as lost. That raises no
  alarm, and a check that went out late still has all of `--reply-timeout` to be answered. So a
  silent section's alarm may come just after its route is stopped.
- After `--attempts` unanswered checks a section is lost, and under an alarm. Only `retry` starts
  its checks again, and any timely answer ends the alarm.
- An unnumbered `vacant`, from a section that isn't vacant, brings its next check forward. So does
  the confirmation of danger after a cancel or a timeout, for each held section but the last.
- A check that's brought forward goes out at once, and counts as an attempt. But it waits for one
  that's under way if that could still do its job, or is the last of its round.

### Routes with sections
- Once a signal has been told to clear, `occupied` from its route's first section is a train. Any
  other loss of vacancy stops a route that's setting or clear, and holds it until a cancel.
- Behind a train, sections are released in order, each with its points. One goes when it's vacant,
  and an `occupied` from the next has counted since the route was reserved. When only the last is
  left, the whole route is released.
- After a cancel or a timeout, what the route still holds is released together, once each of those
  sections but the last is vacant by a check sent after the latest confirmation of danger. Another
  cancel doesn't hurry that.
- When a section that such a route holds turns from not vacant to vacant, each one ahead of it but
  the last needs a new check. Those are brought forward, even if danger has yet to be confirmed.
- The release of such a route brings its last section's check forward, and no earlier check can make
  that vacant. If it was vacant, it's meanwhile as at the start: neither vacant, occupied nor lost.
- A confirmation of danger prints `held` unless it releases the route, after any `passed` lines.
- A shutdown releases routes in the same way as a cancel, even those that were already waiting for
  checks, but by the vacancy that's known. Reports still count, and vacancy still runs out. It checks
  no section, raises no alarm for one and waits for no train. Sections never change the exit code.

### Moving a point by hand
- A move is judged when it's read, and again when its command is about to go out. If it can't be
  made by then, it fails, and nothing is sent.
- Its command waits while there's more input to read, but for less than `--move-timeout`, after
  which it fails. Once it's sent, the point has all of `--move-timeout` to answer.
- So a move that's read together with a request that takes its point, another move of that point or
  a shutdown fails without a command.
- A move that was sent before a route took the point's section, without naming the point, carries
  on. The route doesn't wait for it.
- Each move that's accepted prints one outcome. One that's refused leaves an earlier move under way,
  and so does an alarm or a train that comes after the command has gone out.
- Moves of different points that go out or fail together do so in no set order. A move never changes
  the exit code.
