# Notes

## Rules that must always hold
1. A signal is told to clear, and left clear, only while every point of its route is detected where
   the route needs it, and every section of the route is vacant. Losing either sends it to danger.
2. A route tells a point to move only while every section of the route is vacant. A move by hand
   needs the point's own section to be vacant, and never commands a point that a route holds.
3. A stale reply never counts: only an answer to a device's latest command, in time, confirms it.
   The answer to a move by hand never counts as a route's detection.
4. Two routes never hold the same point, section or signal together.
5. Nothing of a route is released until its signal is confirmed at danger. Without that confirmation
   it stays reserved, and an alarm is raised. No section, or point in one, is released while an
   earlier section that its route holds isn't vacant.
6. After a cancel or a timeout, what a route still holds is released together, once each of its
   sections but the last is vacant. Outside a shutdown, that has to be by a check sent after the
   latest confirmation of danger, and after each earlier held section last turned vacant. No point
   in the last section is then told to move, and no signal is told to clear over it, until a check
   sent after the release finds it vacant.
7. No route is reserved, and no point is moved by hand, beyond a signal that has been sent to
   danger, for any reason, and hasn't confirmed it. While that signal is under an alarm, no point
   beyond it is told to move, and no signal is told to clear, or left clear, over a point or section
   beyond it.
8. Competing requests are served in the order they came, and a request waits only while something
   that it needs is reserved, not vacant, wanted by an earlier request, or beyond an unconfirmed
   signal, or while there's input to read first. A request lets later ones by only while one of its
   sections, which no route holds, is occupied or lost.
9. An unanswered command is sent only a limited number of times. Whatever the equipment reports, no
   signal is commanded without limit, and a shutdown ends.
10. The program exits with 0 only if every signal is confirmed at danger, and it has found the input
    ended or no more waiting.

## Other rules

### Requests
- Routes compete if they share a signal, a section or any point, even in the same position. A route
  reserves all that it needs at once, or nothing. It may have no points.
- A waiting request has no timeout, and keeps its place. It also waits if a deadline is sending a
  signal before its track to danger at that same moment.
- A route can't be requested again until it's released or withdrawn.

### Signals and alarms
- Each run begins by sending every signal to danger, and takes none to be there until it confirms.
- Giving up a route always takes a new confirmation of danger, even if its signal never cleared.
- A signal that reports a state other than the one it had confirmed is sent to danger. If its route
  is setting or clear, that's stopped as `lost`.
- A signal that springs back from danger once too often gets no command, and its alarm is raised
  before the next line of input is acted on. Its count of springs starts again only when a route
  from it is reserved, or its alarm is over.
- Routes that already hold track beyond an unconfirmed signal carry on until its alarm is raised,
  whether or not it has a route. The alarm stops only those that are setting or clear, and they
  don't clear again when it's over. If their own signals don't confirm, those alarms do the same.
- Alarms that fall due together are all raised first, before any other deadline or command. A route
  that's beyond several of them is stopped once, and names one.
- A signal's alarm ends only by a new round of attempts, which `retry`, a `cancel` of its route or
  the start of a shutdown begins.

### Points
- A timely reply to a move needs no further check before the signal clears. It may have been on its
  way, or waiting out a stall, for up to `--move-timeout`.
- A report that disagrees with an unanswered command spends that attempt. The retry goes out at the
  timeout, so a moving point should say nothing until it arrives or gives up.
- A late reply that disagrees, and is no older than the confirmation that it contradicts, takes that
  confirmation away, from a signal too.
- A detection is lost once its answer is no longer recent, even while the route is still setting.
  That time runs while the supervisor is held up, as by unread output, so a check that goes out late
  has only what's left of it. After a longer stall the point is lost without having been asked.
- A signal isn't told to clear while one of its points has missed a check. A retry that falls due
  then is skipped, and counts as an attempt.

### Sections
- Every section is checked at the start, in table order after the signals' commands, and again
  `--check-every` after each timely answer, whatever that says. Any timely answer ends its alarm.
- Until its first report or its alarm, a section is neither vacant, occupied nor lost, so a request
  for it waits and lets nobody by. The same goes for a last section that was vacant, while it awaits
  the check of rule 6.
- `occupied` and `lost` count at once, unless they're numbered before the check that last made the
  section vacant. No check that went out before they counted can make it vacant.
- A state that doesn't fit its device counts as `lost`. That goes for `vacant` or `occupied` from a
  point or a signal too, in any table.
- Vacancy runs out as a point's detection does, and the section then counts as lost. That raises no
  alarm, and a check that went out late still has all of `--reply-timeout` to be answered. So a
  silent section's alarm may come just after its route is stopped.
- Each check that rule 6 calls for is brought forward, even if danger has yet to be confirmed when
  an earlier section turns vacant. Another cancel doesn't hurry them. An unnumbered `vacant`, from a
  section that isn't vacant, brings its check forward too.
- A check that's brought forward goes out at once, and counts as an attempt. But it waits for one
  that's under way if that could still do its job, or is the last of its round.

### Trains
- Once a signal has been told to clear, `occupied` from its route's first section is a train. Any
  other loss of vacancy stops a route that's setting or clear as `occupied` or `lost`.
- Behind a train, sections are released in order. One goes when it's vacant, and an `occupied` from
  the next has counted since the route was reserved. When only the last is left, the whole route is
  released.
- A confirmation of danger prints `held` unless it releases the route, after any `passed` lines.

### Moves by hand
- A move is judged when it's read, and again when its command is about to go out. If it can't be
  made by then, it fails, and nothing is sent.
- Its command waits while there's more input to read, but for less than `--move-timeout`, after
  which it fails. Once it's sent, the point has all of `--move-timeout` to answer.
- Once its command has gone out, a move carries on through an alarm, a train, or a route that takes
  the point's section without naming the point. That route doesn't wait for it.
- Each move that's accepted prints one outcome. Moves of different points that go out or fail
  together do so in no set order.

### Input and output
- While more input is waiting to be read, no route is reserved, since a loss may be among it. Checks
  and commands for danger still go out.
- While its output is unread, the supervisor waits and reads nothing. A clear that's being written
  can't be recalled, so danger follows it.

### Shutdown
- A shutdown releases routes as a cancel does, even those that were already waiting for checks, but
  by the vacancy that's known. Reports still count, and vacancy still runs out. It checks no
  section, raises no alarm for one and waits for no train, so a route may end `held`.
- A second request to shut down changes nothing. After the input ends no confirmation can come, so
  any route that's still reserved ends in an alarm, unless it was given up and only waits for its
  sections.
- The five seconds for reading the last input include writing the answers, but not the wait for a
  signal that the input has put in doubt. A write that's under way when they're up is finished
  first.
- Within 250 ms of reading a backlog, an input with nothing waiting doesn't end a shutdown, since
  its writer may have been blocked with more to say.
- A shutdown gives up on a write that hasn't finished after 5 to 7 seconds, even if the reader is
  only slow. Commands for danger may then go unsent.
- The last words on standard error are dropped if nobody reads them for 5 seconds.
