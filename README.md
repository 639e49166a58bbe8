# routes
This program sets routes for trains in a railway training simulator. A signaler asks for a route,
which is a path through a junction. The program reserves that track, lines it up, and only then lets
a train in. It handles several routes at once, and expects the equipment to stick, answer late or
fall silent.

These railway words are used throughout:
- A **point** is a pair of movable rails that steers a train. It lies `normal` or `reverse`.
- A **detection** is a sensor's report that a point really lies where it was told to go.
- A **signal** stands at the start of each route. It shows **danger**, which means stop, or
  **clear**, which means go. It's *confirmed* there once it has answered the command for that.
- A **section** is a stretch of track whose sensor says whether it's `vacant` or `occupied`.
- The points and sections **beyond** a signal are all those of every route from it.
- A route **holds** its signal, points and sections from when it's reserved until they're released.

## Setting a route
The program reads its routes from a table. Each line has a route's name, its signal, and the
position that it needs for each of its points. `#` starts a comment. This is junction.txt:

    main     S1      P1=normal   P2=normal
    branch   S1      P1=reverse  P3=reverse
    siding   S2      P3=normal

The simulator writes the signaler's requests and the equipment's reports to standard input, and
reads commands and news from standard output as they come, one on each line. Each command ends with
a number, which its answer repeats. To play both parts yourself, build the program, give yourself
time to answer, and type the lines that are marked `>`. Here `main` is set, and then loses a
detection:

    stet build
    tmp/main junction.txt --move-timeout 10m --reply-timeout 10m --check-every 1h
      set S1 danger 1
      set S2 danger 2
    > report S1 danger 1
    > report S2 danger 2
    > request main
      route main waiting
      route main setting
      set P1 normal 3
      set P2 normal 4
    > report P2 normal 4
    > report P1 normal 3
      set S1 clear 5
    > report S1 clear 5
      route main clear
    > report P2 lost
      route main stopping lost P2
      set S1 danger 6
    > report S1 danger 6
      route main held
    > shutdown
      route main stopping shutdown
      set S1 danger 7
    > report S1 danger 7
      route main released

**Piping in a short, finished file of requests sets no route.** The end of the input is a shutdown,
which withdraws every request. So keep the input open, and answer the commands as they come.

## What's proved
The compiler proves these promises for every input. They're about one run, and go by the reports
that the program has read when it decides on a line, so see the [limits](#limits) too. An answer is
*recent* for `--check-every` plus `--attempts` times `--reply-timeout` after it's read, which is 4
seconds by default.

1. **A signal clears only on full confirmation.** It's told to clear only while recent answers show
   every point of its route in place and every section vacant.
2. **A loss sends it back to danger.** A report that takes a detection or a vacancy from a route
   that's setting or clear stops that route. The command for danger is printed before any more input
   is read, unless the output fails. The route doesn't clear again while it stays reserved.
3. **Stale replies never count.** Only a timely answer to a device's latest command confirms a point
   or a signal, or makes a section vacant.
4. **Danger comes before any release.** Nothing of a route is released unless its signal is
   confirmed at danger. If the program gives up on a signal, it raises an alarm.
5. **Two routes never hold the same point, section or signal.**
6. **A point moves only for its route, or while it's free.** The route that holds it has to need it
   there, with its signal confirmed at danger and its sections vacant. For a move by hand, no route
   may hold the point or its section, and that section has to be vacant.
7. **Exit code 0 means that every signal is confirmed at danger,** and that the program found its
   input ended or nothing more waiting. This covers a run that has begun to supervise.

These smaller promises are proved too, and `stet prove --list-claims` prints the exact claims.
- No point is told to move and no signal to clear unless the latest read found no more input
  waiting.
- No route is reserved, and no point is moved by hand, beyond a signal that has been sent to danger
  and hasn't confirmed it. Under that signal's alarm, no point beyond it is told to move, no signal
  is told to clear over that track, and the routes that were setting or clear there are stopped.
- Whenever the program wakes, it sends a clear signal to danger if a detection or a vacancy of its
  route is no longer recent.
- A section is released only while it and each earlier one that its route holds are vacant, though
  the route's last section needn't be vacant itself. Outside a shutdown, the last section of a route
  that has been given up needs a check sent after the release to be vacant again.
- One round of attempts sends at most `--attempts` commands, and a signal that has been counted as
  springing back from danger more often than that is under an alarm.
- The answer to a move by hand never gives a route a detection.

The proofs rely on the clock never reading earlier than the start, which is checked at run time.

## What's only tested
The proofs mostly say what can't happen. These things are tested, and not proved:
- The table, the options and the messages are read correctly, each line that's read is acted on,
  and each printed line has the right words.
- A request is served at all, and in its turn. A move by hand is made whenever it may be, only once
  and to the right position, and is refused for the right reason.
- A cancel or a timeout gives the route up. Either of those, or bad news from the signal itself,
  sends the signal to danger.
- Sections are checked on time, and are released as soon as they may be. It's proved that a release
  goes by the records of the train's progress and of new checks, but keeping those is only tested.
- Each deadline has the right length, the program wakes for it, and checks keep going out during a
  flood of input.
- An alarm stops no route outside the track beyond its signal, and a spring counts even when it
  stops a route. No new round of attempts starts without cause, so no device is commanded without
  limit.
- Each way to ask for a shutdown starts one, and it ends. The other exit codes and the messages on
  standard error are right.

src/railway.tests plays a random signaler, trains, faulty equipment and stalls, while an independent
inspector checks the rules. The tests in src/station/ follow single trains and faults, those in
src/scenes/ run the whole program in simulated time, and test/run.py runs the built one over real
pipes and a terminal. `stet prove` checks the proofs, and `stet test --scripts` runs all the tests.

## Following trains
A route's track sections go in brackets, in running order, each followed by its points. Every line
has to agree on which section, if any, a point is in, and no other name can begin with `[`. This is
station.txt:

    main  S1  [T1] P1=normal   [T2] P2=normal  [T3]
    bay   S2  [T1] P1=reverse  [T4]
    back  S3  [T2] P2=normal   [T1] P1=normal  [T4]

Here a train passes along `main`, and `bay` is set behind it:

    tmp/main station.txt --move-timeout 10m --reply-timeout 10m --check-every 1h
      set S1 danger 1
      set S2 danger 2
      set S3 danger 3
      check T1 4
      check T2 5
      check T3 6
      check T4 7
    > report S1 danger 1
    > report S2 danger 2
    > report S3 danger 3
    > report T1 vacant 4
    > report T2 vacant 5
    > report T3 vacant 6
    > report T4 vacant 7
    > request main
      route main waiting
      route main setting
      set P1 normal 8
      set P2 normal 9
    > report P1 normal 8
    > report P2 normal 9
      set S1 clear 10
    > report S1 clear 10
      route main clear
    > request bay
      route bay waiting
    > report T1 occupied
      route main stopping train
      set S1 danger 11
    > report S1 danger 11
      route main held
    > report T2 occupied
    > report T1 vacant
      check T1 12
    > report T1 vacant 12
      route main passed T1
      route bay setting
      set P1 reverse 13
    > report T3 occupied
    > report T2 vacant
      check T2 14
    > report T2 vacant 14
      route main passed T2
      route main released

The train may still be standing in T3, and no route is set over it until it's vacant. A route that's
canceled or times out waits for new checks of its sections instead, as [NOTES.md](NOTES.md) says.

## Moving a point by hand
`move` tries a point without setting a route. Here P1 is swung, and sticks on the way back:

    tmp/main junction.txt --move-timeout 1m --reply-timeout 10m
      set S1 danger 1
      set S2 danger 2
    > report S1 danger 1
    > report S2 danger 2
    > move P1 reverse
      set P1 reverse 3
    > report P1 reverse 3
      point P1 reverse
    > move P1 normal
      set P1 normal 4
      point P1 failed              (a minute later)

The command is sent once, with no retry, check or alarm. A move reserves nothing, and fails at once
if a route takes the point, another move of it is accepted, or a shutdown begins. It doesn't queue,
and is refused with the first of these that applies:

1. `no such point`
2. `shutting down`
3. `the point is reserved`
4. `the point's section is reserved`, by a route that doesn't name the point
5. `the point's section isn't vacant`
6. `the point is beyond a signal that hasn't confirmed danger`, which covers one under an alarm

## Messages
| In | Meaning |
|-|-|
| `request ROUTE` | Sets the route, once its signal, points and sections are free, its sections are vacant, and none is beyond a signal that has yet to confirm danger. Competing requests go in the order they came, but one lets others by while a section of it that no route holds is occupied or lost |
| `cancel ROUTE` | Withdraws the request, or restores danger and then releases the route, once its sections allow |
| `move POINT normal`, `reverse` | [Moves a free point by hand](#moving-a-point-by-hand) |
| `retry DEVICE` | After an alarm, tries again to send a signal to danger, or to check a section |
| `shutdown` | Cancels everything, and exits. So do SIGINT, SIGTERM, SIGHUP and the end of the input |
| `report DEVICE STATE [NUMBER]` | A point is `normal` or `reverse`, a signal shows `danger` or `clear`, a section is `vacant` or `occupied`, or any of them is `lost`. NUMBER is the command that it answers |

| Out | Meaning |
|-|-|
| `set DEVICE STATE NUMBER` | Go to that state, and report on getting there or giving up |
| `check DEVICE NUMBER` | A point or a section is to report, without moving |
| `route ROUTE waiting`, `withdrawn` | The request is in the queue, or has left it unserved |
| `route ROUTE setting`, `clear` | Its points are reserved and moving, or its signal is confirmed clear |
| `route ROUTE stopping REASON` | Its signal is being sent to danger: `canceled`, `shutdown`, `timeout DEVICE`, `lost DEVICE`, `occupied SECTION`, `alarm SIGNAL` or `train` |
| `route ROUTE held`, `released` | Danger is confirmed. After `lost`, `occupied` or `alarm`, the route is held until a cancel. Otherwise it's held only for its sections |
| `route ROUTE passed SECTION` | The train has left that section, which is released with its points |
| `point POINT normal`, `reverse`, `failed` | A move by hand was answered in time and in that position, or has ended without that |
| `alarm SIGNAL raised`, `over` | Danger wasn't confirmed, or the signal sprang back from it too often, so the points stay reserved and the routes beyond the signal are stopped. Or now it has been confirmed |
| `alarm SECTION raised`, `over` | Its checks went unanswered, so it's lost and they stop until a `retry`, or now one has been answered |
| `refused line N: WHY` | That line of input changed nothing |

Every command has a new number, even a retry. Only a reply with a device's latest number confirms
it, and only before the timeout.

## Options and exit codes
| Option | Default | What it sets |
|-|-|-|
| `--move-timeout` | 5s | How long a point has to move and answer |
| `--reply-timeout` | 1s | How long any other command has to be answered |
| `--check-every` | 1s | How soon a section or a detected point is asked again |
| `--attempts` | 3 | How many times a command is sent, in all, and how many times a signal that springs back from danger is sent there again |
| `--first-number` | 1 | The first command's number, from 0 to 1000000000000000000 |

The program exits with 0 if every signal is confirmed at danger, 1 if one isn't, 2 for a bad table
or option, and 3 if its input or output fails. Signals that aren't confirmed are named on standard
error.

Before a shutdown ends, the program reads the input that's waiting, and acts on it. It spends five
seconds in all on that. If input is still waiting then, it says on standard error that input was
left unread, and exits with 3.

## Limits
- The equipment may lose commands, and lose, repeat, delay or reorder replies. But its reports have
  to be true, and a device must never obey a command after one with a higher number.
- The simulator has to keep reading while it writes, or each could wait for the other. The proofs
  don't cover how long a reply took to be read, or how long a line waits for its reader.
- Signals aren't checked, so a confirmation can be as old as the run.
- A missing report can still let a point move under a train. A section counts as vacant while its
  last answer is recent, and that answer may have been on its way for one more `--reply-timeout`. By
  default, that's up to 5 seconds after a train has entered it.
- A restart forgets the routes ahead of moving trains.
- By default every run uses the same numbers, so an earlier run's reply can confirm a new command.
  Unless the equipment has restarted too, start above the earlier run's numbers.
  `--first-number "$(date +%s%6N)"` does that, so long as the clock hasn't been set back.
- A bracket later in a name is part of that name, so a missing space can hide a section. The line
  `main S1[T1] [T2]` has a signal named `S1[T1]`, and no section T1.
