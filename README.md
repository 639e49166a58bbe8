# routes
A route supervisor for a railway training simulator. It reserves a requested route's points, moves
them in parallel, and clears the signal once all are detected. It restores danger before it releases
anything. Several routes can be under way at once. With track sections, it follows each train and
releases the route behind it. A free point can also be moved by hand.

## Running it
    stet build
    tmp/main junction.txt

The table has a line for each route: its name, its entry signal, and `POINT=normal` or
`POINT=reverse` for each of its points. `#` starts a comment. A route may have
[sections](#following-trains) too, and no other name can begin with `[`. The points and sections
*beyond* a signal are all those of every route from it.

The simulator writes the signaler's requests and the equipment's reports to standard input, and
reads commands and news from standard output as they come, one on each line. To play both parts by
hand, give yourself time, and type the lines that are marked `>`:

    tmp/main junction.txt --move-timeout 10m --reply-timeout 10m --check-every 1h
      set S1 danger 1
      set S2 danger 2
    > report S1 danger 1
    > report S2 danger 2
    > request main
      route main waiting
      route main setting
      set P1 normal 3
      set P2 normal 4
    > report P2 normal 4
    > report P1 normal 3
      set S1 clear 5
    > report S1 clear 5
      route main clear
    > report P2 lost
      route main stopping lost P2
      set S1 danger 6
    > report S1 danger 6
      route main held
    > shutdown
      route main stopping shutdown
      set S1 danger 7
    > report S1 danger 7
      route main released

| Option | Default | What it sets |
|-|-|-|
| `--move-timeout` | 5s | How long a point has to move and answer |
| `--reply-timeout` | 1s | How long any other command has to be answered |
| `--check-every` | 1s | How soon a section or a detected point is asked again |
| `--attempts` | 3 | How many times a command is sent, in all, and how many times a signal that springs back from danger is sent there again |
| `--first-number` | 1 | The first command's number, from 0 to 1000000000000000000 |

With the default, every run uses the same numbers, so an earlier run's reply can confirm a new
command. Unless the equipment has restarted too, start above the earlier run's numbers. The clock in
microseconds does that, so long as it hasn't been set back:

    tmp/main junction.txt --first-number "$(date +%s%6N)"

It exits with 0 if every signal is confirmed at danger, 1 if one isn't, 2 for a bad table or option,
and 3 if its input or output fails. Signals that aren't confirmed are named on standard error.

Before a shutdown ends, it reads the input that's waiting, and acts on it. It spends five seconds in
all on that. If input is still waiting then, it says on standard error that input was left unread,
and exits with 3.

## Following trains
A route's track sections go in brackets, in running order, each followed by its points. Every line
has to agree on which section, if any, a point is in. This is station.txt:

    main  S1  [T1] P1=normal   [T2] P2=normal  [T3]
    bay   S2  [T1] P1=reverse  [T4]
    back  S3  [T2] P2=normal   [T1] P1=normal  [T4]

Here a train passes along `main`, and `bay` is set behind it:

    tmp/main station.txt --move-timeout 10m --reply-timeout 10m --check-every 1h
      set S1 danger 1
      set S2 danger 2
      set S3 danger 3
      check T1 4
      check T2 5
      check T3 6
      check T4 7
    > report S1 danger 1
    > report S2 danger 2
    > report S3 danger 3
    > report T1 vacant 4
    > report T2 vacant 5
    > report T3 vacant 6
    > report T4 vacant 7
    > request main
      route main waiting
      route main setting
      set P1 normal 8
      set P2 normal 9
    > report P1 normal 8
    > report P2 normal 9
      set S1 clear 10
    > report S1 clear 10
      route main clear
    > request bay
      route bay waiting
    > report T1 occupied
      route main stopping train
      set S1 danger 11
    > report S1 danger 11
      route main held
    > report T2 occupied
    > report T1 vacant
      check T1 12
    > report T1 vacant 12
      route main passed T1
      route bay setting
      set P1 reverse 13
    > report T3 occupied
    > report T2 vacant
      check T2 14
    > report T2 vacant 14
      route main passed T2
      route main released

The train may still be standing in T3, and no route is set over it until it's vacant. A route that's
canceled or times out is held until new checks find each of its sections but the last vacant. When
one of them turns vacant, those ahead of it are checked again, since the train may have moved on.
Its last section is checked after the release, and isn't vacant until it has answered. A shutdown
sends no such checks and waits for no train, so a route may end `held`. NOTES.md has the exact
rules.

**How old a vacancy can be.** Only an answer to a check makes a section vacant. That lasts for
`--check-every` plus `--attempts` times `--reply-timeout` from when the answer was read, which is 4
seconds by default. The answer may have been on its way for one more `--reply-timeout`. So if a
report of `occupied` goes missing, a section can count as vacant for up to 5 seconds after a train
has entered it.

## Moving a point by hand
`move` tries a point without setting a route. Here P1 is swung, and sticks on the way back:

    tmp/main junction.txt --move-timeout 1m --reply-timeout 10m
      set S1 danger 1
      set S2 danger 2
    > report S1 danger 1
    > report S2 danger 2
    > move P1 reverse
      set P1 reverse 3
    > report P1 reverse 3
      point P1 reverse
    > move P1 normal
      set P1 normal 4
      point P1 failed              (a minute later)

The command is sent once, with no retry, check or alarm. A move reserves nothing, and fails at once
if a route takes the point, another move of it is accepted, or a shutdown begins. It doesn't queue,
and is refused with the first of these that applies:

1. `no such point`
2. `shutting down`
3. `the point is reserved`
4. `the point's section is reserved`, by a route that doesn't name the point
5. `the point's section isn't vacant`
6. `the point is beyond a signal that hasn't confirmed danger`, which covers one under an alarm

## Messages
| In | Meaning |
|-|-|
| `request ROUTE` | Sets the route, once its signal, points and sections are free, its sections are vacant, and none is beyond a signal that has yet to confirm danger. Competing requests go in the order they came, but one lets others by while a section of it that no route holds is occupied or lost |
| `cancel ROUTE` | Withdraws the request, or restores danger and then releases the route, once its sections allow |
| `move POINT normal`, `reverse` | [Moves a free point by hand](#moving-a-point-by-hand) |
| `retry DEVICE` | After an alarm, tries again to send a signal to danger, or to check a section |
| `shutdown` | Cancels everything, and exits. So do SIGINT, SIGTERM, SIGHUP and the end of the input |
| `report DEVICE STATE [NUMBER]` | A point is `normal` or `reverse`, a signal shows `danger` or `clear`, a section is `vacant` or `occupied`, or any of them is `lost`. NUMBER is the command that it answers |

| Out | Meaning |
|-|-|
| `set DEVICE STATE NUMBER` | Go to that state, and report on getting there or giving up |
| `check DEVICE NUMBER` | A point or a section is to report, without moving |
| `route ROUTE waiting`, `withdrawn` | The request is in the queue, or has left it unserved |
| `route ROUTE setting`, `clear` | Its points are reserved and moving, or its signal is confirmed clear |
| `route ROUTE stopping REASON` | Its signal is being sent to danger: `canceled`, `shutdown`, `timeout DEVICE`, `lost DEVICE`, `occupied SECTION`, `alarm SIGNAL` or `train` |
| `route ROUTE held`, `released` | Danger is confirmed. After `lost`, `occupied` or `alarm`, the route is held until a cancel. Otherwise it's held only for its sections |
| `route ROUTE passed SECTION` | The train has left that section, which is released with its points |
| `point POINT normal`, `reverse`, `failed` | A move by hand was answered in time and in that position, or has ended without that |
| `alarm SIGNAL raised`, `over` | Danger wasn't confirmed, or the signal sprang back from it too often, so the points stay reserved and the routes beyond the signal are stopped. Or now it has been confirmed |
| `alarm SECTION raised`, `over` | Its checks went unanswered, so it's lost and they stop until a `retry`, or now one has been answered |
| `refused line N: WHY` | That line of input changed nothing |

Every command has a new number, even a retry. Only a reply with a device's latest number confirms
it, and only before the timeout. The equipment may lose commands, and lose, repeat, delay or reorder
replies. But its reports have to be true, and a device must never obey a command after one with a
higher number. The simulator has to keep reading while it writes, or each could wait for the other.

## Limits
- Signals aren't checked, so a confirmation can be as old as the run.
- A missing report can still let a point move under a train, while its section counts as vacant.
- A restart forgets the routes ahead of moving trains.
- A bracket later in a name is part of that name, so a missing space can hide a section. The line
  `main S1[T1] [T2]` has a signal named `S1[T1]`, and no section T1.

## What's proved
These rules are about one run, and go by the reports that it has read. So a section that *counts as*
vacant may hold a train whose report is missing or still unread. An answer is *recent* for
`--check-every` plus `--attempts` times `--reply-timeout` after it's read.

Of all that the program prints, at the moment when it decides on the line:
- A signal is told to clear only while every point that the table gives for its route is detected in
  place by a recent answer, and has missed no check since.
- Except by hand, a point is told to move only to where a route that holds it needs it, and while
  that route's signal is confirmed at danger.
- A move by hand commands a point only while no route holds it or its section, that section counts
  as vacant, and the point isn't beyond a signal that has been sent to danger and hasn't confirmed.
- A route sends no clear or move once it has been stopped, or unless each of its sections counts as
  vacant by a recent answer.
- No clear or move goes out, even by hand, unless the latest read found no more input waiting.
- While a signal is under an alarm, no point beyond it is told to move, and no signal is told to
  clear over a point or section beyond it. Each route that was setting or clear over one is stopped,
  and the command for danger is printed with the alarm.
- A report that takes a detection or a vacancy from a route that's setting or clear stops that
  route. The command for danger is then printed before any more input is read, unless the output
  fails.
- When the supervisor wakes, it prints the command for danger for each clear route with a detection
  that's no longer recent. It does the same for each setting or clear route with a section that no
  longer counts as vacant.

They don't cover how long a reply took to be read, or how long a line waits for its reader.

Of the supervisor's decisions:
- Two routes never hold the same point, section or signal.
- No route is reserved over a point or section beyond a signal that has been sent to danger and
  hasn't confirmed it.
- A stopped route doesn't clear again while it stays reserved.
- A point or a signal is confirmed only by a reply to its latest command that shows the wanted state
  and is read in time. Any other reply with that state changes nothing in it.
- The answer to a move by hand never gives a route a detection, even after that move has failed. No
  move by hand is under way for a point that a route holds, or in a shutdown.
- No input makes a section vacant, or renews that, except a timely `vacant` that answers its latest
  check, with no `occupied` or `lost` counted since that check went out.
- Nothing of a route is released unless its own signal is confirmed at danger, and no deadline
  releases anything. That confirmation always releases a route that has been given up, unless it
  holds more than one section.
- A section and its points are released only while it and every earlier section that the route holds
  count as vacant. But the route's last section needn't be vacant itself.
- Outside a shutdown, a route that has been given up counts a section's vacancy toward its release
  only by a check sent after each earlier section that it holds last turned vacant.
- Outside a shutdown, once a route that has been given up is released, its last section doesn't
  count as vacant, and no check that was sent before then can make it so.
- Each time the supervisor gives up on a signal, it raises an alarm. A section whose checks have
  stopped for want of an answer is under an alarm, and doesn't count as vacant.
- A round of attempts sends no more commands than `--attempts`. A signal gets a new round only after
  a confirmation or an alarm, or when its route reaches a new stage. So repeating `retry` or
  `cancel` earns nothing in the middle of a round.
- A signal that has sprung back from danger more than `--attempts` times is under an alarm. That
  count starts again only when a route from it is reserved or its alarm is over. That a spring
  counts when it stops a route that's setting is only tested.
- It asks to wake in time for every deadline of a signal, of a move by hand, and of a point whose
  route is setting or clear. Until a shutdown, that goes for sections too.
- Unless the output fails, it ends only when each signal is under an alarm or counts as confirmed at
  danger. A confirmed signal's route has been released by then, unless it holds more than one
  section. The list of signals to name on standard error has all that don't count as confirmed.

Once it has begun to supervise, the program exits with 0 only if every signal counts as confirmed at
danger, and a read has found the end of the input, or the latest found nothing waiting and nothing
has been written since.

The proofs rely on the clock never reading earlier than the start, which is checked at run time.

## What's only tested
- Reading the table, with the section that each point is in, and the messages, handing each message
  to the supervisor, and the wording of each line that's printed.
- That a move by hand is made whenever it may be, to the position that was asked for, and sent only
  once. Also which reason refuses it, which answer ends it, and that its outcome is printed.
- That a request is served at all: its points are commanded, their good replies reach it, and its
  signal clears. Also the order of waiting requests, and when one lets others by.
- That sections are released as soon as they may be, in a shutdown too.
- That a section behind a train waits for the next to be occupied, and that a canceled route waits
  for checks sent after danger was confirmed. It's proved that each release goes by the records of
  those, but keeping the records from one report to the next is only tested.
- When sections are checked, what a last section counts as until its new check, and that a shutdown
  checks none and raises no alarm for one.
- The options and their defaults, how long each deadline is, and really waking at it.
- That an alarm stops no other route, and that the routes it stops are held and name that signal.
- That a cancel or a timeout gives the route up, and so brings it under the proved rules for such a
  route. Also that either of those, or bad news from its signal, sends that signal to danger.
- That a point's or a section's count of attempts isn't started again in the middle of a round.
- That only the signaler or a shutdown starts a new round after an alarm, and so that reports alone
  can't have a signal commanded without limit.
- That checks keep going out during a flood of input. It's proved only that each route sends the
  checks that are due whenever it gets its turn.
- That each way to ask for a shutdown starts one, even during a stalled output, and that it ends.
- That each line that's read is acted on before the end, and the five seconds for waiting input.
- The other exit codes, and what's written to standard error, or dropped if nobody reads it.

src/railway.tests plays a random signaler, trains, faulty equipment and stalls, while an independent
inspector checks the rules in NOTES.md. src/station.tests follows single trains. src/main.tests runs
the whole program in simulated time, also with a slow reader, a flood and a failing input, and
test/run.py runs the built one over real pipes and a terminal.
