# routes
A route supervisor for a railway training simulator. It reserves a requested route's points, moves
them in parallel, and clears the signal once all are detected. It restores danger before it releases
anything. Several routes can be under way at once.

## Running it
    stet build
    tmp/main junction.txt

The table has a line for each route: its name, its entry signal, and `POINT=normal` or
`POINT=reverse` for each of its points. `#` starts a comment.

The simulator writes the signaler's requests and the equipment's reports to standard input, and
reads commands and news from standard output as they come, one on each line. To play both parts by
hand, give yourself time, and type the lines that are marked `>`:

    tmp/main junction.txt --move-timeout 10m --reply-timeout 10m --check-every 1h
      set S1 danger 1
      set S2 danger 2
    > report S1 danger 1
    > report S2 danger 2
    > request main
      route main waiting
      route main setting
      set P1 normal 3
      set P2 normal 4
    > report P2 normal 4
    > report P1 normal 3
      set S1 clear 5
    > report S1 clear 5
      route main clear
    > report P2 lost
      route main stopping lost P2
      set S1 danger 6
    > report S1 danger 6
      route main held
    > shutdown
      route main stopping shutdown
      set S1 danger 7
    > report S1 danger 7
      route main released

| Option | Default | What it sets |
|-|-|-|
| `--move-timeout` | 5s | How long a point has to move and answer |
| `--reply-timeout` | 1s | How long any other command has to be answered |
| `--check-every` | 1s | How soon a detected point is asked again |
| `--attempts` | 3 | How many times a command is sent, in all |
| `--first-number` | 1 | The first command's number. Start above an earlier run's if its replies may still arrive |

It exits with 0 if every signal is confirmed at danger, 1 if one isn't, 2 for a bad table or option,
and 3 if its input or output fails. Signals that aren't confirmed are named on standard error.

## Messages
| In | Meaning |
|-|-|
| `request ROUTE` | Sets the route, once its signal and points are free. Competing requests go in the order they came |
| `cancel ROUTE` | Withdraws the request, or restores danger and then releases the route |
| `retry SIGNAL` | Tries again to send a signal that's under an alarm to danger |
| `shutdown` | Cancels everything, and exits. So do SIGINT, SIGTERM, SIGHUP and the end of the input |
| `report DEVICE STATE [NUMBER]` | A point is `normal` or `reverse`, a signal shows `danger` or `clear`, or either is `lost`. NUMBER is the command that it answers |

| Out | Meaning |
|-|-|
| `set DEVICE STATE NUMBER` | Go to that state, and report on getting there or giving up |
| `check POINT NUMBER` | Report, without moving |
| `route ROUTE waiting`, `withdrawn` | The request is in the queue, or has left it unserved |
| `route ROUTE setting`, `clear` | Its points are reserved and moving, or its signal is confirmed clear |
| `route ROUTE stopping REASON` | Its signal is being sent to danger: `canceled`, `shutdown`, `timeout DEVICE` or `lost DEVICE` |
| `route ROUTE held`, `released` | Danger is confirmed. After `lost`, the points are held until a cancel |
| `alarm SIGNAL raised`, `over` | Danger wasn't confirmed, so the points stay reserved, or now it has been |
| `refused line N: WHY` | That line of input changed nothing |

Every command has a new number, even a retry. Only a reply with a device's latest number confirms
it, and only before the timeout. The equipment may lose commands, and lose, repeat, delay or reorder
replies. But its reports have to be true, and a device must never obey a command after one with a
higher number.

## What's proved
- Two routes never hold the same point or the same signal.
- A signal is told to clear only while every point of its route counts as detected where the route
  needs it. A report that takes a detection away stops the route and orders the signal to danger. A
  stopped route doesn't clear again while it stays reserved.
- A device is confirmed only by a timely reply to its latest command that shows the wanted state.
  Such a reply always confirms it, and any other reply with that state changes nothing in it.
- No input or deadline releases a route, except such a confirmation of danger from its own signal.
  The supervisor never gives up on a signal without recording an alarm.
- A round of attempts sends no more commands than `--attempts`, and only a confirmation resets the
  count. That a new round starts only for a new order or at the signaler's word is only tested.

These are about the supervisor's decisions. The rest is only tested: reading the table and the
messages, passing each input to the right route, printing commands and alarms, waking at the
deadlines, noticing silent points, the order of waiting requests, keeping points still beyond an
unconfirmed signal that has no route, and shutting down.

src/railway.tests plays a random signaler and faulty equipment, while an independent inspector checks
the rules in NOTES.md. src/main.tests runs the whole program in simulated time, and test/run.py runs
the built one over real pipes.
