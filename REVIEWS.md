# Reviews

## 2027-01-06, at 93b2a95
I read the code, and played the equipment for the built program. I tried trains, cancels with
missing reports, moves by hand read together with requests and cancels, a stuck signal, a dead
detector, replies and trains left from an earlier run, a suspended process, a stalled reader, and
shutdowns with input waiting. I also tried extreme options, odd and cut-short tables, a file, a
socket and its own output as input, 200,000 moves (8 s, with no growth in memory), and 20,000
junctions at the default timings (4 s, with no false alarm).

### Bugs
**1. A shutdown can exit with 0 while a report that a signal is clear waits unread.**

    (printf 'report S1 danger 1\nreport S2 danger 2\nshutdown\n'
     yes 'report P3 normal' | head -n 2000
     echo 'report S1 clear') > tmp/input
    tmp/main junction.txt < tmp/input

- Right: `set S1 danger 3`, and with no answer, its retries, `alarm S1 raised`, S1 named on standard
  error and exit code 1. That's what happens with 1000 in place of 2000. NOTES.md says that such a
  signal is sent to danger, and README.md that 0 means every signal is confirmed at danger.
- Seen: only the two commands from the start, nothing on standard error, and exit code 0. S1 is left
  clear with no warning.

It happens too when the report is written *before* the shutdown is asked for. Over pipes, with both
signals confirmed, each of these exits with 0 and sends nothing to S1:
- Write those 2,000 lines and `report S1 clear`, and then send SIGTERM (10 runs of 10).
- Stop reading the output, and write `move P1 reverse` until the program stalls. Write
  `report S1 clear`, wait a second, send SIGTERM, and read again 0.2 s later (3 runs of 3). Only
  1.6 KB of input is waiting. With a `shutdown` line in place of SIGTERM, the answer is right.

**2. Minor: `retry` denies that a point exists.** The table has
`main S1 [T1] P1=normal [T2] P2=normal [T3]`, and the input is `retry P1`, as a signaler might type
after P1 has timed out.
- Right: a refusal with a true reason, such as that P1 has no alarm. P1 is a point of the table.
- Seen: `refused line 7: no such point or signal`. Likewise `retry T1` calls a section a signal:
  `there's no alarm for that signal`.

### For the owner to decide
Each of these follows the written rules, but could hurt. I saw each one. Unless it gives another,
the table is this, `main` is clear and `cross` is waiting:

    main  S1 [T1] P1=normal [T2] P2=normal [T3]
    cross S4 [T2] P2=reverse [T5]

1. **Should a route's last section be checked after a cancel, before another route takes it?** With
   `main S1 [T1] P1=normal` clear and `bay S2 [T1] P1=reverse` waiting, a train enters T1 and that
   one report goes missing. `cancel main` leads at once to `set P1 reverse` under the train, and
   `set S2 clear`, with no check of T1.
2. **Should the sections ahead be checked again behind a train, as they are after a cancel?** A
   train leaves a wagon in T1, and runs on through T2 and T3. The wagon rolls into T2, and that
   report goes missing. `report T1 vacant` releases all of `main`, P2 is moved under the wagon, and
   S4 clears.
3. **Should a cancel's checks have to be in running order?** A train is in T1 unreported when `main`
   is canceled. T1's check is lost, and T2 answers vacant. The train moves into T2, also unreported,
   and T1 answers its retry with vacant. T1 never counted as occupied, so T2 needs no new check.
   `main` is released, and P2 is moved under the train.
4. **Should anything protect a train that's partway along a route at a restart?** Reservations
   aren't saved. In a new run that finds T1 occupied, `move P2 reverse` and `request cross` both go
   ahead, just in front of the train.
5. **Should a route wait for a move by hand in one of its sections?** With `main S1 [T1] [T2]` and
   `bay S2 [T1] P1=reverse [T3]`, `move P1 reverse` and then `request main` clears S1 while P1 is
   still moving. NOTES.md asks about this too.
6. **Should the signaler have a way past a dead detector?** If T1 falls silent, `main` stays held
   however often it's canceled. So `cross` waits and P2 can't be moved, though T2 is vacant.
   NOTES.md asks a similar question about swinging a point.
7. **Do the simulator's signals go back to danger by themselves when a train passes?** If
   `report S1 danger` comes just before `report T1 occupied`, the route stops as `lost S1`. Nothing
   is then released behind the train until a cancel.
8. **Should the numbers start from the clock by default?** With junction.txt, an earlier run's late
   `report P1 normal 3` counts as P1's detection for `main`, and S1 clears. README.md warns of this.

## 2027-01-07, at 8c6b5ca
The code is the same as at the last review, so its two bugs are still open. I read it, and looked
where that review didn't: signals that won't stay at danger or fall silent, trains that need a way
out, and long queues. These all behaved:
- 320 random stations in real time, with trains whose reports all arrive, and with lost, late,
  repeated and reordered replies. In 8,394 trains and 9,909 requests to move a point by hand, no
  point moved under a train, no trains met, and no signal was told to clear over a wrong point.
  Every move got an outcome or a refusal, and every route could be set afterward.
- SIGTERM during a stream of input (200 runs), lines that come in pieces, and a line of 500 MB.
- Closed streams, a full disk, one nonblocking socket as both streams, a terminal's Ctrl-C, Ctrl-D
  and hangup, and a table behind a link or a pipe.

Canceling a queue takes quadratic time, but only an unlikely one is long enough to matter: 2,000
waiting requests take 0.02 s, and 20,000 take 1.7 s. At 50,000 it's 11 s, and a healthy route was
stopped as `lost` meanwhile.

### Bugs
**1. A shutdown never ends, and no alarm is raised, if a signal springs back from danger.** Here S1
answers each command in 0.2 s. It reaches danger and says so, and then reports that it's clear
again, in the same write.

    import os, subprocess, time
    p = subprocess.Popen(["tmp/main", "junction.txt"], stdin=-1, stdout=-1, text=True)
    for line in p.stdout:
        print(line, end="")
        _, name, _, number = line.split()
        reply = f"report {name} danger {number}\n"
        if name == "S1": time.sleep(0.2); reply += "report S1 clear\n"
        if name == "S2": reply += "shutdown\n"
        os.write(p.stdin.fileno(), reply.encode())

- Right: after a limited number of commands, `alarm S1 raised`, S1 named on standard error and exit
  code 1, as for a signal that's simply stuck. README.md says that a shutdown "cancels everything,
  and exits", and lists "that it ends" as tested.
- Seen: `set S1 danger` five times a second, with no alarm and no exit, until I killed it. In a run
  with routes set, it was still going 60 s after `shutdown`, through a SIGTERM and a SIGINT.
- If S1 answers at once, it gets over 20,000 commands a second, in a shutdown or not. That happens
  with `report S1 lost` in place of `clear` too.

### For the owner to decide
Each of these follows the written rules, but could hurt. I saw each one.

1. **Should a signal that keeps leaving danger raise an alarm?** With junction.txt, S1 confirms each
   command at once, and reports `clear` 50 ms later. In 16 s it got 318 commands for danger, and no
   alarm. `request siding` moved P3, which is beyond S1, and S2 cleared and stayed clear. A shutdown
   then exited with 0. With bug 1's signal, a route that was already clear beyond it stayed clear
   too. A signal that's simply stuck would have stopped that route in 3 s.
2. **Should signals be checked, as points and sections are?** A confirmation never runs out, and a
   signal with no route isn't asked again, even at a shutdown. With junction.txt, S1 confirms danger
   at the start, and then falls silent. 15 s later, `request siding` clears S2, `move P1 reverse`
   goes ahead, and `shutdown` exits with 0, all with nothing sent to S1. So if its one
   `report S1 clear` goes missing, nothing notices until a route from S1 is used. README.md says how
   old a vacancy can be, but not that a signal's confirmation can be as old as the run.
3. **Should a train in the middle of a canceled route be given a way out?** Add `out S5 [T3] [T6]`
   and `rev S6 [T1] P1=reverse [T7]` to station.txt. With `main` clear, send `report T2 occupied`
   and `cancel main`. Every detector works, and T1 and T3 are vacant, but `main` holds both for as
   long as the train stands in T2. So `request out` and `request rev` wait, at either end of it, and
   another cancel changes nothing.
