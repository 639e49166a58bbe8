#!/usr/bin/env python3
# Plays the signaler and the equipment for the built program, over real pipes and in real time.
import os
import pty
import signal
import subprocess
import threading
import time
from queue import Queue

signal.alarm(120)  # A hang fails the test.
PATIENT = ["--move-timeout", "1m", "--reply-timeout", "1m"]
LONG_NAME = "r" * 2_000_000  # A line about this route is more than a pipe holds.


def start(table, *options, stdin=subprocess.PIPE, stderr=subprocess.PIPE):
    with open("table", "w") as file:
        file.write(table)
    command = [os.environ["PROGRAM"], "table", *options]
    return subprocess.Popen(command, stdin=stdin, stdout=subprocess.PIPE, stderr=stderr, text=True)


def say(process, line):
    process.stdin.write(line + "\n")
    process.stdin.flush()


def expect(process, *lines):
    for line in lines:
        got = process.stdout.readline()
        assert got == line + "\n", f"expected {line[-200:]!r}, but got {got[-200:]!r}"


def with_main_clear():
    process = start("main S1 P1=normal P2=reverse\n", "--check-every", "1h", *PATIENT)
    expect(process, "set S1 danger 1")
    say(process, "report S1 danger 1\nrequest main")
    expect(process, "route main waiting", "route main setting")
    expect(process, "set P1 normal 2", "set P2 reverse 3")
    say(process, "report P2 reverse 3\nreport P1 normal 2")
    expect(process, "set S1 clear 4")
    say(process, "report S1 clear 4")
    expect(process, "route main clear")
    return process


def sigterm_restores_danger():
    process = with_main_clear()
    process.terminate()
    expect(process, "route main stopping shutdown", "set S1 danger 5")
    say(process, "report S1 danger 5")
    expect(process, "route main released")
    assert process.wait() == 0 and process.stderr.read() == ""


def silent_equipment_raises_an_alarm():
    process = start("main S1\n", "--reply-timeout", "100ms")
    began = time.monotonic()
    expect(process, "set S1 danger 1", "set S1 danger 2", "set S1 danger 3", "alarm S1 raised")
    assert time.monotonic() - began >= 0.25
    process.kill()
    process.wait()


def a_closed_output_raises_an_alarm():
    process = with_main_clear()
    process.stdout.close()
    say(process, "cancel main")
    assert process.wait() == 3
    assert "so route main stays reserved" in process.stderr.read()


def an_input_that_cannot_be_read_exits_with_3():
    with open("input", "w") as write_only:
        process = start("main S1\n", "--reply-timeout", "50ms", "--attempts", "1", stdin=write_only)
    expect(process, "set S1 danger 1", "alarm S1 raised")
    assert process.wait() == 3
    assert "routes: can't read the input: " in process.stderr.read()


def a_reader_that_stalls_does_not_hold_up_sigterm():
    # Its first commands are more than a pipe holds, even once it has been enlarged to 1 MB.
    process = start("".join(f"r{n} S{n}\n" for n in range(100_000)), *PATIENT)
    expect(process, "set S0 danger 1")
    process.terminate()
    assert process.stderr.read().endswith("routes: can't send commands: nobody is reading them\n")
    assert process.wait() == 3


def stalled_at_a_request(*options, **streams):
    process = start(f"{LONG_NAME} S1 P1=normal\n", "--reply-timeout", "1m", *options, **streams)
    expect(process, "set S1 danger 1")
    say(process, f"report S1 danger 1\nrequest {LONG_NAME}")
    assert process.stdout.read(6) == "route "
    return process


def resume_reading(process):
    expect(process, f"{LONG_NAME} waiting", f"route {LONG_NAME} setting", "set P1 normal 2")


def a_reply_that_waits_out_a_stall_is_late():
    process = stalled_at_a_request("--move-timeout", "200ms", "--attempts", "1")
    say(process, "report P1 normal 2")
    time.sleep(0.4)
    resume_reading(process)
    expect(process, f"route {LONG_NAME} stopping timeout P1", "set S1 danger 3")
    process.kill()
    process.wait()


def sigterm_outlasts_a_stall():
    process = stalled_at_a_request("--move-timeout", "1m")
    process.terminate()
    time.sleep(0.2)
    resume_reading(process)
    expect(process, f"route {LONG_NAME} stopping shutdown", "set S1 danger 3")
    say(process, "report S1 danger 3")
    expect(process, f"route {LONG_NAME} released")
    assert process.wait() == 0


def a_shutdown_ends_even_if_standard_error_is_stalled_too():
    # The two streams share a pipe, as after 2>&1.
    options = ["--move-timeout", "1m"]
    processes = [stalled_at_a_request(*options, stderr=subprocess.STDOUT) for _ in range(2)]
    by_signal, by_message = processes
    try:
        for process in processes:
            resume_reading(process)
        by_signal.terminate()
        say(by_message, "shutdown")
        assert [process.wait(timeout=30) for process in processes] == [3, 3]
    finally:
        for process in processes:
            process.kill()


def a_terminal_is_read_to_its_last_line_before_a_clear():
    keyboard, terminal = pty.openpty()
    process = start("main S1 P1=normal\n", *PATIENT, stdin=terminal)
    expect(process, "set S1 danger 1")
    os.write(keyboard, b"report S1 danger 1\nrequest main\n")
    expect(process, "route main waiting", "route main setting", "set P1 normal 2")

    # It's stopped meanwhile, so that both lines are waiting when it reads the first.
    process.send_signal(signal.SIGSTOP)
    os.waitpid(process.pid, os.WUNTRACED)
    os.write(keyboard, b"report P1 normal 2\nreport P1 lost\n")
    echo = b""
    while b"lost\r\n" not in echo:
        echo += os.read(keyboard, 4096)
    process.send_signal(signal.SIGCONT)
    expect(process, "route main stopping lost P1", "set S1 danger 3")
    process.kill()
    process.wait()


def a_shutdown_reads_a_file_to_its_end(count=1_000_000):
    with open("input", "w") as file:
        file.write("report S1 danger 1\nshutdown\n")
        file.write("report P1 normal\n" * count + "report S1 clear\n")
    with open("input") as file:
        process = start("main S1 P1=normal\n", "--attempts", "1", stdin=file)
    expect(process, "set S1 danger 1", "set S1 danger 2", "alarm S1 raised")
    assert process.wait() == 1 and "S1 isn't confirmed" in process.stderr.read()


def a_shutdown_gives_up_on_a_flood():
    # At this pace, reading the refusals of all these lines would take half a minute.
    with open("input", "w") as file:
        file.write("report S1 danger 1\nshutdown\n" + "?\n" * 5_000_000)
    with open("input") as file:
        process = start("main S1\n", *PATIENT, stdin=file)
    began = time.monotonic()
    while process.stdout.read(65_536):
        time.sleep(0.01)
    assert process.wait() == 3 and process.stderr.read() == "routes: input was left unread\n"
    assert time.monotonic() - began >= 4.9


def start_sender(process):
    # It says each line that's put in the queue, until None.
    replies = Queue()

    def send_replies():
        while line := replies.get():
            say(process, line)

    sender = threading.Thread(target=send_replies, daemon=True)
    sender.start()
    return replies, sender


def a_large_junction(count=2_000):
    # Each route shares a point with the next, and all are requested at once, the even ones first.
    table = "".join(f"r{n} S{n} P{n}=normal P{n + 1}=reverse Q{n}=normal\n" for n in range(count))
    process = start(table, *PATIENT)
    replies, sender = start_sender(process)
    for n in [*range(0, count, 2), *range(1, count, 2)]:
        replies.put(f"request r{n}")

    states, reserved, cleared, released = {}, set(), 0, 0
    while released < count:
        match process.stdout.readline().split():
            case ["set", device, state, number]:
                states[device] = state
                replies.put(f"report {device} {state} {number}")
            case ["check", device, number]:
                replies.put(f"report {device} {states[device]} {number}")
            case ["route", name, "setting"]:
                n = int(name[1:])
                assert n - 1 not in reserved and n + 1 not in reserved
                reserved.add(n)
            case ["route", name, "clear"]:
                cleared += 1
                replies.put(f"cancel {name}")
            case ["route", name, "released"]:
                reserved.remove(int(name[1:]))
                released += 1
            case ["route", _, "waiting"] | ["route", _, "stopping", "canceled"]:
                pass
            case other:
                raise AssertionError(other)

    replies.put(None)
    sender.join()
    process.stdin.close()
    assert cleared == count and process.wait() == 0


def one_alarm_closes_a_large_junction(count=20_000):
    # Every route's point is also beyond G. The numbers start from the clock, as README.md shows.
    table = "".join(f"r{n} S{n} P{n}=normal\ng{n} G P{n}=reverse\n" for n in range(count))
    first = time.time_ns() // 1000
    options = ["--attempts", "1", "--reply-timeout", "5s", "--move-timeout", "1m"]
    process = start(table, *options, "--first-number", str(first))
    commands = [process.stdout.readline() for _ in range(count + 1)]
    lines = [command.replace("set", "report").strip() for command in commands]
    lines += [f"request r{n}" for n in range(count)]
    sender = threading.Thread(target=say, args=(process, "\n".join(lines)), daemon=True)
    sender.start()
    news = [process.stdout.readline() for _ in range(3 * count)]
    assert sum(line.endswith(" setting\n") for line in news) == count
    sender.join()

    say(process, "report G clear")
    number = first + 2 * count + 1
    expect(process, f"set G danger {number}", "alarm G raised")
    expect(process, *(f"route r{n} stopping alarm G" for n in range(count)))
    expect(process, *(f"set S{n} danger {number + 1 + n}" for n in range(count)))
    process.kill()
    process.wait()


def trains_pass_through_a_large_station(count=2_000):
    # Each bay waits for the first section of its main route, and gets it behind a train.
    table = "".join(
        f"main{n} S{n} [A{n}] P{n}=normal [B{n}] [C{n}]\nbay{n} R{n} [A{n}] P{n}=reverse [D{n}]\n"
        for n in range(count)
    )
    process = start(table, *PATIENT)
    replies, sender = start_sender(process)
    for n in range(count):
        replies.put(f"request main{n}\nrequest bay{n}")

    states, news, finished = {}, {}, 0

    def move_train(ahead, behind):
        states.update({ahead: "occupied", behind: "vacant"})
        replies.put(f"report {ahead} occupied\nreport {behind} vacant")

    for line in process.stdout:
        match line.split():
            case ["set", device, state, number]:
                states[device] = state
                replies.put(f"report {device} {state} {number}")
            case ["check", device, number]:
                replies.put(f"report {device} {states.get(device, 'vacant')} {number}")
            case ["route", name, *words]:
                kind = name.rstrip("0123456789")
                n = name.removeprefix(kind)
                news.setdefault(n, []).append(" ".join([kind, *words]))
                match news[n][-1]:
                    case "main clear":
                        states[f"A{n}"] = "occupied"
                        replies.put(f"report A{n} occupied")
                    case "main held":
                        move_train(f"B{n}", f"A{n}")
                    case "bay clear":
                        move_train(f"C{n}", f"B{n}")
                    case "main released":
                        finished += 1
                        if finished == count:
                            replies.put("shutdown")
            case other:
                raise AssertionError(other)

    replies.put(None)
    sender.join()
    assert process.wait() == 0 and len(news) == count
    for n, lines in news.items():
        assert lines == [
            "main waiting", "bay waiting", "main setting", "main clear", "main stopping train",
            "main held", f"main passed A{n}", "bay setting", "bay clear", f"main passed B{n}",
            "main released", "bay stopping shutdown", "bay released",
        ], lines


def every_point_of_a_large_yard_is_moved_by_hand(count=20_000):
    # The odd points stick, so their moves are still under way when the input ends.
    table = "".join(f"r{n} S{n} [T{n}] P{n}=normal\n" for n in range(count))
    process = start(table, "--check-every", "1h", *PATIENT)
    replies, sender = start_sender(process)
    for _ in range(2 * count):
        verb, device, *_, number = process.stdout.readline().split()
        replies.put(f"report {device} {'danger' if verb == 'set' else 'vacant'} {number}")
    replies.put("\n".join(f"move P{n} reverse" for n in range(count)))

    numbers = dict(process.stdout.readline().rsplit(maxsplit=1) for _ in range(count))
    assert numbers.keys() == {f"set P{n} reverse" for n in range(count)}
    for n in range(0, count, 2):
        replies.put(f"report P{n} reverse " + numbers[f"set P{n} reverse"])
    expect(process, *(f"point P{n} reverse" for n in range(0, count, 2)))

    replies.put(None)
    sender.join()
    process.stdin.close()
    assert sorted(process.stdout) == sorted(f"point P{n} failed\n" for n in range(1, count, 2))
    assert process.wait() == 0


sigterm_restores_danger()
silent_equipment_raises_an_alarm()
a_closed_output_raises_an_alarm()
an_input_that_cannot_be_read_exits_with_3()
a_reader_that_stalls_does_not_hold_up_sigterm()
a_reply_that_waits_out_a_stall_is_late()
sigterm_outlasts_a_stall()
a_shutdown_ends_even_if_standard_error_is_stalled_too()
a_terminal_is_read_to_its_last_line_before_a_clear()
a_shutdown_reads_a_file_to_its_end()
a_shutdown_gives_up_on_a_flood()
a_large_junction()
one_alarm_closes_a_large_junction()
trains_pass_through_a_large_station()
every_point_of_a_large_yard_is_moved_by_hand()
