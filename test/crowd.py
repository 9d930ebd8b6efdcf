#!/usr/bin/env python3
"""Runs real copies of the built program at once, on the real clock and the real locks.

A busy machine can only make a script seem later than it was, so nothing here has an upper bound on
time, and a script counts against a window only if it was certainly let through in it. The exact
times are checked on the simulated machine, in src/main.tests.
"""
import fcntl
import os
import signal
import subprocess
import time
from concurrent.futures import ThreadPoolExecutor
from typing import NamedTuple

PROGRAM = os.environ["PROGRAM"]
os.environ["PACE_DIR"] = os.path.abspath("team")


def pace(line, exit_code=0):
    done = subprocess.run([PROGRAM, *line.split()], capture_output=True, text=True, timeout=50)
    assert done.returncode == exit_code, done
    return done.stdout


def start_waiting(line, limit):
    process = subprocess.Popen([PROGRAM, *line.split()], stdout=subprocess.PIPE, text=True)
    while "waiting" not in pace(f"status {limit}"):
        assert process.poll() is None
        time.sleep(0.02)
    return process


def now():
    return time.clock_gettime(time.CLOCK_BOOTTIME)


class Run(NamedTuple):
    """A script that was let through at some time between `earliest` and `latest`."""
    earliest: float
    latest: float
    cost: int


def run_crowd(costs):
    """Starts a script for each cost at once, and watches to see how long each is kept waiting."""
    def take(cost):
        started = now()
        turn = pace(f"take short long --cost {cost}").strip()
        return turn, Run(started, now(), cost)

    last_seen_waiting = {}
    with ThreadPoolExecutor(len(costs)) as pool:
        scripts = [pool.submit(take, cost) for cost in costs]
        while not all(script.done() for script in scripts):
            asked = now()
            for line in pace("status short long").splitlines():
                if "waiting" in line:
                    last_seen_waiting[line.split()[0]] = asked
            time.sleep(0.005)

    runs = dict(script.result() for script in scripts)
    assert len(runs) == len(costs), "two scripts had the same turn"
    return [
        run._replace(earliest=max(run.earliest, last_seen_waiting.get(turn, 0)))
        for turn, run in runs.items()
    ]


def find_excess(runs, amount, window):
    """Finds scripts that were certainly let through too close together, in any stretch of time."""
    for first in runs:
        since = [run for run in runs if run.earliest >= first.earliest]
        since.sort(key=lambda run: run.latest)
        total = 0
        for count, run in enumerate(since, 1):
            total += run.cost
            if total > amount * ((run.latest - first.earliest) // window + 1):
                return since[:count]
    return None


def the_check_sees_a_burst_after_a_quiet_spell():
    early = Run(0, 0.01, 10)
    assert find_excess([early, Run(4.9, 4.91, 10), Run(5.1, 5.11, 1)], 10, 1)
    assert not find_excess([early, Run(4.9, 4.91, 10), Run(5.9, 5.91, 1)], 10, 1)


def a_crowd_is_paced():
    pace("limit short 20 200ms")
    pace("limit long 60 1s")
    costs = [1, 1, 2, 1, 20, 1, 3, 1, 1, 1]
    runs = run_crowd(costs * 6)

    # A quiet spell mustn't earn the next crowd any more room.
    time.sleep(2.5)
    runs += run_crowd(costs * 3)

    assert all(run.earliest <= run.latest for run in runs), "a script left before its turn"
    for amount, window in [(20, 0.2), (60, 1)]:
        excess = find_excess(runs, amount, window)
        assert not excess, (amount, window, excess)


def a_waiting_script_hears_of_a_return():
    pace("limit hour 1 1h")
    turn = pace("take hour")
    waiting = start_waiting("take hour", "hour")
    pace(f"return {turn}")
    assert waiting.wait(timeout=50) == 0


def a_signal_returns_the_turn():
    waiting = start_waiting("take hour", "hour")
    waiting.send_signal(signal.SIGTERM)
    assert waiting.wait(timeout=50) == -signal.SIGTERM
    assert "waiting" not in pace("status hour")


def a_pause_holds_a_script():
    start = time.monotonic()
    pace("pause 1s short")
    pace("take short")
    assert time.monotonic() - start >= 0.999  # The ledger's clock counts whole milliseconds.


def a_stalled_reader_causes_no_burst():
    """The scripts print their ids to a pipe that's full, as when their output goes to `less`."""
    pace("limit piped 1 300ms")
    reader, writer = os.pipe()
    size = fcntl.fcntl(writer, fcntl.F_GETPIPE_SZ)
    os.write(writer, bytes(size))
    scripts = [subprocess.Popen([PROGRAM, "take", "piped"], stdout=writer) for _ in range(3)]
    os.close(writer)
    time.sleep(1.5)

    def finish(script):
        assert script.wait(timeout=50) == 0
        return Run(resumed, now(), 1)

    resumed = now()
    with open(reader, "rb") as output, ThreadPoolExecutor(len(scripts)) as pool:
        runs = pool.map(finish, scripts)
        ids = output.read()[size:].split()

    excess = find_excess(list(runs), 1, 0.3)
    assert not excess, excess
    assert len(ids) == len(set(ids)) == len(scripts), ids


def wakeups_while_locked(line, name, mode):
    """How often the command wakes, if this file is locked for its first two seconds."""
    held = os.open(os.path.join(os.environ["PACE_DIR"], name), os.O_RDONLY)
    fcntl.flock(held, mode)
    command = subprocess.Popen([PROGRAM, *line.split()], stdout=subprocess.DEVNULL)
    time.sleep(2)
    os.close(held)
    _, status, usage = os.wait4(command.pid, 0)
    assert status == 0
    return usage.ru_nvcsw


def waiting_for_a_lock_leaves_the_processor_to_its_holder():
    pace("limit roomy 100 1s")
    for line, name, mode in [
        ("book roomy", ".", fcntl.LOCK_EX),
        ("pause 1ms roomy", ".", fcntl.LOCK_EX),
        ("pause 1ms roomy", "edition", fcntl.LOCK_SH),
        ("take roomy", "edition", fcntl.LOCK_EX),
    ]:
        wakeups = wakeups_while_locked(line, name, mode)
        assert wakeups < 500, (line, name, wakeups)


the_check_sees_a_burst_after_a_quiet_spell()
a_crowd_is_paced()
a_waiting_script_hears_of_a_return()
a_signal_returns_the_turn()
a_pause_holds_a_script()
a_stalled_reader_causes_no_burst()
waiting_for_a_lock_leaves_the_processor_to_its_holder()
pace("take short --cost 21", exit_code=3)
