#!/usr/bin/env python3
"""Runs real copies of the built program at once, on the real clock and the real locks.

A busy machine can only make a script seem later than it was, so nothing here has an upper bound on
time. The exact times are checked on the simulated machine, in src/main.tests.
"""
import os
import signal
import subprocess
import time
from concurrent.futures import ThreadPoolExecutor

PROGRAM = os.environ["PROGRAM"]
os.environ["PACE_DIR"] = os.path.abspath("team")


def pace(line, exit_code=0):
    done = subprocess.run([PROGRAM, *line.split()], capture_output=True, text=True, timeout=50)
    assert done.returncode == exit_code, done
    return done.stdout


def start_waiting(line, limit):
    process = subprocess.Popen([PROGRAM, *line.split()], stdout=subprocess.PIPE, text=True)
    while "waiting" not in pace(f"status {limit}"):
        assert process.poll() is None
        time.sleep(0.02)
    return process


def a_crowd_is_paced():
    pace("limit short 20 200ms")
    pace("limit long 60 1s")
    start = time.monotonic()

    def take(cost):
        turn = pace(f"take short long --cost {cost}")
        return time.monotonic() - start, cost, turn

    costs = [1, 1, 2, 1, 20, 1, 3, 1, 1, 1] * 6
    with ThreadPoolExecutor(len(costs)) as pool:
        admitted = sorted(pool.map(take, costs))

    assert len({turn for _, _, turn in admitted}) == len(costs)
    total = 0
    for elapsed, cost, _ in admitted:
        total += cost
        assert total <= 20 * (elapsed // 0.2 + 1) and total <= 60 * (elapsed // 1 + 1), admitted


def a_waiting_script_hears_of_a_return():
    pace("limit hour 1 1h")
    turn = pace("take hour")
    waiting = start_waiting("take hour", "hour")
    pace(f"return {turn}")
    assert waiting.wait(timeout=50) == 0


def a_signal_returns_the_turn():
    waiting = start_waiting("take hour", "hour")
    waiting.send_signal(signal.SIGTERM)
    assert waiting.wait(timeout=50) == -signal.SIGTERM
    assert "waiting" not in pace("status hour")


def a_pause_holds_a_script():
    start = time.monotonic()
    pace("pause 1s short")
    pace("take short")
    assert time.monotonic() - start >= 0.999  # The ledger's clock counts whole milliseconds.


a_crowd_is_paced()
a_waiting_script_hears_of_a_return()
a_signal_returns_the_turn()
a_pause_holds_a_script()
pace("take short --cost 21", exit_code=3)
