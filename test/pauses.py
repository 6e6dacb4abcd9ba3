#!/usr/bin/env python3
"""Makes the built program wait, for its history or for its output to be read.

The waits are real, since Python doesn't see a test's clock. So the runs go side by side."""

import subprocess
import time
from concurrent.futures import ThreadPoolExecutor

from helpers import ROUNDS_UP, command, planted

PAUSE_SECONDS = 15
RENT = ["add 1 Rent", "pick 1", "age", "age", "age"]
# This prints more than a pipe holds, before the pick.
TALKATIVE = [RENT[0], *["type"] * 4_000, *RENT[1:]]


def run_with_pause(source, lines, options, pause=None):
    """The pause comes after that many lines, or if it's "output", before any of that is read."""
    with command(options, source) as words:
        pipes = dict.fromkeys(["stdin", "stdout", "stderr"], subprocess.PIPE)
        with subprocess.Popen(words, **pipes, encoding="utf-8") as process:
            sent = len(lines) if pause in (None, "output") else pause
            process.stdin.write("".join(f"{line}\n" for line in lines[:sent]))
            process.stdin.flush()
            if pause is not None:
                time.sleep(PAUSE_SECONDS)
            out, err = process.communicate("".join(f"{line}\n" for line in lines[sent:]))
            return process.returncode, out, err


def check(source, lines, options, pause, code, ending):
    usual = run_with_pause(source, lines, options)
    assert usual[0] == code and usual[1].endswith(f"{ending}\n"), usual
    paused = run_with_pause(source, lines, options, pause)
    assert paused == usual, (options, pause, paused[0], paused[1][-200:], paused[2][-200:])


ROUNDS_UP_BY_CONTEXT = planted(
    ("import heapq", "import heapq\nfrom decimal import *\ngetcontext().rounding = ROUND_UP"),
    ("score //= 2", "score = int((Decimal(entry.score) / 2).to_integral_value())"),
)
RECORDS_PICKS = planted(
    ("import heapq", "import heapq, sqlite3"),
    ("self.entries = {}", "self.entries = {}; self.db = sqlite3.connect(':memory:')"),
    ("+= PICK_POINTS", "+= PICK_POINTS; self.db.execute('select ?', (id,))"),
)

# With this at its end, each call of a module fails unless it finds all that the last one left, on
# the same thread of the same process. It prints too, but only a little, since Stet passes on at
# most 1,000 lines of that in a second.
WATCH = """
import contextvars, os, threading
def home(): return os.getpid(), threading.get_native_id()
HOME, LOCAL, CONTEXT, calls = home(), threading.local(), contextvars.ContextVar("calls"), 0
LOCAL.calls = 0
CONTEXT.set(0)
def watched(function):
    def call(*args):
        global calls
        assert (home(), LOCAL.calls, CONTEXT.get()) == (HOME, calls, calls)
        calls = LOCAL.calls = calls + 1
        CONTEXT.set(calls)
        if function.__name__ == "pick": print("call", calls)
        return function(*args)
    return call
normalize = watched(normalize)
for name in "__init__ add pick age suggest".split():
    setattr(Autocomplete, name, watched(getattr(Autocomplete, name)))
"""

cases = [
    (ROUNDS_UP_BY_CONTEXT, RENT, [], 1, 1, "5 events, 31 lookups compared, 11 differences"),
    (ROUNDS_UP_BY_CONTEXT, TALKATIVE, [], "output", 1, "4,031 lookups compared, 11 differences"),
    (RECORDS_PICKS, RENT, [], 1, 0, "5 events, 31 lookups compared, no differences"),
]

# Wherever a run waits, and however it then ends, it does just what it would have done.
correct, rounding_up = planted() + WATCH, planted(ROUNDS_UP) + WATCH
for lines, pause in [*((RENT, at) for at in range(len(RENT) + 1)), (TALKATIVE, "output")]:
    cases += [
        (correct, lines, [], pause, 0, "no differences"),
        (rounding_up, lines, ["--brief"], pause, 1, "11 differences"),
        (rounding_up, lines, ["--shrink"], pause, 1, f"# first seen at line {len(lines)}"),
    ]

with ThreadPoolExecutor(len(cases)) as pool:
    failures = [job.exception() for job in [pool.submit(check, *case) for case in cases]]
assert not any(failures), "\n".join(repr(failure) for failure in failures if failure)
