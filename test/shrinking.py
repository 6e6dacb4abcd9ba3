#!/usr/bin/env python3
"""Cuts long histories down with the built program, and checks what it prints by real new runs."""

import random

from helpers import ROUNDS_UP, planted, run

WORDS = "Annual Budget Café Draft Invoice Notes Plan Rent Report Résumé Review Tax".split()
VERBS = ["pick"] * 8 + ["rename", "alias", "unalias", "hide", "show", "delete", "age", "type"]


def history(entries, changes):
    rng = random.Random(entries)

    def name():
        return " ".join(rng.sample(WORDS, 2))

    for id in range(entries):
        yield f"add {id} {name()}"
    for _ in range(changes):
        id, verb = rng.randrange(entries), rng.choice(VERBS)
        if verb == "age":
            yield "age"
        elif verb == "type":
            yield f"type {name()[:2]}"
        elif verb in ("rename", "alias", "unalias"):
            yield f"{verb} {id} {name()}"
        else:
            yield f"{verb} {id}"
        if verb == "delete":
            yield f"add {id} {name()}"


def last_report(source, lines):
    """Returns the last line's report in a new run, if that differs there."""
    printed = run(lines, "--compare", "end", source=source).stdout.splitlines()
    heading = f'line {len(lines)}: "{lines[-1][5:]}" differs'
    if heading not in printed:
        return None
    rest = printed[printed.index(heading) + 1 :]
    return [heading, *rest[: next(at for at, row in enumerate(rest) if row[0] not in " !")]]


def check(source, lines, scope):
    shrunk = run(lines, "--shrink", "--compare", scope, source=source)
    assert shrunk.returncode == 1, shrunk
    *kept, typed = [line for line in shrunk.stdout.splitlines() if not line.startswith("# ")]
    *report, place = [line[2:] for line in shrunk.stdout.splitlines() if line.startswith("# ")]
    remaining = iter(lines)
    assert all(line in remaining for line in kept), shrunk
    assert last_report(source, [*kept, typed]) == report, shrunk
    assert place.startswith("first seen at "), shrunk

    # Entries are left to src/shrink.tests.
    for at in range(len(kept)):
        for width in [1, 2]:
            shorter = [*kept[:at], *kept[at + width :], typed]
            assert not last_report(source, shorter), (at, width, shrunk)
    return shrunk.stdout


KEEPS_OLD_NAME = ("entry.key = normalize(name)", "entry.aliases.add(normalize(name))")
PICK_SHOWS = ("+= PICK_POINTS", "+= PICK_POINTS; self.show(id)")

long_history = list(history(entries=200, changes=2_000))
for fault in [ROUNDS_UP, KEEPS_OLD_NAME, PICK_SHOWS]:
    source = planted(fault)
    assert check(source, long_history, "changed") == check(source, long_history, "changed")

    # With no `type` line, the whole history is played before anything differs.
    events = [line for line in long_history if not line.startswith("type")]
    assert check(source, events, "end").endswith("# first seen at end\n")

# This module ends Python's process, but only in a trial that has lost the pick.
ENDS_AT_ZERO = ("entry.score = (", "entry.score or __import__('os')._exit(1); entry.score = (")
source = planted(ROUNDS_UP, ENDS_AT_ZERO)
assert check(source, ["add 1 A", "pick 1", "show 1", "age", "age", "age"], "changed").startswith(
    "add 1 A\npick 1\nage\nage\nage\ntype\n"
)

# Whatever a module changes in its process, the next trial doesn't see it. Each pair is a change
# that `hide` makes, and how `age` can tell, which then rounds up. So every line is needed.
CHANGES = [
    ("collections.Counter.is_odd = True", "hasattr(collections.Counter, 'is_odd')"),
    ("os.sys.path.append('odd')", "'odd' in os.sys.path"),
    ("decimal.getcontext().prec = 7", "decimal.getcontext().prec == 7"),
    ("csv.field_size_limit(7)", "csv.field_size_limit() == 7"),
    ("collections.abc.Sized.register(type)", "issubclass(type, collections.abc.Sized)"),
    ("threading.current_thread().name = 'odd'", "threading.current_thread().name == 'odd'"),
    ("threading.Timer(777, int).start()", "threading.Timer in map(type, threading.enumerate())"),
    ("os.sys.setrecursionlimit(777)", "os.sys.getrecursionlimit() == 777"),
    ("gc.disable()", "not gc.isenabled()"),
    ("os.sys.stdout.close()", "os.sys.stdout.closed"),
    ("os.umask(0o777)", "os.umask(0) == 0o777 and not os.umask(0o777)"),
    ("os.dup2(2, 77)", "os.path.exists(77)"),
]
needed = ["add 1 Rent", "add 2 Bus", "hide 2", "pick 1", "age", "age", "age"]
for change, is_changed in CHANGES:
    source = planted(
        ("import heapq", "import collections.abc, csv, decimal, gc, heapq, os, threading"),
        ("hidden = True", f"hidden = True; {change}"),
        ("score //= 2", f"score = (entry.score + ({is_changed})) // 2"),
    )
    assert check(source, needed, "changed").startswith("\n".join([*needed, "type\n"])), change
