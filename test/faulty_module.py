#!/usr/bin/env python3
"""Plants faults in the old module, and checks how the built program reports each.

Some of them end Python's process, which would fail any of Stet's own tests."""

import re

from helpers import ROUNDS_UP, SOURCE, planted, run

# This calls each of the module's functions.
HISTORY = [
    *["add 1 A", "pick 1", "rename 1 B", "alias 1 A", "unalias 1 A", "hide 1", "show 1"],
    *["delete 1", "add 1 A", "add 2 B", "pick 2", "age", "age", "age"],
]


def run_with(*edits, lines=HISTORY, scope="end"):
    return run(lines, "--compare", scope, source=planted(*edits))


assert run_with().returncode == 0

rounded_up = run_with(ROUNDS_UP)
assert rounded_up.returncode == 1, rounded_up
assert "!  1.  B [2]          13  B [2]           12\n" in rounded_up.stdout, rounded_up

# These two faults don't show on any prefix of a normalized name.
for scope in ["changed", "everything", "end"]:
    edit = ("prefix = normalize(typed)", "prefix = typed")
    unnormalized = run_with(edit, lines=["add 1 Résumé"], scope=scope)
    assert unnormalized.returncode == 1, unnormalized
    assert unnormalized.stdout.splitlines()[:-1] == [
        'end: "Résumé" differs',
        "       old module  score  prefix tree  score",
        "!  1.  (none)          -  Résumé [1]       0",
    ], unnormalized

    edit = ("entry.key.startswith(prefix)", '" " + prefix in " " + entry.key')
    any_word = run_with(edit, lines=["add 1 Annual Report"], scope=scope)
    assert any_word.returncode == 1, any_word
    assert any_word.stdout.splitlines()[:-1] == [
        'end: "report" differs',
        "       old module         score  prefix tree  score",
        "!  1.  Annual Report [1]      0  (none)           -",
    ], any_word

unstarted = run_with(("self.entries = {}", "raise ValueError('no index')"))
assert (unstarted.returncode, unstarted.stdout) == (3, ""), unstarted
assert 'start: the old module failed: "ValueError: no index"' in unstarted.stderr, unstarted

# Ways for a module to fail, each with what the message should name.
FAILURES = [
    ("raise ValueError(0)", "ValueError"),
    ("raise SystemExit(0)", "SystemExit"),
    ("raise type('Odd', (Exception,), {'__str__': lambda _: 7})", "Odd"),
    ("raise type('Odd', (Exception,), {'__str__': lambda _: __import__('sys').exit()})", "Odd"),
    ("raise type('Odd', (BaseException,), {'__repr__': None})", "Odd"),
    ("raise type('Odd', (Exception,), {'__str__': lambda _: __import__('os')._exit(0)})", "ended"),
    ("__import__('os')._exit(0)", "its process ended"),
    ("__import__('os').abort()", "its process ended"),
    ("__import__('faulthandler')._sigsegv()", "its process ended"),
]

# Wherever it fails, and however, the run stops with a message and no verdict.
functions = re.findall(r"^(( *)def .*:\n)", SOURCE, re.MULTILINE)
assert functions
places = [("import heapq\n", ""), *((heading, f"{indent}    ") for heading, indent in functions)]
for line, indent in places:
    for failure, shown in FAILURES:
        stopped = run_with((line, f"{line}{indent}{failure}\n"))
        assert (stopped.returncode, stopped.stdout) == (3, ""), (line, failure, stopped)
        assert re.search(f"the old module failed: .*{shown}", stopped.stderr), stopped


def check_late_fault(*edit, shown):
    """The edit spoils the last lookup, which is of "b". The earlier ones are made to differ."""
    stopped = run_with(("self.score = 0", "self.score = 8"), edit)
    assert re.findall('end: "(.*)" differs', stopped.stdout) == ["", "A", "B", "a"], (edit, stopped)
    assert stopped.returncode == 3 and shown in stopped.stderr, (edit, stopped)


def check_field(field, value, shown):
    spoil = f"if typed == 'b': self.entries['2'].{field} = {value}"
    check_late_fault("matches = []", f"matches = []\n        {spoil}", shown=shown)


for failure, shown in FAILURES:
    check_late_fault("prefix = ", f"if typed == 'b': {failure}\n        prefix = ", shown=shown)

check_field("score", "12.5", shown="12.5")

# No value that doesn't fit the port's types may cost a difference, wherever it's returned.
for value in [12.0, 2**63, -(2**63) - 1, True]:
    check_field("score", ascii(value), shown=ascii(value))
for value, shown in [(None, "None"), (77, "77"), (b"raw", "raw"), ("\ud800", "ud800")]:
    check_field("id", ascii(value), shown)
    check_field("name", ascii(value), shown)
    check_late_fault("folded = ", f"if text == 'b': return {value!a}\n    folded = ", shown=shown)
    check_late_fault("folded = ", f"assert text != 'b', {value!a}\n    folded = ", shown="Assert")
