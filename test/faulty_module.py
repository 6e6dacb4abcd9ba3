#!/usr/bin/env python3
"""Runs a copy of the built program with faults planted in its Python module.

A fake can't show what becomes of a fault on its way through the glue."""

import os
import re
import shutil
import subprocess
from pathlib import Path

SOURCE = (Path(__file__).parent / "../legacy/autocomplete.py").read_text("utf-8")
EVERY_CHANGE = "add 1 A\npick 1\nrename 1 B\nalias 1 A\nunalias 1 A\nhide 1\nshow 1\ndelete 1\n"
HISTORY = EVERY_CHANGE + "add 1 A\nadd 2 B\npick 2\nage\nage\nage\n"

program = Path(shutil.copy(os.environ["PROGRAM"], ".")).resolve()
foreign = Path(shutil.copytree(f"{os.environ['PROGRAM']}.foreign", f"{program}.foreign"))
[module] = foreign.glob("*/project/autocomplete.py")


def run(*edits, history=HISTORY, scope="end"):
    """Plays the history, with each pair's first text replaced by its second in the module."""
    source = SOURCE
    for right, wrong in edits:
        assert source.count(right) == 1, right
        source = source.replace(right, wrong)
    module.write_text(source, "utf-8")
    shutil.rmtree(module.parent / "__pycache__", ignore_errors=True)
    command = [program, "--compare", scope]
    return subprocess.run(command, input=history, capture_output=True, encoding="utf-8")


assert run().returncode == 0

rounded_up = run(("score //= 2", "score -= entry.score // 2"))
assert rounded_up.returncode == 1, rounded_up
assert "!  1.  B [2]          13  B [2]           12\n" in rounded_up.stdout, rounded_up

# These two faults don't show on any prefix of a normalized name.
for scope in ["changed", "everything", "end"]:
    edit = ("prefix = normalize(typed)", "prefix = typed")
    unnormalized = run(edit, history="add 1 Résumé", scope=scope)
    assert unnormalized.returncode == 1, unnormalized
    assert unnormalized.stdout.splitlines()[:-1] == [
        'end: "Résumé" differs',
        "       old module  score  prefix tree  score",
        "!  1.  (none)          -  Résumé [1]       0",
    ], unnormalized

    edit = ("entry.key.startswith(prefix)", '" " + prefix in " " + entry.key')
    any_word = run(edit, history="add 1 Annual Report", scope=scope)
    assert any_word.returncode == 1, any_word
    assert any_word.stdout.splitlines()[:-1] == [
        'end: "report" differs',
        "       old module         score  prefix tree  score",
        "!  1.  Annual Report [1]      0  (none)           -",
    ], any_word

unstarted = run(("self.entries = {}", "raise ValueError('no index')"))
assert (unstarted.returncode, unstarted.stdout) == (3, ""), unstarted
assert 'start: the old module failed: "ValueError: no index"' in unstarted.stderr, unstarted

# Ways for a module to fail, each with what the message should name.
FAILURES = [
    ("raise ValueError(0)", "ValueError"),
    ("raise SystemExit(0)", "SystemExit"),
    ("raise type('Odd', (Exception,), {'__str__': lambda _: 7})", "Odd"),
    ("raise type('Odd', (Exception,), {'__str__': lambda _: __import__('sys').exit()})", "Odd"),
    ("raise type('Odd', (BaseException,), {'__repr__': None})", "Odd"),
    ("raise type('Odd', (Exception,), {'__str__': lambda _: __import__('os')._exit(0)})", "ended"),
    ("__import__('os')._exit(0)", "its process ended"),
    ("__import__('os').abort()", "its process ended"),
    ("__import__('faulthandler')._sigsegv()", "its process ended"),
]

# Wherever it fails, and however, the run stops with a message and no verdict.
functions = re.findall(r"^(( *)def .*:\n)", SOURCE, re.MULTILINE)
assert functions
places = [("import heapq\n", ""), *((heading, f"{indent}    ") for heading, indent in functions)]
for line, indent in places:
    for failure, shown in FAILURES:
        stopped = run((line, f"{line}{indent}{failure}\n"))
        assert (stopped.returncode, stopped.stdout) == (3, ""), (line, failure, stopped)
        assert re.search(f"the old module failed: .*{shown}", stopped.stderr), stopped


def check_late_fault(*edit, shown):
    """The edit spoils the last lookup, which is of "b". The earlier ones are made to differ."""
    stopped = run(("self.score = 0", "self.score = 8"), edit)
    assert re.findall('end: "(.*)" differs', stopped.stdout) == ["", "A", "B", "a"], (edit, stopped)
    assert stopped.returncode == 3 and shown in stopped.stderr, (edit, stopped)


def check_field(field, value, shown):
    spoil = f"if typed == 'b': self.entries['2'].{field} = {value}"
    check_late_fault("matches = []", f"matches = []\n        {spoil}", shown=shown)


for failure, shown in FAILURES:
    check_late_fault("prefix = ", f"if typed == 'b': {failure}\n        prefix = ", shown=shown)

check_field("score", "12.5", shown="12.5")

# No value that doesn't fit the port's types may cost a difference, wherever it's returned.
for value in [12.0, 2**63, -(2**63) - 1, True]:
    check_field("score", ascii(value), shown=ascii(value))
for value, shown in [(None, "None"), (77, "77"), (b"raw", "raw"), ("\ud800", "ud800")]:
    check_field("id", ascii(value), shown)
    check_field("name", ascii(value), shown)
    check_late_fault("folded = ", f"if text == 'b': return {value!a}\n    folded = ", shown=shown)
    check_late_fault("folded = ", f"assert text != 'b', {value!a}\n    folded = ", shown="Assert")
