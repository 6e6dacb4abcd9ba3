#!/usr/bin/env python3
"""Plays long random histories through the built program, which has to find no differences."""

import os
import random
import subprocess

SYLLABLES = ["re", "Re", "ré", "port", "a", "an", "ß", "ss", "Я", "会", "1", "'s", " ", "-"]
VERBS = ["pick"] * 8 + ["rename", "alias", "unalias", "hide", "show", "delete"]


def history(entries, changes, agings):
    rng = random.Random(entries)
    aliases = {id: ["never an alias"] for id in range(entries)}

    def name():
        return "".join(rng.choices(SYLLABLES, k=rng.randint(1, 5))).strip() or "?"

    for id in range(entries):
        yield f"add {id} {name()}"
    for done in range(1, changes + 1):
        # A few entries get most of the changes, so the best ones keep trading places.
        id = int(entries * rng.random() ** 3)
        verb = rng.choice(VERBS)
        if verb == "rename":
            yield f"rename {id} {name()}"
        elif verb == "alias":
            aliases[id].append(name())
            yield f"alias {id} {aliases[id][-1]}"
        elif verb == "unalias":
            yield f"unalias {id} {rng.choice(aliases[id][-3:])}"
        else:
            yield f"{verb} {id}"
        if verb == "delete":
            yield f"add {id} {name()}"
        if done % (changes // agings) == 0:
            yield "age"


def check(events, *options):
    events = list(events)
    command = [os.environ["PROGRAM"], *options]
    run = subprocess.run(command, input="\n".join(events), capture_output=True, encoding="utf-8")
    assert run.returncode == 0, run.stdout[:2000] + run.stderr
    assert run.stdout.startswith(f"{len(events):,} events, "), run.stdout
    assert run.stdout.endswith(" lookups compared, no differences\n"), run.stdout


check(history(entries=150, changes=2_000, agings=20))
check(history(entries=2_000, changes=10_000, agings=10), "--compare", "end", "--top", "12")

# The tree has a level for each byte of a name.
check([f"add 1 {'a' * 2_000}", "pick 1", "age", "rename 1 b"], "--compare", "end")
