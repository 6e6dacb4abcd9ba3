#!/usr/bin/env python3
"""Plays long random histories through the built program.

It has to find no differences, and to suggest what a plain model does."""

import random
from types import SimpleNamespace

from helpers import run

SYLLABLES = ["re", "Re", "ré", "port", "a", "an", "ß", "ss", "Я", "会", "1", "'s", " ", "-"]
VERBS = ["pick"] * 8 + ["rename", "alias", "unalias", "hide", "show", "delete"]
# What normalizing does to the syllables, written out so as not to rely on the old module.
FOLDED = str.maketrans({"R": "r", "é": "e", "ß": "ss", "Я": "я", "'": "", "-": " ", "?": " "})


def history(entries, changes, agings):
    rng = random.Random(entries)
    aliases = {id: ["never an alias"] for id in range(entries)}

    def name():
        return "".join(rng.choices(SYLLABLES, k=rng.randint(1, 5))).strip() or "?"

    for id in range(entries):
        yield f"add {id} {name()}"
    for done in range(1, changes + 1):
        # A few entries get most of the changes, so the best ones keep trading places.
        id = int(entries * rng.random() ** 3)
        verb = rng.choice(VERBS)
        if verb == "rename":
            yield f"rename {id} {name()}"
        elif verb == "alias":
            aliases[id].append(name())
            yield f"alias {id} {aliases[id][-1]}"
        elif verb == "unalias":
            yield f"unalias {id} {rng.choice(aliases[id][-3:])}"
        else:
            yield f"{verb} {id}"
        if verb == "delete":
            yield f"add {id} {name()}"
        if done % (changes // agings) == 0:
            yield "age"
        if done % 25 == 0:
            yield f"type {name()[: rng.randint(0, 4)].strip()}"


def normalized(text):
    return " ".join(text.translate(FOLDED).split())


def model(lines, top):
    """Returns what the `type` lines should print, and every name that the history gave an entry."""
    entries, printed, names = {}, [], set()
    for number, line in enumerate(lines, 1):
        verb, _, rest = line.partition(" ")
        id, _, name = rest.partition(" ")
        key, entry = normalized(name), entries.get(id)
        if verb in ("add", "rename", "alias"):
            names.add(name)
        match verb:
            case "add":
                entries[id] = SimpleNamespace(name=name, key=key, aliases=[], score=0, shown=True)
            case "pick":
                entry.score += 100
            case "rename":
                entry.name, entry.key = name, key
            case "alias":
                entry.aliases.append(key)
            case "unalias":
                entry.aliases = [alias for alias in entry.aliases if alias != key]
            case "hide" | "show":
                entry.shown = verb == "show"
            case "delete":
                del entries[id]
            case "age":
                for entry in entries.values():
                    entry.score >>= 1
            case "type":
                rows = suggestions(entries, normalized(rest))[:top]
                printed += [f'line {number}: "{rest}" suggests{"" if rows else " nothing"}', *rows]
    return printed, names


def suggestions(entries, prefix):
    ranked = sorted(
        (-entry.score, entry.key, entry.name, id)
        for id, entry in entries.items()
        if entry.shown and any(key.startswith(prefix) for key in [entry.key, *entry.aliases])
    )
    return [f"{at}. {name} [{id}] {-score}" for at, (score, _, name, id) in enumerate(ranked, 1)]


def check(lines, *options, top=5):
    lines = list(lines)
    played = run(lines, *options)
    assert played.returncode == 0, played.stdout[-2000:] + played.stderr
    *printed, summary = played.stdout.splitlines()
    expected, names = model(lines, top)
    for got, wanted in zip(printed, expected, strict=True):
        assert got.split() == wanted.split(), (got, wanted)  # The model doesn't line up columns.

    typed = sum(line.startswith("type") for line in lines)
    assert summary.startswith(f"{len(lines) - typed:,} events, "), summary
    assert summary.endswith(" lookups compared, no differences"), summary
    if "end" in options:
        keys = {normalized(name) for name in names}
        prefixes = {key[:end].rstrip() for key in keys for end in range(len(key) + 1)}
        texts = prefixes | names | {word for key in keys for word in key.split()[1:]}
        assert f" {len(texts) + typed:,} lookups" in summary, (summary, len(texts), typed)


check(history(entries=150, changes=2_000, agings=20))
check(history(entries=2_000, changes=10_000, agings=10), "--compare", "end", "--top", "12", top=12)

# The tree has a level for each byte of a name, and this letter has four.
check([f"add 1 {'𠀀' * 500}", "pick 1", "age", "rename 1 b"], "--compare", "end")
