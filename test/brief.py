#!/usr/bin/env python3
"""Checks `--brief` on long histories, against the same run's full output, folded here."""

import random
import re

from helpers import ROUNDS_UP, planted, run

# In code point order the last two come as they're written, and in UTF-16's they don't.
SYLLABLES = ["re", "Re", "ré", "nt", "a", " ", "Я", "\ufa0e", "𠀀"]


def history(entries, changes):
    rng = random.Random(entries)

    def name():
        return "".join(rng.choices(SYLLABLES, k=rng.randint(1, 6))).strip() or "?"

    lines = [f"add {id} {name()}" for id in range(entries)]
    for done in range(1, changes + 1):
        id = rng.randrange(entries)
        others = [f"rename {id} {name()}", f"alias {id} {name()}", f"type {name()[:2]}"]
        lines.append(rng.choice([f"pick {id}"] * 5 + others))
        if done % (changes // 5) == 0:
            lines.append("age")
    return lines


def folded(output):
    reports, also = [], {}
    for report in re.split(r"^(?=[^ !])", output, flags=re.MULTILINE):
        match = re.fullmatch(r'([\w ]+): "([^\n]*)" differs\n(.*)', report, re.DOTALL)
        if not match:
            reports.append((report, []))
            continue
        place, text, table = match.groups()
        starts = [text[:end] for end in range(len(text)) if (place, text[:end], table) in also]
        if starts:
            also[place, starts[0], table].append(text)
        else:
            reports.append((report, also.setdefault((place, text, table), [])))

    def also_line(texts):
        return '  also "' + '", "'.join(sorted(texts)) + '"\n' if texts else ""

    return "".join(report + also_line(texts) for report, texts in reports)


def check(lines, *options):
    source = planted(ROUNDS_UP)
    full = run(lines, *options, source=source)
    brief = run(lines, *options, "--brief", source=source)
    assert full.returncode == brief.returncode == 1, (full.stderr, brief.stderr)
    assert "\n  also " in brief.stdout and "\n  also " not in full.stdout
    for got, wanted in zip(brief.stdout.split("\n"), folded(full.stdout).split("\n"), strict=True):
        assert got == wanted, (got, wanted)


check(history(entries=100, changes=600), "--top", "2")
check(history(entries=1_000, changes=5_000), "--compare", "end")
check([f"add 1 {'𠀀' * 500}", "pick 1", "age", "age", "age"], "--compare", "end")
