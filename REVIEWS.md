# Reviews

## 2027-01-07, at 370749f
Three bugs, all with `--module`. I found none in the tree, in reading a history, or in `--brief`.

### What I tried
- 420 random histories with odd names and ids, against the built-in module and 14 planted faults. The built-in one never differed. `--brief` always matched a grouping made from the full output. Each of the 160 cut-down histories showed its difference in a new run, and failed to after each of the three cuts.
- A byte-order mark, CR LF, NUL and escapes, a file cut inside a character, a link, 20 MB lines, the longest name, a full disk, a closed pipe, and `--shrink` piped into itself.
- About 80 modules that import or use the standard library, raise, crash, hang, or reach for files, the network and other processes. The sandbox held.
- Up to 3,000 entries and 10,000 more events, 2,000 aliases of one entry, 5,000 equal names, and a large `--top`.

### Bugs
Each module below is legacy/autocomplete.py with the edits given, saved as live.py. *Rounding up* means `entry.score = (entry.score + 1) // 2` in `age`. Unless another is given, the history is:

```text
add 1 Rent
pick 1
age
age
age
```

**1. With a module that uses `decimal`, `--shrink` can print a history that shows no difference, with scores that no real run gives.** There's no warning. Put `import math, numbers` and `from decimal import Decimal` at the top, and this in `age`'s loop:

```python
half = Decimal(entry.score) / 2
entry.score = math.ceil(half) if isinstance(half, numbers.Number) else 0
```

- Right: all five lines, and 13 against 12, as a plain run reports. Rule 8 says that a cut-down history differs when it's saved and run, with the scores in its comments. This module keeps no state and changes nothing outside itself, so none of README.md's limits applies.
- Seen: `--module live.py --shrink` printed `add 1 Rent`, `pick 1`, `age`, `type`, and a score of **0 against 50**. Saved and run with `--compare end`, that gives "no differences" and exits with 0.

A second module breaks rule 8 too. It has `from decimal import *`, ages by `entry.score = int((Decimal(entry.score) / 2).to_integral_value())`, and begins `hide` with `getcontext().rounding = ROUND_UP`. Given `add 1 Rent`, `add 2 Bus`, `hide 2`, `pick 1` and three `age`s, `--shrink` leaves out the `hide` that causes the fault, and what it prints passes in a new run. README.md says that patches to a library are undone between trials, though this might count as one of its "other changes to the interpreter".

**2. `--shrink` says that a difference can't be reproduced when it can.** Round up, and put this common line at the top, after `import io, sys`:

```python
sys.stdout = io.TextIOWrapper(sys.stdout.buffer, encoding="utf-8")
```

- Right: the five lines, `type`, and 13 against 12. A new run of just those lines does show it, and the module remembers no lookup and prints nothing.
- Seen: the uncut report, and `this difference can't be reproduced from the history's own lines`.

The same happened with `sys.stdout = codecs.getwriter("utf-8")(sys.stdout.detach())`. It also happened with a module that rounds up and whose `age` runs, by `asyncio.run`, a function that awaits `asyncio.wait_for(asyncio.sleep(1), 0.001)` and catches the timeout.

**3. An exception whose own message is faulty ends in a panic, and the differences found before it are lost.** Round up, begin `suggest` with `if typed == "rent": raise NoIndex()`, and add:

```python
class NoIndex(Exception):
    def __str__(self): return self.text  # There's no such attribute.
```

- Right: with `--compare end`, five reports, `the old module failed` and the exit code 3, as README.md and NOTES.md say for any exception. That's what happens if `__str__` returns a text.
- Seen: no report, a Stet panic with a stack trace, and the exit code 101.

### For the owner to decide
Most of these are gaps that README.md or NOTES.md names. I saw each one.

- **Text that ends in a space can't be compared at all.** A module that suggests nothing for "annual " passes on `add 1 Annual Report`, even with `--compare everything`. Such prefixes are skipped, and a `type` line loses its last space. Anyone who types two words goes through that text.
- **A fault on a later word passes if the entry is gone by the end.** A module that matches any word passes on `add 1 Annual Report`, `delete 1`, even with `--compare everything`.
- **If a module's fault depends on the order of a set, `--shrink` varies between runs.** The built-in module keeps aliases in a set, so a small slip is enough. With `for alias in list(entry.aliases)[:1]` and three aliases, eight runs printed two different histories, and four didn't show their difference when run again. The `--shrink` ticket asked that the same input always give the same history.
- **If a module never returns in a trial, the difference that was found is never shown.** Nothing is printed while the command waits, though a plain run of the same history ends.
- **If a module ends Python's process outside a trial, the differences found at that place are lost.** The run panics. With `--compare end`, that can be all of them.
- **A very large `--top` is slow.** 3,000 entries and 10,000 more events, nearly all picks, took 12 seconds with `--compare end`, and 14 with `--top 100`. With `--top 3000`, to compare whole rankings, they took two minutes, nearly all of it before the first lookup. README.md says that Python's scans set the pace.
- **Two rows can be marked `!` and look the same,** as when a module stores "é" as one code point and the history wrote it as two.

## 2027-01-07, at 109d73d
A second review of the same code. Two more bugs, both with `--module`, and the first gives a false pass. I found none with the built-in module.

### What I tried
I left random histories, the sandbox and the bugs above to the first review.

- A history that arrives slowly, output that's read slowly, slow calls in the module, one core, a link to the program, and interrupting or killing a run. No process was left running.
- Modules that use threads, SQLite, signals, `atexit` or standard input, or that print under another locale.
- `--shrink` with names of 500 characters of each UTF-8 width, the largest `--top`, modules with many imports or a large table, and a dozen planted faults, on up to 3,000 entries and 10,000 more events. I watched its time and memory.
- 2,000 `age`s over 3,000 entries, bad options, and the 24 given cases, which all pass.

### Bugs
As above, each module is legacy/autocomplete.py with the edits given, saved as live.py, and the history is `add 1 Rent`, `pick 1` and three `age`s.

**1. A faulty module can pass if the run has to wait for more than about 10 seconds,** either for its input or for its output to be read. There's no warning. Put this at the top:

```python
from decimal import *
getcontext().rounding = ROUND_UP
```

Age by `entry.score = int((Decimal(entry.score) / 2).to_integral_value())`, and run:

```sh
(echo 'add 1 Rent'; sleep 15; printf 'pick 1\nage\nage\nage\n') | tmp/main --module live.py
```

- Right: 13 against 12, 11 differences and the exit code 1, as it gives without the `sleep`. The module rounds up, and uses no clock, chance or threads. Rule 6 says that the run doesn't pass.
- Seen: `5 events, 31 lookups compared, no differences` and the exit code **0**. It did that at every pause that I tried from 11 to 45 seconds, and at none of 10 or less. `--shrink` passes too.

Someone who types a history by hand would meet this, and so would someone who reads the output in a pager. A history in a file, with 2,000 `type` lines before the pick, gave 15 differences. Piped into `(sleep 15; tail -1)`, it gave none.

The same pause makes a correct module fail:

- With `ROUND_DOWN` and three picks, it reports 11 differences that aren't real, at 38 against 37.
- A module that opens `sqlite3.connect(":memory:")` in `__init__`, and records each pick there, passes without the pause. With it, the exit code is 3, and the module is blamed: `SQLite objects created in a thread can only be used in that same thread`.

**2. A patch to a library's class isn't always undone between trials, so `--shrink` prints a history that shows no difference.** There's no warning. It's like the first review's bug 1, though a real module is less likely to do it. Age by `entry.score = (entry.score + collections.Counter()[0]) // 2`, and put this at the top:

```python
import collections
plain = collections.Counter.__missing__
collections.Counter.__missing__ = lambda self, key: plain(self, key) + 1
```

- Right: all five lines, and 13 against 12, as a plain run reports. README.md says that the last module's "patches to a library are undone first", and rule 8 says that a cut-down history differs when it's run.
- Seen: `add 1 Rent`, `age`, `type`, and a score of **3 against 0**. Saved and run with `--compare end`, that gives "no differences" and exits with 0.

### For the owner to decide
I saw each of these, and the first review lists none of them.

- **`--shrink` can use gigabytes if a module registers an `atexit` function or starts a background thread.** With `atexit` and a table of about 30 MB, a cut that took 335 trials reached 9.5 GB. Without `atexit`, it stayed under 600 MB. README.md only says that other changes to the interpreter aren't undone.
- **A fault that counts events may hardly be cut down.** With a module that loses every 50th pick, 200 entries, 2,000 more events and `--compare end`, `--shrink` took a minute and printed 1,108 lines, though 56 show the difference. Other histories of that size gave about 80. With 3,000 entries and 10,000 more events, I stopped it after eight minutes, and it hadn't printed the difference. README.md does say that there may be a shorter history.
- **A name that only an `unalias` line gives is never compared.** A module whose `unalias` adds the alias if it isn't there passes on `add 1 Rent`, `unalias 1 Lease`, even with `--compare everything`. NOTES.md says that such a line does nothing.
- **A no-break space after an id silently makes the name's first word part of the id.** With one after the `1`, `add 1 Annual Report` adds "Report", and "ann" finds nothing.
- **When the module raises an exception, the message gives neither the text that was looked up nor the module's line.** `end: the old module failed: "IndexError: string index out of range"` could be about any of the last comparison's lookups.
