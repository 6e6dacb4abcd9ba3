# Suggestions that keep learning

A search box suggests what people have picked lately. Its older Python module, legacy/autocomplete.py, scans every entry on each keystroke. The replacement is a prefix tree that keeps the best few entries at each branch. This command plays one history to both, and shows every prefix whose suggestions differ, with the scores behind them.

## Running it
Building needs Python 3.11 or later and a C compiler.

    stet build
    tmp/main --top 3 examples/office.history

```text
line 14: "re" suggests
  1.  Annual Report [rep]     150
  2.  Receipts [rec]          100
  3.  Revenue Forecast [rev]   50
line 19: "RÉ" suggests
  1.  Receipts [rec]         100
  2.  Résumé Template [res]    0
14 events, 405 lookups compared, no differences
```

If the Python module rounded up as it aged a score, you would see differences like this one:

```text
line 6: "re" differs
       old module  score  prefix tree  score
!  1.  Rent [1]       13  Rent [1]        12
   2.  Review [2]      0  Review [2]       0
```

It exits with 0 if the two agree, 1 if they differ, 2 for a mistake in the history or the options, and 3 if the Python module raises an exception, ends its own process or returns something that can't be compared, such as a score of 12.5.

## Leaving out repeats
One wrong score can print the same table for each prefix of a name. With `--brief`, a text that starts with a shorter one that was reported, and has the same table, is only named under that report:

```text
line 5: "" differs
       old module  score  prefix tree  score
!  1.  Rent [1]       13  Rent [1]        12
  also "r", "re", "ren", "rent"
```

A text whose table has any other row keeps its own report, so no score is left out. "Starts with" goes by code points, so "Rent" starts with "" and not with "r". Each line of the history starts afresh, and so does the end. `--brief` changes neither the summary, the exit code nor what a `type` line prints, and with `--shrink` it changes nothing.

For a module that rounds up, it cut the 7,227 reports at the end of 3,000 entries to 4,068, and took no longer. Its own time grows with the square of the reports that are left at one place, so 50,000 texts that each had a different table added 10 seconds.

## Your own copy of the module
`--module FILE` checks the Python source in FILE in place of legacy/autocomplete.py. It's called in just the same way, and both sides normalize by it. It runs in the same sandbox, without your files or the network, and what it prints goes to standard error. The exit code is 2 if FILE can't be read or isn't UTF-8, and 3 if loading it fails.

A run calls the module on one thread of one process, however long it waits for its history or for its output to be read. If the module ends that process, the differences found so far are still shown. Standard error then has Stet's report of the crash, which mentions a panic, and after it `the old module failed`.

## Cutting a difference down
`--shrink` stops at the first difference, and prints a short history that shows it, with the exit code 1. If there's no difference, it only prints the summary. Here's a module that rounds up:

    tmp/main --module live.py --shrink monday.history

```text
add ren Rent
pick ren
age
age
age
type
# line 6: "" differs
#        old module  score  prefix tree  score
# !  1.  Rent [ren]     13  Rent [ren]      12
# first seen at line 13
```

Those are your own lines, in their order, and then a `type` line for the text that differed. Save them and run them with the same `--module` and `--top`, and `--compare end`, to get the report in the comments. The difference wouldn't show without any one of your lines, any two that are next to each other, or all the events of one entry. There may still be a shorter history that shows it.

A cut-down history keeps its control characters, since it has to be your own lines. Only the report in its comments has them replaced. So a history's escapes can reach the terminal, unless you send the output to a file.

Each shorter history is tried in a new Python process, so it sees nothing that an earlier one changed. That costs about 25 ms each time, plus whatever your module takes to load. Cutting down 200 entries and 2,000 more events took about 2 seconds for that fault. The time grows with the square of the lines that have to stay: a fault that needed 150 took 20 seconds, and one that needed 700 of 1,000 entries took a minute and a half.

It has these limits:

- If even all your lines don't show the difference again, it isn't cut down. You get its usual report, `can't be reproduced` on standard error, and the exit code 1. That happens when the module remembers a lookup that the command made by itself, or normalizes a name to a text that no `type` line can hold.
- The module has to give the same answers in each run. If they depend on the clock, on chance or on the order of a set, which Python varies between runs, the history that's printed may vary too, and may not show the difference again.
- If the module crashes Python on a shorter history, the cutting goes on, with the crash's report on standard error. If it never returns, the command waits.

## A history
The history is a UTF-8 file, or standard input. Its lines end with LF or CR LF, and any other line break inside one is refused. An ID is one word, and a NAME is the rest of the line. Blank lines and lines that start with `#` are skipped.

| Line | What it does |
|-|-|
| `add ID NAME` | Adds an entry, with a score of 0 |
| `pick ID` | Adds 100 to its score |
| `age` | Halves every score, rounding down |
| `rename ID NAME` | Changes its name, and keeps its score and aliases |
| `alias ID NAME`, `unalias ID NAME` | Adds or removes another name that finds it |
| `hide ID`, `show ID` | Stops or resumes suggesting it |
| `delete ID` | Forgets it |
| `type TEXT` | Compares the suggestions for TEXT, and prints them |

`add`, `rename` and `alias` refuse a NAME of more than 500 code points once it's normalized, as a mistake in the history. Its length as written doesn't count, and `unalias`, `type` and ids have no limit.

An entry matches if its name or an alias starts with the typed text. Both sides normalize text with the Python module's own function, which ignores case, accents and the apostrophes ' and ’, and treats other punctuation and symbols as a space. It only drops the accents that Unicode can split off, so "lo" doesn't find "Łódź", and "Øre" comes after "Zed".

## What's compared
`--top N` is how many suggestions the box shows, 5 by default. When the history ends, these texts are compared for every name and alias that it ever gave, even one that's since gone:

- Every prefix of its normalized form, unless the prefix ends in a space.
- The whole name, as it was written.
- Each word after the first of its normalized form, whole and by itself.

Each is looked up and counted once there, however many names give it. Texts are only the same if their code points are, so "Rent" and "rent" are two.

`--compare` says what's compared after each event too:

- `changed`, the default: the prefixes of that entry's names, before and after the event, and every prefix after `age`.
- `everything`: every prefix, which suits a short history.
- `end`: nothing, which suits a long one, but misses a difference that goes away again.

The names come from the history itself, so one that either side loses is still compared. Any other text, such as part of a later word, is only compared by a `type` line. It also takes one to compare a written name or a later word before the end, such as while an entry that's later deleted is still there. A text that ends in a space is never compared, since a `type` line loses that space too.

Each lookup costs the Python module a full scan, and that sets the pace. A history of 1,000 entries and 5,000 more events took 70 seconds by default. One of 3,000 entries and 10,000 more events took 36 seconds with `--compare end`. The time also grows with the square of a name's length, and each change to an entry takes time for every alias that it has.

## What's proved
The proofs hold whatever Python answers, and "normalized" means what its function returned for that text. They say nothing about a run that panics, is killed or can't write its output. None of those exits with 0 or 1.

**The tree's suggestions** (`replacement.suggest`, `Comparison.look_up`). For any entries and any typed text, the rows that are compared keep these rules, where N is `--top`:

- They come highest score first, and equal scores go by normalized name, then name, then id.
- No entry appears twice.
- Each is an entry that matches the normalized text and is neither hidden nor deleted, with its current name and score.
- There are at most N, and a visible match is only left out if N better ones are shown. So hiding an entry brings up the next best at once.

**Events, on the tree's side** (`replacement.apply`):

- Each does just what the table above says, including the 100 points and the rounding, and a change to one entry leaves the others alone.
- An event is refused exactly when its id is unknown, or for `add`, in use, or when the name that it gives is too long. It then changes nothing, and Python's side isn't given it. Any other is accepted, unless Python fails to normalize its name.
- The tree never holds a normalized name or alias of more than 500 code points.

**The comparison** (src/comparison.stet, src/roster.stet). `--shrink` may skip the lookups that come after a difference:

- Both sides are given each accepted event once, and are asked about the same text with the same N.
- Every name and alias that an event gives is remembered, and all the prefixes that "What's compared" lists are looked up.
- The last comparison also looks up each name as it was written and each of its later words, and looks up no text twice.
- Two answers count as different unless they have the same ids, names and scores in the same order.

**The verdict** (`main`, `check_history`), once the options are accepted, and unless `--shrink` stops at a difference:

- A report is printed for every lookup that differs, even if a mistake in the history or an exception in Python then stops the run. With `--brief`, that may be another text's report that names it, and has exactly its rows on both sides.
- No event is made up or played twice. Each comes from the line that was just read.
- The exit code is 3 if a call to Python failed, and otherwise 2 if the history or `--module`'s file couldn't be read or a line was refused. Failing those, it's 1 if a lookup differed, and 0 if none did.
- It's only 0 or 1 if the input was read to its end, each line was parsed, each event was applied, each `type` line was compared (and printed, without `--shrink`), and the last comparison was then made.

**Leaving out repeats** (`show`, `brief.group`). When `--brief` prints the differences at a place:

- Each text that differs is in their reports exactly once, as a heading or under one. That a place isn't then printed a second time is only tested.
- A text only goes under a heading whose text it starts with.

**Python's process** (src/main.stet). Each time that the module is loaded, for the run or for a trial, that's in a call of `scanner.with_process` which has loaded no other. That each such call gets a new process is only tested.

**Cutting down** (`show_cause`, `shrink.cut_down`). `--shrink` tries shorter histories, and each try is a *trial*. The proofs cover which trials are asked for and what's done with their answers, but not that those answers are right. So it isn't proved that a cut-down history shows its difference when you run it, or that it needs every line.

- A run only stops at a difference with `--shrink`, and at one that a lookup really found. It then exits with 1, and prints either a cut-down history or, if the first trial reported no difference, the usual report.
- The kept lines are lines that were read, trimmed, and in their order.
- A trial was given just those lines, with the same module and `--top`. It reported a difference on the same text, and its answers are the ones shown.
- Trials were also given those lines without each one, each two neighbors and each entry's events, and none reported a difference.

## What's only tested
- That a trial plays the lines that it's given, and answers as a new run of them would. test/shrinking.py checks what's printed by real new runs. Its modules include ones that change a library, Python's settings or their process.
- That waiting changes nothing. test/pauses.py waits 15 seconds before each line, before the end and before it reads the output.
- That `--shrink` stops at the *first* difference, and has recorded every event and `type` line before it.
- That a run passes with `--shrink` exactly when it passes without. Both are proved to pass on the same terms, but the proofs are about one run.
- That `--brief` leaves out every table that it should, and changes neither the summary nor the exit code. The exit code is proved to follow the same rule either way, but the proofs are about one run. test/brief.py compares long runs with and without it.
- That `--module`'s code stays in the sandbox.
- The Python module, and the glue that calls it (src/scanner.stet and src/scanner.py), including that each reply is to the request that was made. Generated histories compare the two sides on every prefix after every event, and check both against a plain model (src/model.tests), so a slip that's made in both is caught too. test/long_histories.py checks the built program against a model of its own, with thousands of entries.
- That an exception, an answer of the wrong type or the end of Python's process comes back as a failed call, and doesn't end the run with a panic. test/faulty_module.py plants such faults in the real module.
- Python's normalization, and that it leaves a prefix of a normalized name as it is, but for a space at its end. The comparison relies on that to reach each branch of the tree.
- That the last comparison looks up no other text.
- Reading the options, opening the right files, and which lines are accepted and what each is parsed as.
- The text that's printed: a report's line number and both sides' scores, the `also` line and its order, a cut-down history, and the closing summary.

## What's checked at run time
`--top` has to be at least 1. A count, or a score in the tree, that outgrew 64 bits would end the run with a panic.
