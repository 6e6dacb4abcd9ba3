# Suggestions that keep learning

An office application's search box suggests what people have picked lately. Its old module, legacy/autocomplete.py, is written in Python and scans every entry on each keystroke. The replacement is a prefix tree that keeps the best few entries at each branch.

This command checks that the two suggest the same things. You give it a history of what happened to the entries. It plays that history to both sides, and shows every prefix whose suggestions differ, with the scores behind them.

## Writing a history
A history is a UTF-8 text in which each line is one of these:

| Line | What it does |
|-|-|
| `add ID NAME` | Adds an entry, with a score of 0 |
| `pick ID` | Adds 100 to its score |
| `age` | Halves every score, rounding down |
| `rename ID NAME` | Changes its name, and keeps its score and aliases |
| `alias ID NAME`, `unalias ID NAME` | Adds or removes another name that finds it |
| `hide ID`, `show ID` | Stops or resumes suggesting it |
| `delete ID` | Forgets it |
| `type TEXT` | Compares the suggestions for TEXT, and prints them |

An ID is one word, and a NAME is the rest of the line. Every line in the table but `type` is an *event*. Blank lines and lines that start with `#` are skipped. Lines end with LF or CR LF, and any other line break inside one is refused.

An entry matches if its name or an alias starts with the typed text. Both sides first *normalize* text with the old module's own function, which ignores case, accents and the apostrophes ' and ’, and treats other punctuation and symbols as a space. The highest score comes first, and equal scores go by the normalized name, then by the name as written, and then by the id.

## Running it
To build the command you need Stet, Python 3.11 or later, and a C compiler. Run the examples on this page in order, from the project's top folder.

    stet build

Name a history file, or leave it out to read standard input. `--top` says how many suggestions the box shows, which is 5 by default.

    tmp/main --top 3 examples/office.history

```text
line 14: "re" suggests
  1.  Annual Report [rep]     150
  2.  Receipts [rec]          100
  3.  Revenue Forecast [rev]   50
line 19: "RÉ" suggests
  1.  Receipts [rec]         100
  2.  Résumé Template [res]    0
14 events, 405 lookups compared, no differences
```

Each `type` line prints its suggestions, and the last line is the verdict. A *lookup* asks both sides about one text, and the command makes many by itself, as "What's compared" explains.

| Exit code | What it means |
|-|-|
| 0 | The two sides agree. |
| 1 | They differ. |
| 2 | There's a mistake in the history or the options, or a file can't be read or isn't UTF-8. |
| 3 | The old module failed. It didn't load, raised an exception, ended its own process, or returned something that can't be compared, such as a score of 12.5. |

## Checking your own copy of the module
`--module FILE` checks the Python source in FILE in place of legacy/autocomplete.py. To see a difference, make a copy that rounds up as it ages a score:

    sed 's|score //= 2|score = (entry.score + 1) // 2|' legacy/autocomplete.py > tmp/rounds_up.py

The history in examples/rent.history picks one entry and ages it three times. These are the first two of its reports, where `!` marks a row that differs:

    tmp/main --module tmp/rounds_up.py examples/rent.history | head -n 6

```text
line 5: "" differs
       old module  score  prefix tree  score
!  1.  Rent [1]       13  Rent [1]        12
line 5: "r" differs
       old module  score  prefix tree  score
!  1.  Rent [1]       13  Rent [1]        12
```

Your module is called just as the built-in one is, and both sides normalize by it. It runs in the same sandbox, without your files or the network, and what it prints goes to standard error. A run calls it on one thread of one process, however long the run waits for its history or for its output to be read.

## Leaving out repeats
One wrong score can print the same table for each prefix of a name. With `--brief`, a text that starts with a shorter one that was reported, and has the same table, is only named under that report:

    tmp/main --module tmp/rounds_up.py --brief examples/rent.history

```text
line 5: "" differs
       old module  score  prefix tree  score
!  1.  Rent [1]       13  Rent [1]        12
  also "r", "re", "ren", "rent"
end: "" differs
       old module  score  prefix tree  score
!  1.  Rent [1]       13  Rent [1]        12
  also "Rent", "r", "re", "ren", "rent"
5 events, 31 lookups compared, 11 differences
```

A text whose table has any other row keeps its own report, so no score is left out. "Starts with" goes by code points, so "Rent" starts with "" and not with "r". Each *place*, which is a line of the history or its end, starts afresh. `--brief` changes neither the summary, the exit code nor what a `type` line prints, and with `--shrink` it changes nothing.

## Cutting a difference down
`--shrink` stops at the first difference, and prints a short history that shows it, with the exit code 1. If there's no difference, it only prints the summary.

    tmp/main --module tmp/rounds_up.py --shrink examples/monday.history

```text
add ren Rent
pick ren
age
age
age
type
# line 6: "" differs
#        old module  score  prefix tree  score
# !  1.  Rent [ren]     13  Rent [ren]      12
# first seen at line 13
```

Those are your own lines, in their order, and then a `type` line for the text that differed. Save them and run them with the same `--module` and `--top`, and `--compare end`, to get the report in the comments. The difference wouldn't show without any one of your lines, any two that are next to each other, or all the events of one entry.

The command finds those lines by trying shorter histories. Each such *trial* runs in a new Python process, so it sees nothing that an earlier one changed.

## What's compared
When the history ends, these texts are compared for every name and alias that it ever gave, even one that's since gone:

- Every prefix of its normalized form, unless the prefix ends in a space.
- The whole name, as it was written.
- Each word after the first of its normalized form, whole and by itself.

The names come from the history itself, so one that either side loses is still compared. Each text is looked up and counted once there, however many names give it. Texts are only the same if their code points are, so "Rent" and "rent" are two.

`--compare` says what's compared after each event too:

- `changed`, the default, compares the prefixes of that entry's names, before and after the event, and every prefix after `age`.
- `everything` compares every prefix, which suits a short history.
- `end` compares nothing until the end, which suits a long one.

Each lookup costs the old module a full scan, and that usually sets the pace. These times are for names such as "Budget Review 26", with three in four of the later events being picks, and five being `age`. Longer or more varied names need more lookups.

| Entries | Later events | `--compare` | Lookups | Time |
|-:|-:|-|-:|-:|
| 1,000 | 5,000 | `changed` | 131,636 | 16 seconds |
| 3,000 | 10,000 | `end` | 12,006 | 5 seconds |

## Limits
**Names and matching**

- Only the start of a name matches, so "rep" doesn't find "Annual Report" without an alias such as "Report".
- Only the accents that Unicode can split off are ignored, so "lo" doesn't find "Łódź", and "Øre" comes after "Zed".
- `add`, `rename` and `alias` refuse a NAME of more than 500 code points once it's normalized, as a mistake in the history. Its length as written doesn't count, and `unalias`, `type` and ids have no limit.
- A no-break space after an id joins the next word to the id. With one after the `1`, `add 1 Annual Report` adds an entry named "Report".

**What a run can miss, or show unclearly**

- A text that "What's compared" doesn't list, such as part of a later word, is only compared by a `type` line. It also takes one to compare a written name or a later word before the end, such as while an entry that's later deleted is still there.
- A name that only an `unalias` line gives isn't compared.
- A text that ends in a space is never compared, since a `type` line loses that space too.
- `--compare end` misses a difference that goes away again.
- Two rows can be marked `!` and look the same, if their accents are composed differently.

**Your own module**

- It isn't on Python's main thread, so a module that calls `signal.signal` fails with the exit code 3. Its `atexit` functions run on yet another thread, so closing an SQLite connection there prints an error.
- If it ends its process, the differences found so far are still shown. But standard error then has Stet's report of the crash, which mentions a panic, before it says `the old module failed`.

**Cutting down**

- There may be a shorter history that shows the difference, and a fault that counts events may hardly be cut down. For a module that loses every 50th pick, most histories of 2,200 lines were cut to about 100, but one kept over 550.
- If even all your lines don't show the difference again, it isn't cut down. You get its usual report, `can't be reproduced` on standard error, and the exit code 1. That happens when the module remembers a lookup that the command made by itself, or normalizes a name to a text that no `type` line can hold.
- The module has to give the same answers in each run. If they depend on the clock, on chance or on the order of a set, which Python varies between runs, the history that's printed may vary too, and may not show the difference again.
- If the module crashes Python in a trial, the cutting goes on, with the crash's report on standard error. If it never returns, the command waits.
- A cut-down history keeps its control characters, since it has to be your own lines. Only the report in its comments has them replaced. So a history's escapes can reach the terminal, unless you send the output to a file.

**Time and size**

- A run's time grows with the square of a name's length, and each change to an entry takes time for every alias that it has.
- A very large `--top` is slow. The history of 3,000 entries above took about as long with `--top 100`, but 44 seconds with `--top 3000`.
- The time for `--brief` grows with the square of the reports that are left at one place. It took no longer to cut 7,227 reports to 4,068, but 50,000 texts that each had a different table added 10 seconds.
- Each trial of `--shrink` costs about 25 ms, plus whatever your module takes to load, and the whole time grows with the square of the lines that have to stay. For a module that rounds up, cutting down 200 entries and 2,000 more events took about 2 seconds. A fault that needed 150 lines took 20 seconds, and one that needed 700 of 1,000 entries took a minute and a half.
- `--top` has to be at least 1. A count, or a score in the tree, that outgrew 64 bits would end the run with a panic. Both are checked as the program runs.

## What's proved
Stet's prover has checked these rules for every history, whatever the old module answers. Here "normalized" means what the module returned for that text. The proofs say nothing about a run that panics, is killed or can't write its output, and none of those exits with 0 or 1.

**The tree suggests the right entries.**

- They come highest score first, and equal scores go by normalized name, then name, then id.
- No entry appears twice.
- Each is an entry that matches the normalized text and is neither hidden nor deleted, with its current name and score.
- There are no more than `--top` asks for, and a visible match is only left out if that many better ones are shown. So hiding an entry brings up the next best at once.

**The tree follows each event.**

- Each event does just what the first table says, including the 100 points and the rounding, and a change to one entry leaves the others alone.
- An event is refused exactly when its id is unknown, or for `add`, in use, or when the name that it gives is too long. It then changes nothing, and the old module isn't given it. Any other is accepted, unless the module fails to normalize its name.
- The tree never holds a normalized name or alias of more than 500 code points.

**The two sides are compared in full,** except that `--shrink` may skip the lookups that come after a difference.

- Both sides are given each accepted event once, and are asked about the same text with the same `--top`.
- Every name and alias that an event gives is remembered, and all the prefixes that "What's compared" lists are looked up.
- The comparison at the end also looks up each name as it was written and each of its later words, and looks up no text twice.
- Two answers count as different unless they have the same ids, names and scores in the same order.

**The verdict follows from what was found,** once the options are accepted, and unless `--shrink` stops at a difference.

- A report is printed for every lookup that differs, even if a mistake in the history or a failure of the module then stops the run. With `--brief`, that may be another text's report that names it, and has exactly its rows on both sides.
- No event is made up or played twice. Each comes from the line that was just read.
- The exit code is 3 if a call of the module failed, and otherwise 2 if the history or the module's file couldn't be read or a line was refused. Failing those, it's 1 if a lookup differed, and 0 if none did.
- The exit code is only 0 or 1 if the history was read to its end, each line was parsed, each event was applied, each `type` line was compared (and printed, without `--shrink`), and the comparison at the end was then made.

**`--brief` loses no text.**

- When it prints the differences at a place, each text that differs is in those reports exactly once, as a heading or under one.
- A text only goes under a heading whose text it starts with.

**`--shrink` makes the right trials.** The proofs cover which trials are asked for and what's done with their answers, but not that those answers are right. So it isn't proved that a cut-down history shows its difference when you run it, or that it needs every line.

- A run only stops at a difference with `--shrink`, and at one that a lookup really found. It then exits with 1, and prints either a cut-down history or, if a trial of all the lines so far reported no difference, the usual report.
- The kept lines are lines that were read, trimmed, and in their order.
- A trial was given just those lines, with the same module and `--top`. It reported a difference on the same text, and its answers are the ones shown.
- Trials were also given those lines without each one, each two neighbors and each entry's events, and none reported a difference.

**No module is loaded where another has been.** The run and each trial ask for a Python process of their own, and load at most one module in it.

## What's only tested
- The old module itself is only tested, and so is the code that carries each call to it and brings back the right reply. Generated histories compare the two sides on every prefix after every event. They also check both against a plain model, so a slip that's made in both is caught too. A script checks the built program against another model, with thousands of entries.
- Tests check how the module normalizes text, and that it leaves a prefix of a normalized name as it is, but for a space at its end. The comparison relies on that to reach each branch of the tree.
- Tests check that the comparison at the end looks up no other texts than those listed.
- Tests plant faults in the real module, to check that an exception, an answer of the wrong type or the end of Python's process counts as the module's failure, and doesn't end the run with a panic.
- Tests check that your own module stays in the sandbox, and that the run and each trial really get a new process.
- A script checks that waiting changes nothing. It waits 15 seconds before each line, before the end and before it reads the output.
- Tests check that a trial plays the lines that it's given, and answers as a new run of them would. A script runs the cut-down histories for real, with modules that change a library, Python's settings or their process.
- Tests check that `--shrink` stops at the *first* difference, and has recorded every event and `type` line before it.
- Tests check that `--brief` leaves out every table that it should, and prints no place twice.
- Tests check that a run passes with `--shrink` exactly when it passes without, and that `--brief` changes neither the summary nor the exit code. The exit code is proved to follow the same rule either way, but each proof is about one run.
- Reading the options, opening the right files, and which lines are accepted and what each is parsed as, are only tested.
- The text that's printed is only tested. That includes a report's line number and scores, the `also` line and its order, a cut-down history, and the closing summary.

## Finding your way in the code
To check a change, run `stet prove --thorough` and then `stet test --thorough --scripts`. NOTES.md has the rules that a change has to keep.

| To see | Read, in src/ |
|-|-|
| How a run goes | main.stet, options.stet, verdict.stet and playing.stet |
| How a line is parsed | history.stet |
| Which texts are compared | comparison.stet and roster.stet |
| The prefix tree | replacement.stet, catalog.stet, tree.stet and ranking.stet |
| How the old module is called | old_module.stet, relay.stet, scanner.stet and scanner.py |
| What's printed | printing.stet, report.stet and brief.stet |
| How a difference is cut down | shrink.stet and trial.stet |

A file's tests are beside it, and end in .tests. The tests of whole runs are in src/runs/, and the scripts in test/ try the built program.
