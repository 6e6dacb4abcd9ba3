# Suggestions that keep learning

A search box suggests what people have picked lately. Its older Python module, legacy/autocomplete.py, scans every entry on each keystroke. The replacement is a prefix tree that keeps the best few entries at each branch. This command plays one history to both, and shows every prefix whose suggestions differ, with the scores behind them.

## Running it
Building needs Python 3.11 or later and a C compiler.

    stet build
    tmp/main --top 3 examples/office.history

```text
line 14: "re" suggests
  1.  Annual Report [rep]     150
  2.  Receipts [rec]          100
  3.  Revenue Forecast [rev]   50
line 19: "RÉ" suggests
  1.  Receipts [rec]         100
  2.  Résumé Template [res]    0
14 events, 395 lookups compared, no differences
```

If the Python module rounded up as it aged a score, you would see differences like this one:

```text
line 6: "re" differs
       old module  score  prefix tree  score
!  1.  Rent [1]       13  Rent [1]        12
   2.  Review [2]      0  Review [2]       0
```

It exits with 0 if the two agree, 1 if they differ, 2 for a mistake in the history or the options, and 3 if the Python module raises an exception.

## A history
The history is a UTF-8 file, or standard input. An ID is one word, and a NAME is the rest of the line. Blank lines and lines that start with `#` are skipped.

| Line | What it does |
|-|-|
| `add ID NAME` | Adds an entry, with a score of 0 |
| `pick ID` | Adds 100 to its score |
| `age` | Halves every score, rounding down |
| `rename ID NAME` | Changes its name, and keeps its score and aliases |
| `alias ID NAME`, `unalias ID NAME` | Adds or removes another name that finds it |
| `hide ID`, `show ID` | Stops or resumes suggesting it |
| `delete ID` | Forgets it |
| `type TEXT` | Compares the suggestions for TEXT, and prints them |

An entry matches if its name or an alias starts with the typed text. Both sides normalize text with the Python module's own function, which ignores case, accents and apostrophes, and treats other punctuation as a space.

## What's compared
`--top N` is how many suggestions the box shows, 5 by default. When the history ends, every prefix of every name and alias that it ever had is compared. `--compare` says what's compared after each event too:

- `changed`, the default: the prefixes of that entry's names, before and after the event, and every prefix after `age`.
- `everything`: every prefix, which suits a short history.
- `end`: nothing, which suits a long one, but misses a difference that goes away again.

Each lookup costs the Python module a full scan, and that sets the pace. A history of 1,000 entries and 5,000 more events took 45 seconds by default. One of 5,000 entries and 50,000 events took 100 seconds with `--compare end`.

## What's proved
For any entries, however they have been added, changed, aged and deleted, the tree's suggestions for a normalized prefix keep these rules (`Catalog.suggest` in src/catalog.stet):

- They come highest score first, and equal scores come in order of normalized name.
- No entry appears twice.
- Each is a matching entry that's neither hidden nor deleted, with its current name and score.
- There are at most N, and a visible match is only left out if N better ones are shown. So hiding an entry brings up the next best at once.

It's also proved that `hide` hides the entry, that `delete` removes it, and that a refused event changes no entry.

## What's only tested
- The Python module and its normalization, and that the two sides agree. Generated histories compare them on every prefix after every event.
- What the other events do to an entry, including the points for a pick and the halving.
- Reading the history, choosing the prefixes to compare, the report and the exit code.
