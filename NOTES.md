# Notes

## Rules that must always hold
1. Suggestions come highest score first, and equal scores come in alphabetical order.
2. No entry is left out while a worse one is shown, or while there's room for it. So hiding an entry brings up the next best at once.
3. An entry appears only once, however many of its aliases match.
4. I only see entries that match what I typed, with their current name and score, and never a hidden or deleted one.
5. Text is normalized exactly as the old module does it, whether that's the built-in one or my own.
6. If the two sides disagree on a prefix, on a name as I wrote it or on a later word of it, I'm shown it with both sides' scores, and the run doesn't pass. When the history ends, all of those are compared for every name and alias that it gave, even if it's gone or one side has lost it. With `--shrink`, the run stops at the first difference, and that one is shown. With `--brief`, each text that differs at a place is named there exactly once, in a heading or after `also`.
7. A well-formed event is refused exactly when its id is wrong or its name is too long, and then it changes nothing. Any other does only what README.md says. A change to one entry leaves the others alone.
8. A cut-down history, apart from its last `type` line and comments, is my own lines in their order. Saved and run with the same module, the same `--top` and `--compare end`, it differs on the same text, with the scores that its comments give, whatever the module imports or changes as it runs. It would no longer do so without any one line, any two lines that are next to each other, or all the events of any one entry.
9. A run passes with `--shrink` exactly when it passes without, and has the same summary and exit code with `--brief` as without.
10. A module that I name gets no more access to the machine than the built-in one has.
11. A run's output and exit code don't depend on how long it waits, for its history or for its output to be read. This doesn't cover what a module itself prints, since Stet passes on at most 1,000 lines of that in a second.

The rules about two runs (8, 9 and 11) don't cover a module whose answers depend on the clock, on chance or on the order of a set.

## Other rules
- Names and ids that settle a tie are compared in code point order.
- An entry that nobody has picked is suggested too.
- Typed text with no letters or digits matches every entry. A space at its end is ignored.
- A mark that follows no letter or digit, such as an emoji's, is dropped, so "fav" finds "⭐️ Favorites". The apostrophes ‘ and ´ and a soft hyphen split a word, while ʼ and the marks of a keycap emoji stay in it.
- A hidden entry can still be picked, renamed and given aliases, and its score ages.
- Hiding a hidden entry, showing a visible one, repeating an alias and removing one that isn't there do nothing. Aliases are compared in their normalized form.
- Two entries may have the same name. An id may be used again once it's deleted, and is then another entry, which starts afresh and which `--shrink` keeps or leaves out by itself.
- A refused line, or a failure of the old module, stops the run there with no verdict, after the differences found so far are shown. In a trial of `--shrink`, it only means that the trial doesn't show the difference.
- If both the id and the name of a line are wrong, the message is about the id. If an exception's own message is faulty, just its type is named.
- A difference is reported, and counted, each time that its text is compared. The differences at one place come in code point order of their texts, so "Rent" is before "r".
- For `--brief`, two tables are the same if both sides' rows are, in the same order, including the rows that agree. The texts after `also` are in code point order and quoted as in a heading, and the report that they're under needn't be the last one before them. What's found before a refused line or a failure is grouped in the same way.
- `--module`'s file is read and loaded before the history is opened, so its error comes first. It's loaded as an import of `autocomplete` would load it, so it may have a byte-order mark, and its `__main__` block doesn't run.
- When a run ends, or a trial reaches its last line, the module's `atexit` functions get ten seconds, and its threads aren't waited for. Nothing that they do changes the verdict.
- A line of a cut-down history loses the white space at its ends that any run ignores. A no-break space at the end of a name is part of the name, and stays.
