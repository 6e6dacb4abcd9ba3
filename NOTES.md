# Notes

## Open questions
- Does rule 14 cover what a module itself prints, which goes to standard error? It's taken not to. Stet passes on at most 1,000 lines of that in a second, and says when it drops the rest, so how many get through can depend on a wait.

## Rules that must always hold
1. Suggestions come highest score first, and equal scores come in alphabetical order.
2. No entry is left out while a worse one is shown, or while there's room for it. So hiding an entry brings up the next best at once.
3. An entry appears only once, however many of its aliases match.
4. I only see entries that match what I typed, with their current name and score, and never a hidden or deleted one.
5. Text is normalized exactly as the older module does it, or with `--module`, as that one does.
6. If the two disagree on a prefix, on a name as I wrote it or on a later word of it, I'm shown it with both sides' scores, and the run doesn't pass. When the history ends, all of those are compared for every name and alias that it gave, even if it's gone or one side has lost it. With `--shrink`, the run stops at the first difference.
7. A well-formed event is refused exactly when its id is wrong or its name is too long, and then it changes nothing. Any other does only what README.md says. A change to one entry leaves the others alone.
8. A cut-down history, apart from its last `type` line and comments, is my own lines in their order. Saved and run with the same module, the same `--top` and `--compare end`, it differs on the same text, with the scores that its comments give, whatever the module imports or changes as it runs.
9. It would no longer do so without any one line, any two lines that are next to each other, or all the events of any one entry.
10. A run passes with `--shrink` exactly when it passes without, and a difference that it finds is always shown with both sides' scores.
11. A module that I name gets no more access to the machine than the built-in one has.
12. With `--brief`, each text that differs at a place is named there exactly once, in a heading or after `also`.
13. `--brief` changes neither the summary nor the exit code.
14. A run's output and exit code don't depend on how long it waits, for its history or for its output to be read.

The rules about two runs (8, 9, 10, 13 and 14) don't cover a module whose answers depend on the clock, on chance or on the order of a set.

## Other rules
- A pick adds 100. Aging halves every score, rounding down, and happens when the history says so, not by the clock.
- Ties go by the normalized name, so "éclair" comes before "Fig". After that they go by the name as written, and then by the id, both in code point order.
- Only the start of a name or an alias matches. "rep" finds "Annual Report" only if it has an alias such as "Report".
- An entry that nobody has picked is suggested, with a score of 0.
- A mark that follows no letter or digit, such as an emoji's, is dropped, so "fav" finds "⭐️ Favorites". The apostrophes ‘ and ´ and a soft hyphen split a word, while ʼ and the marks of a keycap emoji stay in it.
- A hidden entry can still be picked, renamed and given aliases, and its score ages.
- Two entries may have the same name. An id may be used again once it's deleted, and then starts afresh.
- An unknown id, adding one that's in use, or a name that's too long stops the run at that line with no verdict. If both the id and the name are wrong, the message is about the id.
- An exception in Python, an answer of the wrong type, or a module that ends its process also stops the run with no verdict, after the differences found so far are shown. In a trial of `--shrink`, it only means that the trial doesn't show the difference. If an exception's own message is faulty, just its type is named.
- When a run ends, or a trial reaches its last line, the module's `atexit` functions get ten seconds, and its threads aren't waited for. Nothing that they do changes the verdict.
- Hiding a hidden entry, showing a visible one, repeating an alias and removing one that isn't there do nothing. Aliases are compared in their normalized form.
- Typed text with no letters or digits matches every entry. A space at its end is ignored.
- Without `--shrink`, a difference is reported, and counted, each time that its text is compared. The differences at one place come in code point order of their texts, so "Rent" is before "r".
- With `--brief`, a text gets no report of its own if it starts with a shorter one that was reported at the same place with the same table. It's named under that report, after `also`, in code point order and quoted as in a heading. "Starts with" goes by code points. That holds for what's found before a mistake or an exception too. With `--shrink`, `--brief` changes nothing.
- Tables are the same if both sides' rows are, in the same order, including the rows that agree. The report that a text is named under needn't be the last one before it.
- `--module`'s file is read and loaded before the history is opened, so its error comes first. It's loaded as an import of `autocomplete` would load it, so it may have a byte-order mark, and its `__main__` block doesn't run.
- When `--shrink` leaves out an entry, an id that's added again after its `delete` is another entry.
- The white space that's taken off a kept line is what any run ignores. A no-break space at the end of a name is part of the name, and stays.
