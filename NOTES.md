# Notes

## Open questions about the spec
The spec is a brief, and the older module had to be written here, so these were decided without the owner. Each of the first four is written twice, in Python and in Stet, and a change has to be made in both.

- **How much is a pick worth, and how do scores age?** A pick adds 100. Aging halves every score, rounding down, and happens when the history says so, not by the clock.
- **What does "alphabetically" mean for capitals and accents?** Ties go by the normalized name, so "éclair" comes before "Fig". After that they go by the name as written, and then by the id, both in code point order.
- **Does a prefix match a later word of a name?** No, only the start of a name or an alias. "rep" finds "Annual Report" only if it has an alias such as "Report".
- **Is an entry suggested before anyone has picked it?** Yes, with a score of 0.
- **Does "any prefix" include text that starts no name?** Only if a `type` line has it. Without one, a module that also matched later words, or didn't normalize what's typed, can pass. The alternative is to type each later word, and each name as it's written, too, which takes several times the lookups.
- **Should normalization fold more?** It only drops the accents that Unicode can split off, so "lo" doesn't find "Łódź", and "Øre" comes after "Zed". The apostrophes ‘ and ´ and a soft hyphen split a word, while ʼ and the marks of a keycap emoji stay in it. The alternative is a table of such characters in the older module.
- **Is there a longest name?** No. One of 16 KB takes a minute to compare, and one of about 150 KB ends the run with a panic and no verdict. The alternative is to refuse a name above some limit, as a mistake in the history.

## Rules that must always hold
1. Suggestions come highest score first, and equal scores come in alphabetical order.
2. No entry is left out while a worse one is shown, or while there's room for it. So hiding an entry brings up the next best at once.
3. An entry appears only once, however many of its aliases match.
4. I only see entries that match what I typed, with their current name and score, and never a hidden or deleted one.
5. Text is normalized exactly as the older module does it.
6. If the two disagree on a prefix, I'm shown it with both sides' scores, and the run doesn't pass. Every prefix of every name and alias in the history is compared, even if one side has lost that name.
7. A valid event is accepted, and does only what README.md says. A change to one entry leaves the others alone.

## Other rules
- A hidden entry can still be picked, renamed and given aliases, and its score ages.
- Two entries may have the same name. An id may be used again once it's deleted, and then starts afresh.
- An unknown id, or adding one that's in use, stops the run at that line with no verdict.
- An exception in Python, or an answer of the wrong type, also stops the run with no verdict, after the differences found so far are shown.
- Hiding a hidden entry, showing a visible one, repeating an alias and removing one that isn't there do nothing. Aliases are compared in their normalized form.
- Typed text with no letters or digits matches every entry. A space at its end is ignored.
- A difference is reported, and counted, each time that its prefix is compared.
